// The laws of a resolution: whose turn it is, what a step does, and where it stops or is refused.
// None of this is compiled.

part of instead

// An event, and the rules that have applied to it or to any that it was derived from.
spec data Lineage<K: Owned + Copy + Equal, T: Owned + Copy + Equal> {
  event: Event<K, T>,
  applied: List<Text>,
}

// The events that this trail leaves, each with the rules that made it.
spec fn Rulebook.lineages_after(
  self,
  proposed: Event<K, T>,
  trail: [Step<K, T>],
) -> [Lineage<K, T>] {
  step = trail.last() else {
    return if proposed.amount > 0 { [Lineage { event: proposed, applied: [] }] } else { [] }
  }

  lineages = @lineages_after(proposed, trail[..trail.size - 1])
  rule = @rules.get(step.rule) else return lineages
  rule.applied_to(step.rule, portions_in(step.changes), lineages)
}

// The rule is about the event, and has applied neither to it nor to any that it was derived from.
spec fn Rule.fits(self, name: Str, lineage: Lineage<K, T>) -> Bool {
  @is_about(lineage.event) and not lineage.applied.has(name)
}

// The rule's effect takes the place of the first events that it fits, one for each portion and with
// that portion's draw. The others stay.
spec fn Rule.applied_to(
  self,
  name: Str,
  portions: [Portion<K, T>],
  lineages: [Lineage<K, T>],
) -> [Lineage<K, T>] {
  lineage = lineages.last() else return []
  earlier = lineages[..lineages.size - 1]
  @applied_to(name, portions, earlier)
    + if @fits(name, lineage) and portions.get(@fitting(name, earlier).size) is some(portion) {
      with_past(@outcome_of(lineage.event, portion.drawn), lineage.applied + [name])
    } else {
      [lineage]
    }
}

spec fn Rule.fitting(self, name: Str, lineages: [Lineage<K, T>]) -> [Event<K, T>] {
  lineages.filter(lineage => @fits(name, lineage)).map(lineage => lineage.event)
}

spec fn with_past<K: Owned + Copy + Equal, T: Owned + Copy + Equal>(
  events: [Event<K, T>],
  applied: [Text],
) -> [Lineage<K, T>] {
  events.map(event => Lineage { event, applied })
}

// The rule fits the event, and the trail has left it a charge and some of its pool, if it needs
// them.
spec fn Rulebook.is_open(self, name: Str, trail: [Step<K, T>], lineage: Lineage<K, T>) -> Bool {
  @rules.get(name) is some(rule)
    and rule.fits(name, lineage)
    and (if rule.charges is some(limit) { uses_of(name, trail) < limit })
    and if rule.pool is some(pool) { drawn_by(name, trail) < pool.left }
}

spec fn Rulebook.is_ready(self, name: Str, trail: [Step<K, T>], lineages: [Lineage<K, T>]) -> Bool {
  any lineage in lineages { @is_open(name, trail, lineage) }
}

// The rule is ready, and none in a lower tier is.
spec fn Rulebook.is_foremost(
  self,
  name: Str,
  trail: [Step<K, T>],
  lineages: [Lineage<K, T>],
) -> Bool {
  @is_ready(name, trail, lineages) and every other, rule in @rules {
    if @is_ready(other, trail, lineages) { @rules[name].tier <= rule.tier }
  }
}

// The rule is foremost, and shares none of its events with another that is.
spec fn Rulebook.is_alone(self, name: Str, trail: [Step<K, T>], lineages: [Lineage<K, T>]) -> Bool {
  @is_foremost(name, trail, lineages) and every other, _ in @rules {
    if other != name and @is_foremost(other, trail, lineages) {
      every lineage in lineages {
        not (@is_open(name, trail, lineage) and @is_open(other, trail, lineage))
      }
    }
  }
}

// If any rule is alone, only the earliest such rule may go next. Otherwise each foremost rule may.
spec fn Rulebook.may_go_next(
  self,
  name: Str,
  trail: [Step<K, T>],
  lineages: [Lineage<K, T>],
) -> Bool {
  @is_foremost(name, trail, lineages) and every other, _ in @rules {
    if @is_alone(other, trail, lineages) {
      @is_alone(name, trail, lineages) and not @is_before(other, name)
    }
  }
}

// The step's rule could go next, and it's marked as chosen just if another could have.
spec fn Rulebook.is_in_turn(
  self,
  step: Step<K, T>,
  trail: [Step<K, T>],
  lineages: [Lineage<K, T>],
) -> Bool {
  @may_go_next(step.rule, trail, lineages)
    and step.was_chosen == @has_rival(step.rule, trail, lineages)
}

spec fn Rulebook.has_rival(
  self,
  name: Str,
  trail: [Step<K, T>],
  lineages: [Lineage<K, T>],
) -> Bool {
  any other, _ in @rules { other != name and @may_go_next(other, trail, lineages) }
}

// The events that the rule fits, in order, as far as the charges that the trail has left it go.
spec fn Rule.within_charges(
  self,
  name: Str,
  trail: [Step<K, T>],
  lineages: [Lineage<K, T>],
) -> [Event<K, T>] {
  events = @fitting(name, lineages)
  limit = @charges else return events
  events[..max(0, min(events.size, limit - uses_of(name, trail)))]
}

// Those of them that its pool lasts for too, and what it draws from each.
spec fn Rule.reached(
  self,
  name: Str,
  trail: [Step<K, T>],
  lineages: [Lineage<K, T>],
) -> [Portion<K, T>] {
  @portions_of(@within_charges(name, trail, lineages), drawn_by(name, trail))
}

// The step put the rule's effect in the place of each event that it reached, and kept the others.
spec fn Rule.explains(
  self,
  step: Step<K, T>,
  trail: [Step<K, T>],
  lineages: [Lineage<K, T>],
) -> Bool {
  not @overflows(@reached(step.rule, trail, lineages))
    and not @passes_limit(step.rule, trail, lineages)
    and identical(portions_in(step.changes), @reached(step.rule, trail, lineages))
    and (every change in step.changes {
      identical(change.after, @outcome_of(change.before, change.drawn))
    })
    and identical(
      step.events,
      @applied_to(step.rule, portions_in(step.changes), lineages).map(lineage => lineage.event),
    )
}

// The rule would make too large an amount from one of these events.
spec fn Rule.overflows(self, portions: [Portion<K, T>]) -> Bool {
  any portion in portions { @overflows_on(portion.event, portion.drawn) }
}

// The rule's step would leave more than 100,000 events, make the trail longer than 100,000 steps,
// or bring the events in it to more than 10,000,000.
spec fn Rule.passes_limit(self, name: Str, trail: [Step<K, T>], lineages: [Lineage<K, T>]) -> Bool {
  left = @applied_to(name, @reached(name, trail, lineages), lineages).size
  left > 100_000 or trail.size + 1 > 100_000 or events_in(trail) + left > 10_000_000
}

// The rule's step is refused with this problem. An overflow comes before a limit.
spec fn Rule.is_refused(
  self,
  name: Str,
  trail: [Step<K, T>],
  lineages: [Lineage<K, T>],
  problem: Problem,
) -> Bool {
  if @overflows(@reached(name, trail, lineages)) {
    problem is :too_large(rule) and rule == name
  } else {
    @passes_limit(name, trail, lineages) and problem is :too_many(rule) and rule == name
  }
}

// Each step was taken in its turn, and follows from the one before.
spec fn Rulebook.allows(self, proposed: Event<K, T>, trail: [Step<K, T>]) -> Bool {
  step = trail.last() else return true
  earlier = trail[..trail.size - 1]
  lineages = @lineages_after(proposed, earlier)
  @allows(proposed, earlier)
    and @is_in_turn(step, earlier, lineages)
    and @rules[step.rule].explains(step, earlier, lineages)
}

// It's done only if no rule is ready, and a pause offers just the rules that may go next.
spec fn Rulebook.stops_rightly(self, proposed: Event<K, T>, progress: Progress<K, T>) -> Bool {
  lineages = @lineages_after(proposed, progress.steps())
  match progress {
    :done(Outcome { events, trail, .. }) => {
      identical(events, events_after(proposed, trail))
        and every name, _ in @rules { not @is_ready(name, trail, lineages) }
    }
    :paused(Pause { events, trail, options, proposed: kept }) => {
      identical(kept, proposed)
        and identical(events, events_after(proposed, trail))
        and options.size >= 2
        and @is_in_order(options)
        and (every name in options { @may_go_next(name, trail, lineages) })
        and every name, _ in @rules {
          if @may_go_next(name, trail, lineages) { options.has(name) }
        }
    }
  }
}

// Each name is later in the book than those before it, so none is listed twice.
spec fn Rulebook.is_in_order(self, names: [Text]) -> Bool {
  every j in 0..names.size {
    every i in 0..j { @is_before(names[i], names[j]) }
  }
}

spec fn Rulebook.is_before(self, first: Str, second: Str) -> Bool {
  @rules.position(first) is some(i) and @rules.position(second) is some(j) and i < j
}

// The laws that a resolution keeps, whether it's done or paused.
spec fn Rulebook.is_lawful(self, proposed: Event<K, T>, progress: Progress<K, T>) -> Bool {
  @allows(proposed, progress.steps())
    and @stops_rightly(proposed, progress)
    and if progress is :done(outcome) {
      outcome.spent == @spent_in(outcome.trail) and outcome.draws == @draws_in(outcome.trail)
    }
}

// The book as it is now leads to this very pause.
spec fn Rulebook.would_ask(self, pause: Pause<K, T>) -> Bool {
  @is_lawful(pause.proposed, :paused(pause))
}

// The only pause that's `==` to this one is the very same. That's so of every pause whose kinds and
// targets are Texts, whole numbers or the like, but a NaN or a type's own `equals` can undo it.
spec fn Pause.compares_exactly(self) -> Bool {
  self == self and every other: Pause<K, T> { (self == other) == identical(self, other) }
}

// The trail is the pause's, then the choice applied to the events that the pause showed, and then
// any later steps.
spec fn Rulebook.carries_on(self, pause: Pause<K, T>, choice: Str, trail: [Step<K, T>]) -> Bool {
  pause.trail.is_prefix_of(trail)
    and trail.get(pause.trail.size) is some(step)
    and step.rule == choice
    and step.was_chosen
    and @rules.get(choice) is some(rule)
    and rule.explains(step, pause.trail, @lineages_after(pause.proposed, pause.trail))
}

// A resolution begins with this trail, if its ties are settled by these choices.
spec fn Rulebook.leads_to(
  self,
  proposed: Event<K, T>,
  choices: [Text],
  trail: [Step<K, T>],
) -> Bool {
  @allows(proposed, trail) and chosen_in(trail).is_prefix_of(choices)
}

// After the trail it's this rule's turn, as the only one that may go next or as the next choice.
spec fn Rulebook.is_due(
  self,
  name: Str,
  proposed: Event<K, T>,
  choices: [Text],
  trail: [Step<K, T>],
) -> Bool {
  lineages = @lineages_after(proposed, trail)
  @may_go_next(name, trail, lineages)
    and if @has_rival(name, trail, lineages) { is_next_choice(name, choices, trail) }
}

spec fn is_next_choice<K: Owned + Copy + Equal, T: Owned + Copy + Equal>(
  name: Str,
  choices: [Text],
  trail: [Step<K, T>],
) -> Bool {
  choices.get(chosen_in(trail).size) is some(choice) and choice == name
}

// The resolution gets as far as this trail, and then has this problem.
spec fn Rulebook.is_stuck(
  self,
  proposed: Event<K, T>,
  choices: [Text],
  trail: [Step<K, T>],
  problem: Problem,
) -> Bool {
  @leads_to(proposed, choices, trail) and match problem {
    :too_large(name) | :too_many(name) => {
      @is_due(name, proposed, choices, trail)
        and @rules[name].is_refused(name, trail, @lineages_after(proposed, trail), problem)
    }
    :not_offered(choice) => {
      is_next_choice(choice, choices, trail)
        and every name, _ in @rules { not @is_due(name, proposed, choices, trail) }
    }
    :name_taken(_) | :stale => false
  }
}

// Following the rules and the choices really does run into this problem.
spec fn Rulebook.runs_into(self, proposed: Event<K, T>, choices: [Text], problem: Problem) -> Bool {
  any trail: List<Step<K, T>> { @is_stuck(proposed, choices, trail, problem) }
}
