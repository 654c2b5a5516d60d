// The terms that the package's claims are written in. None of this is compiled.

part of instead

spec fn Progress.steps(self) -> [Step<K, T>] {
  match self {
    :done(outcome) => outcome.trail
    :paused(pause) => pause.trail
  }
}

spec fn has_applied<K: Owned + Copy + Equal, T: Owned + Copy + Equal>(
  trail: [Step<K, T>],
  name: Str,
) -> Bool {
  any step in trail { step.rule == name }
}

// No rule is in the trail twice.
spec fn has_no_repeats<K: Owned + Copy + Equal, T: Owned + Copy + Equal>(
  trail: [Step<K, T>],
) -> Bool {
  every j in 0..trail.size {
    every i in 0..j { trail[i].rule != trail[j].rule }
  }
}

// What would happen if the resolution stopped after this trail.
spec fn events_after<K: Owned + Copy + Equal, T: Owned + Copy + Equal>(
  proposed: Event<K, T>,
  trail: [Step<K, T>],
) -> [Event<K, T>] {
  if trail.last() is some(last) {
    last.events
  } else if proposed.amount > 0 {
    [proposed]
  } else {
    []
  }
}

// The rule hasn't applied yet, has a charge if it needs one, and matches one of the events.
spec fn Rulebook.is_ready(self, name: Str, trail: [Step<K, T>], events: [Event<K, T>]) -> Bool {
  @rules.get(name) is some(rule)
    and not has_applied(trail, name)
    and rule.charges != 0
    and any event in events { rule.when.covers(event) }
}

// The rule is ready, and none in a lower tier is.
spec fn Rulebook.may_go_next(self, name: Str, trail: [Step<K, T>], events: [Event<K, T>]) -> Bool {
  @is_ready(name, trail, events) and every other, rule in @rules {
    if @is_ready(other, trail, events) { @rules[name].tier <= rule.tier }
  }
}

// The step's rule could go next, and it's marked as chosen just if another could have.
spec fn Rulebook.is_in_turn(
  self,
  step: Step<K, T>,
  trail: [Step<K, T>],
  events: [Event<K, T>],
) -> Bool {
  @may_go_next(step.rule, trail, events) and step.was_chosen == @has_rival(step.rule, trail, events)
}

spec fn Rulebook.has_rival(self, name: Str, trail: [Step<K, T>], events: [Event<K, T>]) -> Bool {
  any other, _ in @rules { other != name and @may_go_next(other, trail, events) }
}

// The step put the rule's effect in the place of each event that it matches, and kept the others.
spec fn Rule.explains(self, step: Step<K, T>, events: [Event<K, T>]) -> Bool {
  not @overflows(events)
    and step.changes.map(change => change.before) == events.filter(event => @when.covers(event))
    and (every change in step.changes { change.after == @instead.outcome_of(change.before) })
    and step.events == events.flat_map(event => @outcome_of(event))
}

spec fn Rule.outcome_of(self, event: Event<K, T>) -> [Event<K, T>] {
  if @when.covers(event) { @instead.outcome_of(event) } else { [event] }
}

// The rule would make too large an amount from one of the events that it matches.
spec fn Rule.overflows(self, events: [Event<K, T>]) -> Bool {
  any event in events { @when.covers(event) and @instead.overflows(event) }
}

// Each step was taken in its turn, and follows from the one before.
spec fn Rulebook.allows(self, proposed: Event<K, T>, trail: [Step<K, T>]) -> Bool {
  step = trail.last() else return true
  earlier = trail[..trail.size - 1]
  events = events_after(proposed, earlier)
  @allows(proposed, earlier)
    and @is_in_turn(step, earlier, events)
    and @rules[step.rule].explains(step, events)
}

// It's done only if no rule is ready, and a pause offers just the rules that may go next.
spec fn Rulebook.stops_rightly(self, proposed: Event<K, T>, progress: Progress<K, T>) -> Bool {
  match progress {
    :done(Outcome { events, trail, .. }) => {
      events == events_after(proposed, trail)
        and every name, _ in @rules { not @is_ready(name, trail, events) }
    }
    :paused(Pause { events, trail, options, proposed: kept }) => {
      kept == proposed
        and events == events_after(proposed, trail)
        and options.size >= 2
        and @is_in_order(options)
        and (every name in options { @may_go_next(name, trail, events) })
        and every name, _ in @rules {
          if @may_go_next(name, trail, events) { options.has(name) }
        }
    }
  }
}

// Each name is later in the book than those before it, so none is listed twice.
spec fn Rulebook.is_in_order(self, names: [Text]) -> Bool {
  every j in 0..names.size {
    every i in 0..j { @is_before(names[i], names[j]) }
  }
}

spec fn Rulebook.is_before(self, first: Str, second: Str) -> Bool {
  @rules.position(first) is some(i) and @rules.position(second) is some(j) and i < j
}

// The laws that a resolution keeps, whether it's done or paused.
spec fn Rulebook.is_lawful(self, proposed: Event<K, T>, progress: Progress<K, T>) -> Bool {
  has_no_repeats(progress.steps())
    and @allows(proposed, progress.steps())
    and @stops_rightly(proposed, progress)
    and if progress is :done(outcome) { outcome.spent == @limited_rules(outcome.trail) }
}

// The book as it is now leads to this very pause.
spec fn Rulebook.would_ask(self, pause: Pause<K, T>) -> Bool {
  @is_lawful(pause.proposed, :paused(pause))
}

// The trail is the pause's, then the choice applied to the events that the pause showed, and then
// any later steps.
spec fn Rulebook.carries_on(self, pause: Pause<K, T>, choice: Str, trail: [Step<K, T>]) -> Bool {
  pause.trail.is_prefix_of(trail)
    and trail.get(pause.trail.size) is some(step)
    and step.rule == choice
    and step.was_chosen
    and @rules.get(choice) is some(rule)
    and rule.explains(step, pause.events)
}

// A resolution begins with this trail, if its ties are settled by these choices.
spec fn Rulebook.leads_to(
  self,
  proposed: Event<K, T>,
  choices: [Text],
  trail: [Step<K, T>],
) -> Bool {
  @allows(proposed, trail) and chosen_in(trail).is_prefix_of(choices)
}

// After the trail it's this rule's turn, as the only one that may go next or as the next choice.
spec fn Rulebook.is_due(
  self,
  name: Str,
  proposed: Event<K, T>,
  choices: [Text],
  trail: [Step<K, T>],
) -> Bool {
  events = events_after(proposed, trail)
  @may_go_next(name, trail, events)
    and if @has_rival(name, trail, events) { is_next_choice(name, choices, trail) }
}

spec fn is_next_choice<K: Owned + Copy + Equal, T: Owned + Copy + Equal>(
  name: Str,
  choices: [Text],
  trail: [Step<K, T>],
) -> Bool {
  choices.get(chosen_in(trail).size) is some(choice) and choice == name
}

// The resolution gets as far as this trail, and then has this problem.
spec fn Rulebook.is_stuck(
  self,
  proposed: Event<K, T>,
  choices: [Text],
  trail: [Step<K, T>],
  problem: Problem,
) -> Bool {
  @leads_to(proposed, choices, trail) and match problem {
    :too_large(name) => {
      @is_due(name, proposed, choices, trail)
        and @rules[name].overflows(events_after(proposed, trail))
    }
    :not_offered(choice) => {
      is_next_choice(choice, choices, trail)
        and every name, _ in @rules { not @is_due(name, proposed, choices, trail) }
    }
    :name_taken(_) | :stale => false
  }
}

// Following the rules and the choices really does run into this problem.
spec fn Rulebook.runs_into(self, proposed: Event<K, T>, choices: [Text], problem: Problem) -> Bool {
  any trail: List<Step<K, T>> { @is_stuck(proposed, choices, trail, problem) }
}

// The rules in the trail that have a limit on their charges.
spec fn Rulebook.limited_rules(self, trail: [Step<K, T>]) -> [Text] {
  trail.map(step => step.rule).filter(name => @has_limit(name))
}

spec fn Rulebook.has_limit(self, name: Str) -> Bool {
  @rules.get(name) is some(rule) and rule.charges is not none
}

spec fn Rulebook.has_charge(self, name: Str) -> Bool {
  @rules.get(name) is some(rule) and rule.charges is some(left) and left > 0
}

// Each of these rules has a charge, and none is listed twice.
spec fn Rulebook.can_spend(self, names: [Text]) -> Bool {
  (every name in names { @has_charge(name) }) and every j in 0..names.size {
    every i in 0..j { names[i] != names[j] }
  }
}

// This is the earlier book, with one charge less for each of these rules and no other change.
spec fn Rulebook.has_spent(self, earlier: Rulebook<K, T>, names: [Text]) -> Bool {
  @rules.size == earlier.rules.size and every at in 0..@rules.size {
    name = earlier.rules.key_at(at)
    was = earlier.rules.value_at(at)
    now = @rules.value_at(at)
    @rules.key_at(at) == name
      and now == Rule { ..was, charges: now.charges }
      and if names.has(name) {
        was.charges is some(before) and now.charges is some(after) and after == before - 1
      } else {
        now.charges == was.charges
      }
  }
}

// The rules in the trail that the caller chose.
spec fn chosen_in<K: Owned + Copy + Equal, T: Owned + Copy + Equal>(trail: [Step<K, T>]) -> [Text] {
  trail.filter(step => step.was_chosen).map(step => step.rule)
}

spec fn Rulebook.ignores(self, event: Event<K, T>) -> Bool {
  every _, rule in @rules { not rule.when.covers(event) }
}

spec fn Rulebook.only_moves_amounts(self) -> Bool {
  every _, rule in @rules { rule.instead is :split(_) | :redirect(_) }
}

// What must never happen to a caller. It uses none of the laws or meanings, so that it would catch
// a mistake that they shared with the code. Each resume makes the trail longer, so the limit on its
// size also ends a run of pauses.
spec fn Rulebook.is_harmless(self, proposed: Event<K, T>, progress: Progress<K, T>) -> Bool {
  events: [Event<K, T>] = match progress {
    :done(outcome) => outcome.events
    :paused(pause) => pause.events
  }

  (every event in events { event.amount > 0 })
    and (if @only_moves_amounts() { events.sum(event => event.amount) == proposed.amount })
    and progress.steps().size <= @rules.size
    and if progress is :paused(pause) { pause.options.all_distinct(name => name) }
}
