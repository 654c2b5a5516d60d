// The terms that the package's claims are written in. None of this is compiled.

part of instead

spec fn Progress.steps(self) -> [Step<K, T>] {
  match self {
    :done(outcome) => outcome.trail
    :paused(pause) => pause.trail
  }
}

// How many events the rule has applied to.
spec fn uses_of<K: Owned + Copy + Equal, T: Owned + Copy + Equal>(
  name: Str,
  trail: [Step<K, T>],
) -> Int {
  trail.sum(step => if step.rule == name { step.changes.size } else { 0 })
}

// How much the rule has drawn.
spec fn drawn_by<K: Owned + Copy + Equal, T: Owned + Copy + Equal>(
  name: Str,
  trail: [Step<K, T>],
) -> Int {
  trail.sum(step => if step.rule == name { total_drawn(portions_in(step.changes)) } else { 0 })
}

spec fn portions_in<K: Owned + Copy + Equal, T: Owned + Copy + Equal>(
  changes: [Change<K, T>],
) -> [Portion<K, T>] {
  changes.map(change => Portion { event: change.before, drawn: change.drawn })
}

// What would happen if the resolution stopped after this trail.
spec fn events_after<K: Owned + Copy + Equal, T: Owned + Copy + Equal>(
  proposed: Event<K, T>,
  trail: [Step<K, T>],
) -> [Event<K, T>] {
  if trail.last() is some(last) {
    last.events
  } else if proposed.amount > 0 {
    [proposed]
  } else {
    []
  }
}

// An event, and the rules that have applied to it or to any that it was derived from.
spec data Lineage<K: Owned + Copy + Equal, T: Owned + Copy + Equal> {
  event: Event<K, T>,
  applied: List<Text>,
}

// The events that this trail leaves, each with the rules that made it.
spec fn Rulebook.parts_after(self, proposed: Event<K, T>, trail: [Step<K, T>]) -> [Lineage<K, T>] {
  step = trail.last() else {
    return if proposed.amount > 0 { [Lineage { event: proposed, applied: [] }] } else { [] }
  }

  parts = @parts_after(proposed, trail[..trail.size - 1])
  rule = @rules.get(step.rule) else return parts
  rule.applied_to(step.rule, portions_in(step.changes), parts)
}

// The rule is about the part, and has applied neither to it nor to any that it was derived from.
spec fn Rule.fits(self, name: Str, part: Lineage<K, T>) -> Bool {
  @is_about(part.event) and not part.applied.has(name)
}

// The rule's effect takes the place of the first parts that it fits, one for each portion and with
// that portion's draw. The others stay.
spec fn Rule.applied_to(
  self,
  name: Str,
  portions: [Portion<K, T>],
  parts: [Lineage<K, T>],
) -> [Lineage<K, T>] {
  part = parts.last() else return []
  earlier = parts[..parts.size - 1]
  @applied_to(name, portions, earlier)
    + if @fits(name, part) and portions.get(@fitting(name, earlier).size) is some(portion) {
      with_past(@instead.outcome_of(part.event, portion.drawn, @floor), part.applied + [name])
    } else {
      [part]
    }
}

spec fn Rule.fitting(self, name: Str, parts: [Lineage<K, T>]) -> [Event<K, T>] {
  parts.filter(part => @fits(name, part)).map(part => part.event)
}

spec fn with_past<K: Owned + Copy + Equal, T: Owned + Copy + Equal>(
  events: [Event<K, T>],
  applied: [Text],
) -> [Lineage<K, T>] {
  events.map(event => Lineage { event, applied })
}

// The rule fits the part, and the trail has left it a charge and some of its pool, if it needs
// them.
spec fn Rulebook.is_open(self, name: Str, trail: [Step<K, T>], part: Lineage<K, T>) -> Bool {
  @rules.get(name) is some(rule)
    and rule.fits(name, part)
    and (if rule.charges is some(limit) { uses_of(name, trail) < limit })
    and if rule.pool is some(pool) { drawn_by(name, trail) < pool.left }
}

spec fn Rulebook.is_ready(self, name: Str, trail: [Step<K, T>], parts: [Lineage<K, T>]) -> Bool {
  any part in parts { @is_open(name, trail, part) }
}

// The rule is ready, and none in a lower tier is.
spec fn Rulebook.is_foremost(self, name: Str, trail: [Step<K, T>], parts: [Lineage<K, T>]) -> Bool {
  @is_ready(name, trail, parts) and every other, rule in @rules {
    if @is_ready(other, trail, parts) { @rules[name].tier <= rule.tier }
  }
}

// The rule is foremost, and shares none of its events with another that is.
spec fn Rulebook.is_alone(self, name: Str, trail: [Step<K, T>], parts: [Lineage<K, T>]) -> Bool {
  @is_foremost(name, trail, parts) and every other, _ in @rules {
    if other != name and @is_foremost(other, trail, parts) {
      every part in parts {
        not (@is_open(name, trail, part) and @is_open(other, trail, part))
      }
    }
  }
}

// If any rule is alone, only the earliest such rule may go next. Otherwise each foremost rule may.
spec fn Rulebook.may_go_next(self, name: Str, trail: [Step<K, T>], parts: [Lineage<K, T>]) -> Bool {
  @is_foremost(name, trail, parts) and every other, _ in @rules {
    if @is_alone(other, trail, parts) {
      @is_alone(name, trail, parts) and not @is_before(other, name)
    }
  }
}

// The step's rule could go next, and it's marked as chosen just if another could have.
spec fn Rulebook.is_in_turn(
  self,
  step: Step<K, T>,
  trail: [Step<K, T>],
  parts: [Lineage<K, T>],
) -> Bool {
  @may_go_next(step.rule, trail, parts) and step.was_chosen == @has_rival(step.rule, trail, parts)
}

spec fn Rulebook.has_rival(self, name: Str, trail: [Step<K, T>], parts: [Lineage<K, T>]) -> Bool {
  any other, _ in @rules { other != name and @may_go_next(other, trail, parts) }
}

// The events that the rule fits, in order, as far as the charges that the trail has left it go.
spec fn Rule.within_charges(
  self,
  name: Str,
  trail: [Step<K, T>],
  parts: [Lineage<K, T>],
) -> [Event<K, T>] {
  events = @fitting(name, parts)
  limit = @charges else return events
  events[..max(0, min(events.size, limit - uses_of(name, trail)))]
}

// Those of them that its pool lasts for too, and what it draws from each.
spec fn Rule.reached(
  self,
  name: Str,
  trail: [Step<K, T>],
  parts: [Lineage<K, T>],
) -> [Portion<K, T>] {
  @portions_of(@within_charges(name, trail, parts), drawn_by(name, trail))
}

// The step put the rule's effect in the place of each event that it reached, and kept the others.
spec fn Rule.explains(self, step: Step<K, T>, trail: [Step<K, T>], parts: [Lineage<K, T>]) -> Bool {
  not @overflows(@reached(step.rule, trail, parts))
    and not @passes_limit(step.rule, trail, parts)
    and identical(portions_in(step.changes), @reached(step.rule, trail, parts))
    and (every change in step.changes {
      identical(change.after, @instead.outcome_of(change.before, change.drawn, @floor))
    })
    and identical(
      step.events,
      @applied_to(step.rule, portions_in(step.changes), parts).map(part => part.event),
    )
}

// The rule would make too large an amount from one of these events.
spec fn Rule.overflows(self, portions: [Portion<K, T>]) -> Bool {
  any portion in portions { @instead.overflows(portion.event, portion.drawn) }
}

// The events that the trail's steps leave, added up.
spec fn events_in<K: Owned + Copy + Equal, T: Owned + Copy + Equal>(trail: [Step<K, T>]) -> Int {
  trail.sum(step => step.events.size)
}

// The rule's step would leave more than 100,000 events, make the trail longer than 100,000 steps,
// or bring the events in it to more than 10,000,000.
spec fn Rule.passes_limit(self, name: Str, trail: [Step<K, T>], parts: [Lineage<K, T>]) -> Bool {
  left = @applied_to(name, @reached(name, trail, parts), parts).size
  left > 100_000 or trail.size + 1 > 100_000 or events_in(trail) + left > 10_000_000
}

// The rule's step is refused with this problem. An overflow comes before a limit.
spec fn Rule.is_refused(
  self,
  name: Str,
  trail: [Step<K, T>],
  parts: [Lineage<K, T>],
  problem: Problem,
) -> Bool {
  if @overflows(@reached(name, trail, parts)) {
    problem is :too_large(rule) and rule == name
  } else {
    @passes_limit(name, trail, parts) and problem is :too_many(rule) and rule == name
  }
}

// Each step was taken in its turn, and follows from the one before.
spec fn Rulebook.allows(self, proposed: Event<K, T>, trail: [Step<K, T>]) -> Bool {
  step = trail.last() else return true
  earlier = trail[..trail.size - 1]
  parts = @parts_after(proposed, earlier)
  @allows(proposed, earlier)
    and @is_in_turn(step, earlier, parts)
    and @rules[step.rule].explains(step, earlier, parts)
}

// It's done only if no rule is ready, and a pause offers just the rules that may go next.
spec fn Rulebook.stops_rightly(self, proposed: Event<K, T>, progress: Progress<K, T>) -> Bool {
  parts = @parts_after(proposed, progress.steps())
  match progress {
    :done(Outcome { events, trail, .. }) => {
      identical(events, events_after(proposed, trail))
        and every name, _ in @rules { not @is_ready(name, trail, parts) }
    }
    :paused(Pause { events, trail, options, proposed: kept }) => {
      identical(kept, proposed)
        and identical(events, events_after(proposed, trail))
        and options.size >= 2
        and @is_in_order(options)
        and (every name in options { @may_go_next(name, trail, parts) })
        and every name, _ in @rules {
          if @may_go_next(name, trail, parts) { options.has(name) }
        }
    }
  }
}

// Each name is later in the book than those before it, so none is listed twice.
spec fn Rulebook.is_in_order(self, names: [Text]) -> Bool {
  every j in 0..names.size {
    every i in 0..j { @is_before(names[i], names[j]) }
  }
}

spec fn Rulebook.is_before(self, first: Str, second: Str) -> Bool {
  @rules.position(first) is some(i) and @rules.position(second) is some(j) and i < j
}

// The laws that a resolution keeps, whether it's done or paused.
spec fn Rulebook.is_lawful(self, proposed: Event<K, T>, progress: Progress<K, T>) -> Bool {
  @allows(proposed, progress.steps())
    and @stops_rightly(proposed, progress)
    and if progress is :done(outcome) {
      outcome.spent == @spent_in(outcome.trail) and outcome.draws == @draws_in(outcome.trail)
    }
}

// The book as it is now leads to this very pause.
spec fn Rulebook.would_ask(self, pause: Pause<K, T>) -> Bool {
  @is_lawful(pause.proposed, :paused(pause))
}

// The only pause that's `==` to this one is the very same. That's so of every pause whose kinds and
// targets are Texts, whole numbers or the like, but a NaN or a type's own `equals` can undo it.
spec fn Pause.compares_exactly(self) -> Bool {
  self == self and every other: Pause<K, T> { (self == other) == identical(self, other) }
}

// The trail is the pause's, then the choice applied to the events that the pause showed, and then
// any later steps.
spec fn Rulebook.carries_on(self, pause: Pause<K, T>, choice: Str, trail: [Step<K, T>]) -> Bool {
  pause.trail.is_prefix_of(trail)
    and trail.get(pause.trail.size) is some(step)
    and step.rule == choice
    and step.was_chosen
    and @rules.get(choice) is some(rule)
    and rule.explains(step, pause.trail, @parts_after(pause.proposed, pause.trail))
}

// A resolution begins with this trail, if its ties are settled by these choices.
spec fn Rulebook.leads_to(
  self,
  proposed: Event<K, T>,
  choices: [Text],
  trail: [Step<K, T>],
) -> Bool {
  @allows(proposed, trail) and chosen_in(trail).is_prefix_of(choices)
}

// After the trail it's this rule's turn, as the only one that may go next or as the next choice.
spec fn Rulebook.is_due(
  self,
  name: Str,
  proposed: Event<K, T>,
  choices: [Text],
  trail: [Step<K, T>],
) -> Bool {
  parts = @parts_after(proposed, trail)
  @may_go_next(name, trail, parts)
    and if @has_rival(name, trail, parts) { is_next_choice(name, choices, trail) }
}

spec fn is_next_choice<K: Owned + Copy + Equal, T: Owned + Copy + Equal>(
  name: Str,
  choices: [Text],
  trail: [Step<K, T>],
) -> Bool {
  choices.get(chosen_in(trail).size) is some(choice) and choice == name
}

// The resolution gets as far as this trail, and then has this problem.
spec fn Rulebook.is_stuck(
  self,
  proposed: Event<K, T>,
  choices: [Text],
  trail: [Step<K, T>],
  problem: Problem,
) -> Bool {
  @leads_to(proposed, choices, trail) and match problem {
    :too_large(name) | :too_many(name) => {
      @is_due(name, proposed, choices, trail)
        and @rules[name].is_refused(name, trail, @parts_after(proposed, trail), problem)
    }
    :not_offered(choice) => {
      is_next_choice(choice, choices, trail)
        and every name, _ in @rules { not @is_due(name, proposed, choices, trail) }
    }
    :name_taken(_) | :stale => false
  }
}

// Following the rules and the choices really does run into this problem.
spec fn Rulebook.runs_into(self, proposed: Event<K, T>, choices: [Text], problem: Problem) -> Bool {
  any trail: List<Step<K, T>> { @is_stuck(proposed, choices, trail, problem) }
}

spec fn Rulebook.spent_in(self, trail: [Step<K, T>]) -> [Text] {
  trail.flat_map(step => @spent_by(step))
}

// The rule's name for each event that it changed, if it has a limit on its charges.
spec fn Rulebook.spent_by(self, step: Step<K, T>) -> [Text] {
  if @has_limit(step.rule) { step.changes.map(_ => step.rule) } else { [] }
}

spec fn Rulebook.has_limit(self, name: Str) -> Bool {
  @rules.get(name) is some(rule) and rule.charges is not none
}

// Each of these rules has a charge for each time that it's listed.
spec fn Rulebook.can_spend(self, names: [Text]) -> Bool {
  every name in names {
    @rules.get(name) is some(rule) and rule.charges is some(left) and names.count_of(name) <= left
  }
}

spec fn Rulebook.draws_in(self, trail: [Step<K, T>]) -> [Draw] {
  trail.flat_map(step => @draws_of(step))
}

// What the rule drew from each event that it changed, if it has a pool.
spec fn Rulebook.draws_of(self, step: Step<K, T>) -> [Draw] {
  if not @has_pool(step.rule) { return [] }
  step.changes.map(change => Draw { rule: step.rule, amount: change.drawn })
}

spec fn Rulebook.has_pool(self, name: Str) -> Bool {
  @rules.get(name) is some(rule) and rule.pool is not none
}

// What these draws take from one rule's pool.
spec fn total_for(name: Str, draws: [Draw]) -> Int {
  draws.sum(draw => if draw.rule == name { draw.amount } else { 0 })
}

// Each of these rules has a pool that's enough for all its draws.
spec fn Rulebook.can_draw(self, draws: [Draw]) -> Bool {
  every draw in draws {
    @rules.get(draw.rule) is some(rule)
      and rule.pool is some(pool)
      and total_for(draw.rule, draws) <= pool.left
  }
}

// This is the earlier book, with one charge less for each time that a rule is listed, each draw
// taken from its rule's pool, and no other change.
spec fn Rulebook.has_spent(self, earlier: Rulebook<K, T>, names: [Text], draws: [Draw]) -> Bool {
  @rules.size == earlier.rules.size and every at in 0..@rules.size {
    name = earlier.rules.key_at(at)
    was = earlier.rules.value_at(at)
    now = @rules.value_at(at)
    @rules.key_at(at) == name
      and identical(now, Rule { ..was, charges: now.charges, pool: now.pool })
      and (if was.pool is some(before) {
        now.pool is some(after)
          and after.share == before.share
          and after.left == before.left - total_for(name, draws)
      } else {
        now.pool is none and total_for(name, draws) == 0
      })
      and if was.charges is some(before) {
        now.charges is some(after) and after == before - names.count_of(name)
      } else {
        now.charges is none and not names.has(name)
      }
  }
}

// The rules in the trail that the caller chose.
spec fn chosen_in<K: Owned + Copy + Equal, T: Owned + Copy + Equal>(trail: [Step<K, T>]) -> [Text] {
  trail.filter(step => step.was_chosen).map(step => step.rule)
}

spec fn Rulebook.ignores(self, event: Event<K, T>) -> Bool {
  every _, rule in @rules { not rule.when.covers(event) }
}

spec fn Rulebook.only_moves_amounts(self) -> Bool {
  every _, rule in @rules { rule.instead is :split(_) | :redirect(_) }
}

spec fn is_never_split<K: Owned + Copy + Equal, T: Owned + Copy + Equal>(
  trail: [Step<K, T>],
) -> Bool {
  every step in trail { step.events.size <= 1 }
}

// What must never happen to a caller. It uses none of the laws, and of the meanings only which
// events a rule is about, so that it would catch a mistake that they shared with the code. Each
// resume makes the trail longer, so the limit on its size also ends a run of pauses.
spec fn Rulebook.is_harmless(self, proposed: Event<K, T>, progress: Progress<K, T>) -> Bool {
  events: [Event<K, T>] = match progress {
    :done(outcome) => outcome.events
    :paused(pause) => pause.events
  }

  (every event in events { event.amount > 0 })
    and (if @only_moves_amounts() { events.sum(event => event.amount) == proposed.amount })
    and events.size <= 100_000
    and progress.steps().size <= 100_000
    and progress.steps().sum(step => step.events.size) <= 10_000_000
    and (if is_never_split(progress.steps()) {
      progress.steps().all_distinct(step => step.rule) and progress.steps().size <= @rules.size
    })
    and never_comes_back(progress.steps())
    and @never_picks(progress.steps())
    and @passes_rests_on(progress.steps())
    and @keeps_floors(progress.steps())
    and match progress {
      :done(outcome) => @charges_fairly(outcome) and @draws_fairly(outcome)
      :paused(pause) => pause.options.all_distinct(name => name) and @is_worth_asking(pause)
    }
}

// Once a rule has changed all the events that there were, everything is derived from its work, so
// it's never in the trail again.
spec fn never_comes_back<K: Owned + Copy + Equal, T: Owned + Copy + Equal>(
  trail: [Step<K, T>],
) -> Bool {
  every j in 0..trail.size {
    every i in 0..j {
      if changed_all(trail, i) { trail[i].rule != trail[j].rule }
    }
  }
}

spec fn changed_all<K: Owned + Copy + Equal, T: Owned + Copy + Equal>(
  trail: [Step<K, T>],
  at: Int,
) -> Bool {
  0 <= at < trail.size and (at == 0 or trail[at].changes.size == trail[at - 1].events.size)
}

// No step takes an event unasked from a rule of the same tier that's yet to have a turn.
spec fn Rulebook.never_picks(self, trail: [Step<K, T>]) -> Bool {
  every at, step in trail { step.was_chosen or @robs_no_rule(step, trail[..at]) }
}

spec fn Rulebook.robs_no_rule(self, step: Step<K, T>, earlier: [Step<K, T>]) -> Bool {
  @rules.get(step.rule) is some(rule) and every name, other in @rules {
    name == step.rule
      or other.tier != rule.tier
      or other.charges == 0
      or (other.pool is some(pool) and pool.left == 0)
      or (any each in earlier { each.rule == name })
      or every change in step.changes { not other.is_about(change.before) }
  }
}

// A rule with a limit is listed as spent once for each change that it made, and had that many
// charges. No other rule is listed.
spec fn Rulebook.charges_fairly(self, outcome: Outcome<K, T>) -> Bool {
  every name, rule in @rules {
    changes = outcome.trail.sum(step => if step.rule == name { step.changes.size } else { 0 })
    if rule.charges is some(limit) {
      outcome.spent.count_of(name) == changes and changes <= limit
    } else {
      outcome.spent.count_of(name) == 0
    }
  }
}

// The draws that are listed for a rule add up to what the trail says that it drew, and its pool had
// that much. No rule without a pool is listed.
spec fn Rulebook.draws_fairly(self, outcome: Outcome<K, T>) -> Bool {
  every name, rule in @rules {
    drawn = outcome.trail.sum(step => {
      if step.rule == name { step.changes.sum(change => change.drawn) } else { 0 }
    })

    if rule.pool is some(pool) {
      total_for(name, outcome.draws) == drawn and drawn <= pool.left
    } else {
      every draw in outcome.draws { draw.rule != name }
    }
  }
}

spec fn Rulebook.passes_rests_on(self, trail: [Step<K, T>]) -> Bool {
  every step in trail {
    @rules.get(step.rule) is some(rule)
      and every change in step.changes { rule.passes_rest_on(change) }
  }
}

// A rule with a pool draws something, and no more than the event has. What it doesn't draw still
// reaches the same target as the same kind, and a prevent stops just what it paid for.
spec fn Rule.passes_rest_on(self, change: Change<K, T>) -> Bool {
  rest = change.before.amount - change.drawn
  total = change.after.sum(event => event.amount)
  (if @instead is :split(_) | :redirect(_) { total == change.before.amount })
    and if @pool is none {
      change.drawn == 0
    } else {
      0 < change.drawn <= change.before.amount
        and (if @instead is :prevent { total == rest })
        and if rest > 0 {
          change.after.last() is some(last)
            and identical(last.kind, change.before.kind)
            and identical(last.target, change.before.target)
            and if @instead is :alter(_) | :split(_) {
              last.amount >= rest
            } else {
              last.amount == rest
            }
        }
    }
}

spec fn Rulebook.keeps_floors(self, trail: [Step<K, T>]) -> Bool {
  every step in trail {
    @rules.get(step.rule) is some(rule)
      and every change in step.changes { rule.keeps_floor(change) }
  }
}

// The floor, or all of a smaller event, still reaches the same target as the same kind, and no pool
// pays for it. A floor never makes a prevented event worse than it was.
spec fn Rule.keeps_floor(self, change: Change<K, T>) -> Bool {
  least = min(@floor, change.before.amount)
  total = change.after.sum(event => event.amount)
  change.drawn + least <= change.before.amount
    and (if @instead is :prevent {
      total <= change.before.amount and if @pool is none { total == least }
    })
    and if least > 0 {
      change.after.last() is some(last)
        and identical(last.kind, change.before.kind)
        and identical(last.target, change.before.target)
        and last.amount >= least
    }
}

// Each option matches one of the pause's events that another option of its tier matches too.
spec fn Rulebook.is_worth_asking(self, pause: Pause<K, T>) -> Bool {
  every name in pause.options {
    any other in pause.options { other != name and @both_match(name, other, pause.events) }
  }
}

spec fn Rulebook.both_match(self, first: Str, second: Str, events: [Event<K, T>]) -> Bool {
  @rules.get(first) is some(a)
    and @rules.get(second) is some(b)
    and a.tier == b.tier
    and any event in events { a.is_about(event) and b.is_about(event) }
}
