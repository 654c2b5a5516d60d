// Shows that a lawful resolution does none of the harm that the claims rule out.

part of instead

proof fn Rulebook.trail_is_harmless(self, proposed: Event<K, T>, trail: [Step<K, T>]) {
  require @allows(proposed, trail)
  claim every event in events_after(proposed, trail) { event.amount > 0 }
  claim every step in trail { @rules.has(step.rule) }
  claim identical(
    events_after(proposed, trail),
    @lineages_after(proposed, trail).map(lineage => lineage.event),
  )
  claim events_after(proposed, trail).size <= 100_000 and trail.size <= 100_000
  claim events_in(trail) <= 10_000_000
  claim if @only_moves_amounts() {
    events_after(proposed, trail).sum(event => event.amount) == proposed.amount
  }

  decreases trail.size

  if trail.last() is some(step) {
    earlier = trail[..trail.size - 1]
    @trail_is_harmless(proposed, earlier)
    @rules[step.rule].step_is_harmless(
      step.rule,
      portions_in(step.changes),
      @lineages_after(proposed, earlier),
    )
  }
}

proof fn Rule.step_is_harmless(
  self,
  name: Str,
  portions: [Portion<K, T>],
  lineages: [Lineage<K, T>],
) {
  require every lineage in lineages { lineage.event.amount > 0 }

  spec after = @applied_to(name, portions, lineages)
  claim every lineage in after { lineage.event.amount > 0 }
  claim if @instead is :split(_) | :redirect(_) {
    after.sum(lineage => lineage.event.amount) == lineages.sum(lineage => lineage.event.amount)
  }

  decreases lineages.size

  if lineages.last() is some(last) {
    @step_is_harmless(name, portions, lineages[..lineages.size - 1])
    if portions.get(@fitting(name, lineages[..lineages.size - 1]).size) is some(portion) {
      @effect_is_harmless(last.event, portion.drawn)
    }
  }
}

proof fn Rule.effect_is_harmless(self, event: Event<K, T>, drawn: Amount) {
  claim every each in @outcome_of(event, drawn) { each.amount > 0 }
  claim if @instead is :split(_) | :redirect(_) {
    @outcome_of(event, drawn).sum(each => each.amount) == event.amount
  }

  if @instead is :split(parts) {
    shared = event.resized(event.amount - @rest_of(event, drawn))
    shared.shares_add_up(parts, min(shared.amount, event.above(@floor)))
  }
}

proof fn Event.shares_add_up(self, parts: [Part<K, T>], spare: Amount) {
  claim @shares(parts, spare).sum(share => share.amount) + @left_after(parts, spare) == spare
}

proof fn Rulebook.lawful_is_harmless(self, proposed: Event<K, T>, progress: Progress<K, T>) {
  require @is_lawful(proposed, progress)
  claim @is_harmless(proposed, progress)

  @trail_is_harmless(proposed, progress.steps())
  @trail_never_comes_back(proposed, progress.steps())
  @trail_never_picks(proposed, progress.steps())
  @trail_keeps_rests_and_floors(proposed, progress.steps())
  match progress {
    :done(outcome) => {
      @outcome_charges_fairly(proposed, outcome)
      @outcome_draws_fairly(proposed, outcome)
    }
    :paused(pause) => @pause_is_worth_asking(pause)
  }

  if is_never_split(progress.steps()) {
    @unsplit_has_no_repeats(proposed, progress.steps())
    pigeonhole(progress.steps(), step => step.rule, @rules.keys())
  }
}

// An event that's never split carries the name of every rule in its trail.
proof fn Rulebook.unsplit_has_no_repeats(self, proposed: Event<K, T>, trail: [Step<K, T>]) {
  require @allows(proposed, trail), is_never_split(trail)

  spec lineages = @lineages_after(proposed, trail)
  claim lineages.size <= 1 and every lineage in lineages {
    every step in trail { lineage.applied.has(step.rule) }
  }

  claim every j in 0..trail.size {
    every i in 0..j { trail[i].rule != trail[j].rule }
  }

  decreases trail.size

  if trail.last() is some(step) {
    earlier = trail[..trail.size - 1]
    @unsplit_has_no_repeats(proposed, earlier)
    prove step.changes.size == 1
  }
}

proof fn Rulebook.ignored_has_no_trail(self, proposed: Event<K, T>, trail: [Step<K, T>]) {
  require @ignores(proposed), @allows(proposed, trail)
  claim trail.size == 0
  decreases trail.size

  if trail.size > 0 { @ignored_has_no_trail(proposed, trail[..trail.size - 1]) }
}

// A step adds its own rule to the past of the events that it makes, and takes none away.
proof fn Rule.past_only_grows(
  self,
  name: Str,
  portions: [Portion<K, T>],
  lineages: [Lineage<K, T>],
  other: Text,
) {
  spec after = @applied_to(name, portions, lineages)
  claim if every lineage in lineages { lineage.applied.has(other) } {
    every lineage in after { lineage.applied.has(other) }
  }

  claim if other != name and every lineage in lineages { not lineage.applied.has(other) } {
    every lineage in after { not lineage.applied.has(other) }
  }

  decreases lineages.size

  if lineages.size > 0 {
    @past_only_grows(name, portions, lineages[..lineages.size - 1], other)
  }
}

proof fn Rule.marks_all(self, name: Text, portions: [Portion<K, T>], lineages: [Lineage<K, T>]) {
  require portions.size >= lineages.size, every lineage in lineages { @fits(name, lineage) }
  claim every lineage in @applied_to(name, portions, lineages) { lineage.applied.has(name) }
  decreases lineages.size

  if lineages.size > 0 { @marks_all(name, portions, lineages[..lineages.size - 1]) }
}

proof fn Rulebook.all_carry_its_name(self, proposed: Event<K, T>, trail: [Step<K, T>], at: Int) {
  require @allows(proposed, trail), changed_all(trail, at)
  claim every lineage in @lineages_after(proposed, trail) { lineage.applied.has(trail[at].rule) }
  decreases trail.size

  step = trail[trail.size - 1]
  earlier = trail[..trail.size - 1]
  lineages = @lineages_after(proposed, earlier)
  rule = @rules[step.rule]
  if at < earlier.size {
    @all_carry_its_name(proposed, earlier, at)
    rule.past_only_grows(step.rule, portions_in(step.changes), lineages, trail[at].rule)
  } else {
    @trail_is_harmless(proposed, earlier)
    prove step.changes.size >= 1
    rule.marks_all(step.rule, portions_in(step.changes), lineages)
  }
}

proof fn Rulebook.trail_never_comes_back(self, proposed: Event<K, T>, trail: [Step<K, T>]) {
  require @allows(proposed, trail)
  claim never_comes_back(trail)
  decreases trail.size

  if trail.last() is some(step) {
    earlier = trail[..trail.size - 1]
    @trail_never_comes_back(proposed, earlier)
    prove every at in 0..earlier.size {
      if changed_all(earlier, at) { earlier[at].rule != step.rule }
    } by {
      @all_carry_its_name(proposed, earlier, at)
    }
  }
}

proof fn Rulebook.unused_has_no_past(self, proposed: Event<K, T>, trail: [Step<K, T>], name: Text) {
  require @allows(proposed, trail), every step in trail { step.rule != name }
  claim uses_of(name, trail) == 0 and drawn_by(name, trail) == 0
  claim every lineage in @lineages_after(proposed, trail) { not lineage.applied.has(name) }
  decreases trail.size

  if trail.last() is some(step) {
    earlier = trail[..trail.size - 1]
    @unused_has_no_past(proposed, earlier, name)
    @rules[step.rule].past_only_grows(
      step.rule,
      portions_in(step.changes),
      @lineages_after(proposed, earlier),
      name,
    )
  }
}

proof fn Rulebook.unasked_is_alone(
  self,
  name: Str,
  trail: [Step<K, T>],
  lineages: [Lineage<K, T>],
) {
  require @may_go_next(name, trail, lineages), not @has_rival(name, trail, lineages)
  claim @is_alone(name, trail, lineages)
}

proof fn Rulebook.step_robs_no_rule(
  self,
  proposed: Event<K, T>,
  trail: [Step<K, T>],
  step: Step<K, T>,
) {
  spec lineages = @lineages_after(proposed, trail)

  require @allows(proposed, trail), @is_in_turn(step, trail, lineages), not step.was_chosen
  require @rules[step.rule].explains(step, trail, lineages)

  claim @robs_no_rule(step, trail)

  rule = @rules[step.rule]
  @unasked_is_alone(step.rule, trail, lineages)
  prove every i, change in step.changes {
    identical(change.before, rule.fitting(step.rule, lineages)[i])
  }

  prove every change in step.changes {
    any lineage in lineages {
      identical(lineage.event, change.before) and @is_open(step.rule, trail, lineage)
    }
  }

  prove every name, other in @rules {
    if name != step.rule
        and other.tier == rule.tier
        and other.charges != 0
        and (if other.pool is some(pool) { pool.left > 0 })
        and every each in trail { each.rule != name } {
      every lineage in lineages {
        not (@is_open(step.rule, trail, lineage) and other.is_about(lineage.event))
      }
    }
  } by {
    @unused_has_no_past(proposed, trail, name)
  }
}

proof fn Rulebook.trail_never_picks(self, proposed: Event<K, T>, trail: [Step<K, T>]) {
  require @allows(proposed, trail)
  claim @never_picks(trail)
  decreases trail.size

  if trail.last() is some(step) {
    earlier = trail[..trail.size - 1]
    @trail_never_picks(proposed, earlier)
    if not step.was_chosen { @step_robs_no_rule(proposed, earlier, step) }
  }
}

proof fn Rulebook.uses_are_limited(self, proposed: Event<K, T>, trail: [Step<K, T>], name: Text) {
  require @allows(proposed, trail)
  claim if @rules.get(name) is some(rule) and rule.charges is some(limit) {
    uses_of(name, trail) <= limit
  }

  decreases trail.size

  if trail.size > 0 { @uses_are_limited(proposed, trail[..trail.size - 1], name) }
}

proof fn Rulebook.outcome_charges_fairly(self, proposed: Event<K, T>, outcome: Outcome<K, T>) {
  require @is_lawful(proposed, :done(outcome))
  claim @charges_fairly(outcome)

  prove every name, rule in @rules {
    outcome.spent.count_of(name)
        == (if @has_limit(name) { uses_of(name, outcome.trail) } else { 0 })
      and if rule.charges is some(limit) { uses_of(name, outcome.trail) <= limit }
  } by {
    @spent_counts_uses(outcome.trail, name)
    @uses_are_limited(proposed, outcome.trail, name)
  }
}

proof fn Rulebook.pause_is_worth_asking(self, pause: Pause<K, T>) {
  require @would_ask(pause)
  claim @is_worth_asking(pause)

  trail = pause.trail
  lineages = @lineages_after(pause.proposed, trail)
  @trail_is_harmless(pause.proposed, trail)

  // If any rule were alone, only one could go next.
  prove @may_go_next(pause.options[0], trail, lineages)
    and @may_go_next(pause.options[1], trail, lineages)
  prove every name, _ in @rules { not @is_alone(name, trail, lineages) }
  prove every name in pause.options {
    any other in pause.options { other != name and @both_match(name, other, pause.events) }
  } by {
    @contender_has_match(name, pause, lineages)
  }
}

proof fn Rulebook.contender_has_match(
  self,
  name: Text,
  pause: Pause<K, T>,
  lineages: [Lineage<K, T>],
) {
  spec trail = pause.trail

  require @is_foremost(name, trail, lineages), not @is_alone(name, trail, lineages)
  require identical(pause.events, lineages.map(lineage => lineage.event))
  require every other, _ in @rules {
    if @is_foremost(other, trail, lineages) { pause.options.has(other) }
  }

  claim any other in pause.options { other != name and @both_match(name, other, pause.events) }
}
