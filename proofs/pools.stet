// Shows that a lawful resolution takes from each pool just what it drew, and lets each rest and
// each floor through.

part of instead

proof fn Rulebook.draws_are_limited(self, proposed: Event<K, T>, trail: [Step<K, T>], name: Text) {
  require @allows(proposed, trail)
  claim if @rules.get(name) is some(rule) and rule.pool is some(pool) {
    drawn_by(name, trail) <= pool.left
  }

  claim drawn_by(name, trail) == trail.sum(step => {
    if step.rule == name { step.changes.sum(change => change.drawn) } else { 0 }
  })

  decreases trail.size

  if trail.size > 0 { @draws_are_limited(proposed, trail[..trail.size - 1], name) }
}

proof fn Rulebook.outcome_draws_fairly(self, proposed: Event<K, T>, outcome: Outcome<K, T>) {
  require @is_lawful(proposed, :done(outcome))
  claim @draws_fairly(outcome)

  prove every name, rule in @rules {
    drawn = outcome.trail.sum(step => {
      if step.rule == name { step.changes.sum(change => change.drawn) } else { 0 }
    })

    if rule.pool is some(pool) {
      total_for(name, outcome.draws) == drawn and drawn <= pool.left
    } else {
      every draw in outcome.draws { draw.rule != name }
    }
  } by {
    @draws_add_up(outcome.trail, name)
    @draws_are_limited(proposed, outcome.trail, name)
  }
}

// A rule with a pool draws something from each event that it reaches, and any other draws nothing.
proof fn Rule.draws_something(self, events: [Event<K, T>], gone: Int) {
  require every event in events { @is_about(event) }
  claim every portion in @portions_of(events, gone) { (portion.drawn > 0) == (@pool is not none) }
  decreases events.size

  if events.size > 0 { @draws_something(events[..events.size - 1], gone) }
}

proof fn Rule.effect_keeps_rest_and_floor(self, change: Change<K, T>) {
  require identical(change.after, @outcome_of(change.before, change.drawn))
  require not @overflows_on(change.before, change.drawn)
  require change.drawn <= change.before.above(@floor), (change.drawn > 0) == (@pool is not none)
  claim @passes_rest_on(change) and @keeps_floor(change)

  @effect_is_harmless(change.before, change.drawn)
}

proof fn Rule.step_keeps_rests_and_floor(
  self,
  step: Step<K, T>,
  trail: [Step<K, T>],
  lineages: [Lineage<K, T>],
) {
  require @explains(step, trail, lineages)
  claim every i, change in step.changes { @passes_rest_on(change) and @keeps_floor(change) } by {
    @draws_something(@within_charges(step.rule, trail, lineages), drawn_by(step.rule, trail))
    portion = @reached(step.rule, trail, lineages)[i]
    prove identical(portion.event, change.before) and portion.drawn == change.drawn
    @effect_keeps_rest_and_floor(change)
  }
}

proof fn Rulebook.trail_keeps_rests_and_floors(self, proposed: Event<K, T>, trail: [Step<K, T>]) {
  require @allows(proposed, trail)
  claim @passes_rests_on(trail) and @keeps_floors(trail)
  decreases trail.size

  if trail.last() is some(step) {
    earlier = trail[..trail.size - 1]
    @trail_keeps_rests_and_floors(proposed, earlier)
    @rules[step.rule].step_keeps_rests_and_floor(step, earlier, @lineages_after(proposed, earlier))
  }
}
