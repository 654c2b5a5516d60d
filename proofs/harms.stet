// Shows that a lawful resolution does none of the harm that the claims rule out.

part of instead

proof fn Rulebook.trail_is_harmless(self, proposed: Event<K, T>, trail: [Step<K, T>]) {
  require @allows(proposed, trail)
  claim every event in events_after(proposed, trail) { event.amount > 0 }
  claim every step in trail { @rules.has(step.rule) }
  claim events_after(proposed, trail) == @parts_after(proposed, trail).map(part => part.event)
  claim events_after(proposed, trail).size <= 100_000 and trail.size <= 100_000
  claim if @only_moves_amounts() {
    events_after(proposed, trail).sum(event => event.amount) == proposed.amount
  }

  decreases trail.size

  if trail.last() is some(step) {
    earlier = trail[..trail.size - 1]
    @trail_is_harmless(proposed, earlier)
    @rules[step.rule].step_is_harmless(
      step.rule,
      step.changes.size,
      @parts_after(proposed, earlier),
    )
  }
}

proof fn Rule.step_is_harmless(self, name: Str, count: Int, parts: [Lineage<K, T>]) {
  require every part in parts { part.event.amount > 0 }

  spec after = @applied_to(name, count, parts)
  claim every part in after { part.event.amount > 0 }
  claim if @instead is :split(_) | :redirect(_) {
    after.sum(part => part.event.amount) == parts.sum(part => part.event.amount)
  }

  decreases parts.size

  if parts.last() is some(last) {
    @step_is_harmless(name, count, parts[..parts.size - 1])
    @instead.is_harmless(last.event)
  }
}

proof fn Effect.is_harmless(self, event: Event<K, T>) {
  claim every each in @outcome_of(event) { each.amount > 0 }
  claim if self is :split(_) | :redirect(_) {
    @outcome_of(event).sum(each => each.amount) == event.amount
  }

  if self is :split(parts) {
    event.shares_add_up(parts)
    made = event.shares(parts) + [event.resized(event.left_after(parts))]
    filter_sum(made, each => each.amount != 0, each => each.amount)
  }
}

proof fn Event.shares_add_up(self, parts: [Part<K, T>]) {
  claim @shares(parts).sum(share => share.amount) + @left_after(parts) == @amount
}

proof fn Rulebook.lawful_is_harmless(self, proposed: Event<K, T>, progress: Progress<K, T>) {
  require @is_lawful(proposed, progress)
  claim @is_harmless(proposed, progress)

  @trail_is_harmless(proposed, progress.steps())
  if is_never_split(progress.steps()) {
    @unsplit_has_no_repeats(proposed, progress.steps())
    pigeonhole(progress.steps(), step => step.rule, @rules.keys())
  }
}

// An event that's never split carries the name of every rule in its trail.
proof fn Rulebook.unsplit_has_no_repeats(self, proposed: Event<K, T>, trail: [Step<K, T>]) {
  require @allows(proposed, trail), is_never_split(trail)

  spec parts = @parts_after(proposed, trail)
  claim parts.size <= 1 and every part in parts {
    every step in trail { part.applied.has(step.rule) }
  }

  claim every j in 0..trail.size {
    every i in 0..j { trail[i].rule != trail[j].rule }
  }

  decreases trail.size

  if trail.last() is some(step) {
    earlier = trail[..trail.size - 1]
    @unsplit_has_no_repeats(proposed, earlier)
    before = @parts_after(proposed, earlier)
    rule = @rules[step.rule]
    prove before.size == 1 and @is_open(step.rule, earlier, before[0])
    prove rule.fitting(step.rule, before) == [before[0].event]
    prove step.changes.size == 1
    prove parts
      == with_past(rule.instead.outcome_of(before[0].event), before[0].applied + [step.rule])
  }
}

proof fn Rulebook.ignored_has_no_trail(self, proposed: Event<K, T>, trail: [Step<K, T>]) {
  require @ignores(proposed), @allows(proposed, trail)
  claim trail.size == 0
  decreases trail.size

  if trail.size > 0 { @ignored_has_no_trail(proposed, trail[..trail.size - 1]) }
}
