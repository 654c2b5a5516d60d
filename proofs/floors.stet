// Shows that each rule of a lawful resolution lets its floor through.

part of instead

proof fn Rule.step_keeps_floor(
  self,
  step: Step<K, T>,
  trail: [Step<K, T>],
  lineages: [Lineage<K, T>],
) {
  require @explains(step, trail, lineages)
  claim every i, change in step.changes { @keeps_floor(change) } by {
    @draws_something(@within_charges(step.rule, trail, lineages), drawn_by(step.rule, trail))
    portion = @reached(step.rule, trail, lineages)[i]
    prove identical(portion.event, change.before) and portion.drawn == change.drawn
  }
}

proof fn Rulebook.trail_keeps_floors(self, proposed: Event<K, T>, trail: [Step<K, T>]) {
  require @allows(proposed, trail)
  claim @keeps_floors(trail)
  decreases trail.size

  if trail.last() is some(step) {
    earlier = trail[..trail.size - 1]
    @trail_keeps_floors(proposed, earlier)
    @rules[step.rule].step_keeps_floor(step, earlier, @lineages_after(proposed, earlier))
  }
}
