// Plain readings of a trail or its draws, which take no account of any rule. The laws and the harms
// may both use them. None of this is compiled.

part of instead

spec fn Progress.steps(self) -> [Step<K, T>] {
  match self {
    :done(outcome) => outcome.trail
    :paused(pause) => pause.trail
  }
}

// How many events the rule has applied to.
spec fn uses_of<K: Owned + Copy + Equal, T: Owned + Copy + Equal>(
  name: Str,
  trail: [Step<K, T>],
) -> Int {
  trail.sum(step => if step.rule == name { step.changes.size } else { 0 })
}

// How much the rule has drawn.
spec fn drawn_by<K: Owned + Copy + Equal, T: Owned + Copy + Equal>(
  name: Str,
  trail: [Step<K, T>],
) -> Int {
  trail.sum(step => if step.rule == name { total_drawn(portions_in(step.changes)) } else { 0 })
}

spec fn portions_in<K: Owned + Copy + Equal, T: Owned + Copy + Equal>(
  changes: [Change<K, T>],
) -> [Portion<K, T>] {
  changes.map(change => Portion { event: change.before, drawn: change.drawn })
}

// What would happen if the resolution stopped after this trail.
spec fn events_after<K: Owned + Copy + Equal, T: Owned + Copy + Equal>(
  proposed: Event<K, T>,
  trail: [Step<K, T>],
) -> [Event<K, T>] {
  if trail.last() is some(last) {
    last.events
  } else if proposed.amount > 0 {
    [proposed]
  } else {
    []
  }
}

// The events that the trail's steps leave, added up.
spec fn events_in<K: Owned + Copy + Equal, T: Owned + Copy + Equal>(trail: [Step<K, T>]) -> Int {
  trail.sum(step => step.events.size)
}

// The rules in the trail that the caller chose.
spec fn chosen_in<K: Owned + Copy + Equal, T: Owned + Copy + Equal>(trail: [Step<K, T>]) -> [Text] {
  trail.filter(step => step.was_chosen).map(step => step.rule)
}

// What these draws take from one rule's pool.
spec fn total_for(name: Str, draws: [Draw]) -> Int {
  draws.sum(draw => if draw.rule == name { draw.amount } else { 0 })
}
