// Tells whether a replayed pause asks the question that the caller's did.

part of instead

// This is `==`, except for a kind or a target that isn't equal to itself, such as a position with a
// NaN in it. A pause that holds one would otherwise be stale from the start.
fn Pause.is_same_as(self, other: Pause<K, T>) -> Bool {
  claim if @compares_exactly() { result == identical(self, other) }

  if self == other { return true }
  self != self and @comparable() == other.comparable()
}

// A copy that has none in the place of each kind or target that isn't equal to itself.
fn Pause.comparable(self) -> Pause<K?, T?> {
  trail = @trail.map(step => step.comparable())
  events = @events.map(event => event.comparable())
  Pause { proposed: @proposed.comparable(), trail, events, options: @options }
}

fn Step.comparable(self) -> Step<K?, T?> {
  changes = @changes.map(change => Change {
    before: change.before.comparable(),
    after: change.after.map(event => event.comparable()),
    drawn: change.drawn,
  })

  events = @events.map(event => event.comparable())
  Step { rule: @rule, was_chosen: @was_chosen, changes, events }
}

fn Event.comparable(self) -> Event<K?, T?> {
  Event {
    kind: if @kind == @kind { some(@kind) } else { none },
    target: if @target == @target { some(@target) } else { none },
    amount: @amount,
  }
}
