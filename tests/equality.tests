// Kinds and targets whose `==` doesn't mean "the very same".

import ../instead { Event, Part, Pattern, Rule, Rulebook }
import ./helpers { done, paused }

test "a NaN is in no pattern's list" {
  nan = 0.0 / 0.0
  event = Event<Text, F64> { kind: "damage", target: nan, amount: 5 }
  var book = Rulebook<Text, F64> {}
  book.add("ward", Rule { when: Pattern { targets: :only([nan]) }, instead: :prevent })
  missed = done(book.resolve(event))
  expect missed.events is [same] and same.target.is_nan() and same.amount == 5
  expect missed.trail.is_empty()

  book.rules["ward"].when.targets = :all_but([nan])
  prevented = done(book.resolve(event))
  expect prevented.events.is_empty() and prevented.trail.size == 1
}

test "a pause can be resumed even if a kind or a target isn't equal to itself" {
  nan = 0.0 / 0.0
  (kind, target) = each((nan, 1.0), (1.0, nan))
  var book = Rulebook<F64, F64> {}
  book.add("rage", Rule { when: Pattern {}, instead: :alter(:plus(1)), tier: -1 })
  book.add("fury", Rule { when: Pattern {}, instead: :alter(:times(2)) })
  book.add("armor", Rule { when: Pattern {}, instead: :alter(:minus(2)) })
  :paused(pause) = book.resolve(Event { kind, target, amount: 5 }) else panic("it didn't pause")
  expect book.resume(pause, "fury") is :done(outcome) and outcome.events[0].amount == 10

  // It still goes stale when it should.
  match each(0..4) {
    0 => book.rules["rage"].instead = :alter(:plus(2))
    1 => book.rules["rage"].instead = :replace([Part { kind: 2.0, amount: :plus(1) }])
    2 => book.rules["rage"].instead = :replace([Part { target: 2.0, amount: :plus(1) }])
    else => book.add("rival", Rule { when: Pattern {}, instead: :prevent })
  }

  expect book.resume(pause, "fury") fails :stale
}

type Unit { id: Int, name: Text }

Unit is Equal {
  fn equals(self, other: Unit) -> Bool { @id == other.id }
}

test "a target's own equals decides whether a pause is stale" {
  squire = Unit { id: 2, name: "squire" }
  var book = Rulebook<Text, Unit> {}
  book.add("decoy", Rule { when: Pattern {}, instead: :redirect(squire), tier: -1 })
  book.add("fury", Rule { when: Pattern {}, instead: :alter(:times(2)) })
  book.add("plate", Rule { when: Pattern {}, instead: :alter(:minus(3)) })
  knight = Unit { id: 1, name: "knight" }
  pause = paused(book.resolve(Event { kind: "damage", target: knight, amount: 5 }))

  book.rules["decoy"].instead = :redirect(Unit { ..squire, name: "renamed" })
  [event] = done(book.resume(pause, "fury")).events else panic("not one event")
  expect event.amount == 7 and event.target.id == 2 and event.target.name == "renamed"

  book.rules["decoy"].instead = :redirect(Unit { ..squire, id: 3 })
  expect book.resume(pause, "fury") fails :stale
}
