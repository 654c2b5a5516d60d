// Choosing between rules that tie, and pauses that go stale.

import ../instead { Event, Part, Pattern, Pause, Pool, Rule, Rulebook }
import ./helpers { applied, blow, book_of, charged, done, floored, fury_and_armor, most, on }
import ./helpers { on_all, paused }

test "the choice decides the order, and the other rule still applies" {
  var book = fury_and_armor()
  pause = paused(book.resolve(blow("knight", 5)))
  expect done(book.preview_choice(pause, "fury")).events == [blow("knight", 8)]
  expect done(book.preview_choice(pause, "armor")).events == [blow("knight", 6)]
  expect book == fury_and_armor()

  outcome = done(book.resume(pause, "armor"))
  expect outcome.events == [blow("knight", 6)] and outcome.spent == ["armor", "fury"]
  expect outcome.trail.map(step => step.was_chosen) == [true, false]
  expect book.rules.all((_, rule) => rule.charges == 0)
}

test "an option that the choice leaves nothing to do spends nothing" {
  var book = fury_and_armor()
  expect done(book.resume(paused(book.resolve(blow("knight", 2))), "armor")).spent == ["armor"]
  expect book.rules["fury"].charges == 1
}

test "a resolution can pause again, and spends only at the end" {
  var book = fury_and_armor()
  book.add("rage", on_all(:alter(:plus(1))))
  second = paused(book.resume(paused(book.resolve(blow("knight", 5))), "armor"))
  expect second.options == ["fury", "rage"] and book.rules["armor"].charges == 1
  expect applied(done(book.resume(second, "rage"))) == ["armor", "rage", "fury"]
  expect book.rules["armor"].charges == 0
}

test "a rule can run out before a pause, and is spent only after the choice" {
  var book = book_of([
    ("blast", on("army", :replace(List.filled_by(3, n => Part { target: "unit {n}" })), -1)),
    ("plate", on_all(:alter(:minus(3)), 2)),
    ("late", on_all(:alter(:plus(1)), 3)),
    ("fury", on_all(:alter(:times(2)), 2)),
    ("empty", charged(on_all(:prevent, 1), 0)),
    ("ward", charged(on_all(:prevent), 1)),
  ])

  pause = paused(book.resolve(blow("army", 5)))
  expect pause.trail.map(step => step.rule) == ["blast", "ward"]
  expect pause.events == [blow("unit 1", 5), blow("unit 2", 5)]
  expect pause.options == ["plate", "fury"] and book.rules["ward"].charges == 1

  outcome = done(book.resume(pause, "fury"))
  expect outcome.events == [blow("unit 1", 8), blow("unit 2", 8)]
  expect applied(outcome) == ["blast", "ward", "fury", "plate", "late"]
  expect outcome.spent == ["ward"] and book.rules["ward"].charges == 0
}

test "one pause can be finished again, for as long as the book asks its question" {
  var book =
    book_of([("fury", charged(on_all(:alter(:times(2))), 2)), ("plate", on_all(:alter(:minus(3))))])

  pause = paused(book.resolve(blow("knight", 5)))
  expect done(book.resume(pause, "fury")).events == [blow("knight", 7)]
  expect book.rules["fury"].charges == 1
  expect done(book.resume(pause, "plate")).events == [blow("knight", 4)]
  expect book.rules["fury"].charges == 0
  expect book.resume(pause, each("fury", "plate")) fails :stale
}

test "a choice that wasn't offered is refused, and another can be made" {
  var book = fury_and_armor()
  book.add("late", on_all(:prevent, 1))
  pause = paused(book.resolve(blow("knight", 5)))
  name = each("late", "nobody", "")
  expect book.resume(pause, name) fails :not_offered(refused) and refused == name
  expect done(book.resume(pause, "fury")).spent == ["fury", "armor"]
}

test "two paused resolutions can't both have the last charge" {
  var book = fury_and_armor()
  first = paused(book.resolve(blow("knight", 5)))
  second = paused(book.resolve(blow("knight", 7)))
  expect done(book.resume(second, "fury")).spent == ["fury", "armor"]
  expect book.resume(first, "fury") fails :stale
  expect book.resume(second, "fury") fails :stale
  expect done(book.resolve(first.proposed)).events == [blow("knight", 5)]
}

test "a pause goes stale if a change to the book alters its question" {
  var book = fury_and_armor()
  pause = paused(book.resolve(blow("knight", 5)))
  match each(0..4) {
    0 => _ = book.remove("armor")
    1 => book.add("rival", on_all(:prevent))
    2 => book.add("earlier", on_all(:alter(:plus(1)), -1))
    else => book.add("overflows", on_all(:alter(:times(most)), -1))
  }

  expect book.resume(pause, "fury") fails :stale
}

test "a pause goes stale if its options change places, though the books are equal" {
  var book = fury_and_armor()
  pause = paused(book.resolve(blow("knight", 5)))
  book.add("fury", book.remove("fury") else panic("the book has this rule"))
  expect book == fury_and_armor()
  expect book.resume(pause, "fury") fails :stale
}

test "a pause outlasts a change that leaves its question alone" {
  var book = fury_and_armor()
  pause = paused(book.resolve(blow("knight", 5)))
  book.add("ward", charged(on("squire", :prevent, -1), 1))
  expect done(book.resolve(blow("squire", 1))).spent == ["ward"]

  book.add("late", on_all(:alter(:plus(1)), 1))
  expect done(book.resume(pause, "fury")).events == [blow("knight", 9)]
}

test "a pause that has been tampered with is refused" {
  var book = fury_and_armor()
  pause = paused(book.resolve(blow("knight", 5)))
  expect book.resume(Pause { ..pause, events: [blow("knight", 1)] }, "fury") fails :stale
}

test "a pause is stale if only a draw in its trail would differ" {
  target = each(1.0, 0.0 / 0.0)
  var book = Rulebook<F64, F64> {}
  book.add("toll", Rule {
    when: Pattern {},
    instead: :alter(:same),
    tier: -1,
    pool: Pool { left: 3 },
  })

  book.add("fury", Rule { when: Pattern {}, instead: :alter(:times(2)) })
  book.add("ward", Rule { when: Pattern {}, instead: :prevent })
  :paused(pause) =
    book.resolve(Event { kind: 1.0, target, amount: 5 }) else panic("it didn't pause")
  expect book.preview_choice(pause, "ward") is :done(_)

  book.rules["toll"].pool = each<Pool?>(Pool { left: 2 }, Pool { left: 4 }, none)
  expect book.resume(pause, "ward") fails :stale
}

test "a pause is stale after a change of floor only if its trail would differ" {
  var book = fury_and_armor()
  book.add("plate", floored(on_all(:alter(:minus(3)), -1), 1))
  pause = paused(book.resolve(blow("knight", 5)))

  book.rules["plate"].floor = 3
  expect book.preview_choice(pause, "armor") fails :stale

  book.rules["plate"].floor = 2
  book.rules["armor"].floor = 1
  expect done(book.resume(pause, "armor")).events == [blow("knight", 2)]
}
