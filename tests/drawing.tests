// What a rule with a pool draws within one resolution, and what becomes of the rest.

import ../instead { Amount, Change, Draw, Event, Part, Pattern, Rule, Step }
import ./helpers { applied, blast, blow, book_of, charged, done, half, most, on, on_the_three }
import ./helpers { paused, pooled }

fn drawn_in(step: Step<Text, Text>) -> List<Amount> { step.changes.map(change => change.drawn) }

test "the draw is the least of the amount, the share and what's left" {
  (left, share, drawn) = each((9, 9, 8), (9, 3, 3), (2, 3, 2))
  book =
    book_of([("barrier", pooled(on("knight", :prevent), Amount(left), :exactly(Amount(share))))])
  expect drawn_in(done(book.preview(blow("knight", 8))).trail[0]) == [Amount(drawn)]
}

test "a step leaves the later events alone once its pool runs out" {
  book = book_of([("blast", blast()), ("dome", pooled(on_the_three(:prevent), 8))])
  outcome = done(book.preview(blow("army", 5)))
  expect outcome.events == [blow("squire", 2), blow("page", 5)]
  expect applied(outcome) == ["blast", "dome"]
  expect outcome.trail.map(step => drawn_in(step)) == [[0], [5, 3]]
}

test "what was drawn earlier in the resolution is gone" {
  (left, events, steps) = each<(Amount, List<Event<Text, Text>>, Int)>(
    (4, [blow("squire", 6)], 3),
    (7, [blow("squire", 3)], 4),
    (10, [], 4),
  )

  book = book_of([
    ("share", on("knight", :split([Part { target: "squire", amount: :up_to(4) }]))),
    ("barrier", pooled(on("squire", :prevent, 1), left)),
    ("guard", on("knight", :redirect("squire"), 2)),
  ])

  outcome = done(book.preview(blow("knight", 10)))
  expect outcome.events == events and outcome.trail.size == steps
}

test "the pattern is matched against the whole event, and the rest follows the effect" {
  when = Pattern<Text, Text> { targets: :only(["knight"]), at_least: 6 }
  var book = book_of([("guard", pooled(Rule { when, instead: :redirect("squire") }, 5))])
  outcome = done(book.preview(blow("knight", 8)))
  after: List<Event<Text, Text>> = [blow("squire", 5), blow("knight", 3)]
  expect outcome.events == after and applied(outcome) == ["guard"]
  expect outcome.trail[0].changes == [Change { before: blow("knight", 8), after, drawn: 5 }]

  book.rules["guard"].instead = :replace([Part { kind: "healing" }])
  expect done(book.preview(blow("knight", 8))).events
    == [Event { kind: "healing", target: "knight", amount: 5 }, blow("knight", 3)]
}

test "later armor meets one blow after an alter or a split" {
  var book = book_of([
    ("brace", pooled(on("knight", :alter(:scale(half))), 10)),
    ("plate", on("knight", :alter(:minus(3)), 1)),
  ])

  altered = done(book.preview(blow("knight", 14)))
  expect altered.trail[0].events == [blow("knight", 9)] and altered.events == [blow("knight", 6)]
  expect altered.trail.map(step => drawn_in(step)) == [[10], [0]]
  expect altered.draws == [Draw { rule: "brace", amount: 10 }]

  book.rules["brace"].instead = :split([Part { target: "squire", amount: :scale(half) }])
  split = done(book.preview(blow("knight", 14)))
  expect split.trail[0].events == [blow("squire", 5), blow("knight", 9)]
  expect split.events == [blow("squire", 5), blow("knight", 6)]
}

test "a rule never draws from its own rest" {
  book = book_of([("barrier", pooled(on("knight", :prevent), 10, :up_to(3)))])
  outcome = done(book.preview(blow("knight", 8)))
  expect outcome.events == [blow("knight", 5)] and applied(outcome) == ["barrier"]
}

test "a rule whose draw would be 0 spends nothing and ties with nothing" {
  ward = charged(on("knight", :prevent), 1)
  barrier = each(pooled(ward, 0), pooled(ward, 9, :minus(5)))
  book = book_of([("barrier", barrier), ("fury", on("knight", :alter(:minus(1))))])
  outcome = done(book.preview(blow("knight", 5)))
  expect applied(outcome) == ["fury"] and outcome.spent.is_empty()
}

test "a step passes over an event that its share makes nothing of, and keeps its charge" {
  parts: List<Part<Text, Text>> = [
    Part { target: "knight", amount: :up_to(1) },
    Part { target: "page" },
  ]
  book = book_of([
    ("blast", on("army", :replace(parts))),
    ("dome", charged(pooled(on_the_three(:prevent), 9, :scale(half)), 1)),
  ])

  expect done(book.preview(blow("army", 6))).events == [blow("knight", 1), blow("page", 3)]
}

test "a rule contends for each of its events, even one that its pool wouldn't reach" {
  book = book_of([
    ("blast", blast()),
    ("dome", pooled(on_the_three(:prevent), 1)),
    ("mail", on("page", :alter(:minus(1)))),
  ])

  pause = paused(book.preview(blow("army", 5)))
  expect pause.options == ["dome", "mail"]
  expect done(book.preview_choice(pause, "dome")).events
    == [blow("knight", 4), blow("squire", 5), blow("page", 4)]
}

test "an event that the pool doesn't reach can't overflow" {
  parts: List<Part<Text, Text>> = [
    Part { target: "knight", amount: :up_to(1) },
    Part { target: "page" },
  ]
  surge = on_the_three(:alter(:times(2)))
  var book = book_of([("blast", on("army", :replace(parts))), ("surge", pooled(surge, 1))])
  expect done(book.preview(blow("army", most))).events == [blow("knight", 2), blow("page", most)]

  book.rules["surge"] = pooled(surge, 2)
  expect book.preview(blow("army", most)) fails :too_large("surge")
}
