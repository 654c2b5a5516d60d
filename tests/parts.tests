// Each part of a split is an event of its own.

import ../instead { Part, Rule, Rulebook }
import ./helpers { applied, blast, blow, book_of, charged, done, half, most, on, on_the_three }
import ./helpers { paused }

fn immune_squire(charges: Size?) -> Rulebook<Text, Text> {
  book_of([
    ("share", on("knight", :split([Part { target: "squire", amount: :up_to(4) }]))),
    ("immune", Rule { ..on("squire", :prevent, 1), charges }),
    ("guard", on("knight", :redirect("squire"), 2)),
  ])
}

test "an immunity stops each part that reaches it" {
  outcome = done(immune_squire(none).preview(blow("knight", 10)))
  expect outcome.events.is_empty() and outcome.spent.is_empty()
  expect applied(outcome) == ["share", "immune", "guard", "immune"]
}

test "a rule that's in the trail twice spends twice" {
  var book = immune_squire(3)
  outcome = done(book.resolve(blow("knight", 10)))
  expect outcome.events.is_empty() and outcome.spent == ["immune", "immune"]
  expect book.rules["immune"].charges == 1
}

test "a charge that was used earlier in the resolution is gone" {
  var book = immune_squire(1)
  outcome = done(book.resolve(blow("knight", 10)))
  expect outcome.events == [blow("squire", 6)] and outcome.spent == ["immune"]
  expect applied(outcome) == ["share", "immune", "guard"] and book.rules["immune"].charges == 0
}

test "when the charges run out, the later parts are left alone" {
  var book = book_of([("blast", blast()), ("ward", charged(on_the_three(:prevent), 2))])
  shown = done(book.preview(blow("army", 5)))
  expect book.rules["ward"].charges == 2

  outcome = done(book.resolve(blow("army", 5)))
  expect outcome == shown and outcome.events == [blow("page", 5)]
  expect applied(outcome) == ["blast", "ward"] and outcome.trail[1].changes.size == 2
  expect outcome.spent == ["ward", "ward"] and book.rules["ward"].charges == 0
}

test "a part that a rule had no charge for goes on to the next tier" {
  book = book_of([
    ("blast", blast()),
    ("ward", charged(on_the_three(:prevent), 2)),
    ("mail", on("page", :alter(:minus(1)), 1)),
  ])

  expect done(book.preview(blow("army", 5))).events == [blow("page", 4)]
}

test "a part that a rule has no charge for can't overflow" {
  parts: List<Part<Text, Text>> = [
    Part { target: "knight", amount: :up_to(1) },
    Part { target: "page" },
  ]
  var book = book_of([
    ("blast", on("army", :replace(parts))),
    ("fury", charged(on_the_three(:alter(:times(2))), 1)),
  ])

  expect done(book.preview(blow("army", most))).events == [blow("knight", 2), blow("page", most)]
  book.rules["fury"].charges = 2
  expect book.preview(blow("army", most)) fails :too_large("fury")
}

test "a rule doesn't apply to a part that came back to it by way of another" {
  book = book_of([
    ("bond", on("knight", :split([Part { target: "squire", amount: :scale(half) }]))),
    ("oath", on("squire", :split([Part { target: "knight", amount: :scale(half) }]))),
  ])

  outcome = done(book.preview(blow("knight", 8)))
  expect outcome.events == [blow("knight", 2), blow("squire", 2), blow("knight", 4)]
  expect applied(outcome) == ["bond", "oath"]
}

test "equal parts each have their own past" {
  book = book_of([
    ("blast", blast()),
    ("plate", on("knight", :alter(:up_to(9)))),
    ("decoy", on("squire", :redirect("knight"), 1)),
  ])

  outcome = done(book.preview(blow("army", 5)))
  expect applied(outcome) == ["blast", "plate", "decoy", "plate"]
  expect outcome.trail[3].changes.size == 1
}

fn mail() -> Rule<Text, Text> { on("page", :alter(:minus(1))) }
fn plate() -> Rule<Text, Text> { on("knight", :alter(:minus(3))) }
fn fury() -> Rule<Text, Text> { on("knight", :alter(:times(2))) }

test "rules about different parts go unasked, in the book's order" {
  book = book_of([("blast", blast()), ("mail", mail()), ("plate", plate())])
  outcome = done(book.preview(blow("army", 5)))
  expect outcome.events == [blow("knight", 2), blow("squire", 5), blow("page", 4)]
  expect applied(outcome) == ["blast", "mail", "plate"]
  expect outcome.trail.all(step => not step.was_chosen)
}

test "a rule that shares no event goes before the pause for those that do" {
  var book = book_of([("blast", blast()), ("fury", fury()), ("plate", plate()), ("mail", mail())])
  pause = paused(book.resolve(blow("army", 5)))
  expect pause.trail.map(step => step.rule) == ["blast", "mail"]
  expect pause.events == [blow("knight", 5), blow("squire", 5), blow("page", 4)]
  expect pause.options == ["fury", "plate"]

  outcome = done(book.resume(pause, "plate"))
  expect outcome.events == [blow("knight", 4), blow("squire", 5), blow("page", 4)]
  expect applied(outcome) == ["blast", "mail", "plate", "fury"]
  expect outcome.trail.map(step => step.was_chosen) == [false, false, true, false]
}

test "one pause offers the rules of every part that's contended for" {
  book = book_of([
    ("blast", blast()),
    ("mail", mail()),
    ("fury", fury()),
    ("hex", on("page", :alter(:plus(1)))),
    ("plate", plate()),
  ])

  expect paused(book.preview(blow("army", 5))).options == ["mail", "fury", "hex", "plate"]
}

test "a rule contends for each of its events, even one that its charges wouldn't reach" {
  ward = Rule { ..on_the_three(:prevent), charges: each<Size?>(none, 1) }
  book = book_of([("blast", blast()), ("ward", ward), ("mail", mail())])
  expect paused(book.preview(blow("army", 5))).options == ["ward", "mail"]
}

test "rules that share an event in a later tier don't hold up an earlier one" {
  book = book_of([
    ("blast", blast()),
    ("fury", Rule { ..fury(), tier: 1 }),
    ("plate", Rule { ..plate(), tier: 1 }),
    ("mail", mail()),
    ("ward", Rule { ..on_the_three(:prevent), tier: 2 }),
  ])

  pause = paused(book.preview(blow("army", 5)))
  expect pause.trail.map(step => step.rule) == ["blast", "mail"]
  expect pause.options == ["fury", "plate"]
}

test "the book's order can decide which part gets the last charge" {
  var book = book_of([
    ("blast", blast()),
    ("lure", on("page", :redirect("horse"))),
    ("decoy", on("knight", :redirect("horse"))),
    ("barding", charged(on("horse", :prevent, -1), 1)),
    ("mail", Rule { ..mail(), tier: -2 }),
  ])

  expect done(book.preview(blow("army", 5))).events == [blow("horse", 5), blow("squire", 5)]
  book.add("lure", book.remove("lure") else panic("the book has this rule"))
  expect done(book.preview(blow("army", 5))).events == [blow("squire", 5), blow("horse", 4)]
}
