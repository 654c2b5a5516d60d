import ../tests/helpers { applied, blow, book_of, done, most, on, on_all, paused }

const guard = Effect<Text, Text>.split([Part { target: "squire", amount: :up_to(3) }])

test "an event that no rule matches happens as it was proposed" {
  outcome = done(book_of([("ward", on("squire", :prevent))]).preview(blow("knight", 5)))
  expect outcome.events == [blow("knight", 5)] and outcome.trail.is_empty()
}

test "an event of amount 0 doesn't happen, and no rule sees it" {
  outcome = done(book_of([("rage", on_all(:alter(:plus(1))))]).preview(blow("knight", 0)))
  expect outcome.events.is_empty() and outcome.trail.is_empty()
}

test "lower tiers go first, whatever order the rules were added in" {
  book = book_of([
    ("armor", on_all(:alter(:minus(2)), Int.max_value())),
    ("fury", on_all(:alter(:times(2)), Int.min_value())),
  ])

  outcome = done(book.preview(blow("knight", 5)))
  expect applied(outcome) == ["fury", "armor"] and outcome.events == [blow("knight", 8)]
}

test "a change can bring in a rule from a tier that had been passed" {
  book = book_of([
    ("ward", on("squire", :alter(:minus(1)), 1)),
    ("decoy", on("knight", :redirect("squire"), 2)),
    ("fury", on_all(:alter(:times(2)), 3)),
  ])

  expect applied(done(book.preview(blow("knight", 5)))) == ["decoy", "ward", "fury"]
}

test "two rules that redirect to each other don't loop" {
  book = book_of([
    ("there", on("knight", :redirect("squire"))),
    ("back", on("squire", :redirect("knight"))),
  ])

  outcome = done(book.preview(blow("knight", 5)))
  expect applied(outcome) == ["there", "back"] and outcome.events == [blow("knight", 5)]
}

test "a rule doesn't apply to the parts that it made" {
  outcome = done(book_of([("guard", on_all(guard))]).preview(blow("knight", 9)))
  expect outcome.events == [blow("squire", 3), blow("knight", 6)]
}

test "after a split, one application changes every part that matches" {
  book = book_of([("guard", on_all(guard)), ("fury", on_all(:alter(:times(2)), 1))])
  outcome = done(book.preview(blow("knight", 5)))
  expect applied(outcome) == ["guard", "fury"]
  expect outcome.events == [blow("squire", 6), blow("knight", 4)]
}

test "a rule that has applied to one part can apply later to another" {
  book = book_of([
    ("guard", on("knight", guard)),
    ("ward", on("squire", :prevent, 1)),
    ("decoy", on("knight", :redirect("squire"), 2)),
  ])

  outcome = done(book.preview(blow("knight", 5)))
  expect outcome.events.is_empty() and applied(outcome) == ["guard", "ward", "decoy", "ward"]
}

test "the trail says what each rule did to each event" {
  book = book_of([("guard", on("knight", guard)), ("ward", on("squire", :prevent))])
  parts: List<Event<Text, Text>> = [blow("squire", 3), blow("knight", 2)]
  [split, prevented] = done(book.preview(blow("knight", 5))).trail else panic("not two steps")
  expect split.changes == [Change { before: blow("knight", 5), after: parts }]
  expect split.events == parts
  expect prevented.changes == [Change { before: blow("squire", 3), after: [] }]
  expect prevented.events == [blow("knight", 2)]
}

test "a tie pauses, and offers only the matching rules of the lowest tier" {
  book = book_of([
    ("late", on_all(:prevent, 2)),
    ("fury", on_all(:alter(:times(2)), 1)),
    ("ward", on("squire", :prevent, 1)),
    ("armor", on_all(:alter(:minus(2)), 1)),
    ("rage", on_all(:alter(:plus(1)))),
  ])

  pause = paused(book.preview(blow("knight", 5)))
  expect pause.options == ["fury", "armor"] and pause.events == [blow("knight", 6)]
  expect pause.proposed == blow("knight", 5) and pause.trail.map(step => step.rule) == ["rage"]
}

test "an amount that's too large is refused, with the rule's name" {
  book = book_of([("fury", on_all(:alter(:times(2))))])
  expect book.preview(blow("knight", most)) fails :too_large("fury")
}
