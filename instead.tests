import ./tests/helpers { applied, blow, book_of, charged, done, most, on, on_all, paused }

test "a name can't be used twice" {
  var book = book_of([("ward", on_all(:prevent))])
  expect book.add("ward", on_all(:redirect("squire"))) fails :name_taken("ward")
  expect book.rules.get("ward") == on_all(:prevent)
}

test "removing a rule keeps the others in order" {
  var book = book_of([("a", on_all(:prevent, 1)), ("b", on_all(:prevent)), ("c", on_all(:prevent))])
  expect book.remove("a") == on_all(:prevent, 1)
  expect book.remove("a") is none
  expect book.rules.keys() == ["b", "c"]
}

test "a rule works until its charges run out" {
  var book = book_of([("shield", charged(on_all(:prevent), 2))])
  for left in [1, 0] {
    outcome = done(book.resolve(blow("knight", 5)))
    expect outcome.events.is_empty() and outcome.spent == ["shield"]
    expect book.rules["shield"].charges == left
  }

  outcome = done(book.resolve(blow("knight", 5)))
  expect outcome.events == [blow("knight", 5)] and outcome.spent.is_empty()

  book.rules["shield"].charges = 1
  expect done(book.resolve(blow("knight", 5))).spent == ["shield"]
}

test "a rule that no longer matches spends nothing" {
  first: Effect<Text, Text> = each(:prevent, :redirect("squire"), :alter(:minus(5)))
  var book = book_of([("first", on_all(first)), ("shield", charged(on("knight", :prevent, 1), 1))])
  outcome = done(book.resolve(blow("knight", 5)))
  expect applied(outcome) == ["first"] and outcome.spent.is_empty()
  expect book.rules["shield"].charges == 1
}

test "a rule spends its charge even if it leaves the event as it was" {
  var book = book_of([("cap", charged(on_all(:alter(:up_to(10))), 1))])
  small = done(book.resolve(blow("knight", 5)))
  expect small.events == [blow("knight", 5)] and small.spent == ["cap"]
  expect done(book.resolve(blow("knight", 12))).events == [blow("knight", 12)]
}

test "a pattern can save the charge for an event that the rule would change" {
  cap = Rule<Text, Text> { when: Pattern { at_least: 11 }, instead: :alter(:up_to(10)), charges: 1 }
  var book = book_of([("cap", cap)])
  small = done(book.resolve(blow("knight", 5)))
  expect small.events == [blow("knight", 5)] and small.trail.is_empty()

  large = done(book.resolve(blow("knight", 12)))
  expect large.events == [blow("knight", 10)] and large.spent == ["cap"]
  expect book.rules["cap"].charges == 0
}

test "each part of a split costs a charge" {
  var book = book_of([
    ("guard", on_all(:split([Part { target: "squire", amount: :up_to(3) }]))),
    ("shield", charged(on_all(:prevent, 1), 2)),
  ])

  expect done(book.resolve(blow("knight", 5))).events.is_empty()
  expect book.rules["shield"].charges == 0
}

test "a rule with no charges left doesn't make a tie" {
  book = book_of([("shield", charged(on_all(:prevent), 0)), ("rage", on_all(:alter(:plus(1))))])
  expect applied(done(book.preview(blow("knight", 5)))) == ["rage"]
}

test "a preview spends nothing, and shows what resolving does" {
  var book = book_of([("shield", charged(on_all(:prevent), 1))])
  shown = book.preview(blow("knight", 5))
  expect done(shown).spent == ["shield"] and book.rules["shield"].charges == 1
  expect book.resolve(blow("knight", 5)) == shown
}

test "a resolution that pauses or fails spends nothing" {
  var book = book_of([
    ("fury", charged(on_all(:alter(:times(2))), 1)),
    ("frenzy", on_all(:alter(:times(2)), 1)),
    ("armor", on_all(:alter(:minus(2)), 2)),
    ("shield", on_all(:prevent, 2)),
  ])

  expect paused(book.resolve(blow("knight", 5))).trail.size == 2
  expect book.resolve(blow("knight", most / 2)) fails :too_large("frenzy")
  expect book.rules["fury"].charges == 1
}

test "a problem says what went wrong" {
  expect "{Problem.name_taken("ward")}" == "there's already a rule called ward"
  expect "{Problem.too_large("fury")}" == "the rule fury would make an amount too large"
  expect "{Problem.not_offered("late")}" == "late isn't one of the rules to choose from"
  expect "{Problem.stale}" == "the rules have changed since this resolution paused"
  expect "{Problem.too_many("echo")}" == "the rule echo would make too many events or steps"
}
