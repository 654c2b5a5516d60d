// A step may leave up to 100,000 events, and make a trail of up to 100,000 steps. The third
// limit is in totals.tests.

import tasks

import ../instead { Effect, Part, Rulebook }
import ./helpers { blow, book_of, charged, done, floored, most, on, on_all, paused, pooled }

fn copies(count: Size) -> Effect<Text, Text> { :replace(List.filled(count, Part<Text, Text> {})) }

test "the seventeenth rule that doubles the events is refused" {
  var book = Rulebook<Text, Text> {}
  for n in 1..=17 { book.add("d{n}", on_all(copies(2), n)) }
  expect book.resolve(blow("knight", 1)) fails :too_many("d17")

  _ = book.remove("d17")
  outcome = done(book.resolve(blow("knight", 1)))
  expect outcome.events.size == 65_536 and outcome.trail.size == 16
}

test "the events that a step leaves alone count too, and a refusal spends nothing" {
  var book = book_of([
    ("swarm", charged(on_all(copies(99_999)), 1)),
    ("echo", charged(on_all(copies(2), 1), 2)),
  ])

  before = copy book
  expect book.resolve(blow("knight", 1)) fails :too_many("echo")
  expect book == before

  book.rules["echo"].charges = 1
  expect done(book.resolve(blow("knight", 1))).events.size == 100_000
}

test "only the events that a whole step leaves are counted" {
  // This doubles the first event, which is one of 100,000, and makes nothing of all the others.
  book = book_of([
    (
      "swarm",
      on_all(
        :replace([Part<Text, Text> { amount: :plus(1) }] + List.filled(99_999, Part<Text, Text> {}))
      ),
    ),
    ("echo", on_all(:replace([Part { amount: :minus(1) }, Part { amount: :minus(1) }]), 1)),
  ])

  expect done(book.preview(blow("knight", 1))).events.size == 2
}

test "a choice that passes the limit is refused, and another can be made" {
  var book = book_of([("swarm", on_all(copies(100_001))), ("ward", on_all(:prevent))])
  pause = paused(book.resolve(blow("knight", 1)))
  expect book.resume(pause, "swarm") fails :too_many("swarm")
  expect done(book.resume(pause, "ward")).events.is_empty()
}

test "an overflow is reported in place of the limit, wherever in the step it is" {
  var parts = List.filled(5, Part<Text, Text> {})
  parts[each(0..5)].amount = :exactly(most)
  book = book_of([
    ("blast", on_all(:replace(parts))),
    ("swarm", on_all(:replace(List.filled(40_000, Part<Text, Text> { amount: :plus(1) })), 1)),
  ])

  expect book.preview(blow("knight", 1)) fails :too_large("swarm")
}

test "a rest counts toward the limit on events" {
  guard = on_all(:redirect("squire"), 1)
  var book = book_of([("swarm", on_all(copies(100_000))), ("guard", pooled(guard, 4))])
  expect done(book.preview(blow("knight", 2))).events.size == 100_000

  book.rules["guard"] = pooled(guard, 5)
  expect book.preview(blow("knight", 2)) fails :too_many("guard")
}

test "what a floor lets through counts toward the limit on events" {
  guard = floored(on_all(each<Effect<Text, Text>>(:redirect("squire"), copies(1)), 1), 1)
  var book = book_of([("swarm", on_all(copies(99_999))), ("guard", charged(guard, 1))])
  expect done(book.preview(blow("knight", 2))).events.size == 100_000

  book.rules["guard"].charges = 2
  expect book.preview(blow("knight", 2)) fails :too_many("guard")
}

test "an overflow is reported in place of the limit only if the draw makes one" {
  // Each of the five events would make 40,000, and only a draw of 2 or more would overflow.
  parts = List.filled(4, Part<Text, Text> {}) + [Part { amount: :exactly(9) }]
  swarm = on_all(:replace(List.filled(40_000, Part<Text, Text> { amount: :times(most) })), 1)
  var book = book_of([("blast", on_all(:replace(parts))), ("swarm", pooled(swarm, 5))])
  expect book.preview(blow("knight", 1)) fails :too_many("swarm")

  book.rules["swarm"] = pooled(swarm, 6)
  expect book.preview(blow("knight", 1)) fails :too_large("swarm")

  // The largest event is drawn only 1 here, and a smaller one overflows.
  smaller = List.filled(3, Part<Text, Text> {}) + [Part { amount: :exactly(2) }, parts[4]]
  book.rules["blast"] = on_all(:replace(smaller))
  expect book.preview(blow("knight", 1)) fails :too_large("swarm")
}

test "a step that would make billions of events is refused without making them" {
  book = book_of([("swarm", on_all(copies(50_000))), ("plague", on_all(copies(50_000), 1))])
  tasks.isolated(limits: tasks.Limits { cpu: :total(1s) }, () => {
    expect book.preview(blow("knight", 1)) fails :too_many("plague")
  })
}

// A blow to the army takes 100,000 steps, with few events at any time, and leaves a blow to the
// knight. Rule n makes a blow for each rule below it, and the lowest goes first, so a blow to
// "unit n" takes 2^n steps. The first rule makes one for each bit of the 99,999 steps that are
// left.
fn longest_book() -> Rulebook<Text, Text> {
  units = List.filled_by(17, n => Part<Text, Text> { target: "unit {n}" })
  var book = Rulebook<Text, Text> {}, first: List<Part<Text, Text>> = [Part { target: "knight" }]
  for n, unit in units {
    book.add("rule {n}", on("unit {n}", :replace(units[..n]), n))
    if (99_999 >> n) % 2 == 1 { first.push(unit) }
  }

  book.add("first", on("army", :replace(first)))
  book
}

test "a trail can have 100,000 steps" {
  outcome = done(longest_book().preview(blow("army", 5)))
  expect outcome.trail.size == 100_000 and outcome.events == [blow("knight", 5)]
}

test "the step after that is refused, as an overflow if it is one" {
  var book = longest_book()
  book.add("fury", on("knight", :alter(:times(2)), 17))
  expect book.preview(blow("army", 5)) fails :too_many("fury")
  expect book.preview(blow("army", most)) fails :too_large("fury")
}
