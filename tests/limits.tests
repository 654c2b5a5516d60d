// The three limits, in turn: the events that a step leaves, the steps in a trail, and the events
// that a trail's steps leave in all.

import tasks

import ../instead { Effect, Part, Pattern, Pool, Rule, Rulebook }
import ./helpers { blow, book_of, charged, done, floored, half, most, on, on_all, paused, pooled }

// A step may leave 100,000 events.

fn copies(count: Size) -> Effect<Text, Text> { :replace(List.filled(count, Part<Text, Text> {})) }

test "the seventeenth rule that doubles the events is refused" {
  var book = Rulebook<Text, Text> {}
  for n in 1..=17 { book.add("d{n}", on_all(copies(2), n)) }
  expect book.resolve(blow("knight", 1)) fails :too_many("d17")

  _ = book.remove("d17")
  outcome = done(book.resolve(blow("knight", 1)))
  expect outcome.events.size == 65_536 and outcome.trail.size == 16
}

test "the events that a step leaves alone count too, and a refusal spends nothing" {
  var book = book_of([
    ("swarm", charged(on_all(copies(99_999)), 1)),
    ("echo", charged(on_all(copies(2), 1), 2)),
  ])

  before = copy book
  expect book.resolve(blow("knight", 1)) fails :too_many("echo")
  expect book == before

  book.rules["echo"].charges = 1
  expect done(book.resolve(blow("knight", 1))).events.size == 100_000
}

test "only the events that a whole step leaves are counted" {
  // This doubles the first event, which is one of 100,000, and makes nothing of all the others.
  book = book_of([
    (
      "swarm",
      on_all(
        :replace([Part<Text, Text> { amount: :plus(1) }] + List.filled(99_999, Part<Text, Text> {}))
      ),
    ),
    ("echo", on_all(:replace([Part { amount: :minus(1) }, Part { amount: :minus(1) }]), 1)),
  ])

  expect done(book.preview(blow("knight", 1))).events.size == 2
}

test "a choice that passes the limit is refused, and another can be made" {
  var book = book_of([("swarm", on_all(copies(100_001))), ("ward", on_all(:prevent))])
  pause = paused(book.resolve(blow("knight", 1)))
  expect book.resume(pause, "swarm") fails :too_many("swarm")
  expect done(book.resume(pause, "ward")).events.is_empty()
}

test "an overflow is reported in place of the limit, wherever in the step it is" {
  var parts = List.filled(5, Part<Text, Text> {})
  parts[each(0..5)].amount = :exactly(most)
  book = book_of([
    ("blast", on_all(:replace(parts))),
    ("swarm", on_all(:replace(List.filled(40_000, Part<Text, Text> { amount: :plus(1) })), 1)),
  ])

  expect book.preview(blow("knight", 1)) fails :too_large("swarm")
}

test "a rest counts toward the limit on events" {
  guard = on_all(:redirect("squire"), 1)
  var book = book_of([("swarm", on_all(copies(100_000))), ("guard", pooled(guard, 4))])
  expect done(book.preview(blow("knight", 2))).events.size == 100_000

  book.rules["guard"] = pooled(guard, 5)
  expect book.preview(blow("knight", 2)) fails :too_many("guard")
}

test "what a floor lets through counts toward the limit on events" {
  guard = floored(on_all(each<Effect<Text, Text>>(:redirect("squire"), copies(1)), 1), 1)
  var book = book_of([("swarm", on_all(copies(99_999))), ("guard", charged(guard, 1))])
  expect done(book.preview(blow("knight", 2))).events.size == 100_000

  book.rules["guard"].charges = 2
  expect book.preview(blow("knight", 2)) fails :too_many("guard")
}

test "an overflow is reported in place of the limit only if the draw makes one" {
  // Each of the five events would make 40,000, and only a draw of 2 or more would overflow.
  parts = List.filled(4, Part<Text, Text> {}) + [Part { amount: :exactly(9) }]
  swarm = on_all(:replace(List.filled(40_000, Part<Text, Text> { amount: :times(most) })), 1)
  var book = book_of([("blast", on_all(:replace(parts))), ("swarm", pooled(swarm, 5))])
  expect book.preview(blow("knight", 1)) fails :too_many("swarm")

  book.rules["swarm"] = pooled(swarm, 6)
  expect book.preview(blow("knight", 1)) fails :too_large("swarm")

  // The largest event is drawn only 1 here, and a smaller one overflows.
  smaller = List.filled(3, Part<Text, Text> {}) + [Part { amount: :exactly(2) }, parts[4]]
  book.rules["blast"] = on_all(:replace(smaller))
  expect book.preview(blow("knight", 1)) fails :too_large("swarm")
}

test "a step that would make billions of events is refused without making them" {
  book = book_of([("swarm", on_all(copies(50_000))), ("plague", on_all(copies(50_000), 1))])
  tasks.isolated(limits: tasks.Limits { cpu: :total(1s) }, () => {
    expect book.preview(blow("knight", 1)) fails :too_many("plague")
  })
}

// A trail may have 100,000 steps.

// A blow to the army takes 100,000 steps, with few events at any time, and leaves a blow to the
// knight. Rule n makes a blow for each rule below it, and the lowest goes first, so a blow to
// "unit n" takes 2^n steps. The first rule makes one for each bit of the 99,999 steps that are
// left.
fn longest_book() -> Rulebook<Text, Text> {
  units = List.filled_by(17, n => Part<Text, Text> { target: "unit {n}" })
  var book = Rulebook<Text, Text> {}, first: List<Part<Text, Text>> = [Part { target: "knight" }]
  for n, unit in units {
    book.add("rule {n}", on("unit {n}", :replace(units[..n]), n))
    if (99_999 >> n) % 2 == 1 { first.push(unit) }
  }

  book.add("first", on("army", :replace(first)))
  book
}

test "a trail can have 100,000 steps" {
  outcome = done(longest_book().preview(blow("army", 5)))
  expect outcome.trail.size == 100_000 and outcome.events == [blow("knight", 5)]
}

test "the step after that is refused, as an overflow if it is one" {
  var book = longest_book()
  book.add("fury", on("knight", :alter(:times(2)), 17))
  expect book.preview(blow("army", 5)) fails :too_many("fury")
  expect book.preview(blow("army", most)) fails :too_large("fury")
}

// The events that a trail's steps leave may add up to 10,000,000. Kinds and targets are numbers
// from here on, since that many Texts would take a gigabyte.

type NumberedBook = Rulebook<Int, Int>

const army = -1

// Each of twenty units takes its blow, and passes half of it on to each of the others.
fn chain_lightning() -> NumberedBook {
  arcs = List.filled_by(20, n => Part<Int, Int> { target: n, amount: :scale(half) })
  var book = NumberedBook {}
  for n in 0..20 {
    parts = [Part<Int, Int> {}] + arcs.filter(arc => arc.target != n)
    book.add("unit {n}", on(n, :replace(parts)))
  }

  book
}

test "chain lightning of 8 strikes 6,879 times" {
  outcome = done(chain_lightning().preview(blow(0, 8)))
  expect outcome.events.size == 6879 and outcome.events.sum(event => event.amount) == 7304
  expect outcome.trail.size == 1160
}

test "chain lightning of 16 is refused before it fills the memory" {
  book = chain_lightning()
  tasks.isolated(limits: tasks.Limits { memory: 500 << 20 }, () => {
    expect book.preview(blow(0, 16)) fails :too_many("unit 1")
  })
}

fn boost(tier: Int) -> Rule<Int, Int> { Rule { ..on(0, :alter(:plus(1)), tier), charges: 1 } }

// A blow to the army takes 100 steps, and each leaves 100,000 events.
fn fullest_book() -> NumberedBook {
  var book = NumberedBook {}
  book.add("blast", on(army, :replace(List.filled_by(100_000, n => Part { target: n })), -1))
  for n in 0..99 { book.add("boost {n}", boost(n)) }
  book
}

test "a trail's steps can leave exactly 10,000,000 events" {
  var book = fullest_book()
  outcome = done(book.resolve(blow(army, 5)))
  expect outcome.trail.size == 100 and outcome.trail.sum(step => step.events.size) == 10_000_000
  expect outcome.events == List.filled_by(100_000, n => blow(n, if n == 0 { 104 } else { 5 }))
}

test "a step that would leave more is refused, and nothing is spent or drawn" {
  var book = fullest_book()
  book.add("boost 99", boost(99))
  book.rules["boost 0"].pool = Pool { left: 9 }
  before = copy book
  expect book.resolve(blow(army, 5)) fails :too_many("boost 99")
  expect book == before
}

test "a step that leaves nothing still fits, and one that leaves one event doesn't" {
  var book = fullest_book()
  book.add("ward", Rule { when: Pattern {}, instead: :prevent, tier: 99 })
  outcome = done(book.preview(blow(army, 5)))
  expect outcome.trail.size == 101 and outcome.events.is_empty()

  book.rules["ward"].charges = 99_999
  expect book.preview(blow(army, 5)) fails :too_many("ward")
}

test "an overflow is reported in place of the limit, even in the step's last event" {
  var book = fullest_book()
  fury = Rule<Int, Int> { when: Pattern {}, instead: :alter(:times(2)), tier: 99 }
  book.add("fury", fury)
  if edit book.rules["blast"].instead is :replace(parts) { parts[99_999].amount = :exactly(most) }

  expect book.preview(blow(army, 5)) fails :too_large("fury")
}

test "the steps from before a pause count too" {
  var book = fullest_book()
  book.add("boost 99", boost(99))
  book.add("ward", Rule { when: Pattern {}, instead: :prevent, tier: 99 })
  pause = paused(book.resolve(blow(army, 5)))
  expect book.resume(pause, "boost 99") fails :too_many("boost 99")
  expect done(book.resume(pause, "ward")).trail.size == 101
}
