// The events that a trail's steps leave may add up to 10,000,000. Kinds and targets are numbers
// here, since that many Texts would take a gigabyte.

import tasks

import ../instead { Part, Pattern, Pool, Rule, Rulebook }
import ./helpers { blow, done, half, most, on, paused }

type Book = Rulebook<Int, Int>

const army = -1

// Each of twenty units takes its blow, and passes half of it on to each of the others.
fn chain_lightning() -> Book {
  arcs = List.filled_by(20, n => Part<Int, Int> { target: n, amount: :scale(half) })
  var book = Book {}
  for n in 0..20 {
    parts = [Part<Int, Int> {}] + arcs.filter(arc => arc.target != n)
    book.add("unit {n}", on(n, :replace(parts)))
  }

  book
}

test "chain lightning of 8 strikes 6,879 times" {
  outcome = done(chain_lightning().preview(blow(0, 8)))
  expect outcome.events.size == 6879 and outcome.events.sum(event => event.amount) == 7304
  expect outcome.trail.size == 1160
}

test "chain lightning of 16 is refused before it fills the memory" {
  book = chain_lightning()
  tasks.isolated(limits: tasks.Limits { memory: 500 << 20 }, () => {
    expect book.preview(blow(0, 16)) fails :too_many("unit 1")
  })
}

fn boost(tier: Int) -> Rule<Int, Int> { Rule { ..on(0, :alter(:plus(1)), tier), charges: 1 } }

// A blow to the army takes 100 steps, and each leaves 100,000 events.
fn fullest_book() -> Book {
  var book = Book {}
  book.add("blast", on(army, :replace(List.filled_by(100_000, n => Part { target: n })), -1))
  for n in 0..99 { book.add("boost {n}", boost(n)) }
  book
}

test "a trail's steps can leave exactly 10,000,000 events" {
  var book = fullest_book()
  outcome = done(book.resolve(blow(army, 5)))
  expect outcome.trail.size == 100 and outcome.trail.sum(step => step.events.size) == 10_000_000
  expect outcome.events == List.filled_by(100_000, n => blow(n, if n == 0 { 104 } else { 5 }))
}

test "a step that would leave more is refused, and nothing is spent or drawn" {
  var book = fullest_book()
  book.add("boost 99", boost(99))
  book.rules["boost 0"].pool = Pool { left: 9 }
  before = copy book
  expect book.resolve(blow(army, 5)) fails :too_many("boost 99")
  expect book == before
}

test "a step that leaves nothing still fits, and one that leaves one event doesn't" {
  var book = fullest_book()
  book.add("ward", Rule { when: Pattern {}, instead: :prevent, tier: 99 })
  outcome = done(book.preview(blow(army, 5)))
  expect outcome.trail.size == 101 and outcome.events.is_empty()

  book.rules["ward"].charges = 99_999
  expect book.preview(blow(army, 5)) fails :too_many("ward")
}

test "an overflow is reported in place of the limit, even in the step's last event" {
  var book = fullest_book()
  fury = Rule<Int, Int> { when: Pattern {}, instead: :alter(:times(2)), tier: 99 }
  book.add("fury", fury)
  if edit book.rules["blast"].instead is :replace(parts) { parts[99_999].amount = :exactly(most) }

  expect book.preview(blow(army, 5)) fails :too_large("fury")
}

test "the steps from before a pause count too" {
  var book = fullest_book()
  book.add("boost 99", boost(99))
  book.add("ward", Rule { when: Pattern {}, instead: :prevent, tier: 99 })
  pause = paused(book.resolve(blow(army, 5)))
  expect book.resume(pause, "boost 99") fails :too_many("boost 99")
  expect done(book.resume(pause, "ward")).trail.size == 101
}
