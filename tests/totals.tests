// The events that a trail's steps leave may add up to 10,000,000. Targets are numbers here, and
// kinds are numbers too, since that many Texts would take a gigabyte.

import tasks

import ../instead { Amount, Effect, Event, Fraction, Outcome, Part, Pattern, Progress, Rule }
import ../instead { Rulebook }

type Book = Rulebook<Int, Int>

fn blow(target: Int, amount: Amount) -> Event<Int, Int> { Event { kind: 0, target, amount } }

fn on(target: Int, instead: Effect<Int, Int>, tier: Int = 0) -> Rule<Int, Int> {
  Rule { when: Pattern { targets: :only([target]) }, instead, tier }
}

fn done(take progress: Progress<Int, Int>) -> Outcome<Int, Int> {
  :done(outcome) = take progress else panic("it paused")
  outcome
}

// Each of twenty units takes its blow, and passes half of it on to each of the others.
fn chain_lightning() -> Book {
  half = Fraction { numerator: 1, denominator: 2 }
  arcs = List.filled_by(20, n => Part<Int, Int> { target: n, amount: :scale(half) })
  var book = Book {}
  for n in 0..20 {
    parts = [Part<Int, Int> {}] + arcs.filter(arc => arc.target != n)
    book.add("unit {n}", on(n, :replace(parts)))
  }

  book
}

test "chain lightning of 8 strikes 6,879 times" {
  outcome = done(chain_lightning().preview(blow(0, 8)))
  expect outcome.events.size == 6879 and outcome.events.sum(event => event.amount) == 7304
  expect outcome.trail.size == 1160
}

test "chain lightning of 16 is refused before it fills the memory" {
  book = chain_lightning()
  tasks.isolated(limits: tasks.Limits { memory: 500 << 20 }, () => {
    expect book.preview(blow(0, 16)) fails :too_many("unit 1")
  })
}
