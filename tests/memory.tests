// Limits how much memory a call takes.

import random
import tasks

import ../instead { Effect, Formula, Fraction, Part }
import ./helpers { blow, book_of, done, floored, on, on_all, pooled }

// Nearly all of these make nothing of a blow of 5.
fn draw_formula(edit rng: random.Rng) -> Formula {
  if rng.below(200) == 0 { return :up_to(3) }
  match rng.below(5) {
    0 => :minus(5)
    1 => :times(0)
    2 => :scale(Fraction { numerator: 1, denominator: 6 })
    3 => :up_to(0)
    else => :exactly(0)
  }
}

test "a call takes memory for its answer, and none for parts that get nothing" (seed: u64) {
  var rng = random.new(seed), parts = List<Part<Text, Text>>()
  for _ in 0..400 {
    parts.push(Part { target: "wall", amount: draw_formula(edit rng) })
  }

  // In a split, a part may also get nothing because those before it have taken everything.
  if rng.below(2) == 0 { parts[rng.below(400)].amount = :same }
  effect: Effect<Text, Text> = if rng.below(2) == 0 { :split(parts) } else { :replace(parts) }
  walls = floored(on_all(effect, 1), rng.below(3))

  // The kind is either short, or so long that no part can afford a copy that it doesn't keep.
  (units, padding) = if rng.below(2) == 0 { (200, 0) } else { (1, 20_000) }
  unit = Part<Text, Text> { kind: "damage" + " ".repeat(padding), target: "unit" }
  book = book_of([
    ("blast", on("army", :replace(List.filled(units, unit)))),
    ("walls", if rng.below(2) == 0 { walls } else { pooled(walls, 1000, :up_to(4)) }),
  ])

  outcome = done(book.preview(blow("army", 5)))
  events = outcome.trail.sum(step => step.events.size)
  limits = tasks.Limits { memory: 500_000 + events * (1000 + 8 * padding) }
  expect done(tasks.isolated(limits, () => book.preview(blow("army", 5)))) == outcome
}
