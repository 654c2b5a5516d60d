// Large calls that are within the limits: their answers, their work and their memory.

import random
import tasks

import ../instead { Effect, Formula, Fraction, Part, Pattern, Problem, Progress, Rule, Rulebook }
import ./helpers { blast_on, blow, book_of, charged, done, floored, on, on_all, pooled }

test "two thousand redirects in a ring each apply once" {
  var book = Rulebook<Text, Text> {}
  for n in 0..2000 {
    book.add("hop {n}", charged(on("{n}", :redirect("{(n + 1) % 2000}")), 2))
  }

  outcome = done(book.resolve(blow("0", 5)))
  expect outcome.events == [blow("0", 5)] and outcome.spent == book.rules.keys()
  expect book.rules.all((_, rule) => rule.charges == 1)
}

test "sixty rules that all tie take a choice for all but the last" {
  var book = Rulebook<Text, Text> {}
  for n in 0..60 { book.add("rage {n}", on_all(:alter(:plus(1)))) }
  var progress = book.resolve(blow("knight", 5)), asked = 0
  while progress is :paused(pause) {
    progress = book.resume(pause, pause.options[pause.options.size - 1])
    asked += 1
  }

  expect asked == 59 and done(progress).events == [blow("knight", 65)]
}

test "twelve rules that each double the events take twelve steps" {
  var book = Rulebook<Text, Text> {}
  for n in 0..12 {
    book.add("echo {n}", on_all(:replace([Part {}, Part {}]), n))
  }

  outcome = done(book.resolve(blow("knight", 5)))
  expect outcome.trail.size == 12 and outcome.events.size == 4096
}

// A test counts CPU time in steps, so limits on it repeat exactly.
fn within_cpu(
  limit: Duration,
  work: concurrent fn() -> Progress<Text, Text> fails Problem,
) -> Progress<Text, Text> {
  tasks.isolated(limits: tasks.Limits { cpu: :total(limit) }, work)
}

test "a blast on 1,000 units that each have their own armor asks nothing, and is quick" {
  var book = blast_on(1000)
  for n in 0..1000 { book.add("armor {n}", on("unit {n}", :alter(:minus(1)))) }

  outcome = done(within_cpu(1s, () => book.preview(blow("army", 5))))
  expect outcome.events == List.filled_by(1000, n => blow("unit {n}", 4))
  expect outcome.trail.size == 1001
}

test "a blast on 120 units whose armor each contends with one curse is quick to choose through" {
  var book = blast_on(120)
  for n in 0..120 { book.add("armor {n}", on("unit {n}", :alter(:minus(1)))) }
  book.add("curse", Rule {
    when: Pattern { targets: :all_but(["army"]) },
    instead: :alter(:times(2)),
  })

  var progress = book.preview(blow("army", 5)), asked = 0
  while progress is :paused(pause) {
    progress = within_cpu(25ms, () => book.preview_choice(pause, pause.options[0]))
    asked += 1
  }

  expect asked == 120 and done(progress).events == List.filled_by(120, n => blow("unit {n}", 8))
}

type Tiers = equal | rising | falling | alternating

table tier_of(tiers: Tiers, n: Size) -> Int {
  :equal       | _ => 0
  :rising      | _ => n
  :falling     | _ => -n
  :alternating | _ => n % 2
}

test "a step that changes one part takes work for each rule and each part, not for each pair" {
  units = 100
  tiers = each(Tiers.all)
  instead: Effect<Text, Text> = each(
    :prevent,
    :alter(:minus(1)),
    :redirect("squire"),
    :split([Part { target: "squire", amount: :up_to(1) }]),
  )

  // Some rules wait for their turn, and others are about units that the blast misses.
  var book = blast_on(units)
  for n in 0..units {
    book.add("ward {n}", on("absent {n}", :prevent, tier_of(tiers, n)))
    book.add("armor {n}", on("unit {n}", instead, tier_of(tiers, n)))
  }

  // No call has more steps than this, and no step more rules or parts.
  (steps, rules, parts) = (units + 1, book.rules.size, units * 2)
  limit = 1us * (steps * (rules + parts)) / 2

  expect done(within_cpu(limit, () => book.preview(blow("army", 5)))).trail.size == steps
}

// A rule that's about most of the units, and runs out after a few of them.
fn random_ward(edit rng: random.Rng, tier: Int) -> Rule<Text, Text> {
  instead: Effect<Text, Text> = match rng.below(5) {
    0 => :prevent
    1 => :alter(:minus(1))
    2 => :redirect("squire")
    3 => :split([Part { target: "squire", amount: :up_to(1) }])
    else => :replace([Part { kind: "fear" }])
  }

  when = Pattern<Text, Text> { targets: :all_but(["army", "unit {rng.below(10)}"]) }
  ward = floored(Rule { when, instead, tier }, rng.below(2))
  if rng.below(2) == 0 { charged(ward, rng.below(3)) } else { pooled(ward, rng.below(6)) }
}

test "an event is checked against each rule about once, however many run out" (seed: u64) {
  var rng = random.new(seed), tiers = List.filled_by(80, n => n), book = blast_on(80)
  rng.shuffle(edit tiers)
  for tier in tiers { book.add("ward {tier}", random_ward(edit rng, tier)) }

  trail = done(book.preview(blow("army", 5))).trail
  made = trail.sum(step => step.changes.sum(change => change.after.size))
  work = made * book.rules.size + trail.sum(step => step.events.size)
  expect done(within_cpu(1us * work / 4, () => book.preview(blow("army", 5)))).trail == trail
}

// Nearly all of these make nothing of a blow of 5.
fn random_formula(edit rng: random.Rng) -> Formula {
  if rng.below(200) == 0 { return :up_to(3) }
  match rng.below(5) {
    0 => :minus(5)
    1 => :times(0)
    2 => :scale(Fraction { numerator: 1, denominator: 6 })
    3 => :up_to(0)
    else => :exactly(0)
  }
}

test "a call takes memory for its answer, and none for parts that get nothing" (seed: u64) {
  var rng = random.new(seed), parts = List<Part<Text, Text>>()
  for _ in 0..400 {
    parts.push(Part { target: "wall", amount: random_formula(edit rng) })
  }

  // In a split, a part may also get nothing because those before it have taken everything.
  if rng.below(2) == 0 { parts[rng.below(400)].amount = :same }
  effect: Effect<Text, Text> = if rng.below(2) == 0 { :split(parts) } else { :replace(parts) }
  walls = floored(on_all(effect, 1), rng.below(3))

  // The kind is either short, or so long that no part can afford a copy that it doesn't keep.
  (units, padding) = if rng.below(2) == 0 { (200, 0) } else { (1, 20_000) }
  unit = Part<Text, Text> { kind: "damage" + " ".repeat(padding), target: "unit" }
  book = book_of([
    ("blast", on("army", :replace(List.filled(units, unit)))),
    ("walls", if rng.below(2) == 0 { walls } else { pooled(walls, 1000, :up_to(4)) }),
  ])

  outcome = done(book.preview(blow("army", 5)))
  events = outcome.trail.sum(step => step.events.size)
  limits = tasks.Limits { memory: 500_000 + events * (1000 + 8 * padding) }
  expect done(tasks.isolated(limits, () => book.preview(blow("army", 5)))) == outcome
}
