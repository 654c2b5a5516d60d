// Limits how much work a call takes. A test counts CPU time in steps, so these repeat exactly.

import random
import tasks

import ../instead { Effect, Part, Pattern, Problem, Progress, Rule }
import ./helpers { blast_on, blow, charged, done, floored, on, pooled }

fn within_cpu(
  limit: Duration,
  work: concurrent fn() -> Progress<Text, Text> fails Problem,
) -> Progress<Text, Text> {
  tasks.isolated(limits: tasks.Limits { cpu: :total(limit) }, work)
}

test "a blast on 1,000 units that each have their own armor asks nothing, and is quick" {
  var book = blast_on(1000)
  for n in 0..1000 { book.add("armor {n}", on("unit {n}", :alter(:minus(1)))) }

  outcome = done(within_cpu(1s, () => book.preview(blow("army", 5))))
  expect outcome.events == List.filled_by(1000, n => blow("unit {n}", 4))
  expect outcome.trail.size == 1001
}

test "a blast on 120 units whose armor each contends with one curse is quick to choose through" {
  var book = blast_on(120)
  for n in 0..120 { book.add("armor {n}", on("unit {n}", :alter(:minus(1)))) }
  book.add("curse", Rule {
    when: Pattern { targets: :all_but(["army"]) },
    instead: :alter(:times(2)),
  })

  var progress = book.preview(blow("army", 5)), asked = 0
  while progress is :paused(pause) {
    progress = within_cpu(25ms, () => book.preview_choice(pause, pause.options[0]))
    asked += 1
  }

  expect asked == 120 and done(progress).events == List.filled_by(120, n => blow("unit {n}", 8))
}

type Tiers = equal | rising | falling | alternating

table tier_of(tiers: Tiers, n: Size) -> Int {
  :equal       | _ => 0
  :rising      | _ => n
  :falling     | _ => -n
  :alternating | _ => n % 2
}

test "a step that changes one part takes work for each rule and each part, not for each pair" {
  units = 100
  tiers = each(Tiers.all)
  instead: Effect<Text, Text> = each(
    :prevent,
    :alter(:minus(1)),
    :redirect("squire"),
    :split([Part { target: "squire", amount: :up_to(1) }]),
  )

  // Some rules wait for their turn, and others are about units that the blast misses.
  var book = blast_on(units)
  for n in 0..units {
    book.add("ward {n}", on("absent {n}", :prevent, tier_of(tiers, n)))
    book.add("armor {n}", on("unit {n}", instead, tier_of(tiers, n)))
  }

  // No call has more steps than this, and no step more rules or parts.
  (steps, rules, parts) = (units + 1, book.rules.size, units * 2)
  limit = 1us * (steps * (rules + parts)) / 2

  expect done(within_cpu(limit, () => book.preview(blow("army", 5)))).trail.size == steps
}

// A rule that's about most of the units, and runs out after a few of them.
fn draw_ward(edit rng: random.Rng, tier: Int) -> Rule<Text, Text> {
  instead: Effect<Text, Text> = match rng.below(5) {
    0 => :prevent
    1 => :alter(:minus(1))
    2 => :redirect("squire")
    3 => :split([Part { target: "squire", amount: :up_to(1) }])
    else => :replace([Part { kind: "fear" }])
  }

  when = Pattern<Text, Text> { targets: :all_but(["army", "unit {rng.below(10)}"]) }
  ward = floored(Rule { when, instead, tier }, rng.below(2))
  if rng.below(2) == 0 { charged(ward, rng.below(3)) } else { pooled(ward, rng.below(6)) }
}

test "an event is checked against each rule about once, however many run out" (seed: u64) {
  var rng = random.new(seed), tiers = List.filled_by(80, n => n), book = blast_on(80)
  rng.shuffle(edit tiers)
  for tier in tiers { book.add("ward {tier}", draw_ward(edit rng, tier)) }

  trail = done(book.preview(blow("army", 5))).trail
  made = trail.sum(step => step.changes.sum(change => change.after.size))
  work = made * book.rules.size + trail.sum(step => step.events.size)
  expect done(within_cpu(1us * work / 4, () => book.preview(blow("army", 5)))).trail == trail
}
