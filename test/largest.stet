// Runs the largest resolutions through a built program.

import tasks

import instead { Effect, Outcome, Part, Pattern, Pool, Rule, Rulebook }
import ../tests/helpers { blast_on, blow, half, on }

type Book = Rulebook<Text, Text>

fn resolve(edit book: Book) -> Outcome<Text, Text> {
  progress = book.resolve(blow("army", 5))
  :done(outcome) = progress else panic("it paused")
  outcome
}

fn armored_units_take_under_a_second() {
  var book = blast_on(1000)
  for n in 0..1000 { book.add("armor {n}", on("unit {n}", :alter(:minus(1)))) }

  start = Clock.monotonic()
  outcome = resolve(edit book)
  elapsed = Clock.monotonic() - start
  Console.print("1,000 units with their own armor took {elapsed}")
  if outcome.trail.size != 1001 or outcome.events.count(event => event.amount == 4) != 1000 {
    panic("each unit should take 4, in 1,001 steps")
  }

  if elapsed >= 1s { panic("it should take under a second") }
}

fn the_most_events_each_cost_a_charge() {
  var book = blast_on(100_000)
  book.add("ward", Rule { when: Pattern {}, instead: :prevent, tier: 1, charges: 99_999 })
  outcome = resolve(edit book)
  if outcome.events.map(event => event.target) != ["unit 99999"]
      or book.rules["ward"].charges != 0 {
    panic("the ward should run out just before the last unit")
  }
}

fn the_most_events_each_draw_from_a_pool() {
  var book = blast_on(100_000)
  book.add("dome", Rule {
    when: Pattern {},
    instead: :prevent,
    tier: 1,
    pool: Pool { left: 499_993 },
  })

  start = Clock.monotonic()
  outcome = resolve(edit book)
  Console.print("100,000 units under one dome took {Clock.monotonic() - start}")
  if outcome.events.map(event => event.amount) != [2, 5]
      or outcome.draws.size != 99_999
      or book.rules["dome"].pool?.left != 0 {
    panic("the dome should run out partway through the last unit but one")
  }
}

fn the_most_events_come_through_a_floor() {
  var book = blast_on(50_000)
  book.add("decoy", Rule { when: Pattern {}, instead: :redirect("squire"), tier: 1, floor: 2 })
  book.add("plate", Rule { when: Pattern {}, instead: :alter(:minus(3)), tier: 2, floor: 1 })

  start = Clock.monotonic()
  outcome = resolve(edit book)
  Console.print("100,000 blows through a floor took {Clock.monotonic() - start}")
  if outcome.trail[1].events.sum(event => event.amount) != 250_000
      or outcome.events.size != 100_000
      or outcome.events.any(event => event.amount != 1) {
    panic("the decoy should share out each blow, and the plate let 1 of each part through")
  }
}

fn chain_lightning_is_refused_in_about_a_gigabyte() {
  arcs = List.filled_by(20, n => Part<Text, Text> { target: "unit {n}", amount: :scale(half) })
  var book = Book {}
  for n in 0..20 {
    parts = [Part<Text, Text> {}] + arcs[..n] + arcs[n + 1..]
    book.add("arc {n}", on("unit {n}", :replace(parts)))
  }

  tasks.isolated(limits: tasks.Limits { memory: 1_500_000_000 }, () => {
    _ = book.preview(blow("unit 0", 16)) catch problem {
      if problem == :too_many("arc 1") { return }
    }

    panic("unit 1's rule should make too many events")
  })
}

// The wards match everything, so each one that runs out leaves all the other units to the next.
fn under_wards(units: Size, ward: fn(Int) -> Rule<Text, Text>) -> (Book, Outcome<Text, Text>) {
  var book = blast_on(units)
  book.rules["blast"].tier = -1
  for n in 0..units { book.add("ward {n}", ward(n)) }

  start = Clock.monotonic()
  outcome = resolve(edit book)
  elapsed = Clock.monotonic() - start
  Console.print("{units.with_commas()} wards that run out took {elapsed}")
  if elapsed >= 10s { panic("it should take a few seconds at most") }
  (book, outcome)
}

fn wards_are_spent_in_turn(newest_first: Bool) {
  (_, outcome) = under_wards(4000, n => Rule {
    when: Pattern {},
    instead: :prevent,
    tier: if newest_first { 4000 - n } else { n },
    charges: 1,
  })

  in_turn = List.filled_by(4000, n => "ward {if newest_first { 3999 - n } else { n }}")
  if not outcome.events.is_empty() or outcome.trail.size != 4001 or outcome.spent != in_turn {
    panic("each ward should stop one blow, in the order of their tiers")
  }
}

fn pools_are_emptied_in_turn() {
  (book, outcome) = under_wards(3000, n => Rule {
    when: Pattern {},
    instead: :prevent,
    tier: n,
    pool: Pool { left: 3 },
    floor: 1,
  })

  taken = List.filled_by(3000, n => blow("unit {n}", if n < 2250 { 1 } else { 5 }))
  if outcome.events != taken
      or outcome.trail.size != 3001
      or outcome.draws.size != 4500
      or book.rules.any((_, rule) => rule.pool is some(pool) and pool.left > 0) {
    panic("the pools should all be emptied, and bring 2,250 blows down to the floor")
  }
}

fn after_blast_in_50_mb(instead: Effect<Text, Text>) -> Outcome<Text, Text> {
  tasks.isolated(limits: tasks.Limits { memory: 50_000_000 }, () => {
    var book = blast_on(3000)
    book.add("walls", Rule { when: Pattern {}, instead, tier: 1 })
    resolve(edit book)
  })
}

fn parts_that_get_nothing_take_no_memory() {
  walls = List.filled_by(3000, n => Part<Text, Text> { target: "wall {n}", amount: :up_to(5) })
  split = after_blast_in_50_mb(:split(walls))
  if split.events != List.filled(3000, blow("wall 0", 5)) or split.trail.size != 2 {
    panic("the first wall should take all of each blow")
  }

  zeros = List.filled(3000, Part<Text, Text> { amount: :minus(5) })
  replaced = after_blast_in_50_mb(:replace(zeros))
  if not replaced.events.is_empty() or replaced.trail.size != 2 {
    panic("parts that all come to 0 should leave no events")
  }
}

fn main() {
  armored_units_take_under_a_second()
  the_most_events_each_cost_a_charge()
  the_most_events_each_draw_from_a_pool()
  the_most_events_come_through_a_floor()
  chain_lightning_is_refused_in_about_a_gigabyte()
  wards_are_spent_in_turn(newest_first: false)
  wards_are_spent_in_turn(newest_first: true)
  pools_are_emptied_in_turn()
  parts_that_get_nothing_take_no_memory()
}
