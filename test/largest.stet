// Runs the largest resolutions through a built program.

import instead { Effect, Event, Outcome, Part, Pattern, Pool, Rule, Rulebook }

type Book = Rulebook<Text, Text>

fn on(target: Str, instead: Effect<Text, Text>) -> Rule<Text, Text> {
  Rule { when: Pattern { targets: :only([target]) }, instead }
}

fn blast_on(units: Size) -> Book {
  var book = Book {}
  book.add("blast", on("army", :replace(List.filled_by(units, n => Part { target: "unit {n}" }))))
  book
}

fn resolve(edit book: Book) -> Outcome<Text, Text> {
  progress = book.resolve(Event { kind: "damage", target: "army", amount: 5 })
  :done(outcome) = progress else panic("it paused")
  outcome
}

fn armored_units_take_under_a_second() {
  var book = blast_on(1000)
  for n in 0..1000 { book.add("armor {n}", on("unit {n}", :alter(:minus(1)))) }

  start = Clock.monotonic()
  outcome = resolve(edit book)
  elapsed = Clock.monotonic() - start
  Console.print("1,000 units with their own armor took {elapsed}")
  if outcome.trail.size != 1001 or outcome.events.count(event => event.amount == 4) != 1000 {
    panic("each unit should take 4, in 1,001 steps")
  }

  if elapsed >= 1s { panic("it should take under a second") }
}

fn the_most_events_each_cost_a_charge() {
  var book = blast_on(100_000)
  book.add("ward", Rule { when: Pattern {}, instead: :prevent, tier: 1, charges: 99_999 })
  outcome = resolve(edit book)
  if outcome.events.map(event => event.target) != ["unit 99999"]
      or book.rules["ward"].charges != 0 {
    panic("the ward should run out just before the last unit")
  }
}

fn the_most_events_each_draw_from_a_pool() {
  var book = blast_on(100_000)
  book.add("dome", Rule {
    when: Pattern {},
    instead: :prevent,
    tier: 1,
    pool: Pool { left: 499_993 },
  })

  start = Clock.monotonic()
  outcome = resolve(edit book)
  Console.print("100,000 units under one dome took {Clock.monotonic() - start}")
  if outcome.events.map(event => event.amount) != [2, 5]
      or outcome.draws.size != 99_999
      or book.rules["dome"].pool?.left != 0 {
    panic("the dome should run out partway through the last unit but one")
  }
}

fn the_most_events_come_through_a_floor() {
  var book = blast_on(50_000)
  book.add("decoy", Rule { when: Pattern {}, instead: :redirect("squire"), tier: 1, floor: 2 })
  book.add("plate", Rule { when: Pattern {}, instead: :alter(:minus(3)), tier: 2, floor: 1 })

  start = Clock.monotonic()
  outcome = resolve(edit book)
  Console.print("100,000 blows through a floor took {Clock.monotonic() - start}")
  if outcome.trail[1].events.sum(event => event.amount) != 250_000
      or outcome.events.size != 100_000
      or outcome.events.any(event => event.amount != 1) {
    panic("the decoy should share out each blow, and the plate let 1 of each part through")
  }
}

fn main() {
  armored_units_take_under_a_second()
  the_most_events_each_cost_a_charge()
  the_most_events_each_draw_from_a_pool()
  the_most_events_come_through_a_floor()
}
