// A dragon breathes on a knight three times. When rules tie, the knight previews each option, and
// picks the one that hurts the party least.

import instead { Event, Fraction, Outcome, Part, Pattern, Pause, Rule, Rulebook }

type Kind = fire | healing
type Hero = knight | squire

type Book = Rulebook<Kind, Hero>

fn fire_at(hero: Hero) -> Pattern<Kind, Hero> {
  Pattern { kinds: :only([:fire]), targets: :only([hero]) }
}

fn party_rules() -> Book {
  half = Fraction { numerator: 1, denominator: 2 }
  var book = Book {}
  book.add("dragon's fury", Rule {
    when: Pattern { kinds: :only([:fire]) },
    instead: :alter(:times(2)),
  })

  book.add("plate armor", Rule { when: fire_at(:knight), instead: :alter(:minus(3)), tier: 1 })
  book.add("loyal squire", Rule {
    when: fire_at(:knight),
    instead: :split([Part { target: :squire, amount: :scale(half) }]),
    tier: 1,
    charges: 2,
  })

  book.add("phoenix feather", Rule {
    when: fire_at(:squire),
    instead: :replace([Part { kind: :healing }]),
    tier: 2,
    charges: 1,
  })

  book
}

// The least fire that can follow from a choice, if any later ones are made well too.
// allow(may-not-terminate): each call makes the trail longer, and a trail has a limit.
fn least_fire(book: Book, pause: Pause<Kind, Hero>, choice: Str) -> Int {
  match book.preview_choice(pause, choice) {
    :done(outcome) => outcome.events.filter(event => event.kind is :fire).sum(event => event.amount)
    :paused(next) => {
      next.options.map(name => least_fire(book, next, name)).min() else panic("a pause has options")
    }
  }
}

fn best_option(book: Book, pause: Pause<Kind, Hero>) -> Text {
  pause.options.min_by(name => least_fire(book, pause, name)) else panic("a pause has options")
}

fn resolve(edit book: Book, event: Event<Kind, Hero>) -> Outcome<Kind, Hero> {
  var progress = book.resolve(event)
  loop {
    match progress {
      :done(outcome) => return outcome
      :paused(pause) => progress = book.resume(pause, best_option(book, pause))
    }
  }
}

fn describe(events: [Event<Kind, Hero>]) -> Text {
  if events.is_empty() { return "nothing" }
  events.map(event => "{event.amount} {event.kind.name} to the {event.target.name}").join(" and ")
}

fn main() {
  var book = party_rules()
  for amount in [5, 1, 4] {
    breath = Event<Kind, Hero> { kind: :fire, target: :knight, amount }
    outcome = resolve(edit book, breath)
    Console.print("Proposed: {describe([breath])}")
    for step in outcome.trail {
      how = if step.was_chosen { " (chosen)" } else { "" }
      for change in step.changes {
        Console.print("  {step.rule}{how}: {describe([change.before])} -> {describe(change.after)}")
      }
    }

    Console.print("  Happens: {describe(outcome.events)}")
    if not outcome.spent.is_empty() { Console.print("  Charges spent: {outcome.spent.join(", ")}") }
  }
}
