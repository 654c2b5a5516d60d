// What the tests and test/largest.stet share. It's a .stet file so that the script can import it.

import ../instead { Amount, Effect, Event, Formula, Fraction, Outcome, Part, Pattern, Pause, Pool }
import ../instead { Progress, Rule, Rulebook }

pub const most = Int.max_value()
pub const half = Fraction { numerator: 1, denominator: 2 }

// Most tests' kinds and targets are Texts. Those that make millions of events use numbers, since
// that many Texts would take a gigabyte.
pub trait Label { damage() -> Self }

pub Text is Label {
  fn damage() -> Text { "damage" }
}

pub Int is Label {
  fn damage() -> Int { 0 }
}

pub fn blow<V: Label + Owned + Copy + Equal>(take target: V, amount: Amount) -> Event<V, V> {
  Event { kind: V.damage(), target, amount }
}

// A rule about every event.
pub fn on_all(instead: Effect<Text, Text>, tier: Int = 0) -> Rule<Text, Text> {
  Rule { when: Pattern {}, instead, tier }
}

// A rule about one target's events.
pub fn on<V: Owned + Copy + Equal>(
  take target: V,
  instead: Effect<V, V>,
  tier: Int = 0,
) -> Rule<V, V> {
  Rule { when: Pattern { targets: :only([target]) }, instead, tier }
}

pub fn charged(rule: Rule<Text, Text>, charges: Size) -> Rule<Text, Text> {
  Rule { ..rule, charges }
}

pub fn pooled(rule: Rule<Text, Text>, left: Amount, share: Formula = :same) -> Rule<Text, Text> {
  Rule { ..rule, pool: Pool { left, share } }
}

pub fn floored(rule: Rule<Text, Text>, floor: Amount) -> Rule<Text, Text> { Rule { ..rule, floor } }

// A blow to the army becomes the same blow to the knight, the squire and the page.
pub fn blast() -> Rule<Text, Text> {
  on("army", :replace(["knight", "squire", "page"].map(target => Part { target })))
}

// A book in which a blow to the army becomes a blow to each of its units.
pub fn blast_on(units: Size) -> Rulebook<Text, Text> {
  book_of([
    ("blast", on("army", :replace(List.filled_by(units, n => Part { target: "unit {n}" })))),
  ])
}

pub fn on_the_three(instead: Effect<Text, Text>) -> Rule<Text, Text> {
  Rule { when: Pattern { targets: :only(["knight", "squire", "page"]) }, instead }
}

pub fn book_of(rules: [(Str, Rule<Text, Text>)]) -> Rulebook<Text, Text> {
  var book = Rulebook<Text, Text> {}
  for (name, rule) in rules { book.add(name, rule) }
  book
}

// Two rules that tie over a blow to the knight, with a charge each.
pub fn fury_and_armor() -> Rulebook<Text, Text> {
  book_of([
    ("fury", charged(on("knight", :alter(:times(2))), 1)),
    ("armor", charged(on_all(:alter(:minus(2))), 1)),
  ])
}

pub fn done<K: Owned + Copy + Equal, T: Owned + Copy + Equal>(
  take progress: Progress<K, T>,
) -> Outcome<K, T> {
  :done(outcome) = take progress else panic("it paused")
  outcome
}

pub fn paused<K: Owned + Copy + Equal, T: Owned + Copy + Equal>(
  take progress: Progress<K, T>,
) -> Pause<K, T> {
  :paused(pause) = take progress else panic("it didn't pause")
  pause
}

pub fn applied(outcome: Outcome<Text, Text>) -> List<Text> { outcome.trail.map(step => step.rule) }
