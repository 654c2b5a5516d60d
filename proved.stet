// A generic function is proved for the types that it's called with. These calls have the package
// proved for kinds and targets that are Texts, and for two types whose `==` is odd. Users can't
// import this file.

import ./instead { Event, Pause, Progress, Rule, Rulebook }

// This covers the whole package. It can't go in instead.stet, where each importer's release would
// have to prove the guards again, and couldn't prove those that rest on a `proved require`.
must only panic explicitly

pub type Book = Rulebook<Text, Text>

pub fn add(edit book: Book, name: Str, rule: Rule<Text, Text>) { book.add(name, rule) }

pub fn remove(edit book: Book, name: Str) -> Rule<Text, Text>? { book.remove(name) }

pub fn resolve(edit book: Book, event: Event<Text, Text>) -> Progress<Text, Text> {
  book.resolve(event)
}

pub fn resume(edit book: Book, pause: Pause<Text, Text>, choice: Str) -> Progress<Text, Text> {
  book.resume(pause, choice)
}

// A caller is never asked a question and then told that one of its options is stale or unknown.
pub proof fn a_fresh_pause_takes_each_option(book: Book, event: Event<Text, Text>, choice: Text) {
  claim if book.preview(event) returns :paused(pause) and pause.options.has(choice) {
    if book.preview_choice(pause, choice) fails problem { problem is :too_large(_) | :too_many(_) }
  }
}

pub proof fn a_later_pause_takes_each_option(
  book: Book,
  earlier: Pause<Text, Text>,
  answer: Text,
  choice: Text,
) {
  claim if book.preview_choice(earlier, answer) returns :paused(pause)
      and pause.options.has(choice) {
    if book.preview_choice(pause, choice) fails problem { problem is :too_large(_) | :too_many(_) }
  }
}

// Two units can be equal without being the same.
pub type Unit { id: Int, name: Text }

Unit is Equal {
  fn equals(self, other: Unit) -> Bool { @id == other.id }
}

// A program whose proofs reach the package has its claims proved again for its own types, so they
// mustn't take `==` to mean "the same". A float needn't even be equal to itself.
pub fn call_with_odd_types(
  edit book: Rulebook<F64, Unit>,
  name: Str,
  rule: Rule<F64, Unit>,
  event: Event<F64, Unit>,
) {
  book.add(name, rule)
  if book.resolve(event) is :paused(pause) { _ = book.resume(pause, name) }
  _ = book.remove(name)
}
