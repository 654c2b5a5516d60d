// A generic function is proved for the types that it's called with. These calls have the package
// proved for kinds and targets that are Texts. Users can't import this file.

import ./instead { Event, Pause, Progress, Rule, Rulebook }

pub type Book = Rulebook<Text, Text>

pub fn resolve(edit book: Book, event: Event<Text, Text>) -> Progress<Text, Text> {
  book.resolve(event)
}

pub fn resume(edit book: Book, pause: Pause<Text, Text>, choice: Str) -> Progress<Text, Text> {
  book.resume(pause, choice)
}
