// Events, and the patterns that rules pick them out by.

part of instead

pub type Amount = Int where it >= 0

// Something that may happen, such as 5 damage to the knight. An amount of 0 is nothing happening,
// and an event that has no size can leave its amount at 1.
//
// Throughout the package, K is the type of a kind and T is the type of a target. Texts, numbers and
// variants all do.
pub data Event<K: Owned + Copy + Equal, T: Owned + Copy + Equal> {
  kind: K,
  target: T,
  amount: Amount = 1,
}

fn Event.amount_above(self, floor: Amount) -> Amount { max(@amount - floor, 0) }

// A set of kinds, or of targets.
pub type Filter<V: Owned + Copy + Equal> = anything | only(List<V>) | all_but(List<V>)

fn Filter.allows(self, value: V) -> Bool {
  match self {
    :anything => true
    :only(values) => values.has(value)
    :all_but(values) => not values.has(value)
  }
}

// The events that a rule is about. An event has to pass every field, so `Pattern {}` matches all.
pub data Pattern<K: Owned + Copy + Equal, T: Owned + Copy + Equal> {
  kinds: Filter<K> = :anything,
  targets: Filter<T> = :anything,
  at_least: Amount = 0,
  at_most: Amount = Int.max_value(),
}

pub fn Pattern.matches(self, event: Event<K, T>) -> Bool {
  claim result == @covers(event)

  @at_least <= event.amount <= @at_most
    and @kinds.allows(event.kind)
    and @targets.allows(event.target)
}
