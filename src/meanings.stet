// What patterns and effects mean, as README.md gives it. None of this is compiled.
//
// The code is proved against these terms, so they must never call it. A slip would then be in both.

part of instead

spec fn Filter.excludes(self, value: V) -> Bool {
  (self is :only(listed) and every each in listed { each != value })
    or (self is :all_but(listed) and any each in listed { each == value })
}

// Nothing in the pattern rules the event out. An amount may be equal to either bound.
spec fn Pattern.covers(self, event: Event<K, T>) -> Bool {
  not (@kinds.excludes(event.kind)
    or @targets.excludes(event.target)
    or event.amount < @at_least
    or event.amount > @at_most)
}
