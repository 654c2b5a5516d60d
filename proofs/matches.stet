// Shows that what's known of a pattern still holds after a step that didn't affect it.

part of instead

spec fn Pattern.covers_any(self, events: [Event<K, T>]) -> Bool {
  any event in events { @covers(event) }
}

spec fn Pattern.misses_all(self, changes: [Change<K, T>]) -> Bool {
  every change in changes { not @covers(change.before) and not @covers_any(change.after) }
}

proof fn Rule.keeps_matches(self, step: Step<K, T>, events: [Event<K, T>]) {
  require @explains(step, events)
  claim every pattern: Pattern<K, T> {
    if pattern.misses_all(step.changes) {
      pattern.covers_any(step.events) == pattern.covers_any(events)
    }
  } by {
    if pattern.misses_all(step.changes) {
      // The changes are of just the events that the rule matches, and the others stay as they were.
      prove every event in events.filter(event => @when.covers(event)) {
        not pattern.covers(event) and not pattern.covers_any(@instead.outcome_of(event))
      }
    }
  }
}
