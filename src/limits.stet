// Works out a step's changes, and refuses a step that would overflow or pass a limit.

part of instead

const max_events = 100_000
const max_steps = 100_000

// Each step keeps all the events that it leaves, so this is what limits a trail's memory.
const max_trail_events = 10_000_000

// Whether the three limits allow another step, which would leave this many events.
fn Resolution.has_room_for(self, events: Int) -> Bool {
  events <= max_events and @trail.size < max_steps and events <= max_trail_events - @trail_events
}

// Returns what the rule makes of each portion. The step leaves the other events alone.
fn Resolution.changes_to(
  self,
  portions: [Portion<K, T>],
  name: Str,
  rule: Rule<K, T>,
) -> List<Change<K, T>> fails Problem {
  proved require 0 < portions.size <= @branches.size
  proved require every portion in portions { portion.drawn <= portion.event.amount }

  spec left_alone = @branches.size - portions.size
  spec left = left_alone + rule.yield_of(portions)
  claim if rule.overflows(portions) {
    fails :too_large(named) and named == name
  } else if left > max_events
      or @trail.size >= max_steps
      or @trail_events + left > max_trail_events {
    fails :too_many(named) and named == name
  } else {
    succeeds and identical(portions_in(result), portions) and rule.made(result)
  }

  var changes = List<Change<K, T>>(), total: Int = @branches.size - portions.size
  for done, portion in portions {
    invariant total == left_alone + rule.yield_of(portions[..done]) and total >= 0
    invariant done == 0 or @has_room_for(total)

    after = rule.apply(portion) else fail :too_large(name)
    total += after.size

    // The step could go on to make billions of events, so it stops here.
    if not @has_room_for(total) {
      if rule.overflows_any(portions) { fail :too_large(name) }
      fail :too_many(name)
    }

    changes.push(Change { before: portion.event, after, drawn: portion.drawn })
  }

  changes
}

// Tells whether the rule would overflow, without making all of its events.
fn Rule.overflows_any(self, portions: [Portion<K, T>]) -> Bool {
  proved require every portion in portions { portion.drawn <= portion.event.amount }
  claim result == @overflows(portions)

  // An alter adds the rest, so any portion may be the one, but it makes just one event of each.
  if @instead is :alter(_) { return portions.any(portion => @apply(portion) is none) }

  // No formula makes less of a larger amount, so otherwise only the largest has to be tried.
  prove every a in portions {
    every b in portions {
      if @amount_worked_on(a) <= @amount_worked_on(b) and @overflows_on(a.event, a.drawn) {
        @overflows_on(b.event, b.drawn)
      }
    }
  }

  portions.max_by(portion => @amount_worked_on(portion)) is some(largest)
    and @apply(largest) is none
}
