// What a rule does to an event that it matches.

part of instead

pub type Denominator = Int where it >= 1

pub data Fraction { numerator: Amount, denominator: Denominator, rounds_up: Bool = false }

// How a new amount is worked out from an event's.
pub type Formula =
  | same
  | plus(Amount)
  // This stops at 0.
  | minus(Amount)
  | times(Amount)
  | scale(Fraction)
  | up_to(Amount)
  | exactly(Amount)

// The answer is exact, so it may be too large for an Amount.
fn Formula.of(self, amount: Amount) -> i128 {
  claim result >= 0 and result == @value_at(amount)

  wide = i128(amount)
  match self {
    :same => wide
    :plus(more) => wide + more
    :minus(less) => max(wide - less, 0)
    :times(factor) => wide * factor
    :scale(Fraction { numerator, denominator, rounds_up }) => {
      extra = if rounds_up { denominator - 1 } else { 0 }
      (wide * numerator + extra) / denominator
    }
    :up_to(limit) => min(amount, limit)
    :exactly(fixed) => fixed
  }
}

// An event that's derived from another. A field that's left out stays as it was.
pub data Part<K: Owned + Copy + Equal, T: Owned + Copy + Equal> {
  kind: K? = none,
  target: T? = none,
  amount: Formula = :same,
}

// This is never called for a part that gets nothing. The trail keeps each list of derived events,
// and would keep the room for any that were dropped from it later.
fn Part.derive(self, event: Event<K, T>, amount: Amount) -> Event<K, T> {
  proved require amount > 0

  Event { kind: @kind else event.kind, target: @target else event.target, amount }
}

pub type Effect<K: Owned + Copy + Equal, T: Owned + Copy + Equal> =
  | prevent
  | alter(Formula)
  | redirect(T)
  // Shares the amount out. Each part in turn takes what its formula makes of the whole amount, or
  // all that's left if that's less. What no part takes stays with the original event, which is
  // last. No part can take the rule's floor.
  | split(List<Part<K, T>>)
  // These happen in the event's place, and needn't add up to it.
  | replace(List<Part<K, T>>)

// Returns the events that take this one's place, or none if an amount would be too large to hold.
// What the effect doesn't work on is the rest, which is passed on.
fn Effect.apply(self, event: Event<K, T>, drawn: Amount, floor: Amount) -> List<Event<K, T>>? {
  proved require drawn <= event.amount
  claim (result is none) == @overflows(event, drawn)
  claim if result is some(derived) { identical(derived, @outcome_of(event, drawn, floor)) }

  // A split or a redirect is never refused, and neither makes nor loses any of the amount.
  claim if self is :split(_) | :redirect(_) {
    result is some(derived) and derived.sum(each => each.amount) == event.amount
  }

  claim if self is :prevent {
    through = max(event.rest_after(drawn), min(floor, event.amount))
    result is some(derived)
      and if through > 0 {
        identical(derived, [Event { ..event, amount: through }])
      } else {
        derived.is_empty()
      }
  }

  amount = event.amount_worked_on(drawn)
  rest: Amount = event.amount - amount

  // This much stays with the original event, whatever the effect. A redirect or a split moves only
  // what's over it, since neither may add to the amount.
  kept: Amount = max(rest, min(floor, event.amount))
  var events: List<Event<K, T>> = match self {
    :prevent => []
    :alter(formula) => [
      Event { ..event, amount: try Amount.of(max(formula.of(amount) + rest, kept)) },
    ]
    :redirect(target) => [Event { ..event, target, amount: event.amount - kept }]
    :split(parts) => event.split(parts, amount, kept)
    :replace(parts) => try event.replace(parts, amount)
  }

  // An alter or a split has left that in the original event, so later rules meet one blow.
  if kept > 0 and self is :prevent | :redirect(_) | :replace(_) {
    events.push(Event { ..event, amount: kept })
  }

  prove identical(happening(events), @outcome_of(event, drawn, floor)) by {
    cases self
    unfold @outcome_of(event, drawn, floor)
  }

  // Dropping the events of amount 0 leaves the total alone.
  proof filter_sum(events, derived => derived.amount > 0, derived => derived.amount)
  events.retain(derived => derived.amount > 0)
  events
}

// A rule with a pool works on just what it has drawn. One without draws 0, and works on the whole.
fn Event.amount_worked_on(self, drawn: Amount) -> Amount {
  if drawn > 0 { drawn } else { @amount }
}

// Works out each part's share from this much of the event. What's kept is out of their reach, and
// stays with the original, along with all that no part takes.
fn Event.split(self, parts: [Part<K, T>], amount: Amount, kept: Amount) -> List<Event<K, T>> {
  proved require kept <= @amount

  spec shared = @resized(amount)
  spec spare = @amount - kept
  claim result.sum(share => share.amount) == @amount
  claim identical(
    happening(result),
    happening(shared.shares(parts, spare) + [@resized(shared.left_after(parts, spare) + kept)]),
  )

  var shares = List<Event<K, T>>(), left: Amount = @amount - kept
  for at, part in parts {
    invariant identical(happening(shares), happening(shared.shares(parts[..at], spare)))
      and left == shared.left_after(parts[..at], spare)

    share = Amount(min(part.amount.of(amount), left))
    if share > 0 { shares.push(part.derive(self, share)) }
    left -= share
  }

  shares.push(Event { ..self, amount: kept + left })
  shares
}

// Returns what the parts make of this much of the event.
fn Event.replace(self, parts: [Part<K, T>], amount: Amount) -> List<Event<K, T>>? {
  claim (result is none) == any part in parts { part.amount.value_at(amount) > Int.max_value() }
  claim if result is some(derived) {
    made = parts.map(part => @recast(part, part.amount.value_at(amount)))
    identical(happening(derived), happening(made))
  }

  var events = List<Event<K, T>>()
  for part in parts {
    size = try Amount.of(part.amount.of(amount))
    if size > 0 { events.push(part.derive(self, size)) }
  }

  events
}
