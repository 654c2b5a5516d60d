// What a rule does to an event that it matches.

part of instead

pub type Denominator = Int where it >= 1

pub data Fraction { numerator: Amount, denominator: Denominator, rounds_up: Bool = false }

// How a new amount is worked out from an event's.
pub type Formula =
  | same
  | plus(Amount)
  // This stops at 0.
  | minus(Amount)
  | times(Amount)
  | scale(Fraction)
  | up_to(Amount)
  | exactly(Amount)

// The answer is exact, so it may be too large for an Amount.
fn Formula.of(self, amount: Amount) -> i128 {
  claim result >= 0 and result == @value_at(amount)

  wide = i128(amount)
  match self {
    :same => wide
    :plus(more) => wide + more
    :minus(less) => max(wide - less, 0)
    :times(factor) => wide * factor
    :scale(Fraction { numerator, denominator, rounds_up }) => {
      extra = if rounds_up { denominator - 1 } else { 0 }
      (wide * numerator + extra) / denominator
    }
    :up_to(limit) => min(amount, limit)
    :exactly(fixed) => fixed
  }
}

// An event that's derived from another. A field that's left out stays as it was.
pub data Part<K: Owned + Copy + Equal, T: Owned + Copy + Equal> {
  kind: K? = none,
  target: T? = none,
  amount: Formula = :same,
}

pub type Effect<K: Owned + Copy + Equal, T: Owned + Copy + Equal> =
  | prevent
  | alter(Formula)
  | redirect(T)
  // Shares the amount out. Each part in turn takes what its formula makes of the whole amount, or
  // all that's left if that's less. What no part takes stays with the original event, which is
  // last. No part can take the rule's floor.
  | split(List<Part<K, T>>)
  // These happen in the event's place, and needn't add up to it.
  | replace(List<Part<K, T>>)

// An event that a step changes, and what its rule draws from it, which is nothing without a pool.
data Portion<K: Owned + Copy + Equal, T: Owned + Copy + Equal> { event: Event<K, T>, drawn: Amount }

// Returns the events that take this one's place, or none if an amount would be too large to hold.
fn Rule.apply(self, portion: Portion<K, T>) -> List<Event<K, T>>? {
  proved require portion.drawn <= portion.event.amount

  spec whole = portion.event
  claim (result is none) == @overflows_on(whole, portion.drawn)
  claim if result is some(derived) { identical(derived, @outcome_of(whole, portion.drawn)) }

  // A split or a redirect is never refused, and neither makes nor loses any of the amount.
  claim if @instead is :split(_) | :redirect(_) {
    result is some(derived) and derived.sum(each => each.amount) == whole.amount
  }

  claim if @instead is :prevent {
    through = max(@rest_of(whole, portion.drawn), min(@floor, whole.amount))
    result is some(derived)
      and if through > 0 {
        identical(derived, [Event { ..whole, amount: through }])
      } else {
        derived.is_empty()
      }
  }

  event = portion.event
  amount = @amount_worked_on(portion)

  // Each effect makes some new events, and leaves an amount with the original one.
  var (events, left): (List<Event<K, T>>, i128) = match @instead {
    :prevent => ([], 0)
    :alter(formula) => ([], formula.of(amount))
    :redirect(target) => @redirect(portion, target)
    :split(parts) => @split(portion, parts)
    :replace(parts) => (try event.replace(parts, amount), 0)
  }

  // Whatever the effect, the original event also keeps what wasn't drawn, and at least the floor.
  staying = try Amount.of(max(left + (event.amount - amount), min(@floor, event.amount)))
  event.add_derived(edit events, staying)
  events
}

fn Rule.amount_worked_on(self, portion: Portion<K, T>) -> Amount {
  if @pool is none { portion.event.amount } else { portion.drawn }
}

// A redirect or a split may not add to the amount, so it has to leave the floor where it is.
fn Rule.amount_free_to_move(self, portion: Portion<K, T>) -> Amount {
  min(@amount_worked_on(portion), portion.event.amount_above(@floor))
}

// Returns the event that's moved, if any, and what that leaves of the portion.
fn Rule.redirect(self, portion: Portion<K, T>, target: T) -> (List<Event<K, T>>, Amount) {
  var moved = List<Event<K, T>>()
  portion.event.add_derived(edit moved, @amount_free_to_move(portion), target: target)
  (moved, @amount_worked_on(portion) - @amount_free_to_move(portion))
}

// Returns the parts' shares of the portion, and what they leave of it.
fn Rule.split(self, portion: Portion<K, T>, parts: [Part<K, T>]) -> (List<Event<K, T>>, Amount) {
  spec shared = portion.event.resized(@amount_worked_on(portion))
  spec spare = @amount_free_to_move(portion)
  claim identical(result.0, happening(shared.shares(parts, spare)))
  claim result.1 == shared.amount - spare + shared.left_after(parts, spare)
  claim result.0.sum(share => share.amount) + result.1 == shared.amount

  amount = @amount_worked_on(portion)
  var shares = List<Event<K, T>>(), free = @amount_free_to_move(portion)
  for at, part in parts {
    invariant identical(shares, happening(shared.shares(parts[..at], spare)))
    invariant free == shared.left_after(parts[..at], spare)
    invariant shares.sum(share => share.amount) == spare - free

    share = Amount(min(part.amount.of(amount), free))
    free -= share
    portion.event.add_derived(edit shares, share, part.kind, part.target)
  }

  (shares, amount - @amount_free_to_move(portion) + free)
}

// Returns what the parts make of this much of the event.
fn Event.replace(self, parts: [Part<K, T>], amount: Amount) -> List<Event<K, T>>? {
  claim (result is none) == any part in parts { part.amount.value_at(amount) > Int.max_value() }
  claim if result is some(derived) {
    identical(derived, happening(parts.map(part => @recast(part, part.amount.value_at(amount)))))
  }

  var events = List<Event<K, T>>()
  for part in parts {
    @add_derived(edit events, try Amount.of(part.amount.of(amount)), part.kind, part.target)
  }

  events
}

// Adds an event like this one, but with this amount and any kind or target that's given. An amount
// of 0 is no event, and is never added, since the trail keeps the list and all the room in it.
inline fn Event.add_derived(
  self,
  edit events: List<Event<K, T>>,
  amount: Amount,
  kind: read K? = none,
  target: read T? = none,
) {
  if amount > 0 {
    events.push(Event { kind: kind else @kind, target: target else @target, amount })
  }
}
