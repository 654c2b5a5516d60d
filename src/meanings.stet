// What patterns, pools, floors and effects mean, as README.md gives it. None of this is compiled.
//
// The code is proved against these terms, so they must never call it. A slip would then be in both.

part of instead

spec fn Filter.excludes(self, value: V) -> Bool {
  (self is :only(listed) and every each in listed { each != value })
    or (self is :all_but(listed) and any each in listed { each == value })
}

// Nothing in the pattern rules the event out. An amount may be equal to either bound.
spec fn Pattern.covers(self, event: Event<K, T>) -> Bool {
  opaque

  not (@kinds.excludes(event.kind)
    or @targets.excludes(event.target)
    or event.amount < @at_least
    or event.amount > @at_most)
}

// A proof's arithmetic is exact, so this may be too large for an Amount.
spec fn Formula.value_at(self, amount: Amount) -> Int {
  claim result >= 0

  match self {
    :same => amount
    :plus(n) => amount + n
    :minus(n) => if n < amount { amount - n } else { 0 }
    :times(n) => amount * n
    :scale(f) if f.rounds_up => (amount * f.numerator).ceil_div(f.denominator)
    :scale(f) => (amount * f.numerator).floor_div(f.denominator)
    :up_to(n) => if n < amount { n } else { amount }
    :exactly(n) => n
  }
}

// The rule matches the whole event, and if it has a pool, the event is above its floor and its
// share of the event isn't 0.
spec fn Rule.is_about(self, event: Event<K, T>) -> Bool {
  @when.covers(event)
    and if @pool is some(pool) {
      min(event.above(@floor), pool.share.value_at(event.amount)) > 0
    }
}

// The events that the rule gets to before its pool runs out, if `gone` was drawn earlier, and what
// it draws from each.
spec fn Rule.portions_of(self, events: [Event<K, T>], gone: Int) -> [Portion<K, T>] {
  claim result.size <= events.size and every i, portion in result {
    identical(portion.event, events[i]) and portion.drawn <= events[i].above(@floor)
  }

  claim if @pool is some(pool) {
    total_drawn(result) <= max(0, pool.left - gone)
      and (result.size == events.size or gone + total_drawn(result) >= pool.left)
  } else {
    result.size == events.size and total_drawn(result) == 0
  }

  event = events.last() else return []
  earlier = @portions_of(events[..events.size - 1], gone)
  pool = @pool else return earlier + [Portion { event, drawn: 0 }]
  left = pool.left - gone - total_drawn(earlier)
  if left <= 0 { return earlier }
  earlier + [
    Portion {
      event,
      drawn: min(min(event.above(@floor), pool.share.value_at(event.amount)), left),
    },
  ]
}

spec fn total_drawn<K: Owned + Copy + Equal, T: Owned + Copy + Equal>(
  portions: [Portion<K, T>],
) -> Int {
  portions.sum(portion => portion.drawn)
}

// How much of the event the effect doesn't work on. A rule without a pool works on all of it.
spec fn Rule.rest_of(self, event: Event<K, T>, drawn: Amount) -> Amount {
  if @pool is not none and drawn <= event.amount { event.amount - drawn } else { 0 }
}

// The effect would make an amount that doesn't fit in an Int.
spec fn Rule.overflows_on(self, event: Event<K, T>, drawn: Amount) -> Bool {
  opaque

  rest = @rest_of(event, drawn)
  amount: Amount = event.amount - rest
  match @instead {
    :prevent | :redirect(_) | :split(_) => false
    :alter(formula) => formula.value_at(amount) + rest > Int.max_value()
    :replace(parts) => any part in parts { part.amount.value_at(amount) > Int.max_value() }
  }
}

// The events that take this one's place, unless the effect overflows.
spec fn Rule.outcome_of(self, event: Event<K, T>, drawn: Amount) -> [Event<K, T>] {
  opaque

  rest = @rest_of(event, drawn)
  amount: Amount = event.amount - rest
  spare: Amount = min(amount, event.above(@floor))
  made: [Event<K, T>] = match @instead {
    :prevent => [event.staying(rest, @floor)]
    :alter(formula) => [event.staying(formula.value_at(amount) + rest, @floor)]
    :redirect(target) => [
      Event { kind: event.kind, target, amount: spare },
      event.staying(rest, @floor),
    ]
    :split(parts) => {
      shared = event.resized(amount)
      shared.shares(parts, spare) + [event.staying(shared.left_after(parts, amount) + rest, @floor)]
    }
    :replace(parts) => {
      parts.map(part => event.recast(part, part.amount.value_at(amount)))
        + [event.staying(rest, @floor)]
    }
  }

  happening(made)
}

// An amount of 0 is no event.
spec fn happening<K: Owned + Copy + Equal, T: Owned + Copy + Equal>(
  events: [Event<K, T>],
) -> [Event<K, T>] {
  events.filter(event => event.amount != 0)
}

// The original event, if this much would have stayed with it but for the floor.
spec fn Event.staying(self, amount: Int, floor: Amount) -> Event<K, T> {
  least = if @amount < floor { @amount } else { floor }
  @resized(if amount < least { least } else { amount })
}

// How far the event is above the floor.
spec fn Event.above(self, floor: Amount) -> Amount {
  if floor < @amount { @amount - floor } else { 0 }
}

// Each part gets what it asks for, as far as the parts before it have left enough of what's spare.
spec fn Event.shares(self, parts: [Part<K, T>], spare: Amount) -> [Event<K, T>] {
  part = parts.last() else return []
  earlier = parts[..parts.size - 1]
  @shares(earlier, spare)
    + [@recast(part, min(part.amount.value_at(@amount), @left_after(earlier, spare)))]
}

spec fn Event.left_after(self, parts: [Part<K, T>], spare: Amount) -> Int {
  max(spare - parts.sum(part => part.amount.value_at(@amount)), 0)
}

// The event with this amount, and with the part's kind and target where it gives them.
spec fn Event.recast(self, part: Part<K, T>, amount: Int) -> Event<K, T> {
  Event {
    ..@resized(amount),
    kind: if part.kind is some(kind) { kind } else { @kind },
    target: if part.target is some(target) { target } else { @target },
  }
}

// A spec needs a value for every input. The claims only use this for an amount that fits.
spec fn Event.resized(self, amount: Int) -> Event<K, T> {
  if 0 <= amount <= Int.max_value() { Event { ..self, amount } } else { self }
}
