// Pools, which limit a rule by the amount that it has worked on, where charges count its events.

part of instead

// A rule with a pool works on only what it draws from each event. That's the least of the event's
// amount less the rule's floor, what `share` makes of the whole amount, and what's `left`.
pub data Pool { left: Amount, share: Formula = :same }

// What a rule drew from its pool for one event.
pub data Draw { rule: Text, amount: Amount }

// What the pool would draw from the event, if `gone` was drawn earlier in the resolution.
inline fn Pool.draw<K: Owned + Copy + Equal, T: Owned + Copy + Equal>(
  self,
  event: Event<K, T>,
  floor: Amount,
  gone: Amount,
) -> Amount {
  Amount(min(@share.of(event.amount), min(event.amount_above(floor), max(@left - gone, 0))))
}

// Draws from each event in turn, and leaves out those that come after the pool has run out. `gone`
// is what the rule has drawn so far in the resolution.
fn Rule.draw_from(self, take events: List<Event<K, T>>, gone: Amount) -> List<Portion<K, T>> {
  claim identical(result, @portions_of(old events, gone))

  var portions = List<Portion<K, T>>(), total = gone
  portions.reserve(events.size)
  for done, event in take events {
    invariant identical(portions, @portions_of((old events)[..done], gone))
    invariant total == gone + total_drawn(portions)

    var drawn: Amount = 0
    if @pool is some(pool) {
      if total >= pool.left { break }
      drawn = pool.draw(event, @floor, total)
    }

    total += drawn
    portions.push(Portion { event, drawn })
  }

  portions
}
