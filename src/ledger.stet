// Records what the rules use in a resolution. The book isn't charged until that's done.

part of instead

// How many of a rule's charges are gone, and how much of its pool.
data Usage { charges: Size = 0, drawn: Amount = 0 }

type Ledger {
  // What each rule has used, by its position in the book.
  used: List<Usage>,
  // The same by name, in the order that it was used, as an outcome lists it.
  spent: List<Text> = [],
  draws: List<Draw> = [],
}

// Records a charge and a draw for each of these changes, if the rule has charges or a pool.
fn Ledger.record<K: Owned + Copy + Equal, T: Owned + Copy + Equal>(
  edit self,
  at: Size,
  name: Str,
  rule: Rule<K, T>,
  changes: [Change<K, T>],
) {
  require at < @used.size

  spec before = old @used[at]
  spec drawn = total_drawn(portions_in(changes))
  proved require if rule.charges is some(limit) { before.charges + changes.size <= limit }
  proved require if rule.pool is some(pool) {
    before.drawn + drawn <= pool.left
  } else {
    drawn == 0
  }

  claim @used.size == (old @used).size
    and every i in 0..@used.size { i == at or @used[i] == (old @used)[i] }
  claim @used[at].drawn == before.drawn + drawn
  claim if rule.charges is none {
    @spent == old @spent
  } else {
    @used[at].charges == before.charges + changes.size
      and @spent == old @spent + changes.map(_ => name)
  }

  claim if rule.pool is none {
    @draws == old @draws
  } else {
    @draws == old @draws + changes.map(change => Draw { rule: name, amount: change.drawn })
  }

  if rule.charges is not none {
    @used[at].charges += changes.size
    @spent.grow_by(changes.size, name)
  }

  if rule.pool is not none {
    prove changes.sum(change => change.drawn) == drawn
    @used[at].drawn += changes.sum(change => change.drawn)
    @draws += changes.map(change => Draw { rule: name, amount: change.drawn })
  }
}
