// Keeps track of which rules are open to each event. A rule is known here by its position in the
// book, and `used` has what each has used so far in the resolution.

part of instead

// Whether the rule is open to an event that it hasn't applied to. It's inline because every rule is
// asked about every new event.
inline fn Rule.is_open_to(self, event: Event<K, T>, used: Usage) -> Bool {
  claim result == (@is_about(event) and not @has_run_out(used))

  (@charges is not some(limit) or used.charges < limit)
    and @when.matches(event)
    and (@pool is not some(pool) or pool.draw(event, @floor, used.drawn) > 0)
}

// One of the events that would happen if the resolution stopped now.
type Branch<K: Owned + Copy + Equal, T: Owned + Copy + Equal> {
  event: Event<K, T>,
  // The rules that have applied to this event, or to any that it was derived from.
  applied: BitSet,
  applied_names: ProofOnly<List<Text>>,
  // The rules that are open to it, in the lowest tier that has any, in the book's order. They're
  // kept because a step may change one event among hundreds, and the others needn't be checked.
  next: List<Size> = [],
  // That tier, or the highest that there can be if no rule is open to it.
  tier: Int = Int.max_value(),
}

// Whether the rule, which is in this tier, is one of the branch's next rules. When a rule's turn
// comes, those are just the branches that it's open to.
inline fn Branch.waits_for(self, at: Size, tier: Int) -> Bool {
  proved require is_ascending(@next)
  claim result == (@tier == tier and @next.has(at))

  @tier == tier and @next.get(@next.partition_point(each => each < at)) == at
}

// Where to look for a branch's next rules. A search by tier can stop early, but needs a sort first.
type Candidates = whole_book | by_tier([Size])

// Sets the branch's next rules and their tier. It's inline so that each kind of candidates gets a
// loop of its own.
inline fn Rulebook.find_next(self, edit branch: Branch<K, T>, among: Candidates, used: [Usage]) {
  require used.size == @rules.size
  proved require @has_same_rules(branch.applied, branch.applied_names)

  spec lineage = (old branch).lineage()
  proved require if among is :by_tier(positions) {
    @are_by_tier(positions) and every at in 0..@rules.size {
      if @is_open_at(at, branch.lineage(), used) { positions.has(at) }
    }
  }

  claim identical(branch.lineage(), lineage) and @is_up_to_date(branch, used)

  count = if among is :by_tier(positions) { positions.size } else { @rules.size }
  var next = List<Size>(), lowest_tier = Int.max_value()
  for n in 0..count {
    invariant is_ascending(next)
    invariant every i in next {
      among.has_before(n, i) and @is_open_at(i, lineage, used) and @tier_at(i) == lowest_tier
    }

    invariant every i in 0..@rules.size {
      if among.has_before(n, i) and @is_open_at(i, lineage, used) {
        next.size > 0
          and lowest_tier <= @tier_at(i)
          and if lowest_tier == @tier_at(i) { next.has(i) }
      }
    }

    invariant next.size > 0 or lowest_tier == Int.max_value()

    at: Size = if among is :by_tier(positions) { positions[n] } else { n }
    rule = @rules.value_at(at)
    if rule.tier > lowest_tier and among is :by_tier(_) { break }
    if rule.tier > lowest_tier
        or branch.applied.has(at)
        or not rule.is_open_to(branch.event, used[at]) {
      continue
    }

    if rule.tier < lowest_tier { next.clear() }
    lowest_tier = rule.tier
    next.push(at)
  }

  branch.next = next
  branch.tier = lowest_tier
}

fn Rulebook.new_branch(
  self,
  take event: Event<K, T>,
  take applied: BitSet,
  take applied_names: ProofOnly<List<Text>>,
  used: [Usage],
) -> Branch<K, T> {
  require used.size == @rules.size
  proved require @has_same_rules(applied, applied_names)

  spec lineage = Lineage { event: old event, applied: old applied_names }
  claim identical(result.lineage(), lineage) and @is_up_to_date(result, used)

  var branch = Branch { event, applied, applied_names }
  @find_next(edit branch, :whole_book, used)
  branch
}

// Takes a rule that has run out off the branch's next rules. A rule that isn't open to a branch
// never will be, so if none is left, the search only has to go on from the tier above.
fn Resolution.drop_rule(edit self, at: Size, edit branch: Branch<K, T>) {
  require at < @book.rules.size, @ledger.used.size == @book.rules.size
  proved require @book.rules.value_at(at).has_run_out(@ledger.used[at])
  proved require branch.next.has(at) and @book.is_up_to_date_but_for(at, branch, @ledger.used)
  claim identical(branch.lineage(), (old branch).lineage())
  claim @book.is_up_to_date(branch, @ledger.used)

  branch.next.remove(branch.next.find(at) else panic("the branch was waiting for this rule"))
  if not branch.next.is_empty() { return }

  if @tier_order is none { @tier_order = @book.sorted_by_tier() }
  order = @tier_order else panic("it has just been set")
  @book.find_next(edit branch, :by_tier(order.above(branch.tier)), @ledger.used)
}

// A book's rules from the lowest tier up, with those of one tier in the book's order.
type TierOrder {
  positions: List<Size>,
  // The tier of each, since a search would be slow if it had to look them up.
  tiers: List<Int>,
}

fn Rulebook.sorted_by_tier(self) -> TierOrder {
  claim @is_tier_order(result)

  var pairs = List<(Int, Size)>.filled_by(@rules.size, at => (@rules.value_at(at).tier, at))
  pairs.sort_by_int(pair => pair.0)
  TierOrder { positions: pairs.map(pair => pair.1), tiers: pairs.map(pair => pair.0) }
}

// Returns the positions of the rules in higher tiers.
fn TierOrder.above(self, tier: Int) -> [Size] {
  require @tiers.size == @positions.size

  @positions[@tiers.partition_point(each => each <= tier)..]
}

// Takes the rules that are open to some event, in the lowest tier that has any. Returns the first
// that shares no event with another of them, or all of them if there's no such rule.
fn Rulebook.next_rules(self, branches: [Branch<K, T>]) -> List<Size> {
  proved require every branch in branches { @is_in_form(branch) }
  claim @are_positions(result)
  claim any tier: Int {
    is_lowest(tier, branches) and @settles(result, tier, branches)
  }

  if branches is [only] {
    prove is_lowest(only.tier, branches) and @settles(only.next, only.tier, branches)
    return only.next
  }

  var unshared = BitSet.new(), contending = BitSet.new(), lowest_tier = Int.max_value()
  for done, branch in branches {
    invariant is_lowest(lowest_tier, branches[..done])
    invariant every at: Int {
      (unshared.has(at) or contending.has(at)) == is_foremost_at(at, lowest_tier, branches[..done])
    }

    invariant every at: Int {
      contending.has(at) == contends_at(at, lowest_tier, branches[..done])
    }

    if branch.tier > lowest_tier { continue }
    if branch.tier < lowest_tier {
      unshared.clear()
      contending.clear()
    }

    lowest_tier = branch.tier
    if branch.next is [only] {
      unshared.add(only)
    } else {
      spec before = contending
      for added, at in branch.next {
        invariant every n: Int {
          contending.has(n) == (before.has(n) or any each in branch.next[..added] { each == n })
        }

        contending.add(at)
      }
    }
  }

  // A rule that has one event to itself may still contend for another.
  unshared.remove_all(contending)
  tied: List<Size> = if unshared.first_from(0) is some(at) { [at] } else { contending.list() }
  prove is_lowest(lowest_tier, branches) and @settles(tied, lowest_tier, branches)
  tied
}

// Returns the events that the rule is open to, in order, as far as its charges go.
fn Resolution.events_reached(self, at: Size) -> List<Event<K, T>> {
  require at < @book.rules.size, @ledger.used.size == @book.rules.size

  spec name = @book.rules.key_at(at)
  proved require @is_sound() and @book.is_awaited(at, @branches)
  claim identical(
    result,
    @book.rules.value_at(at).within_charges(name, @trail, lineages_of(@branches)),
  )

  rule = @book.rules.value_at(at)
  used = @ledger.used[at]
  var events = List<Event<K, T>>()
  for done, branch in @branches {
    // Until the charges run out, it has every event that the rule fits.
    invariant identical(events, rule.fitting(name, lineages_of(@branches[..done])))

    proof rule.fitting_goes_on(name, @branches, done)
    if rule.charges is some(limit) and used.charges + events.size >= limit { break }
    if branch.waits_for(at, rule.tier) { events.push(branch.event) }
  }

  events
}

// Brings the branches up to date with the rule's changes, which the ledger has already recorded.
fn Resolution.replace_branches(edit self, at: Size, changes: [Change<K, T>]) {
  require at < @book.rules.size, @ledger.used.size == @book.rules.size

  spec name = (old @book).rules.key_at(at)
  spec rule = (old @book).rules.value_at(at)
  spec all = old @branches
  proved require @book.is_awaited(at, @branches)
  proved require every branch in @branches { @book.is_up_to_date_but_for(at, branch, @ledger.used) }

  spec portions = portions_in(changes)
  spec fitting = rule.fitting(name, lineages_of(all))
  proved require rule.made(changes) and are_first_of(portions, fitting)
  proved require changes.size == fitting.size or rule.has_run_out(@ledger.used[at])
  claim identical(lineages_of(@branches), rule.applied_to(name, portions, lineages_of(all)))
  claim @book.are_up_to_date(@branches, @ledger.used)

  tier = @book.rules.value_at(at).tier
  var after = List<Branch<K, T>>(), waiting: Size = 0
  after.reserve(@branches.size)
  for done, branch in take @branches.take() {
    invariant waiting == rule.fitting(name, lineages_of(all[..done])).size and waiting <= done
    invariant identical(
      lineages_of(after),
      rule.applied_to(name, portions, lineages_of(all[..done])),
    )
    invariant @book.are_up_to_date(after, @ledger.used)

    proof rule.fitting_goes_on(name, all, done)
    proof rule.applying_goes_on(name, portions, all, done)
    if not branch.waits_for(at, tier) {
      after.push(branch)
      continue
    }

    if changes.get(waiting) is some(change) {
      prove identical(change.after, rule.outcome_of(branch.event, change.drawn))
      @book.add_branches(edit after, at, branch, change.after, @ledger.used)
    } else {
      var unreached = branch
      @drop_rule(at, edit unreached)
      after.push(unreached)
    }

    waiting += 1
  }

  @branches = after
}

// Adds a branch for each of the events that the rule made from this one.
fn Rulebook.add_branches(
  self,
  edit branches: List<Branch<K, T>>,
  at: Size,
  take parent: Branch<K, T>,
  events: [Event<K, T>],
  used: [Usage],
) {
  require at < @rules.size, used.size == @rules.size
  proved require @has_same_rules(parent.applied, parent.applied_names)
  proved require @are_up_to_date(branches, used)

  spec names = (old parent).applied_names + [@rules.key_at(at)]
  claim identical(lineages_of(branches), lineages_of(old branches) + with_past(events, names))
  claim @are_up_to_date(branches, used)

  var applied = take parent.applied
  applied.add(at)
  proof @same_rules_go_on((old parent).applied, applied, (old parent).applied_names, at)
  for event in events {
    branches.push(@new_branch(event, applied, proof_only(names), used))
  }
}
