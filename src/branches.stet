// Keeps track of which rules are open to each event. A rule is known here by its position in the
// book, and `used` has what each has used so far in the resolution. `by_tier` has all the positions
// in the order of their tiers, and is empty until that's first needed.

part of instead

// How many of a rule's charges are gone, and how much of its pool.
data Usage { charges: Size = 0, drawn: Amount = 0 }

// Whether the rule is open to an event that it hasn't applied to. It's inline because every rule is
// asked about every new event.
inline fn Rule.is_open_to(self, event: Event<K, T>, used: Usage) -> Bool {
  claim result == (@is_about(event) and not @has_run_out(used))

  (@charges is not some(limit) or used.charges < limit)
    and @when.matches(event)
    and (@pool is not some(pool) or pool.draw(event, @floor, used.drawn) > 0)
}

// One of the events that would happen if the resolution stopped now.
type Branch<K: Owned + Copy + Equal, T: Owned + Copy + Equal> {
  event: Event<K, T>,
  // The rules that have applied to this event, or to any that it was derived from.
  applied: BitSet,
  applied_names: ProofOnly<List<Text>>,
  // The rules that are open to it, in the lowest tier that has any, in the book's order. A step may
  // change one event among hundreds, and it would be slow to check every rule against them all
  // again.
  next: List<Size> = [],
  // That tier, or the highest that there can be if no rule is open to it.
  tier: Int = Int.max_value(),
}

// Whether the rule, which is in this tier, is one of the branch's next rules. When a rule's turn
// comes, those are just the branches that it's open to.
inline fn Branch.waits_for(self, at: Size, tier: Int) -> Bool {
  proved require is_ascending(@next)
  claim result == (@tier == tier and @next.has(at))

  @tier == tier and @next.get(@next.partition_point(each => each < at)) == at
}

// Where to look for a branch's next rules. A search by tier can stop early, but needs a sort first.
type Candidates = whole_book | by_tier([Size])

// Sets the branch's next rules and their tier. It's inline so that each kind of candidates gets a
// loop of its own.
inline fn Rulebook.find_next(self, edit branch: Branch<K, T>, among: Candidates, used: [Usage]) {
  require used.size == @rules.size
  proved require @has_same_rules(branch.applied, branch.applied_names)

  spec lineage = (old branch).lineage()
  proved require if among is :by_tier(positions) {
    @are_by_tier(positions) and every at in 0..@rules.size {
      if @is_open_at(at, branch.lineage(), used) { positions.has(at) }
    }
  }

  claim identical(branch.lineage(), lineage) and @is_up_to_date(branch, used)

  count = if among is :by_tier(positions) { positions.size } else { @rules.size }
  var next = List<Size>(), lowest_tier = Int.max_value()
  for n in 0..count {
    invariant is_ascending(next)
    invariant every i in next {
      among.has_before(n, i) and @is_open_at(i, lineage, used) and @tier_at(i) == lowest_tier
    }

    invariant every i in 0..@rules.size {
      if among.has_before(n, i) and @is_open_at(i, lineage, used) {
        next.size > 0
          and lowest_tier <= @tier_at(i)
          and if lowest_tier == @tier_at(i) { next.has(i) }
      }
    }

    invariant next.size > 0 or lowest_tier == Int.max_value()

    at: Size = if among is :by_tier(positions) { positions[n] } else { n }
    rule = @rules.value_at(at)
    if rule.tier > lowest_tier {
      if among is :by_tier(_) { break }
      continue
    }

    if branch.applied.has(at) or not rule.is_open_to(branch.event, used[at]) { continue }
    if rule.tier < lowest_tier { next.clear() }
    lowest_tier = rule.tier
    next.push(at)
  }

  branch.next = next
  branch.tier = lowest_tier
}

fn Rulebook.new_branch(
  self,
  take event: Event<K, T>,
  take applied: BitSet,
  take applied_names: ProofOnly<List<Text>>,
  used: [Usage],
) -> Branch<K, T> {
  require used.size == @rules.size
  proved require @has_same_rules(applied, applied_names)

  spec lineage = Lineage { event: old event, applied: old applied_names }
  claim identical(result.lineage(), lineage) and @is_up_to_date(result, used)

  var branch = Branch { event, applied, applied_names }
  @find_next(edit branch, :whole_book, used)
  branch
}

// Takes a rule that has run out off the branch's next rules. A rule that isn't open to a branch
// never will be, so if none is left, the search only has to go on from the tier above.
fn Rulebook.drop_rule(
  self,
  at: Size,
  edit branch: Branch<K, T>,
  used: [Usage],
  edit by_tier: List<Size>,
) {
  require at < @rules.size, used.size == @rules.size
  proved require @rules.value_at(at).has_run_out(used[at])
    and @is_up_to_date_but_for(at, branch, used)
  proved require by_tier.is_empty() or @is_tier_order(by_tier)
  claim identical(branch.lineage(), (old branch).lineage()) and @is_up_to_date(branch, used)
  claim by_tier.is_empty() or @is_tier_order(by_tier)

  branch.next.retain(each => each != at)
  if not branch.next.is_empty() { return }

  // Few calls get here, so the others don't pay for the sort.
  if by_tier.is_empty() { by_tier = @positions_by_tier() }
  above = by_tier.partition_point(each => @rules.value_at(each).tier <= branch.tier)
  @find_next(edit branch, :by_tier(by_tier[above..]), used)
}

// Lists the rules from the lowest tier up, and those of one tier in the book's order.
fn Rulebook.positions_by_tier(self) -> List<Size> {
  claim @is_tier_order(result)

  var pairs = List<(Int, Size)>.filled_by(@rules.size, at => (@rules.value_at(at).tier, at))
  pairs.sort_by_int(pair => pair.0)
  pairs.map(pair => pair.1)
}

// Takes the rules that are open to some event, in the lowest tier that has any. Returns the first
// that shares no event with another of them, or all of them if there's no such rule.
fn Rulebook.next_rules(self, branches: [Branch<K, T>]) -> List<Size> {
  proved require every branch in branches { @is_in_form(branch) }
  claim @are_positions(result)
  claim any tier: Int {
    is_lowest(tier, branches) and @settles(result, tier, branches)
  }

  if branches is [only] {
    prove is_lowest(only.tier, branches) and @settles(only.next, only.tier, branches)
    return only.next
  }

  var unshared = BitSet.new(), contending = BitSet.new(), lowest_tier = Int.max_value()
  for done, branch in branches {
    invariant is_lowest(lowest_tier, branches[..done])
    invariant every at: Int {
      (unshared.has(at) or contending.has(at)) == is_foremost_at(at, lowest_tier, branches[..done])
    }

    invariant every at: Int {
      contending.has(at) == contends_at(at, lowest_tier, branches[..done])
    }

    if branch.tier > lowest_tier { continue }
    if branch.tier < lowest_tier {
      unshared.clear()
      contending.clear()
    }

    lowest_tier = branch.tier
    if branch.next is [only] {
      unshared.add(only)
    } else {
      spec before = contending
      for added, at in branch.next {
        invariant every n: Int {
          contending.has(n) == (before.has(n) or any each in branch.next[..added] { each == n })
        }

        contending.add(at)
      }
    }
  }

  // A rule that has one event to itself may still contend for another.
  unshared.remove_all(contending)
  tied: List<Size> = if unshared.first_from(0) is some(at) { [at] } else { contending.list() }
  prove is_lowest(lowest_tier, branches) and @settles(tied, lowest_tier, branches)
  tied
}

// Returns the events that the rule is open to, in order, as far as its charges go.
fn Rulebook.events_reached(
  self,
  at: Size,
  branches: [Branch<K, T>],
  used: [Usage],
) -> List<Event<K, T>> {
  require at < @rules.size, used.size == @rules.size
  proved require @are_up_to_date(branches, used) and @is_awaited(at, branches)
  proved require if @rules.value_at(at).charges is some(limit) { used[at].charges <= limit }

  spec fitting = @rules.value_at(at).fitting(@rules.key_at(at), lineages_of(branches))
  claim if @rules.value_at(at).charges is some(limit) {
    identical(result, fitting[..min(fitting.size, limit - used[at].charges)])
  } else {
    identical(result, fitting)
  }

  rule = @rules.value_at(at)
  var events = List<Event<K, T>>()
  for done, branch in branches {
    // Until the charges run out, it has every event that the rule fits.
    invariant identical(events, rule.fitting(@rules.key_at(at), lineages_of(branches[..done])))

    proof rule.fitting_goes_on(@rules.key_at(at), branches, done)
    if rule.charges is some(limit) and used[at].charges + events.size >= limit { break }
    if branch.waits_for(at, rule.tier) { events.push(branch.event) }
  }

  events
}

// Returns the branches that are left once the rule has made these changes, and `used` counts them.
fn Rulebook.branches_after(
  self,
  at: Size,
  changes: [Change<K, T>],
  take branches: List<Branch<K, T>>,
  used: [Usage],
  edit by_tier: List<Size>,
) -> List<Branch<K, T>> {
  require at < @rules.size, used.size == @rules.size

  spec name = @rules.key_at(at)
  spec rule = @rules.value_at(at)
  spec all = old branches
  proved require @is_awaited(at, branches)
  proved require every branch in branches {
    @is_up_to_date_but_for(at, branch, used)
      and (rule.fits(name, branch.lineage()) or @is_up_to_date(branch, used))
  }

  spec portions = portions_in(changes)
  proved require rule.made(changes)
    and are_first_of(portions, rule.fitting(name, lineages_of(branches)))
  proved require changes.size == rule.fitting(name, lineages_of(branches)).size
    or rule.has_run_out(used[at])
  proved require by_tier.is_empty() or @is_tier_order(by_tier)
  claim identical(lineages_of(result), rule.applied_to(name, portions, lineages_of(all)))
  claim @are_up_to_date(result, used)
  claim by_tier.is_empty() or @is_tier_order(by_tier)

  tier = @rules.value_at(at).tier
  var after = List<Branch<K, T>>(), waiting: Size = 0
  after.reserve(branches.size)
  for done, branch in take branches {
    invariant waiting == rule.fitting(name, lineages_of(all[..done])).size and waiting <= done
    invariant identical(
      lineages_of(after),
      rule.applied_to(name, portions, lineages_of(all[..done])),
    )

    proof rule.fitting_goes_on(name, all, done)
    proof rule.applying_goes_on(name, portions, all, done)
    if not branch.waits_for(at, tier) {
      after.push(branch)
      continue
    }

    if changes.get(waiting) is some(change) {
      prove identical(change.after, rule.outcome_of(branch.event, change.drawn))
      @add_derived(edit after, at, branch, change.after, used)
    } else {
      var unreached = branch
      @drop_rule(at, edit unreached, used, edit by_tier)
      after.push(unreached)
    }

    waiting += 1
  }

  after
}

// Adds a branch for each of the events that the rule made from this one.
fn Rulebook.add_derived(
  self,
  edit branches: List<Branch<K, T>>,
  at: Size,
  take parent: Branch<K, T>,
  events: [Event<K, T>],
  used: [Usage],
) {
  require at < @rules.size, used.size == @rules.size
  proved require @has_same_rules(parent.applied, parent.applied_names)
  proved require @are_up_to_date(branches, used)

  spec names = (old parent).applied_names + [@rules.key_at(at)]
  claim identical(lineages_of(branches), lineages_of(old branches) + with_past(events, names))
  claim @are_up_to_date(branches, used)

  var applied = take parent.applied
  applied.add(at)
  proof @same_rules_go_on((old parent).applied, applied, (old parent).applied_names, at)
  for event in events {
    branches.push(@new_branch(event, applied, proof_only(names), used))
  }
}
