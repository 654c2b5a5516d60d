// Keeps track of which rules are open to each event. A rule is known here by its position in the
// book, and `used` has what each has used so far in the resolution. `by_tier` has all the positions
// in the order of their tiers, and is empty until that's first needed.

part of instead

// How many of a rule's charges are gone, and how much of its pool.
data Usage { charges: Size = 0, drawn: Amount = 0 }

// Whether the rule would change this event, as long as it hasn't run out. It's inline because every
// rule is asked about every new event.
inline fn Rule.wants(self, event: Event<K, T>) -> Bool {
  claim result == @is_about(event)

  @when.matches(event) and (@pool is not some(pool) or pool.wants(event.amount, @floor) > 0)
}

// Whether the rule would change this event, and hasn't run out.
inline fn Rule.can_take(self, event: Event<K, T>, used: Usage) -> Bool {
  @charges != used.charges and @wants(event) and @pool?.left != used.drawn
}

// One of the events that would happen if the resolution stopped now.
type Branch<K: Owned + Copy + Equal, T: Owned + Copy + Equal> {
  event: Event<K, T>,
  // The rules that have applied to this event, or to any that it was derived from.
  applied: BitSet,
  applied_names: ProofOnly<List<Text>>,
  // The rules that are open to it, in the lowest tier that has any. A step may change one part
  // among hundreds, and it would be slow to check every rule against them all again.
  next: List<Size>,
}

fn Rulebook.new_branch(
  self,
  take event: Event<K, T>,
  take applied: BitSet,
  take applied_names: ProofOnly<List<Text>>,
  used: [Usage],
) -> Branch<K, T> {
  require used.size == @rules.size
  proved require @has_same_rules(applied, applied_names)

  spec lineage = Lineage { event: old event, applied: old applied_names }
  claim identical(result.lineage(), lineage) and @is_up_to_date(result, used)

  var next = List<Size>(), lowest_tier = Int.max_value()
  for at in 0..@rules.size {
    invariant is_ascending(next)
    invariant every i in next {
      i < at and @is_able(i, lineage, used) and @tier_at(i) == lowest_tier
    }

    invariant every i in 0..at {
      if @is_able(i, lineage, used) {
        next.size > 0
          and lowest_tier <= @tier_at(i)
          and if lowest_tier == @tier_at(i) { next.has(i) }
      }
    }

    invariant next.size > 0 or lowest_tier == Int.max_value()

    rule = @rules.value_at(at)
    if rule.tier > lowest_tier or applied.has(at) or not rule.can_take(event, used[at]) { continue }
    if rule.tier < lowest_tier { next.clear() }
    lowest_tier = rule.tier
    next.push(at)
  }

  Branch { event, applied, applied_names, next }
}

// Takes a rule that has run out off the branch's next rules. A rule that isn't open to a branch
// never will be, so if none is left, the search only has to go on from the tier above.
fn Rulebook.drop_rule(
  self,
  at: Size,
  edit branch: Branch<K, T>,
  used: [Usage],
  edit by_tier: List<Size>,
) {
  require at < @rules.size, used.size == @rules.size
  proved require @has_run_out(at, used) and @is_up_to_date_but_for(at, branch, used)
  proved require by_tier.is_empty() or @is_tier_order(by_tier)
  claim identical(branch.lineage(), (old branch).lineage()) and @is_up_to_date(branch, used)
  claim by_tier.is_empty() or @is_tier_order(by_tier)

  branch.next.retain(each => each != at)
  if not branch.next.is_empty() { return }

  // Few calls get here, so the others don't pay for the sort.
  if by_tier.is_empty() { by_tier = @positions_by_tier() }
  branch.next = @next_above(@rules.value_at(at).tier, branch, used, by_tier)
}

// Returns the rules that are open to the branch, in the lowest tier above this one that has any.
fn Rulebook.next_above(
  self,
  passed: Int,
  branch: Branch<K, T>,
  used: [Usage],
  by_tier: [Size],
) -> List<Size> {
  require used.size == @rules.size
  proved require @has_same_rules(branch.applied, branch.applied_names) and @is_tier_order(by_tier)

  spec lineage = branch.lineage()
  proved require every at in 0..@rules.size {
    if @is_able(at, lineage, used) { @tier_at(at) > passed }
  }

  claim @is_up_to_date(Branch { ..branch, next: result }, used)

  var next = List<Size>(), tier = passed
  start = by_tier.partition_point(at => @rules.value_at(at).tier <= passed)
  for n in start..by_tier.size {
    invariant is_ascending(next)
    invariant every i in next {
      by_tier[..n].has(i) and @is_able(i, lineage, used) and @tier_at(i) == tier
    }

    invariant every i in by_tier[..n] {
      if @is_able(i, lineage, used) { next.has(i) }
    }

    at = by_tier[n]
    rule = @rules.value_at(at)
    if rule.tier > tier and not next.is_empty() { break }
    if branch.applied.has(at) or not rule.can_take(branch.event, used[at]) { continue }
    tier = rule.tier
    next.push(at)
  }

  next
}

// Lists the rules from the lowest tier up, and those of one tier in the book's order.
fn Rulebook.positions_by_tier(self) -> List<Size> {
  claim @is_tier_order(result)

  var pairs = List<(Int, Size)>.filled_by(@rules.size, at => (@rules.value_at(at).tier, at))
  pairs.sort_by_int(pair => pair.0)
  pairs.map(pair => pair.1)
}

// Whether the rule is open to this branch, as long as it hasn't run out.
fn Rulebook.suits(self, at: Size, branch: Branch<K, T>) -> Bool {
  require at < @rules.size
  proved require @has_same_rules(branch.applied, branch.applied_names)
  claim result == @rules.value_at(at).fits(@rules.key_at(at), branch.lineage())

  not branch.applied.has(at) and @rules.value_at(at).wants(branch.event)
}

// Takes the rules that are open to some event, in the lowest tier that has any. Returns the first
// that shares no event with another of them, or all of them if there's no such rule.
fn Rulebook.next_rules(self, branches: [Branch<K, T>]) -> List<Size> {
  proved require every branch in branches { @are_positions(branch.next) }
  claim @are_positions(result)
  claim any tier: Int {
    @is_lowest(tier, branches) and @settles(result, tier, branches)
  }

  if branches is [only] {
    prove @is_lowest(@tier_of(only), branches) and @settles(only.next, @tier_of(only), branches)
    return only.next
  }

  var lone = BitSet.new(), contending = BitSet.new(), lowest_tier = Int.max_value()
  for done, branch in branches {
    invariant @is_lowest(lowest_tier, branches[..done])
    invariant every at: Int {
      lone.has(at) == @has_alone(at, lowest_tier, branches[..done])
    }

    invariant every at: Int {
      contending.has(at) == @contends(at, lowest_tier, branches[..done])
    }

    first = branch.next.first() else continue
    tier = @rules.value_at(first).tier
    if tier > lowest_tier { continue }
    if tier < lowest_tier {
      lone.clear()
      contending.clear()
    }

    lowest_tier = tier
    if branch.next.size == 1 {
      lone.add(first)
    } else {
      spec before = contending
      for added, at in branch.next {
        invariant every n: Int {
          contending.has(n) == (before.has(n) or any each in branch.next[..added] { each == n })
        }

        contending.add(at)
      }
    }
  }

  // A rule that has one event to itself may still contend for another.
  lone.remove_all(contending)
  tied: List<Size> = if lone.first_from(0) is some(at) { [at] } else { contending.list() }
  prove @is_lowest(lowest_tier, branches) and @settles(tied, lowest_tier, branches)
  tied
}

// Returns the events that the rule is open to, in order, as far as its charges go.
fn Rulebook.events_reached(
  self,
  at: Size,
  branches: [Branch<K, T>],
  used: [Usage],
) -> List<Event<K, T>> {
  require at < @rules.size, used.size == @rules.size
  proved require @are_up_to_date(branches, used)
  proved require if @rules.value_at(at).charges is some(limit) { used[at].charges <= limit }

  spec fitting = @rules.value_at(at).fitting(@rules.key_at(at), lineages_of(branches))
  claim if @rules.value_at(at).charges is some(limit) {
    identical(result, fitting[..min(fitting.size, limit - used[at].charges)])
  } else {
    identical(result, fitting)
  }

  rule = @rules.value_at(at)
  var events = List<Event<K, T>>()
  for done, branch in branches {
    // Until the charges run out, it has every event that the rule fits.
    invariant identical(events, rule.fitting(@rules.key_at(at), lineages_of(branches[..done])))

    proof rule.fitting_goes_on(@rules.key_at(at), branches, done)
    if rule.charges == used[at].charges + events.size { break }
    if @suits(at, branch) { events.push(branch.event) }
  }

  events
}

// Returns the branches that are left once the rule has made these changes, and `used` counts them.
fn Rulebook.branches_after(
  self,
  at: Size,
  changes: [Change<K, T>],
  take branches: List<Branch<K, T>>,
  used: [Usage],
  edit by_tier: List<Size>,
) -> List<Branch<K, T>> {
  require at < @rules.size, used.size == @rules.size

  spec name = @rules.key_at(at)
  spec rule = @rules.value_at(at)
  spec all = old branches
  proved require every branch in branches {
    @is_up_to_date_but_for(at, branch, used)
      and (rule.fits(name, branch.lineage()) or @is_up_to_date(branch, used))
  }

  spec portions = portions_in(changes)
  proved require rule.made(changes)
    and are_first_of(portions, rule.fitting(name, lineages_of(branches)))
  proved require changes.size == rule.fitting(name, lineages_of(branches)).size
    or @has_run_out(at, used)
  proved require by_tier.is_empty() or @is_tier_order(by_tier)
  claim identical(lineages_of(result), rule.applied_to(name, portions, lineages_of(all)))
  claim @are_up_to_date(result, used)
  claim by_tier.is_empty() or @is_tier_order(by_tier)

  var after = List<Branch<K, T>>(), suited: Size = 0
  after.reserve(branches.size)
  for done, branch in take branches {
    invariant suited == rule.fitting(name, lineages_of(all[..done])).size and suited <= done
    invariant identical(
      lineages_of(after),
      rule.applied_to(name, portions, lineages_of(all[..done])),
    )

    proof rule.fitting_goes_on(name, all, done)
    proof rule.applying_goes_on(name, portions, all, done)
    if not @suits(at, branch) {
      after.push(branch)
      continue
    }

    if changes.get(suited) is some(change) {
      prove identical(change.after, rule.outcome_of(branch.event, change.drawn))
      @add_derived(edit after, at, branch, change.after, used)
    } else {
      var unreached = branch
      @drop_rule(at, edit unreached, used, edit by_tier)
      after.push(unreached)
    }

    suited += 1
  }

  after
}

// Adds a branch for each of the events that the rule made from this one.
fn Rulebook.add_derived(
  self,
  edit branches: List<Branch<K, T>>,
  at: Size,
  take parent: Branch<K, T>,
  events: [Event<K, T>],
  used: [Usage],
) {
  require at < @rules.size, used.size == @rules.size
  proved require @has_same_rules(parent.applied, parent.applied_names)
  proved require @are_up_to_date(branches, used)

  spec names = (old parent).applied_names + [@rules.key_at(at)]
  claim identical(lineages_of(branches), lineages_of(old branches) + with_past(events, names))
  claim @are_up_to_date(branches, used)

  var applied = take parent.applied
  applied.add(at)
  proof @same_rules_go_on((old parent).applied, applied, (old parent).applied_names, at)
  for event in events {
    branches.push(@new_branch(event, applied, proof_only(names), used))
  }
}
