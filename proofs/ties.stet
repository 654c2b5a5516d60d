// The code knows rules by their positions, and keeps each event's next rules. The claims know them
// by name, and ask afresh which are open. This shows that they agree on whose turn it is.
// A term whose name ends in `_at` takes a position, where its namesake in the laws takes a name.

part of instead

spec fn Branch.lineage(self) -> Lineage<K, T> { Lineage { event: @event, applied: @applied_names } }

spec fn lineages_of<K: Owned + Copy + Equal, T: Owned + Copy + Equal>(
  branches: [Branch<K, T>],
) -> [Lineage<K, T>] {
  branches.map(branch => branch.lineage())
}

spec fn is_ascending(positions: [Size]) -> Bool {
  every j in 0..positions.size {
    every i in 0..j { positions[i] < positions[j] }
  }
}

spec fn Rulebook.are_positions(self, positions: [Size]) -> Bool {
  is_ascending(positions) and every at in positions { at < @rules.size }
}

spec fn Rulebook.tier_at(self, at: Int) -> Int {
  if 0 <= at < @rules.size { @rules.value_at(at).tier } else { 0 }
}

spec fn Rulebook.has_same_rules(self, positions: BitSet, names: [Text]) -> Bool {
  every at in 0..@rules.size { positions.has(at) == names.has(@rules.key_at(at)) }
}

// `used` has what the trail has used and drawn, and no rule has used more than it has.
spec fn Rulebook.are_counted(self, used: [Usage], trail: [Step<K, T>]) -> Bool {
  used.size == @rules.size and every at in 0..@rules.size {
    used[at].drawn == drawn_by(@rules.key_at(at), trail)
      and (if @rules.value_at(at).pool is some(pool) { used[at].drawn <= pool.left })
      and if @rules.value_at(at).charges is some(limit) {
        used[at].charges == uses_of(@rules.key_at(at), trail) and used[at].charges <= limit
      }
  }
}

spec fn Rule.has_run_out(self, used: Usage) -> Bool {
  (@charges is some(limit) and used.charges >= limit)
    or (@pool is some(pool) and used.drawn >= pool.left)
}

spec fn Rulebook.is_open_at(self, at: Int, lineage: Lineage<K, T>, used: [Usage]) -> Bool {
  0 <= at < min(@rules.size, used.size)
    and @rules.value_at(at).fits(@rules.key_at(at), lineage)
    and not @rules.value_at(at).has_run_out(used[at])
}

// The branch's next rules are in the book's order, and its tier is theirs.
spec fn Rulebook.is_in_form(self, branch: Branch<K, T>) -> Bool {
  @are_positions(branch.next)
    and (every at in branch.next { @tier_at(at) == branch.tier })
    and (branch.next.size > 0 or branch.tier == Int.max_value())
}

// No rule that's open to the branch is in a lower tier than its next rules, and any in their tier
// is one of them.
spec fn Rulebook.misses_no_rule(self, branch: Branch<K, T>, used: [Usage]) -> Bool {
  @has_same_rules(branch.applied, branch.applied_names)
    and @is_in_form(branch)
    and every at in 0..@rules.size {
      if @is_open_at(at, branch.lineage(), used) {
        branch.tier <= @tier_at(at) and if branch.tier == @tier_at(at) { branch.next.has(at) }
      }
    }
}

// The branch's next rules are all the open ones in the lowest tier that has any.
spec fn Rulebook.is_up_to_date(self, branch: Branch<K, T>, used: [Usage]) -> Bool {
  @misses_no_rule(branch, used)
    and every at in branch.next { @is_open_at(at, branch.lineage(), used) }
}

// The same, except that this one of its next rules may have run out.
spec fn Rulebook.is_up_to_date_but_for(
  self,
  but: Int,
  branch: Branch<K, T>,
  used: [Usage],
) -> Bool {
  @misses_no_rule(branch, used)
    and every at in branch.next { at == but or @is_open_at(at, branch.lineage(), used) }
}

spec fn Rulebook.are_up_to_date(self, branches: [Branch<K, T>], used: [Usage]) -> Bool {
  every branch in branches { @is_up_to_date(branch, used) }
}

// The rule is next for every branch that it fits, and for no other.
spec fn Rulebook.is_awaited(self, at: Int, branches: [Branch<K, T>]) -> Bool {
  0 <= at < @rules.size and every branch in branches {
    branch.next.has(at) == @rules.value_at(at).fits(@rules.key_at(at), branch.lineage())
  }
}

// These are positions of rules, by tier and then in the book's order.
spec fn Rulebook.are_by_tier(self, positions: [Size]) -> Bool {
  (every at in positions { at < @rules.size }) and every j in 0..positions.size {
    every i in 0..j {
      @tier_at(positions[i]) < @tier_at(positions[j])
        or (@tier_at(positions[i]) == @tier_at(positions[j]) and positions[i] < positions[j])
    }
  }
}

spec fn Rulebook.is_tier_order(self, order: TierOrder) -> Bool {
  @are_by_tier(order.positions)
    and (every at in 0..@rules.size { order.positions.has(at) })
    and order.tiers.size == order.positions.size
    and every n, at in order.positions { order.tiers[n] == @tier_at(at) }
}

// The rule is one of the first `count` candidates.
spec fn Candidates.has_before(self, count: Int, at: Int) -> Bool {
  match self {
    :whole_book => at < count
    :by_tier(positions) => any n in 0..min(count, positions.size) { positions[n] == at }
  }
}

// No branch's next rules are in a lower tier, and if any has next rules, one has them in this tier.
spec fn is_lowest<K: Owned + Copy + Equal, T: Owned + Copy + Equal>(
  tier: Int,
  branches: [Branch<K, T>],
) -> Bool {
  (every branch in branches { tier <= branch.tier })
    and (tier == Int.max_value() or any branch in branches { branch.tier == tier })
}

// The rule is next for a branch in this tier, which is the lowest.
spec fn is_foremost_at<K: Owned + Copy + Equal, T: Owned + Copy + Equal>(
  at: Int,
  tier: Int,
  branches: [Branch<K, T>],
) -> Bool {
  any branch in branches {
    branch.tier == tier and any each in branch.next { each == at }
  }
}

// The rule is one of several that are next for a branch in this tier.
spec fn contends_at<K: Owned + Copy + Equal, T: Owned + Copy + Equal>(
  at: Int,
  tier: Int,
  branches: [Branch<K, T>],
) -> Bool {
  any branch in branches {
    branch.tier == tier and branch.next.size > 1 and any each in branch.next { each == at }
  }
}

spec fn is_alone_at<K: Owned + Copy + Equal, T: Owned + Copy + Equal>(
  at: Int,
  tier: Int,
  branches: [Branch<K, T>],
) -> Bool {
  is_foremost_at(at, tier, branches) and not contends_at(at, tier, branches)
}

// `tied` is the first rule that's alone, or all that contend if none is.
spec fn Rulebook.settles(self, tied: [Size], tier: Int, branches: [Branch<K, T>]) -> Bool {
  if any at in 0..@rules.size { is_alone_at(at, tier, branches) } {
    tied.size == 1
      and is_alone_at(tied[0], tier, branches)
      and every at in 0..tied[0] { not is_alone_at(at, tier, branches) }
  } else {
    every at in 0..@rules.size { tied.has(at) == contends_at(at, tier, branches) }
  }
}

// In the lowest tier, the rules that are open to a branch are its next rules.
proof fn Rulebook.next_is_open(
  self,
  branch: Branch<K, T>,
  tier: Int,
  used: [Usage],
  trail: [Step<K, T>],
  at: Size,
) {
  require @are_counted(used, trail), @is_up_to_date(branch, used)
  require tier <= branch.tier, at < @rules.size

  spec is_open = @is_open(@rules.key_at(at), trail, branch.lineage())
  claim if is_open { tier <= @tier_at(at) and branch.next.size > 0 }
  claim (is_open and @tier_at(at) == tier) == (branch.tier == tier and branch.next.has(at))
}

spec fn Rulebook.is_tracked(
  self,
  tier: Int,
  branches: [Branch<K, T>],
  used: [Usage],
  trail: [Step<K, T>],
) -> Bool {
  @are_counted(used, trail) and @are_up_to_date(branches, used) and is_lowest(tier, branches)
}

proof fn Rulebook.ready_by_position(
  self,
  tier: Int,
  branches: [Branch<K, T>],
  used: [Usage],
  trail: [Step<K, T>],
  at: Size,
) {
  require @is_tracked(tier, branches, used, trail), at < @rules.size

  spec is_ready = @is_ready(@rules.key_at(at), trail, lineages_of(branches))
  claim if is_ready { tier <= @tier_at(at) }
  claim (is_ready and @tier_at(at) == tier) == is_foremost_at(at, tier, branches)
  claim if is_ready {
    any first in 0..@rules.size { is_foremost_at(first, tier, branches) }
  }

  prove every branch in branches {
    is_open = @is_open(@rules.key_at(at), trail, branch.lineage())
    (if is_open { tier <= @tier_at(at) and branch.next.size > 0 })
      and (is_open and @tier_at(at) == tier) == (branch.tier == tier and branch.next.has(at))
  }

  if is_ready {
    if branches.first_where(branch => branch.tier == tier and branch.next.size > 0)
        is some(branch) {
      prove is_foremost_at(branch.next[0], tier, branches)
    }
  }
}

proof fn Rulebook.foremost_by_position(
  self,
  tier: Int,
  branches: [Branch<K, T>],
  used: [Usage],
  trail: [Step<K, T>],
) {
  require @is_tracked(tier, branches, used, trail)

  spec lineages = lineages_of(branches)
  claim every at in 0..@rules.size {
    @is_foremost(@rules.key_at(at), trail, lineages) == is_foremost_at(at, tier, branches)
  }

  claim every at in 0..@rules.size {
    @is_foremost(@rules.key_at(at), trail, lineages)
      == (@is_ready(@rules.key_at(at), trail, lineages) and @tier_at(at) == tier)
  }

  claim every at in 0..@rules.size {
    if @is_ready(@rules.key_at(at), trail, lineages) {
      any first in 0..@rules.size { is_foremost_at(first, tier, branches) }
    }
  }

  prove every at in 0..@rules.size {
    is_ready = @is_ready(@rules.key_at(at), trail, lineages)
    (if is_ready { tier <= @tier_at(at) })
      and (is_ready and @tier_at(at) == tier) == is_foremost_at(at, tier, branches)
      and if is_ready {
        any first in 0..@rules.size { is_foremost_at(first, tier, branches) }
      }
  } by {
    @ready_by_position(tier, branches, used, trail, at)
  }
}

proof fn Rulebook.alone_by_position(
  self,
  tier: Int,
  branches: [Branch<K, T>],
  used: [Usage],
  trail: [Step<K, T>],
  at: Size,
) {
  require @is_tracked(tier, branches, used, trail), at < @rules.size

  spec lineages = lineages_of(branches)
  spec name = @rules.key_at(at)
  claim @is_alone(name, trail, lineages) == is_alone_at(at, tier, branches)

  @foremost_by_position(tier, branches, used, trail)

  // A rule that contends for a branch shares it with one of that branch's first two rules.
  if branches.find_where(b => b.tier == tier and b.next.size > 1 and b.next.has(at)) is some(i) {
    other = if branches[i].next[0] == at { branches[i].next[1] } else { branches[i].next[0] }
    prove @is_up_to_date(branches[i], used)
    prove other != at and other < @rules.size and branches[i].next.has(other)
    @next_is_open(branches[i], tier, used, trail, other)
  } else if @is_foremost(name, trail, lineages) {
    prove every other in 0..@rules.size {
      every i in 0..lineages.size {
        if other != at and @is_foremost(@rules.key_at(other), trail, lineages) {
          not (@is_open(name, trail, lineages[i])
            and @is_open(@rules.key_at(other), trail, lineages[i]))
        }
      }
    } by {
      @next_is_open(branches[i], tier, used, trail, at)
    }
  }
}

proof fn Rulebook.turn_by_position(
  self,
  tied: [Size],
  tier: Int,
  branches: [Branch<K, T>],
  used: [Usage],
  trail: [Step<K, T>],
) {
  require @is_tracked(tier, branches, used, trail)
  require @are_positions(tied), @settles(tied, tier, branches)

  spec lineages = lineages_of(branches)
  claim @is_turn_of(tied, trail, lineages)

  @foremost_by_position(tier, branches, used, trail)
  prove every at in 0..@rules.size {
    @is_alone(@rules.key_at(at), trail, lineages) == is_alone_at(at, tier, branches)
  } by {
    @alone_by_position(tier, branches, used, trail, at)
  }

  if any at in 0..@rules.size { is_alone_at(at, tier, branches) } {
    prove @is_alone(@rules.key_at(tied[0]), trail, lineages)
    prove @may_go_next(@rules.key_at(tied[0]), trail, lineages)
    prove every at in 0..@rules.size {
      if @may_go_next(@rules.key_at(at), trail, lineages) { at == tied[0] }
    }
  } else {
    prove every name, _ in @rules { not @is_alone(name, trail, lineages) }
    prove every at in 0..@rules.size {
      @may_go_next(@rules.key_at(at), trail, lineages) == tied.has(at)
    }
  }
}

// These are the positions of the rules that may go next, and if there are none, none is ready.
spec fn Rulebook.is_turn_of(
  self,
  tied: [Size],
  trail: [Step<K, T>],
  lineages: [Lineage<K, T>],
) -> Bool {
  every at in 0..@rules.size {
    @may_go_next(@rules.key_at(at), trail, lineages) == tied.has(at)
      and if tied.is_empty() { not @is_ready(@rules.key_at(at), trail, lineages) }
  }
}

proof fn Rulebook.ties_by_name(
  self,
  tied: [Size],
  branches: [Branch<K, T>],
  used: [Usage],
  trail: [Step<K, T>],
) {
  require @are_counted(used, trail), @are_up_to_date(branches, used), @are_positions(tied)
  require any tier: Int { is_lowest(tier, branches) and @settles(tied, tier, branches) }

  spec lineages = lineages_of(branches)
  claim @is_turn_of(tied, trail, lineages)
  claim every at in tied { @may_go_next(@rules.key_at(at), trail, lineages) }
  claim every at in 0..@rules.size {
    if @may_go_next(@rules.key_at(at), trail, lineages) { tied.has(at) }
  }

  claim if tied.is_empty() {
    every name, _ in @rules { not @is_ready(name, trail, lineages) }
  }

  claim if tied.size == 1 { not @has_rival(@rules.key_at(tied[0]), trail, lineages) }
  claim if tied.size > 1 {
    every name, _ in @rules { @has_rival(name, trail, lineages) }
  }

  prove every tier: Int {
    if is_lowest(tier, branches) and @settles(tied, tier, branches) {
      @is_turn_of(tied, trail, lineages)
    }
  } by {
    @turn_by_position(tied, tier, branches, used, trail)
  }

  // The first two are each other's rivals, and one of them is any other rule's.
  if tied.size > 1 { prove @may_go_next(@rules.key_at(tied[1]), trail, lineages) }
}

// A rule whose turn has come is in the lowest tier of every branch that it fits.
proof fn Rulebook.foremost_is_awaited(
  self,
  at: Size,
  branches: [Branch<K, T>],
  used: [Usage],
  trail: [Step<K, T>],
) {
  require @are_counted(used, trail), @are_up_to_date(branches, used), at < @rules.size
  require @is_foremost(@rules.key_at(at), trail, lineages_of(branches))
  claim @is_awaited(at, branches)

  prove every branch in branches { @tier_at(at) <= branch.tier } by {
    if branch.next.first() is some(first) {
      prove @is_open(@rules.key_at(first), trail, branch.lineage())
    }
  }
}
