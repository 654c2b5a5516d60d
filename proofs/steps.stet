// Shows that a step of the code is a step of the laws, and keeps the count of what's used right.

part of instead

// What holds between steps. The trail is lawful so far, and all else that's kept agrees with it.
spec fn Resolution.is_sound(self) -> Bool {
  @book.allows(@proposed, @trail)
    and @trail.size <= max_steps
    and @trail_events == events_in(@trail)
    and identical(lineages_of(@branches), @book.lineages_after(@proposed, @trail))
    and identical(@branches.map(branch => branch.event), events_after(@proposed, @trail))
    and @book.are_up_to_date(@branches, @ledger.used)
    and @book.are_counted(@ledger.used, @trail)
    and @ledger.spent == @book.spent_in(@trail)
    and @ledger.draws == @book.draws_in(@trail)
}

// Each change is the rule's effect on its event.
spec fn Rule.made(self, changes: [Change<K, T>]) -> Bool {
  every change in changes {
    identical(change.after, @outcome_of(change.before, change.drawn))
  }
}

// These are portions of the first of these events, in order.
spec fn are_first_of<K: Owned + Copy + Equal, T: Owned + Copy + Equal>(
  portions: [Portion<K, T>],
  events: [Event<K, T>],
) -> Bool {
  portions.size <= events.size
    and every i, portion in portions { identical(portion.event, events[i]) }
}

// How many events the rule makes of these.
spec fn Rule.yield_of(self, portions: [Portion<K, T>]) -> Int {
  portions.sum(portion => @outcome_of(portion.event, portion.drawn).size)
}

proof fn Rule.fitting_goes_on(self, name: Str, branches: [Branch<K, T>], at: Int) {
  require 0 <= at < branches.size

  spec before = @fitting(name, lineages_of(branches[..at]))
  spec after = @fitting(name, lineages_of(branches[..at + 1]))
  claim identical(
    after,
    if @fits(name, branches[at].lineage()) { before + [branches[at].event] } else { before },
  )
  claim after.is_prefix_of(@fitting(name, lineages_of(branches)))

  prove identical(
    lineages_of(branches),
    lineages_of(branches[..at + 1]) + lineages_of(branches[at + 1..]),
  )
}

proof fn Rule.applying_goes_on(
  self,
  name: Str,
  portions: [Portion<K, T>],
  branches: [Branch<K, T>],
  at: Int,
) {
  require 0 <= at < branches.size

  spec earlier = lineages_of(branches[..at])
  spec lineage = branches[at].lineage()
  claim identical(
    @applied_to(name, portions, lineages_of(branches[..at + 1])),
    @applied_to(name, portions, earlier)
      + if @fits(name, lineage) and portions.get(@fitting(name, earlier).size) is some(portion) {
        with_past(@outcome_of(lineage.event, portion.drawn), lineage.applied + [name])
      } else {
        [lineage]
      },
  )
}

// A step leaves the events that it didn't change, and what it made of the others.
proof fn Rule.size_after(self, name: Str, portions: [Portion<K, T>], lineages: [Lineage<K, T>]) {
  spec fitting = @fitting(name, lineages)
  spec changed = portions[..min(portions.size, fitting.size)]

  require are_first_of(changed, fitting)

  claim fitting.size <= lineages.size
  claim @applied_to(name, portions, lineages).size
    == lineages.size - changed.size + @yield_of(changed)

  decreases lineages.size

  if lineages.last() is some(lineage) {
    earlier = lineages[..lineages.size - 1]
    @size_after(name, portions, earlier)
  }
}

proof fn Rulebook.same_rules_go_on(self, before: BitSet, after: BitSet, names: [Text], at: Size) {
  require at < @rules.size, @has_same_rules(before, names)
  require every i in 0..@rules.size { after.has(i) == (i == at or before.has(i)) }
  claim @has_same_rules(after, names + [@rules.key_at(at)])
}

// Using a rule's charges or its pool makes no difference to any other rule.
proof fn Rulebook.others_stay_up_to_date(
  self,
  at: Size,
  branches: [Branch<K, T>],
  before: [Usage],
  after: [Usage],
) {
  require at < @rules.size, before.size == @rules.size, after.size == @rules.size
  require @are_up_to_date(branches, before), @is_awaited(at, branches)
  require every i in 0..@rules.size { i == at or before[i] == after[i] }
  claim every branch in branches { @is_up_to_date_but_for(at, branch, after) }
}

proof fn Rulebook.counting_goes_on(
  self,
  before: [Usage],
  after: [Usage],
  trail: [Step<K, T>],
  step: Step<K, T>,
  at: Size,
) {
  require at < @rules.size, step.rule == @rules.key_at(at)
  require @are_counted(before, trail), after.size == @rules.size
  require every i in 0..@rules.size { i == at or before[i] == after[i] }
  require if @rules.value_at(at).charges is some(limit) {
    after[at].charges == before[at].charges + step.changes.size and after[at].charges <= limit
  }

  require after[at].drawn == before[at].drawn + total_drawn(portions_in(step.changes))
  require if @rules.value_at(at).pool is some(pool) { after[at].drawn <= pool.left }

  claim @are_counted(after, trail + [step])
}

proof fn Rulebook.trail_goes_on(
  self,
  proposed: Event<K, T>,
  trail: [Step<K, T>],
  step: Step<K, T>,
) {
  spec lineages = @lineages_after(proposed, trail)

  require @allows(proposed, trail), @is_in_turn(step, trail, lineages)
  require @rules[step.rule].explains(step, trail, lineages)

  claim @allows(proposed, trail + [step])
  claim identical(
    @lineages_after(proposed, trail + [step]),
    @rules[step.rule].applied_to(step.rule, portions_in(step.changes), lineages),
  )

  claim @spent_in(trail + [step]) == @spent_in(trail) + @spent_by(step)
  claim @draws_in(trail + [step]) == @draws_in(trail) + @draws_of(step)
}

// A rule with a limit is listed once for each event that it applied to, and no other is listed.
proof fn Rulebook.spent_counts_uses(self, trail: [Step<K, T>], name: Text) {
  claim @spent_in(trail).count_of(name) == if @has_limit(name) { uses_of(name, trail) } else { 0 }
  decreases trail.size

  if trail.last() is some(step) {
    earlier = trail[..trail.size - 1]
    @spent_counts_uses(earlier, name)
  }
}

// The draws that are listed for a rule with a pool add up to what it drew, and no other has any.
proof fn Rulebook.draws_add_up(self, trail: [Step<K, T>], name: Text) {
  claim total_for(name, @draws_in(trail)) == if @has_pool(name) { drawn_by(name, trail) } else { 0 }
  claim every draw in @draws_in(trail) { @has_pool(draw.rule) }
  decreases trail.size

  if trail.last() is some(step) {
    earlier = trail[..trail.size - 1]
    @draws_add_up(earlier, name)
    prove @draws_in(trail) == @draws_in(earlier) + @draws_of(step)
  }
}

proof fn Rulebook.counted_can_be_spent(self, used: [Usage], trail: [Step<K, T>]) {
  require @are_counted(used, trail)
  claim @can_spend(@spent_in(trail)) and @can_draw(@draws_in(trail))

  spent = @spent_in(trail)
  prove every name in spent {
    @has_limit(name) and spent.count_of(name) == uses_of(name, trail)
  } by {
    @spent_counts_uses(trail, name)
  }

  draws = @draws_in(trail)
  prove every draw in draws {
    @has_pool(draw.rule) and total_for(draw.rule, draws) == drawn_by(draw.rule, trail)
  } by {
    @draws_add_up(trail, draw.rule)
  }
}
