// Shows that a step of the code is a step of the laws, and keeps the count of charges right.

part of instead

// These changes are the rule's effect on the first of these events.
spec fn Rule.made(self, changes: [Change<K, T>], events: [Event<K, T>]) -> Bool {
  changes.size <= events.size and every i, change in changes {
    change.before == events[i] and change.after == @instead.outcome_of(events[i], 0)
  }
}

// How many events the rule makes of these.
spec fn Rule.yield_of(self, events: [Event<K, T>]) -> Int {
  events.sum(event => @instead.outcome_of(event, 0).size)
}

proof fn Effect.larger_overflows(self, smaller: Event<K, T>, larger: Event<K, T>) {
  claim if smaller.amount <= larger.amount and @overflows(smaller, 0) { @overflows(larger, 0) }

  if smaller.amount <= larger.amount {
    prove every formula: Formula {
      formula.value_at(smaller.amount) <= formula.value_at(larger.amount)
    }
  }
}

proof fn Rule.fitting_goes_on(self, name: Str, branches: [Branch<K, T>], at: Int) {
  require 0 <= at < branches.size

  spec before = @fitting(name, lineages(branches[..at]))
  spec after = @fitting(name, lineages(branches[..at + 1]))
  claim after
    == if @fits(name, branches[at].lineage()) { before + [branches[at].event] } else { before }
  claim after.is_prefix_of(@fitting(name, lineages(branches)))

  prove lineages(branches) == lineages(branches[..at + 1]) + lineages(branches[at + 1..])
}

proof fn Rule.fitting_joins(self, name: Str, a: [Lineage<K, T>], b: [Lineage<K, T>]) {
  claim @fitting(name, a + b) == @fitting(name, a) + @fitting(name, b)
}

proof fn Rule.applying_goes_on(self, name: Str, count: Int, branches: [Branch<K, T>], at: Int) {
  require 0 <= at < branches.size

  spec earlier = lineages(branches[..at])
  spec part = branches[at].lineage()
  claim @applied_to(name, count, lineages(branches[..at + 1]))
    == @applied_to(name, count, earlier)
      + if @fits(name, part) and @fitting(name, earlier).size < count {
        with_past(@instead.outcome_of(part.event, 0), part.applied + [name])
      } else {
        [part]
      }
}

// A step leaves the events that it didn't change, and what it made of the others.
proof fn Rule.size_after(self, name: Str, count: Int, parts: [Lineage<K, T>]) {
  require count >= 0

  spec fitting = @fitting(name, parts)
  spec changed = fitting[..min(count, fitting.size)]
  claim fitting.size <= parts.size
  claim @applied_to(name, count, parts).size == parts.size - changed.size + @yield_of(changed)

  decreases parts.size

  if parts.last() is some(part) {
    earlier = parts[..parts.size - 1]
    @size_after(name, count, earlier)
    prove parts == earlier + [part]
    @fitting_joins(name, earlier, [part])
    before = @fitting(name, earlier)
    if @fits(name, part) and before.size < count {
      prove changed == before + [part.event]
      prove before[..min(count, before.size)] == before
    } else {
      prove changed == before[..min(count, before.size)]
    }
  }
}

proof fn Rulebook.same_rules_go_on(self, before: BitSet, after: BitSet, names: [Text], at: Size) {
  require at < @rules.size, @has_same_rules(before, names)
  require every i in 0..@rules.size { after.has(i) == (i == at or before.has(i)) }
  claim @has_same_rules(after, names + [@rules.key_at(at)])
}

// Using a rule's charges makes no difference to a branch that it doesn't fit.
proof fn Rulebook.others_stay_up_to_date(
  self,
  at: Size,
  branches: [Branch<K, T>],
  before: [Size],
  after: [Size],
) {
  require at < @rules.size, before.size == @rules.size, after.size == @rules.size
  require @are_up_to_date(branches, before)
  require every i in 0..@rules.size { i == at or before[i] == after[i] }
  claim every branch in branches {
    @rules.value_at(at).fits(@rules.key_at(at), branch.lineage()) or @is_up_to_date(branch, after)
  }
}

proof fn Rulebook.counting_goes_on(
  self,
  before: [Size],
  after: [Size],
  trail: [Step<K, T>],
  step: Step<K, T>,
  at: Size,
) {
  require at < @rules.size, step.rule == @rules.key_at(at)
  require @are_counted(before, trail), after.size == @rules.size
  require every i in 0..@rules.size { i == at or before[i] == after[i] }
  require if @rules.value_at(at).charges is some(limit) {
    after[at] == before[at] + step.changes.size and after[at] <= limit
  }

  claim @are_counted(after, trail + [step])
}

proof fn Rulebook.trail_goes_on(
  self,
  proposed: Event<K, T>,
  trail: [Step<K, T>],
  step: Step<K, T>,
) {
  spec parts = @parts_after(proposed, trail)

  require @allows(proposed, trail), @is_in_turn(step, trail, parts)
  require @rules[step.rule].explains(step, trail, parts)

  claim @allows(proposed, trail + [step])
  claim @parts_after(proposed, trail + [step])
    == @rules[step.rule].applied_to(step.rule, step.changes.size, parts)

  claim @spent_in(trail + [step]) == @spent_in(trail) + @spent_by(step)
}

// A rule with a limit is listed once for each event that it applied to, and no other is listed.
proof fn Rulebook.spent_counts_uses(self, trail: [Step<K, T>], name: Text) {
  claim @spent_in(trail).count_of(name) == if @has_limit(name) { uses_of(name, trail) } else { 0 }
  decreases trail.size

  if trail.last() is some(step) {
    earlier = trail[..trail.size - 1]
    @spent_counts_uses(earlier, name)
  }
}

proof fn Rulebook.counted_can_be_spent(self, used: [Size], trail: [Step<K, T>]) {
  require @are_counted(used, trail)
  claim @can_spend(@spent_in(trail))

  spent = @spent_in(trail)
  prove every name in spent {
    @has_limit(name) and spent.count_of(name) == uses_of(name, trail)
  } by {
    @spent_counts_uses(trail, name)
  }
}
