// Keeps track of which rules are open to each event. A rule is known here by its position in the
// book, and `used` has the charges that each has used so far in the resolution.

part of instead

// One of the events that would happen if the resolution stopped now.
type Branch<K: Owned + Copy + Equal, T: Owned + Copy + Equal> {
  event: Event<K, T>,
  // The rules that have applied to this event, or to any that it was derived from.
  applied: BitSet,
  // The rules that are open to it, in the lowest tier that has any. A step may change one part
  // among hundreds, and it would be slow to check every rule against them all again.
  next: List<Size>,
}

fn Rulebook.new_branch(
  self,
  take event: Event<K, T>,
  take applied: BitSet,
  used: [Size],
) -> Branch<K, T> {
  require used.size == @rules.size

  var next = List<Size>(), lowest_tier = Int.max_value()
  for at in 0..@rules.size {
    rule = @rules.value_at(at)
    if rule.tier > lowest_tier or applied.has(at) or rule.charges == used[at] { continue }
    if not rule.when.matches(event) { continue }
    if rule.tier < lowest_tier { next.clear() }
    lowest_tier = rule.tier
    next.push(at)
  }

  Branch { event, applied, next }
}

// Whether the rule is open to this branch, as long as it has a charge.
fn Rulebook.suits(self, at: Size, branch: Branch<K, T>) -> Bool {
  require at < @rules.size

  not branch.applied.has(at) and @rules.value_at(at).when.matches(branch.event)
}

// Takes the rules that are open to some event, in the lowest tier that has any. Returns the first
// that shares no event with another of them, or all of them if there's no such rule.
fn Rulebook.next_rules(self, branches: [Branch<K, T>]) -> List<Size> {
  if branches is [only] { return only.next }

  var lone = BitSet.new(), contending = BitSet.new(), lowest_tier = Int.max_value()
  for branch in branches {
    first = branch.next.first() else continue
    tier = @rules.value_at(first).tier
    if tier > lowest_tier { continue }
    if tier < lowest_tier {
      lone.clear()
      contending.clear()
    }

    lowest_tier = tier
    if branch.next.size == 1 {
      lone.add(first)
    } else {
      for at in branch.next { contending.add(at) }
    }
  }

  // A rule that has one event to itself may still contend for another.
  lone.remove_all(contending)
  if lone.first_from(0) is some(at) { [at] } else { contending.list() }
}

// Returns the events that the rule is open to, in order, as far as its charges go.
fn Rulebook.events_reached(
  self,
  at: Size,
  branches: [Branch<K, T>],
  used: [Size],
) -> List<Event<K, T>> {
  require at < @rules.size, used.size == @rules.size

  var events = List<Event<K, T>>()
  for branch in branches {
    if @rules.value_at(at).charges == used[at] + events.size { break }
    if @suits(at, branch) { events.push(branch.event) }
  }

  events
}

// Returns the branches that are left once the rule has made these changes, and `used` counts them.
fn Rulebook.branches_after(
  self,
  at: Size,
  changes: [Change<K, T>],
  take branches: List<Branch<K, T>>,
  used: [Size],
) -> List<Branch<K, T>> {
  require at < @rules.size, used.size == @rules.size

  var after = List<Branch<K, T>>(), suited: Size = 0
  after.reserve(branches.size)
  for branch in take branches {
    if not @suits(at, branch) {
      after.push(branch)
      continue
    }

    var applied = take branch.applied
    if changes.get(suited) is some(change) {
      applied.add(at)
      for event in change.after { after.push(@new_branch(event, applied, used)) }
    } else {
      // The rule has run out of charges, so it's no longer one of this event's next rules.
      after.push(@new_branch(branch.event, applied, used))
    }

    suited += 1
  }

  after
}
