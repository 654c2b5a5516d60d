// Applies a book's rules to an event, one at a time. Nothing in this file changes the book.

part of instead

const max_events = 100_000
const max_steps = 100_000

// Each step keeps all the events that it leaves, so this is what limits a trail's memory.
const max_trail_events = 10_000_000

// What a rule did to one event.
pub data Change<K: Owned + Copy + Equal, T: Owned + Copy + Equal> {
  before: Event<K, T>,
  // All that takes its place, including what wasn't drawn. It's empty if all of it was prevented.
  after: List<Event<K, T>>,
  // How much of the event was drawn from the rule's pool, or 0 if it has no pool.
  drawn: Amount = 0,
}

// One rule's turn. It changes the events that it's open to, in order, as far as its charges and its
// pool go.
pub data Step<K: Owned + Copy + Equal, T: Owned + Copy + Equal> {
  rule: Text,
  // Whether the rule tied with others, and the caller picked it.
  was_chosen: Bool,
  changes: List<Change<K, T>>,
  // All that would happen after this step, including the events that it left alone.
  events: List<Event<K, T>>,
}

pub data Outcome<K: Owned + Copy + Equal, T: Owned + Copy + Equal> {
  // What actually happens.
  events: List<Event<K, T>>,
  // A rule's name for each charge that it spends, in the order that they were used.
  spent: List<Text>,
  trail: List<Step<K, T>>,
  // What's taken from pools, in the order that it was drawn.
  draws: List<Draw> = [],
}

// A resolution that's waiting for someone to choose which rule goes next.
pub data Pause<K: Owned + Copy + Equal, T: Owned + Copy + Equal> {
  proposed: Event<K, T>,
  trail: List<Step<K, T>>,
  // What the trail has made of the proposed event so far.
  events: List<Event<K, T>>,
  // The names of the rules that tie, in the book's order. Each shares an event with another.
  options: List<Text>,
}

pub type Progress<K: Owned + Copy + Equal, T: Owned + Copy + Equal> =
  | done(Outcome<K, T>)
  | paused(Pause<K, T>)

// The choices that led to this pause, in order.
fn Pause.choices(self) -> List<Text> {
  @trail.filter(step => step.was_chosen).map(step => step.rule)
}

// Resolves an event from the start. Each tie takes the next of the choices, and it pauses at the
// first tie that has none. A choice that's left over is refused.
fn Rulebook.play(self, proposed: Event<K, T>, choices: [Text]) -> Progress<K, T> fails Problem {
  claim terminates
  claim if succeeds {
    @is_lawful(proposed, result) and chosen_in(result.steps()) == choices
  }

  claim if succeeds and result is :done(outcome) {
    @can_spend(outcome.spent) and @can_draw(outcome.draws)
  }

  claim if fails problem { @runs_into(proposed, choices, problem) }

  var answered: Size = 0, room: Size = max_trail_events
  var trail = List<Step<K, T>>(), spent = List<Text>(), draws = List<Draw>()
  var branches = List<Branch<K, T>>(), used = List.filled(@rules.size, Usage {})
  var by_tier = List<Size>()
  if proposed.amount > 0 {
    branches.push(@new_branch(proposed, BitSet.new(), proof_only([]), used))
  }

  loop {
    invariant @are_counted(used, trail) and @are_up_to_date(branches, used)
    invariant identical(lineages_of(branches), @lineages_after(proposed, trail))
    invariant identical(branches.map(branch => branch.event), events_after(proposed, trail))
    invariant @allows(proposed, trail)
    invariant answered <= choices.size and chosen_in(trail) == choices[..answered]
    invariant spent == @spent_in(trail) and draws == @draws_in(trail)
    invariant branches.size <= max_events and trail.size <= max_steps
    invariant room == max_trail_events - events_in(trail)
    invariant by_tier.is_empty() or @is_tier_order(by_tier)
    decreases max_steps - trail.size

    spec lineages = @lineages_after(proposed, trail)
    tied = @next_rules(branches)
    proof @ties_by_name(tied, branches, used, trail)

    // The trail so far is the evidence for a refusal, here and below.
    prove @leads_to(proposed, choices, trail)
    prove if tied.size != 1 and choices.get(answered) is some(next) {
      @may_go_next(next, trail, lineages) or @is_stuck(proposed, choices, trail, :not_offered(next))
    }

    if tied.is_empty() {
      if choices.get(answered) is some(extra) { fail :not_offered(extra) }
      proof @counted_can_be_spent(used, trail)
      return :done(Outcome { events: branches.map(branch => branch.event), spent, trail, draws })
    }

    var at = tied[0]
    if tied.size > 1 {
      choice = choices.get(answered) else {
        events = branches.map(branch => branch.event)
        options = tied.map(each => copy @rules.key_at(each))
        prove every at_tied in tied { options.has(@rules.key_at(at_tied)) }
        prove every name, _ in @rules {
          if @may_go_next(name, trail, lineages) { options.has(name) }
        }

        return :paused(Pause { proposed, trail, events, options })
      }

      at = tied.first_where(each => @rules.key_at(each) == choice) else fail :not_offered(choice)
      answered += 1
    }

    prove @is_due(@rules.key_at(at), proposed, choices, trail)
    prove every problem: Problem {
      if @rules.value_at(at).is_refused(@rules.key_at(at), trail, lineages, problem) {
        @is_stuck(proposed, choices, trail, problem)
      }
    }

    proof @foremost_is_awaited(at, branches, used, trail)
    step = @take_step(
      at,
      edit branches,
      edit used,
      edit by_tier,
      edit room,
      trail,
      was_chosen: tied.size > 1,
    )
    prove @is_in_turn(step, trail, lineages)
    if @rules.value_at(at).charges is not none { spent.grow_by(step.changes.size, step.rule) }
    if @rules.value_at(at).pool is not none {
      draws += step.changes.map(change => Draw { rule: step.rule, amount: change.drawn })
    }

    proof @trail_goes_on(proposed, trail, step)
    trail.push(step)
  }
}

// Applies a rule to the events that it's open to, and returns the step that follows the trail.
// `room` is how many more events the trail can hold.
fn Rulebook.take_step(
  self,
  at: Size,
  edit branches: List<Branch<K, T>>,
  edit used: [Usage],
  edit by_tier: List<Size>,
  edit room: Size,
  trail: [Step<K, T>],
  was_chosen: Bool,
) -> Step<K, T> fails Problem {
  require at < @rules.size, used.size == @rules.size
  proved require @are_counted(used, trail) and @are_up_to_date(branches, used)
  proved require @is_awaited(at, branches)
  proved require branches.size <= max_events and room == max_trail_events - events_in(trail)
  proved require by_tier.is_empty() or @is_tier_order(by_tier)

  spec lineages = lineages_of(old branches)
  claim if fails problem {
    @rules.value_at(at).is_refused(@rules.key_at(at), trail, lineages, problem)
  }

  claim if succeeds {
    result.rule == @rules.key_at(at)
      and result.was_chosen == was_chosen
      and @rules.value_at(at).explains(result, trail, lineages)
  }

  claim if succeeds {
    identical(
      lineages_of(branches),
      @rules.value_at(at).applied_to(result.rule, portions_in(result.changes), lineages),
    ) and identical(branches.map(branch => branch.event), result.events)
  }

  claim if succeeds {
    @are_counted(used, trail + [result])
      and @are_up_to_date(branches, used)
      and (by_tier.is_empty() or @is_tier_order(by_tier))
      and room == old room - result.events.size
  }

  name = @rules.key_at(at)
  rule = @rules.value_at(at)
  reached = rule.draw_from(@events_reached(at, branches, used), edit used[at].drawn)

  // The code has reached the events that the laws say, with the same draws.
  prove identical(reached, rule.reached(name, trail, lineages))
  proof rule.size_after(name, reached, lineages)
  (changes, total) = rule.changes_to(reached, name, left_alone: branches.size - reached.size)
  if trail.size >= max_steps or total > room { fail :too_many(name) }

  room -= total
  if rule.charges is not none { used[at].charges += changes.size }

  // Only the branches that this rule fits need their next rules found again.
  proof @others_stay_up_to_date(at, branches, old used, used)
  branches = @branches_after(at, changes, branches, used, edit by_tier)
  step = Step { rule: name, was_chosen, changes, events: branches.map(branch => branch.event) }
  proof @counting_goes_on(old used, used, trail, step, at)
  step
}

// Returns what the rule makes of each event, and how many events the step leaves in all.
// `left_alone` counts the others that it keeps.
fn Rule.changes_to(
  self,
  portions: [Portion<K, T>],
  name: Str,
  left_alone: Size,
) -> (List<Change<K, T>>, Int) fails Problem {
  proved require left_alone + portions.size <= max_events
  proved require every portion in portions { portion.drawn <= portion.event.amount }
  claim if @overflows(portions) {
    fails :too_large(rule) and rule == name
  } else if left_alone + @yield_of(portions) > max_events {
    fails :too_many(rule) and rule == name
  } else {
    succeeds
      and identical(portions_in(result.0), portions)
      and @made(result.0)
      and result.1 == left_alone + @yield_of(portions)
  }

  var changes = List<Change<K, T>>(), total: Int = left_alone
  for done, portion in portions {
    invariant total == left_alone + @yield_of(portions[..done]) and 0 <= total <= max_events

    // An alter makes at most one event of each, so it never gets as far as `overflows_any`.
    invariant if @instead is :alter(_) { total <= left_alone + done }

    after = @apply(portion) else fail :too_large(name)
    total += after.size

    // The step could go on to make billions of events, so it stops here.
    if total > max_events {
      if @overflows_any(portions) { fail :too_large(name) }
      fail :too_many(name)
    }

    changes.push(Change { before: portion.event, after, drawn: portion.drawn })
  }

  (changes, total)
}

// No formula makes less of a larger amount, so only the largest has to be tried. That wouldn't do
// for an alter, which adds the rest, but an alter never makes too many events.
fn Rule.overflows_any(self, portions: [Portion<K, T>]) -> Bool {
  proved require @instead is not :alter(_)
  proved require every portion in portions { portion.drawn <= portion.event.amount }
  claim result == @overflows(portions)

  prove every a in portions {
    every b in portions {
      if @amount_worked_on(a) <= @amount_worked_on(b) and @overflows_on(a.event, a.drawn) {
        @overflows_on(b.event, b.drawn)
      }
    }
  }

  portions.max_by(portion => @amount_worked_on(portion)) is some(largest)
    and @apply(largest) is none
}
