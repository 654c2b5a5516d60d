// Applies a book's rules to an event, one at a time. Nothing in this file changes the book.

part of instead

// What a rule did to one event. `after` is empty if it prevented it.
pub data Change<K: Owned + Copy + Equal, T: Owned + Copy + Equal> {
  before: Event<K, T>,
  after: List<Event<K, T>>,
}

// A rule's one application. After a split, that changes every part that the rule matches.
pub data Step<K: Owned + Copy + Equal, T: Owned + Copy + Equal> {
  rule: Text,
  // Whether the rule tied with others, and the caller picked it.
  was_chosen: Bool,
  changes: List<Change<K, T>>,
  // All that would happen after this step, including the events that it left alone.
  events: List<Event<K, T>>,
}

pub data Outcome<K: Owned + Copy + Equal, T: Owned + Copy + Equal> {
  // What actually happens.
  events: List<Event<K, T>>,
  // The rules that spend a charge, one each, in the order that they applied.
  spent: List<Text>,
  trail: List<Step<K, T>>,
}

// A resolution that's waiting for someone to choose which rule goes next.
pub data Pause<K: Owned + Copy + Equal, T: Owned + Copy + Equal> {
  proposed: Event<K, T>,
  trail: List<Step<K, T>>,
  // What the trail has made of the proposed event so far.
  events: List<Event<K, T>>,
  // The names of the rules that tie, in the book's order. There are at least two.
  options: List<Text>,
}

pub type Progress<K: Owned + Copy + Equal, T: Owned + Copy + Equal> =
  | done(Outcome<K, T>)
  | paused(Pause<K, T>)

// The choices that led to this pause, in order.
fn Pause.choices(self) -> List<Text> {
  @trail.filter(step => step.was_chosen).map(step => step.rule)
}

// Resolves an event from the start. Each tie takes the next of the choices, and it pauses at the
// first tie that has none. A choice that's left over is refused.
fn Rulebook.play(self, proposed: Event<K, T>, choices: [Text]) -> Progress<K, T> fails Problem {
  claim terminates
  claim if succeeds {
    @is_lawful(proposed, result) and chosen_in(result.steps()) == choices
  }

  claim if succeeds and result is :done(outcome) { @can_spend(outcome.spent) }
  claim if fails problem { @runs_into(proposed, choices, problem) }

  var answered: Size = 0
  var events: List<Event<K, T>> = if proposed.amount > 0 { [proposed] } else { [] }
  var trail = List<Step<K, T>>(), spent = List<Text>(), is_used = List.filled(@rules.size, false)

  // Whether each rule matches any of the events, where that's known. A step may change one part
  // among hundreds, and it would be slow to check every rule against them all again.
  var is_matched = List<Bool?>.filled(@rules.size, none)
  loop {
    invariant is_used.size == @rules.size and @is_up_to_date(is_matched, events)
    invariant every at in 0..@rules.size { is_used[at] == has_applied(trail, @rules.key_at(at)) }
    invariant has_no_repeats(trail)
    invariant events == events_after(proposed, trail)
    invariant @allows(proposed, trail)
    invariant answered <= choices.size and chosen_in(trail) == choices[..answered]
    invariant spent == @limited_rules(trail)
    invariant @can_spend(spent) and every name in spent { has_applied(trail, name) }
    decreases is_used.count(used => not used)

    tied = @next_rules(is_used, events, edit is_matched)
    proof @ties_by_name(tied, is_used, trail, events)

    // The trail so far is the evidence for a refusal, here and below.
    prove @leads_to(proposed, choices, trail)
    prove if tied.size != 1 and choices.get(answered) is some(next) {
      @may_go_next(next, trail, events) or @is_stuck(proposed, choices, trail, :not_offered(next))
    }

    if tied.is_empty() {
      if choices.get(answered) is some(extra) { fail :not_offered(extra) }
      return :done(Outcome { events, spent, trail })
    }

    var at = tied[0]
    if tied.size > 1 {
      choice = choices.get(answered) else {
        options = tied.map(each => copy @rules.key_at(each))
        return :paused(Pause { proposed, trail, events, options })
      }

      at = tied.first_where(each => @rules.key_at(each) == choice) else fail :not_offered(choice)
      answered += 1
    }

    rule = @rules.value_at(at)
    prove @is_due(@rules.key_at(at), proposed, choices, trail)
    prove if rule.overflows(events) {
      @is_stuck(proposed, choices, trail, :too_large(@rules.key_at(at)))
    }

    step = rule.apply(@rules.key_at(at), events, was_chosen: tied.size > 1)

    prove @is_in_turn(step, trail, events)
    if rule.charges is not none { spent.push(step.rule) }
    is_used[at] = true
    @forget_matches(edit is_matched, step, events)
    proof rule.keeps_matches(step, events)
    prove @is_up_to_date(is_matched, step.events)
    events = step.events
    trail.push(step)
  }
}

// Returns the positions of the rules that could apply now, in the lowest tier that has any.
fn Rulebook.next_rules(
  self,
  is_used: [Bool],
  events: [Event<K, T>],
  edit is_matched: [Bool?],
) -> List<Size> {
  require is_used.size == @rules.size
  proved require @is_up_to_date(is_matched, events)
  claim @are_next(result, is_used, events)
  claim @is_up_to_date(is_matched, events)

  var tied = List<Size>(), lowest_tier = Int.max_value()
  for at in 0..@rules.size {
    invariant every i in tied {
      i < at and @is_able(i, is_used, events) and @rules.value_at(i).tier == lowest_tier
    }

    invariant tied.size > 0 or lowest_tier == Int.max_value()

    rule = @rules.value_at(at)
    if is_used[at] or rule.tier > lowest_tier or rule.charges == 0 { continue }
    matches = is_matched[at] else events.any(event => rule.when.matches(event))
    is_matched[at] = matches
    if not matches { continue }
    if rule.tier < lowest_tier { tied.clear() }
    lowest_tier = rule.tier
    tied.push(at)
  }

  tied
}

// These are the positions, in order, of all the able rules in the lowest tier that has any.
spec fn Rulebook.are_next(self, tied: [Size], is_used: [Bool], events: [Event<K, T>]) -> Bool {
  (every at in tied { at < @rules.size and @is_able(at, is_used, events) })
    and (every j in 0..tied.size {
      every i in 0..j { tied[i] < tied[j] }
    })
    and every i in 0..@rules.size {
      if @is_able(i, is_used, events) {
        tied.size > 0 and every at in tied {
          @rules.value_at(at).tier <= @rules.value_at(i).tier
            and if @rules.value_at(at).tier == @rules.value_at(i).tier { tied.has(i) }
        }
      }
    }
}

// The same as is_ready, but by position, as the code keeps it.
spec fn Rulebook.is_able(self, at: Int, is_used: [Bool], events: [Event<K, T>]) -> Bool {
  0 <= at < min(@rules.size, is_used.size)
    and not is_used[at]
    and @rules.value_at(at).charges != 0
    and any event in events { @rules.value_at(at).when.covers(event) }
}

// Each answer that's known is right for these events.
spec fn Rulebook.is_up_to_date(self, is_matched: [Bool?], events: [Event<K, T>]) -> Bool {
  is_matched.size == @rules.size and every at in 0..@rules.size {
    if is_matched[at] is some(known) { known == @rules.value_at(at).when.covers_any(events) }
  }
}

// Forgets each answer that this step may have changed. `events` are those from before it.
fn Rulebook.forget_matches(
  self,
  edit is_matched: [Bool?],
  step: Step<K, T>,
  events: [Event<K, T>],
) {
  require is_matched.size == @rules.size
  claim is_matched.size == @rules.size and every at in 0..@rules.size {
    if is_matched[at] is not none {
      is_matched[at] == (old is_matched)[at] and @rules.value_at(at).when.misses_all(step.changes)
    }
  }

  // If half of them have changed, it's no more work to start again.
  if step.changes.size * 2 >= events.size { return is_matched.fill(none) }

  for at in 0..@rules.size {
    if is_matched[at] is not none and @rules.value_at(at).when.is_affected_by(step.changes) {
      is_matched[at] = none
    }
  }
}

fn Pattern.is_affected_by(self, changes: [Change<K, T>]) -> Bool {
  claim result == not @misses_all(changes)

  changes.any(change => @matches(change.before) or change.after.any(event => @matches(event)))
}

fn Rule.apply(self, name: Str, events: [Event<K, T>], was_chosen: Bool) -> Step<K, T>
    fails Problem {
  claim if @overflows(events) { fails :too_large(rule) and rule == name } else { succeeds }
  claim if succeeds { result.rule == name and result.was_chosen == was_chosen }
  claim if succeeds { @explains(result, events) }

  var step = Step<K, T> { rule: name, was_chosen, changes: [], events: [] }
  for event in events {
    if @when.matches(event) {
      after = @instead.apply(event) else fail :too_large(name)
      step.events.extend(after)
      step.changes.push(Change { before: event, after })
    } else {
      step.events.push(event)
    }
  }

  step
}
