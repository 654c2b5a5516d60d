// Applies a book's rules to an event, one at a time. Nothing in this file changes the book.

part of instead

const max_events = 100_000
const max_steps = 100_000

// What a rule did to one event. `after` is empty if it prevented it.
pub data Change<K: Owned + Copy + Equal, T: Owned + Copy + Equal> {
  before: Event<K, T>,
  after: List<Event<K, T>>,
}

// One rule's turn. It changes the events that it's open to, in order, as far as its charges go.
pub data Step<K: Owned + Copy + Equal, T: Owned + Copy + Equal> {
  rule: Text,
  // Whether the rule tied with others, and the caller picked it.
  was_chosen: Bool,
  changes: List<Change<K, T>>,
  // All that would happen after this step, including the events that it left alone.
  events: List<Event<K, T>>,
}

pub data Outcome<K: Owned + Copy + Equal, T: Owned + Copy + Equal> {
  // What actually happens.
  events: List<Event<K, T>>,
  // A rule's name for each charge that it spends, in the order that they were used.
  spent: List<Text>,
  trail: List<Step<K, T>>,
}

// A resolution that's waiting for someone to choose which rule goes next.
pub data Pause<K: Owned + Copy + Equal, T: Owned + Copy + Equal> {
  proposed: Event<K, T>,
  trail: List<Step<K, T>>,
  // What the trail has made of the proposed event so far.
  events: List<Event<K, T>>,
  // The names of the rules that tie, in the book's order. Each shares an event with another.
  options: List<Text>,
}

pub type Progress<K: Owned + Copy + Equal, T: Owned + Copy + Equal> =
  | done(Outcome<K, T>)
  | paused(Pause<K, T>)

// The choices that led to this pause, in order.
fn Pause.choices(self) -> List<Text> {
  @trail.filter(step => step.was_chosen).map(step => step.rule)
}

// Resolves an event from the start. Each tie takes the next of the choices, and it pauses at the
// first tie that has none. A choice that's left over is refused.
fn Rulebook.play(self, proposed: Event<K, T>, choices: [Text]) -> Progress<K, T> fails Problem {
  claim terminates
  claim if succeeds {
    @is_lawful(proposed, result) and chosen_in(result.steps()) == choices
  }

  claim if succeeds and result is :done(outcome) { @can_spend(outcome.spent) }
  claim if fails problem { @runs_into(proposed, choices, problem) }

  var answered: Size = 0
  var trail = List<Step<K, T>>(), spent = List<Text>(), used = List<Size>.filled(@rules.size, 0)
  var branches = List<Branch<K, T>>()
  if proposed.amount > 0 { branches.push(@new_branch(proposed, BitSet.new(), used)) }

  loop {
    tied = @next_rules(branches)
    if tied.is_empty() {
      if choices.get(answered) is some(extra) { fail :not_offered(extra) }
      return :done(Outcome { events: branches.map(branch => branch.event), spent, trail })
    }

    var at = tied[0]
    if tied.size > 1 {
      choice = choices.get(answered) else {
        events = branches.map(branch => branch.event)
        options = tied.map(each => copy @rules.key_at(each))
        return :paused(Pause { proposed, trail, events, options })
      }

      at = tied.first_where(each => @rules.key_at(each) == choice) else fail :not_offered(choice)
      answered += 1
    }

    name = @rules.key_at(at)
    rule = @rules.value_at(at)
    reached = @events_reached(at, branches, used)
    changes = rule.changes_to(reached, name, left_alone: branches.size - reached.size)
    if trail.size >= max_steps { fail :too_many(name) }
    if rule.charges is not none {
      used[at] += changes.size
      spent.grow_by(changes.size, name)
    }

    branches = @branches_after(at, changes, branches, used)
    events = branches.map(branch => branch.event)
    trail.push(Step { rule: name, was_chosen: tied.size > 1, changes, events })
  }
}

// Returns what the rule makes of each event. `left_alone` counts the others that the step keeps.
fn Rule.changes_to(self, events: [Event<K, T>], name: Str, left_alone: Size) -> List<Change<K, T>>
    fails Problem {
  var changes = List<Change<K, T>>(), total: Int = left_alone
  for event in events {
    after = @instead.apply(event) else fail :too_large(name)
    total += after.size

    // The rest of the step could make billions of events, so it stops here.
    if total > max_events {
      if @overflows_any(events) { fail :too_large(name) }
      fail :too_many(name)
    }

    changes.push(Change { before: event, after })
  }

  changes
}

// No formula makes less of a larger amount, so only the largest has to be tried.
fn Rule.overflows_any(self, events: [Event<K, T>]) -> Bool {
  events.max_by(event => event.amount) is some(largest) and @instead.apply(largest) is none
}
