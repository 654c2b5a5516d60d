// Applies a book's rules to an event, one at a time. Nothing in this file changes the book.

part of instead

// What a rule did to one event.
pub data Change<K: Owned + Copy + Equal, T: Owned + Copy + Equal> {
  before: Event<K, T>,
  // All that takes its place, including what wasn't drawn. It's empty if all of it was prevented.
  after: List<Event<K, T>>,
  // How much of the event was drawn from the rule's pool, or 0 if it has no pool.
  drawn: Amount = 0,
}

// One rule's turn. It changes the events that it's open to, in order, as far as its charges and its
// pool go.
pub data Step<K: Owned + Copy + Equal, T: Owned + Copy + Equal> {
  rule: Text,
  // Whether the rule tied with others, and the caller picked it.
  was_chosen: Bool,
  changes: List<Change<K, T>>,
  // All that would happen after this step, including the events that it left alone.
  events: List<Event<K, T>>,
}

pub data Outcome<K: Owned + Copy + Equal, T: Owned + Copy + Equal> {
  // What actually happens.
  events: List<Event<K, T>>,
  // A rule's name for each charge that it spends, in the order that they were used.
  spent: List<Text>,
  trail: List<Step<K, T>>,
  // What's taken from pools, in the order that it was drawn.
  draws: List<Draw> = [],
}

// A resolution that's waiting for someone to choose which rule goes next.
pub data Pause<K: Owned + Copy + Equal, T: Owned + Copy + Equal> {
  proposed: Event<K, T>,
  trail: List<Step<K, T>>,
  // What the trail has made of the proposed event so far.
  events: List<Event<K, T>>,
  // The names of the rules that tie, in the book's order. Each shares an event with another.
  options: List<Text>,
}

pub type Progress<K: Owned + Copy + Equal, T: Owned + Copy + Equal> =
  | done(Outcome<K, T>)
  | paused(Pause<K, T>)

// The choices that led to this pause, in order.
fn Pause.choices(self) -> List<Text> {
  @trail.filter(step => step.was_chosen).map(step => step.rule)
}

// A resolution that's under way. It knows a rule by its position in the book, and `is_sound` says
// what holds of it between steps. Some of its methods are inline for the sake of the smallest
// calls.
type Resolution<K: Owned + Copy + Equal, T: Owned + Copy + Equal> {
  book: read Rulebook<K, T>,
  proposed: read Event<K, T>,
  trail: List<Step<K, T>> = [],
  // The events that the trail's steps leave, added up.
  trail_events: Size = 0,
  branches: List<Branch<K, T>> = [],
  ledger: Ledger,
  // Few calls need this, so it's none until one does, and the others don't pay for the sort.
  tier_order: TierOrder? = none,
}
  claim if @tier_order is some(order) { @book.is_tier_order(order) }

// Resolves an event from the start. Each tie takes the next of the choices, and it pauses at the
// first tie that has none. A choice that's left over is refused.
fn Rulebook.play(self, proposed: Event<K, T>, choices: [Text]) -> Progress<K, T> fails Problem {
  claim terminates
  claim if succeeds {
    @is_lawful(proposed, result) and chosen_in(result.steps()) == choices
  }

  claim if succeeds and result is :done(outcome) {
    @can_spend(outcome.spent) and @can_draw(outcome.draws)
  }

  claim if fails problem { @runs_into(proposed, choices, problem) }

  var resolution = Resolution(self, proposed), answered: Size = 0
  loop {
    invariant resolution.is_sound()
    invariant identical(resolution.book, self) and identical(resolution.proposed, proposed)
    invariant answered <= choices.size and chosen_in(resolution.trail) == choices[..answered]
    decreases max_steps - resolution.trail.size

    spec trail = resolution.trail
    spec lineages = @lineages_after(proposed, trail)
    tied = @next_rules(resolution.branches)
    proof @ties_by_name(tied, resolution.branches, resolution.ledger.used, trail)

    // The trail so far is the evidence for a refusal, here and below.
    prove @leads_to(proposed, choices, trail)
    prove if tied.size != 1 and choices.get(answered) is some(next) {
      @may_go_next(next, trail, lineages) or @is_stuck(proposed, choices, trail, :not_offered(next))
    }

    at = if tied is [only] {
      only
    } else {
      choice = choices.get(answered) else return resolution.into_progress(tied)
      answered += 1
      tied.first_where(each => @rules.key_at(each) == choice) else fail :not_offered(choice)
    }

    prove @is_due(@rules.key_at(at), proposed, choices, trail)
    prove every problem: Problem {
      if @rules.value_at(at).is_refused(@rules.key_at(at), trail, lineages, problem) {
        @is_stuck(proposed, choices, trail, problem)
      }
    }

    resolution.take_step(at, was_chosen: tied.size > 1)
  }
}

inline fn Resolution.new(book: Rulebook<K, T>, proposed: Event<K, T>) -> Resolution<K, T> {
  claim result.is_sound() and result.trail.is_empty()
  claim identical(result.book, book) and identical(result.proposed, proposed)

  ledger = Ledger { used: List.filled(book.rules.size, Usage {}) }
  var branches = List<Branch<K, T>>()
  if proposed.amount > 0 {
    branches.push(book.new_branch(proposed, BitSet.new(), proof_only([]), ledger.used))
  }

  Resolution { book, proposed, branches, ledger }
}

// What would happen if the resolution stopped now.
inline fn Resolution.events(self) -> List<Event<K, T>> { @branches.map(branch => branch.event) }

// Applies the rule whose turn it is to the events that it's open to, and adds that to the trail.
fn Resolution.take_step(edit self, at: Size, was_chosen: Bool) fails Problem {
  require at < @book.rules.size
  proved require @is_sound()

  spec trail = old @trail
  spec lineages = (old @book).lineages_after(old @proposed, trail)
  proved require @book.may_go_next(@book.rules.key_at(at), trail, lineages)
  proved require was_chosen == @book.has_rival(@book.rules.key_at(at), trail, lineages)
  claim if fails problem {
    @book.rules.value_at(at).is_refused(@book.rules.key_at(at), trail, lineages, problem)
  }

  claim if succeeds {
    @is_sound()
      and @trail.size == trail.size + 1
      and chosen_in(@trail)
        == chosen_in(trail) + if was_chosen { [@book.rules.key_at(at)] } else { [] }
  }

  name = @book.rules.key_at(at)
  rule = @book.rules.value_at(at)
  proof @book.foremost_is_awaited(at, @branches, @ledger.used, trail)
  portions = rule.draw_from(@events_reached(at), gone: @ledger.used[at].drawn)

  // The code has reached the events that the laws say, with the same draws.
  prove identical(portions, rule.reached(name, trail, lineages))
  proof rule.size_after(name, portions, lineages)
  changes = @changes_to(portions, name, rule)
  @ledger.record(at, name, rule, changes)

  proof @book.others_stay_up_to_date(at, @branches, old @ledger.used, @ledger.used)
  @replace_branches(at, changes)

  step = Step { rule: name, was_chosen, changes, events: @events() }
  proof @book.counting_goes_on(old @ledger.used, @ledger.used, trail, step, at)
  proof @book.trail_goes_on(@proposed, trail, step)
  @trail_events += step.events.size
  @trail.push(step)
}

// The resolution is done if no rule is tied for the next turn, and otherwise pauses to offer them.
inline fn Resolution.into_progress(take self, tied: [Size]) -> Progress<K, T> {
  proved require @is_sound() and @book.are_positions(tied) and tied.size != 1
  proved require @book.is_turn_of(tied, @trail, @book.lineages_after(@proposed, @trail))

  spec book = old @book
  claim book.is_lawful(old @proposed, result) and identical(result.steps(), old @trail)
  claim if result is :done(outcome) {
    book.can_spend(outcome.spent) and book.can_draw(outcome.draws)
  }

  events = @events()
  if tied.is_empty() {
    proof book.counted_can_be_spent(@ledger.used, @trail)
    return :done(Outcome { events, spent: @ledger.spent, trail: @trail, draws: @ledger.draws })
  }

  options = tied.map(at => copy @book.rules.key_at(at))
  prove every at in tied { options.has(book.rules.key_at(at)) }
  :paused(Pause { proposed: @proposed, trail: @trail, events, options })
}
