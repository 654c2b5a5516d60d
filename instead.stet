// Rules of the form "if this would happen, do that instead", for games, simulations and automation.

pub module

part src/events, src/effects, src/pools, src/resolution, src/limits, src/ledger
part src/branches, src/comparing
part src/meanings, src/trails, src/laws, src/spending, src/harms
part proofs/ties, proofs/steps, proofs/one_way, proofs/resuming, proofs/harms, proofs/pools

import bitset { BitSet }

// If an event that matches `when` would happen, `instead` says what happens in its place.
pub data Rule<K: Owned + Copy + Equal, T: Owned + Copy + Equal> {
  when: Pattern<K, T>,
  instead: Effect<K, T>,
  // Lower tiers go first.
  tier: Int = 0,
  // How many more events the rule can apply to, or none for no limit.
  charges: Size? = none,
  // How much more it can draw from events, or none to work on the whole of each.
  pool: Pool? = none,
  // The least that it leaves with the original event, or all of an event that's smaller.
  floor: Amount = 0,
}

// Rules by name. It's plain data, which you can copy, compare, save and edit.
pub data Rulebook<K: Owned + Copy + Equal, T: Owned + Copy + Equal> {
  rules: Map<Text, Rule<K, T>> = Map(),
}

// A call that fails has changed nothing.
pub type Problem =
  | name_taken(Text)
  // This rule would make an amount too large for an Int.
  | too_large(Text)
  // This choice isn't one of the pause's options.
  | not_offered(Text)
  // The book no longer leads to this pause. Propose its event again.
  | stale
  // This rule would leave more than 100,000 events, make the trail longer than 100,000 steps, or
  // bring the events that all of its steps leave to more than 10,000,000.
  | too_many(Text)

Problem is Shown {
  fn text(self) -> Text {
    match self {
      :name_taken(name) => "there's already a rule called {name}"
      :too_large(name) => "the rule {name} would make an amount too large"
      :not_offered(name) => "{name} isn't one of the rules to choose from"
      :stale => "the rules have changed since this resolution paused"
      :too_many(name) => "the rule {name} would make too many events or steps"
    }
  }
}

pub fn Rulebook.add(edit self, name: Str, take rule: Rule<K, T>) fails Problem {
  claim if (old @rules).has(name) {
    fails :name_taken(taken) and taken == name and identical(self, old self)
  } else {
    succeeds
      and @rules.keys() == (old @rules).keys() + [name]
      and identical(@rules.values(), (old @rules).values() + [old rule])
  }

  if @rules.has(name) { fail :name_taken(name) }
  @rules[name] = rule
}

// Removes a rule and returns it, or returns none if no rule has that name.
pub fn Rulebook.remove(edit self, name: Str) -> Rule<K, T>? {
  claim identical(result, (old @rules).get(name))
  claim identical(@rules.entry_list(), (old @rules).entry_list().filter(entry => entry.key != name))

  rule = copy try @rules.get(name)

  // A pause lists its options in the book's order, which swap_remove would disturb.
  @rules.retain((other, _) => other != name)
  rule
}

// Shows what the rules make of an event, as far as the first choice, and spends nothing.
pub fn Rulebook.preview(self, event: Event<K, T>) -> Progress<K, T> fails Problem {
  claim if succeeds {
    @is_lawful(event, result) and chosen_in(result.steps()).is_empty()
  }

  claim if succeeds { @is_harmless(event, result) } by { @lawful_is_harmless(event, result) }

  // An event is only refused if a rule whose turn has come would overflow or pass a limit.
  claim if fails problem {
    problem is :too_large(_) | :too_many(_) and @runs_into(event, [], problem)
  }

  // An event that no rule is about is never refused, held up, changed or charged for.
  claim if event.amount > 0 and @ignores(event) {
    succeeds
      and result is :done(outcome)
      and identical(outcome.events, [event])
      and outcome.spent.is_empty()
      and outcome.draws.is_empty()
  }

  prove every trail: List<Step<K, T>> {
    if @ignores(event) and @allows(event, trail) { trail.is_empty() }
  } by {
    @ignored_has_no_trail(event, trail)
  }

  @play(event, [])
}

// Shows where a choice leads, as far as the next one, and spends nothing.
pub fn Rulebook.preview_choice(self, pause: Pause<K, T>, choice: Str) -> Progress<K, T>
    fails Problem {
  claim if succeeds { @is_lawful(pause.proposed, result) }
  claim if succeeds { @is_harmless(pause.proposed, result) } by {
    @lawful_is_harmless(pause.proposed, result)
  }

  claim if succeeds {
    chosen_in(result.steps()) == chosen_in(pause.trail) + [choice]
  }

  // Whether a pause is stale goes by `==`, which for some types isn't whether it's the very same.
  spec is_exact = pause.compares_exactly()
  claim if is_exact and succeeds { @carries_on(pause, choice, result.steps()) }
  claim if is_exact { (fails :stale) == not @would_ask(pause) }
  claim if is_exact and @would_ask(pause) and not pause.options.has(choice) {
    fails :not_offered(name) and name == choice
  }

  // Any other choice is only refused if a rule whose turn has come would overflow or pass a limit.
  claim if is_exact and @would_ask(pause) and pause.options.has(choice) and fails problem {
    problem is :too_large(_) | :too_many(_)
      and @runs_into(pause.proposed, chosen_in(pause.trail) + [choice], problem)
  }

  // A pause reserves nothing, and the book may have changed while it waited. So its choices are
  // played again, and have to lead to the very question that was asked.
  var choices = pause.choices()
  replayed = @play(pause.proposed, choices) catch problem {
    proof if @would_ask(pause) {
      @lawful_is_not_refused(pause.proposed, :paused(pause), problem)
    }

    fail :stale
  }

  proof if @would_ask(pause) { @lawful_is_unique(pause.proposed, :paused(pause), replayed) }
  if replayed is not :paused(again) or not pause.is_same_as(again) { fail :stale }

  choices.push(choice)
  proof if @would_ask(pause) { @replay_passes_pause(pause, choice, choices) }
  @play(pause.proposed, choices)
}

// Passes an event through the rules. Charges and pools go down only once the resolution is done, so
// a pause can be abandoned.
pub fn Rulebook.resolve(edit self, event: Event<K, T>) -> Progress<K, T> fails Problem {
  claim terminates
  claim never panics
  claim succeeds == ((old self).preview(event) succeeds)
  claim if succeeds { identical(result, (old self).preview(event)) }
  claim if fails problem { (old self).preview(event) fails shown and shown == problem }
  claim if succeeds and result is :done(outcome) {
    @has_spent(old self, outcome.spent, outcome.draws)
  } else {
    identical(self, old self)
  }

  progress = @preview(event)
  if progress is :done(outcome) { @spend(outcome.spent, outcome.draws) }
  progress
}

// Carries on from a pause, with the chosen rule going next. The other options are checked again
// afterward, and may still apply.
pub fn Rulebook.resume(edit self, pause: Pause<K, T>, choice: Str) -> Progress<K, T> fails Problem {
  claim terminates
  claim never panics
  claim succeeds == ((old self).preview_choice(pause, choice) succeeds)
  claim if succeeds { identical(result, (old self).preview_choice(pause, choice)) }
  claim if fails problem {
    (old self).preview_choice(pause, choice) fails shown and shown == problem
  }

  claim if succeeds and result is :done(outcome) {
    @has_spent(old self, outcome.spent, outcome.draws)
  } else {
    identical(self, old self)
  }

  progress = @preview_choice(pause, choice)
  if progress is :done(outcome) { @spend(outcome.spent, outcome.draws) }
  progress
}

fn Rulebook.spend(edit self, names: [Text], draws: [Draw]) {
  proved require @can_spend(names) and @can_draw(draws)
  claim never panics
  claim @has_spent(old self, names, draws)

  for at, name in names {
    invariant @has_spent(old self, names[..at], [])

    prove names[..at].count_of(name) < names.count_of(name)
    edit rule = @rules.get(name) else panic("a trail names only the book's rules")
    left = rule.charges else panic("only a rule with charges is listed as spent")
    rule.charges = Size.of(left - 1) else panic("a rule uses no more charges than it has")
  }

  for at, draw in draws {
    invariant @has_spent(old self, names, draws[..at])

    prove total_for(draw.rule, draws[..at]) + draw.amount <= total_for(draw.rule, draws)
    edit rule = @rules.get(draw.rule) else panic("a trail names only the book's rules")
    edit pool = rule.pool else panic("only a rule with a pool draws")
    pool.left = Amount.of(pool.left - draw.amount) else panic("a rule draws no more than it has")
  }
}
