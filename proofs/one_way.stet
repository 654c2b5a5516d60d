// The laws leave a resolution only one way to go, once its choices are given. So a call that's
// proved to go some lawful way is proved to go that one.

part of instead

// The resolution gets as far as this trail, and can't take another step.
spec fn Rulebook.halts_at(
  self,
  proposed: Event<K, T>,
  choices: [Text],
  trail: [Step<K, T>],
) -> Bool {
  lineages = @lineages_after(proposed, trail)
  @leads_to(proposed, choices, trail) and every name, rule in @rules {
    if @is_due(name, proposed, choices, trail) {
      rule.overflows(rule.reached(name, trail, lineages))
        or rule.passes_limit(name, trail, lineages)
    }
  }
}

// The step can come after this trail.
spec fn Rulebook.follows(
  self,
  step: Step<K, T>,
  proposed: Event<K, T>,
  choices: [Text],
  trail: [Step<K, T>],
) -> Bool {
  lineages = @lineages_after(proposed, trail)
  @is_due(step.rule, proposed, choices, trail)
    and @is_in_turn(step, trail, lineages)
    and @rules[step.rule].explains(step, trail, lineages)
}

proof fn Rulebook.each_step_follows(
  self,
  proposed: Event<K, T>,
  choices: [Text],
  trail: [Step<K, T>],
  at: Int,
) {
  require 0 <= at < trail.size, @leads_to(proposed, choices, trail)
  claim @leads_to(proposed, choices, trail[..at])
  claim @follows(trail[at], proposed, choices, trail[..at])
  decreases trail.size

  if at < trail.size - 1 {
    @each_step_follows(proposed, choices, trail[..trail.size - 1], at)
  }
}

proof fn Rulebook.trails_agree(
  self,
  proposed: Event<K, T>,
  choices: [Text],
  a: [Step<K, T>],
  b: [Step<K, T>],
  size: Int,
) {
  require @leads_to(proposed, choices, a), @leads_to(proposed, choices, b)
  require 0 <= size <= min(a.size, b.size)
  claim identical(a[..size], b[..size])
  decreases size

  if size > 0 {
    @trails_agree(proposed, choices, a, b, size - 1)
    @each_step_follows(proposed, choices, a, size - 1)
    @each_step_follows(proposed, choices, b, size - 1)

    // Only one rule can be due after the same trail, and the rule decides the rest of its step.
    prove a[size - 1].rule == b[size - 1].rule
  }
}

proof fn Rulebook.none_goes_further(
  self,
  proposed: Event<K, T>,
  choices: [Text],
  trail: [Step<K, T>],
  whole: [Step<K, T>],
) {
  require @leads_to(proposed, choices, trail), @halts_at(proposed, choices, whole)
  claim trail.is_prefix_of(whole)

  @trails_agree(proposed, choices, trail, whole, min(trail.size, whole.size))
  if trail.size > whole.size { @each_step_follows(proposed, choices, trail, whole.size) }
}

proof fn Rulebook.lawful_halts(self, proposed: Event<K, T>, progress: Progress<K, T>) {
  require @is_lawful(proposed, progress)
  claim @halts_at(proposed, chosen_in(progress.steps()), progress.steps())
  claim every name, _ in @rules {
    not @is_due(name, proposed, chosen_in(progress.steps()), progress.steps())
  }

  if progress is :paused(pause) { prove pause.options[0] != pause.options[1] }
}

// Choices that have a lawful answer run into no problem.
proof fn Rulebook.lawful_is_not_refused(
  self,
  proposed: Event<K, T>,
  progress: Progress<K, T>,
  problem: Problem,
) {
  require @is_lawful(proposed, progress)

  spec choices = chosen_in(progress.steps())
  claim not @runs_into(proposed, choices, problem)

  @lawful_halts(proposed, progress)
  prove every trail: List<Step<K, T>> { not @is_stuck(proposed, choices, trail, problem) } by {
    if @is_stuck(proposed, choices, trail, problem) {
      @none_goes_further(proposed, choices, trail, progress.steps())
      if trail.size < progress.steps().size {
        @each_step_follows(proposed, choices, progress.steps(), trail.size)
      }
    }
  }
}

// The same choices have only one lawful answer.
proof fn Rulebook.lawful_is_unique(
  self,
  proposed: Event<K, T>,
  a: Progress<K, T>,
  b: Progress<K, T>,
) {
  require @is_lawful(proposed, a), @is_lawful(proposed, b)
  require chosen_in(a.steps()) == chosen_in(b.steps())
  claim identical(a, b)

  @lawful_halts(proposed, a)
  @lawful_halts(proposed, b)
  @none_goes_further(proposed, chosen_in(a.steps()), a.steps(), b.steps())
  @none_goes_further(proposed, chosen_in(a.steps()), b.steps(), a.steps())
  if a is :paused(first) and b is :paused(second) {
    prove every name in first.options { second.options.has(name) }
    prove every name in second.options { first.options.has(name) }
    same_members_sorted(first.options, second.options, (x, y) => @is_before(x, y))
  }
}
