// Resuming plays the whole resolution again with one more choice. This shows that the replay passes
// through the pause.

part of instead

proof fn Rulebook.passes_pause(
  self,
  pause: Pause<K, T>,
  choice: Str,
  choices: [Text],
  trail: [Step<K, T>],
) {
  require @would_ask(pause), choices == chosen_in(pause.trail) + [choice]
  require @halts_at(pause.proposed, choices, trail)
  claim if trail.size <= pause.trail.size {
    identical(trail, pause.trail)
  } else {
    pause.options.has(choice) and @carries_on(pause, choice, trail) and chosen_in(trail) == choices
  }

  @choice_is_due(pause, choice, choices)
  @none_goes_further(pause.proposed, choices, pause.trail, trail)
  if trail.size > pause.trail.size {
    at = pause.trail.size
    @each_step_follows(pause.proposed, choices, trail, at)
    prove chosen_in(trail).size >= choices.size
  }
}

proof fn Rulebook.choice_is_due(self, pause: Pause<K, T>, choice: Str, choices: [Text]) {
  require @would_ask(pause), choices == chosen_in(pause.trail) + [choice]
  claim every name, _ in @rules {
    @has_rival(name, pause.trail, @lineages_after(pause.proposed, pause.trail))
      and @is_due(name, pause.proposed, choices, pause.trail)
        == (name == choice and pause.options.has(name))
  }

  prove pause.options[0] != pause.options[1]
}

// What each way that the replay can end says about the pause and the choice.
proof fn Rulebook.replay_passes_pause(self, pause: Pause<K, T>, choice: Str, choices: [Text]) {
  require @would_ask(pause), choices == chosen_in(pause.trail) + [choice]
  claim every progress: Progress<K, T> {
    if @is_lawful(pause.proposed, progress) and chosen_in(progress.steps()) == choices {
      pause.options.has(choice) and @carries_on(pause, choice, progress.steps())
    }
  } by {
    @lawful_halts(pause.proposed, progress)
    @passes_pause(pause, choice, choices, progress.steps())
  }

  claim every problem: Problem {
    if @runs_into(pause.proposed, choices, problem) { pause.may_refuse(choice, problem) }
  } by {
    prove every trail: List<Step<K, T>> {
      if @is_stuck(pause.proposed, choices, trail, problem) { pause.may_refuse(choice, problem) }
    } by {
      prove @halts_at(pause.proposed, choices, trail)
      @choice_is_due(pause, choice, choices)
    }
  }
}

spec fn Pause.may_refuse(self, choice: Str, problem: Problem) -> Bool {
  if @options.has(choice) {
    problem is :too_large(_) | :too_many(_)
  } else {
    problem is :not_offered(name) and name == choice
  }
}

// So for Texts, what preview_choice claims about stale pauses holds with no condition.
pub proof fn texts_compare_exactly(pause: Pause<Text, Text>) { claim pause.compares_exactly() }
