// What must never happen to a caller. None of this is compiled.
//
// These terms use none of the laws, and of the meanings only which events a rule is about, so that
// they would catch a mistake that those shared with the code.

part of instead

// Each resume makes the trail longer, so the limit on its size also ends a run of pauses.
spec fn Rulebook.is_harmless(self, proposed: Event<K, T>, progress: Progress<K, T>) -> Bool {
  events: [Event<K, T>] = match progress {
    :done(outcome) => outcome.events
    :paused(pause) => pause.events
  }

  (every event in events { event.amount > 0 })
    and (if @only_moves_amounts() { events.sum(event => event.amount) == proposed.amount })
    and events.size <= 100_000
    and progress.steps().size <= 100_000
    and progress.steps().sum(step => step.events.size) <= 10_000_000
    and (if is_never_split(progress.steps()) {
      progress.steps().all_distinct(step => step.rule) and progress.steps().size <= @rules.size
    })
    and never_comes_back(progress.steps())
    and @never_picks(progress.steps())
    and @passes_rests_on(progress.steps())
    and @keeps_floors(progress.steps())
    and match progress {
      :done(outcome) => @charges_fairly(outcome) and @draws_fairly(outcome)
      :paused(pause) => pause.options.all_distinct(name => name) and @is_worth_asking(pause)
    }
}

// Once a rule has changed all the events that there were, everything is derived from its work, so
// it's never in the trail again.
spec fn never_comes_back<K: Owned + Copy + Equal, T: Owned + Copy + Equal>(
  trail: [Step<K, T>],
) -> Bool {
  every j in 0..trail.size {
    every i in 0..j {
      if changed_all(trail, i) { trail[i].rule != trail[j].rule }
    }
  }
}

spec fn changed_all<K: Owned + Copy + Equal, T: Owned + Copy + Equal>(
  trail: [Step<K, T>],
  at: Int,
) -> Bool {
  0 <= at < trail.size and (at == 0 or trail[at].changes.size == trail[at - 1].events.size)
}

// No step takes an event unasked from a rule of the same tier that's yet to have a turn.
spec fn Rulebook.never_picks(self, trail: [Step<K, T>]) -> Bool {
  every at, step in trail { step.was_chosen or @robs_no_rule(step, trail[..at]) }
}

spec fn Rulebook.robs_no_rule(self, step: Step<K, T>, earlier: [Step<K, T>]) -> Bool {
  @rules.get(step.rule) is some(rule) and every name, other in @rules {
    name == step.rule
      or other.tier != rule.tier
      or other.charges == 0
      or (other.pool is some(pool) and pool.left == 0)
      or (any each in earlier { each.rule == name })
      or every change in step.changes { not other.is_about(change.before) }
  }
}

// A rule with a limit is listed as spent once for each change that it made, and had that many
// charges. No other rule is listed.
spec fn Rulebook.charges_fairly(self, outcome: Outcome<K, T>) -> Bool {
  every name, rule in @rules {
    changes = outcome.trail.sum(step => if step.rule == name { step.changes.size } else { 0 })
    if rule.charges is some(limit) {
      outcome.spent.count_of(name) == changes and changes <= limit
    } else {
      outcome.spent.count_of(name) == 0
    }
  }
}

// The draws that are listed for a rule add up to what the trail says that it drew, and its pool had
// that much. No rule without a pool is listed.
spec fn Rulebook.draws_fairly(self, outcome: Outcome<K, T>) -> Bool {
  every name, rule in @rules {
    drawn = outcome.trail.sum(step => {
      if step.rule == name { step.changes.sum(change => change.drawn) } else { 0 }
    })

    if rule.pool is some(pool) {
      total_for(name, outcome.draws) == drawn and drawn <= pool.left
    } else {
      every draw in outcome.draws { draw.rule != name }
    }
  }
}

spec fn Rulebook.passes_rests_on(self, trail: [Step<K, T>]) -> Bool {
  every step in trail {
    @rules.get(step.rule) is some(rule)
      and every change in step.changes { rule.passes_rest_on(change) }
  }
}

// A rule with a pool draws something, and no more than the event has. What it doesn't draw still
// reaches the same target as the same kind, and a prevent stops just what it paid for.
spec fn Rule.passes_rest_on(self, change: Change<K, T>) -> Bool {
  rest = change.before.amount - change.drawn
  total = change.after.sum(event => event.amount)
  (if @instead is :split(_) | :redirect(_) { total == change.before.amount })
    and if @pool is none {
      change.drawn == 0
    } else {
      0 < change.drawn <= change.before.amount
        and (if @instead is :prevent { total == rest })
        and if rest > 0 {
          change.after.last() is some(last)
            and identical(last.kind, change.before.kind)
            and identical(last.target, change.before.target)
            and if @instead is :alter(_) | :split(_) {
              last.amount >= rest
            } else {
              last.amount == rest
            }
        }
    }
}

spec fn Rulebook.keeps_floors(self, trail: [Step<K, T>]) -> Bool {
  every step in trail {
    @rules.get(step.rule) is some(rule)
      and every change in step.changes { rule.keeps_floor(change) }
  }
}

// The floor, or all of a smaller event, still reaches the same target as the same kind, and no pool
// pays for it. A floor never makes a prevented event worse than it was.
spec fn Rule.keeps_floor(self, change: Change<K, T>) -> Bool {
  least = min(@floor, change.before.amount)
  total = change.after.sum(event => event.amount)
  change.drawn + least <= change.before.amount
    and (if @instead is :prevent {
      total <= change.before.amount and if @pool is none { total == least }
    })
    and if least > 0 {
      change.after.last() is some(last)
        and identical(last.kind, change.before.kind)
        and identical(last.target, change.before.target)
        and last.amount >= least
    }
}

// Each option matches one of the pause's events that another option of its tier matches too.
spec fn Rulebook.is_worth_asking(self, pause: Pause<K, T>) -> Bool {
  every name in pause.options {
    any other in pause.options { other != name and @both_match(name, other, pause.events) }
  }
}

spec fn Rulebook.both_match(self, first: Str, second: Str, events: [Event<K, T>]) -> Bool {
  @rules.get(first) is some(a)
    and @rules.get(second) is some(b)
    and a.tier == b.tier
    and any event in events { a.is_about(event) and b.is_about(event) }
}

spec fn Rulebook.ignores(self, event: Event<K, T>) -> Bool {
  every _, rule in @rules { not rule.when.covers(event) }
}

spec fn Rulebook.only_moves_amounts(self) -> Bool {
  every _, rule in @rules { rule.instead is :split(_) | :redirect(_) }
}

spec fn is_never_split<K: Owned + Copy + Equal, T: Owned + Copy + Equal>(
  trail: [Step<K, T>],
) -> Bool {
  every step in trail { step.events.size <= 1 }
}
