// The laws of what a finished resolution costs, in charges and draws. None of this is compiled.

part of instead

spec fn Rulebook.spent_in(self, trail: [Step<K, T>]) -> [Text] {
  trail.flat_map(step => @spent_by(step))
}

// The rule's name for each event that it changed, if it has a limit on its charges.
spec fn Rulebook.spent_by(self, step: Step<K, T>) -> [Text] {
  if @has_limit(step.rule) { step.changes.map(_ => step.rule) } else { [] }
}

spec fn Rulebook.has_limit(self, name: Str) -> Bool {
  @rules.get(name) is some(rule) and rule.charges is not none
}

// Each of these rules has a charge for each time that it's listed.
spec fn Rulebook.can_spend(self, names: [Text]) -> Bool {
  every name in names {
    @rules.get(name) is some(rule) and rule.charges is some(left) and names.count_of(name) <= left
  }
}

spec fn Rulebook.draws_in(self, trail: [Step<K, T>]) -> [Draw] {
  trail.flat_map(step => @draws_of(step))
}

// What the rule drew from each event that it changed, if it has a pool.
spec fn Rulebook.draws_of(self, step: Step<K, T>) -> [Draw] {
  if not @has_pool(step.rule) { return [] }
  step.changes.map(change => Draw { rule: step.rule, amount: change.drawn })
}

spec fn Rulebook.has_pool(self, name: Str) -> Bool {
  @rules.get(name) is some(rule) and rule.pool is not none
}

// Each of these rules has a pool that's enough for all its draws.
spec fn Rulebook.can_draw(self, draws: [Draw]) -> Bool {
  every draw in draws {
    @rules.get(draw.rule) is some(rule)
      and rule.pool is some(pool)
      and total_for(draw.rule, draws) <= pool.left
  }
}

// This is the earlier book, with one charge less for each time that a rule is listed, each draw
// taken from its rule's pool, and no other change.
spec fn Rulebook.has_spent(self, earlier: Rulebook<K, T>, names: [Text], draws: [Draw]) -> Bool {
  @rules.size == earlier.rules.size and every at in 0..@rules.size {
    name = earlier.rules.key_at(at)
    was = earlier.rules.value_at(at)
    now = @rules.value_at(at)
    @rules.key_at(at) == name
      and identical(now, Rule { ..was, charges: now.charges, pool: now.pool })
      and (if was.pool is some(before) {
        now.pool is some(after)
          and after.share == before.share
          and after.left == before.left - total_for(name, draws)
      } else {
        now.pool is none and total_for(name, draws) == 0
      })
      and if was.charges is some(before) {
        now.charges is some(after) and after == before - names.count_of(name)
      } else {
        now.charges is none and not names.has(name)
      }
  }
}
