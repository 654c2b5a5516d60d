import ../instead { Amount, Effect, Event, Formula, Outcome, Part, Pattern, Pause, Pool }
import ../instead { Progress, Rule, Rulebook }

pub fn blow(target: Str, amount: Amount) -> Event<Text, Text> {
  Event { kind: "damage", target, amount }
}

// A rule about every event.
pub fn on_all(instead: Effect<Text, Text>, tier: Int = 0) -> Rule<Text, Text> {
  Rule { when: Pattern {}, instead, tier }
}

// A rule about one target's events.
pub fn on(target: Str, instead: Effect<Text, Text>, tier: Int = 0) -> Rule<Text, Text> {
  Rule { when: Pattern { targets: :only([target]) }, instead, tier }
}

pub fn charged(rule: Rule<Text, Text>, charges: Size) -> Rule<Text, Text> {
  Rule { ..rule, charges }
}

pub fn pooled(rule: Rule<Text, Text>, left: Amount, share: Formula = :same) -> Rule<Text, Text> {
  Rule { ..rule, pool: Pool { left, share } }
}

pub fn floored(rule: Rule<Text, Text>, floor: Amount) -> Rule<Text, Text> { Rule { ..rule, floor } }

// A blow to the army becomes the same blow to the knight, the squire and the page.
pub fn blast() -> Rule<Text, Text> {
  on("army", :replace(["knight", "squire", "page"].map(target => Part { target })))
}

pub fn on_the_three(instead: Effect<Text, Text>) -> Rule<Text, Text> {
  Rule { when: Pattern { targets: :only(["knight", "squire", "page"]) }, instead }
}

pub fn book_of(rules: [(Str, Rule<Text, Text>)]) -> Rulebook<Text, Text> {
  var book = Rulebook<Text, Text> {}
  for (name, rule) in rules { book.add(name, rule) }
  book
}

pub fn done(progress: Progress<Text, Text>) -> Outcome<Text, Text> {
  :done(outcome) = progress else panic("it paused")
  outcome
}

pub fn paused(progress: Progress<Text, Text>) -> Pause<Text, Text> {
  :paused(pause) = progress else panic("it didn't pause")
  pause
}

pub fn applied(outcome: Outcome<Text, Text>) -> List<Text> { outcome.trail.map(step => step.rule) }
