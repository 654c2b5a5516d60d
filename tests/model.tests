// Compares the package with a plain model, which shares its types and calls none of its functions.

import random

import ../instead { Amount, Change, Effect, Event, Filter, Formula, Fraction, Outcome, Part }
import ../instead { Pattern, Pause, Progress, Rule, Rulebook, Step }

type Events = List<Event<Int, Int>>

fn passes(filter: Filter<Int>, value: Int) -> Bool {
  (filter is not :only(list) or list.has(value))
    and (filter is not :all_but(list) or not list.has(value))
}

fn is_about(rule: Rule<Int, Int>, event: Event<Int, Int>) -> Bool {
  if event.amount < rule.when.at_least or event.amount > rule.when.at_most { return false }
  passes(rule.when.kinds, event.kind) and passes(rule.when.targets, event.target)
}

fn worked_out(formula: Formula, amount: Int) -> Int {
  match formula {
    :same => amount
    :plus(n) => amount + n
    :minus(n) => if n > amount { 0 } else { amount - n }
    :times(n) => amount * n
    :scale(f) if f.rounds_up => (amount * f.numerator).ceil_div(f.denominator)
    :scale(f) => (amount * f.numerator).floor_div(f.denominator)
    :up_to(n) => if amount > n { n } else { amount }
    :exactly(n) => n
  }
}

fn replaced(effect: Effect<Int, Int>, event: Event<Int, Int>) -> Events {
  parts: List<Part<Int, Int>> = match effect {
    :prevent => []
    :alter(amount) => [Part { amount }]
    :redirect(target) => [Part { target }]
    :split(listed) => listed + [Part {}]
    :replace(listed) => listed
  }

  var events: Events = []
  for part in parts {
    var amount = worked_out(part.amount, event.amount)
    if effect is :split(_) {
      amount = min(amount, event.amount - events.sum(e => e.amount))
    }

    if amount == 0 { continue }
    kind = part.kind else event.kind
    events.push(Event { kind, target: part.target else event.target, amount: Amount(amount) })
  }

  events
}

// A resolution under way. The model spends each charge at once, from its own copy of the book.
data Model { book: Rulebook<Int, Int>, events: Events, outcome: Outcome<Int, Int> }

fn Model.options(self) -> List<Text> {
  able = @book.rules.filter((name, rule) => {
    (rule.charges else 1) > 0
      and @outcome.trail.all(step => step.rule != name)
      and @events.any(event => is_about(rule, event))
  })

  able.filter((_, rule) => able.all((_, other) => rule.tier <= other.tier)).keys()
}

fn Model.apply(edit self, name: Str, was_chosen: Bool) {
  rule = copy @book.rules[name]
  changes = @events
    .filter(event => is_about(rule, event))
    .map(before => Change { before, after: replaced(rule.instead, before) })
  @events = @events.flat_map(event => {
    if is_about(rule, event) { replaced(rule.instead, event) } else { [event].list() }
  })

  @outcome.trail.push(Step { rule: name, was_chosen, changes, events: @events })
  if rule.charges is some(left) {
    @book.rules[name].charges = Size(left - 1)
    @outcome.spent.push(name)
  }
}

// Applies rules until it's done or there's a tie.
fn Model.advance(edit self, proposed: Event<Int, Int>) -> Progress<Int, Int> {
  while @options() is [name] { @apply(name, false) }
  options = @options()
  if options.is_empty() { return :done(Outcome { ..@outcome, events: @events }) }
  :paused(Pause { proposed, trail: @outcome.trail, events: @events, options })
}

// Every draw is from a few values, so that rules often overlap, tie and run out.
fn draw_filter(edit rng: random.Rng) -> Filter<Int> {
  match rng.below(4) {
    0 => :only([rng.below(3), rng.below(3)])
    1 => :all_but([rng.below(3)])
    else => :anything
  }
}

fn draw_formula(edit rng: random.Rng) -> Formula {
  n = rng.below(5)
  match rng.below(7) {
    0 => :same
    1 => :plus(n)
    2 => :minus(n)
    3 => :times(n)
    4 => {
      :scale(Fraction { numerator: n, denominator: 1 + rng.below(4), rounds_up: rng.below(2) == 0 })
    }
    5 => :up_to(n)
    else => :exactly(n)
  }
}

fn draw_parts(edit rng: random.Rng) -> List<Part<Int, Int>> {
  List.filled_by(rng.below(4), _ => Part {
    kind: if rng.below(3) == 0 { rng.below(3) } else { none },
    target: if rng.below(3) > 0 { rng.below(3) } else { none },
    amount: draw_formula(edit rng),
  })
}

fn draw_rule(edit rng: random.Rng) -> Rule<Int, Int> {
  when = Pattern {
    kinds: draw_filter(edit rng),
    targets: draw_filter(edit rng),
    at_least: rng.below(4),
    at_most: 3 + rng.below(30),
  }

  instead: Effect<Int, Int> = match rng.below(9) {
    0 => :prevent
    1..=3 => :alter(draw_formula(edit rng))
    4 | 5 => :redirect(rng.below(3))
    6 | 7 => :split(draw_parts(edit rng))
    else => :replace(draw_parts(edit rng))
  }

  charges: Size? = if rng.below(2) == 0 { rng.below(4) } else { none }
  Rule { when, instead, tier: rng.below(3) - 1, charges }
}

// Resolves one event in both, with the same choices, and compares them after every call.
fn compare(edit book: Rulebook<Int, Int>, event: Event<Int, Int>, edit rng: random.Rng) {
  before = copy book
  events: Events = if event.amount == 0 { [] } else { [event] }
  var model = Model { book, events, outcome: Outcome { events: [], spent: [], trail: [] } }
  var shown = book.preview(event)
  var progress = book.resolve(event)
  loop {
    expect progress == model.advance(event) and shown == progress
    :paused(pause) = copy progress else break
    expect book == before

    choice = pause.options[rng.below(pause.options.size)]
    model.apply(choice, true)
    shown = book.preview_choice(pause, choice)
    progress = book.resume(pause, choice)
  }

  expect book == model.book
}

test "a run of events goes as the model says" (seed: u64) {
  var rng = random.new(seed)
  for _ in 0..10 {
    var book = Rulebook<Int, Int> {}
    for n in 0..rng.below(10) { book.add("rule {n}", draw_rule(edit rng)) }
    for _ in 0..5 {
      event = Event { kind: rng.below(3), target: rng.below(3), amount: rng.below(12) }
      compare(edit book, event, edit rng)
    }
  }
}
