// Compares the package with a plain model, which shares its types and calls none of its functions.

import random

import ../instead { Amount, Change, Effect, Event, Filter, Formula, Fraction, Outcome, Part }
import ../instead { Pattern, Pause, Problem, Progress, Rule, Rulebook, Step }

type Book = Rulebook<Int, Int>
type Events = List<Event<Int, Int>>

const most = Int.max_value()

fn passes(filter: Filter<Int>, value: Int) -> Bool {
  (filter is not :only(list) or list.has(value))
    and (filter is not :all_but(list) or not list.has(value))
}

fn is_about(rule: Rule<Int, Int>, event: Event<Int, Int>) -> Bool {
  if event.amount < rule.when.at_least or event.amount > rule.when.at_most { return false }
  passes(rule.when.kinds, event.kind) and passes(rule.when.targets, event.target)
}

fn worked_out(formula: Formula, amount: i128) -> i128 {
  match formula {
    :same => amount
    :plus(n) => amount + n
    :minus(n) => if n > amount { 0 } else { amount - n }
    :times(n) => amount * n
    :scale(f) => {
      whole = amount * f.numerator / f.denominator
      if f.rounds_up and amount * f.numerator % f.denominator > 0 { whole + 1 } else { whole }
    }
    :up_to(n) => if amount > n { n } else { amount }
    :exactly(n) => n
  }
}

fn replaced(name: Str, effect: Effect<Int, Int>, event: Event<Int, Int>) -> Events {
  parts: List<Part<Int, Int>> = match effect {
    :prevent => []
    :alter(amount) => [Part { amount }]
    :redirect(target) => [Part { target }]
    :split(listed) => listed + [Part {}]
    :replace(listed) => listed
  }

  var events: Events = []
  for part in parts {
    var amount = worked_out(part.amount, event.amount)
    if effect is :split(_) {
      amount = min(amount, event.amount - events.sum(e => e.amount))
    }

    if amount == 0 { continue }
    if amount > most { fail Problem.too_large(name) }
    kind = part.kind else event.kind
    events.push(Event { kind, target: part.target else event.target, amount: Amount(amount) })
  }

  events
}

// A resolution under way. The model spends each charge at once, from its own copy of the book.
data Model { book: Book, proposed: Event<Int, Int>, events: Events, outcome: Outcome<Int, Int> }

fn Model.new(book: Book, proposed: Event<Int, Int>) -> Model {
  events: Events = if proposed.amount == 0 { [] } else { [proposed] }
  Model { book, proposed, events, outcome: Outcome { events: [], spent: [], trail: [] } }
}

fn Model.options(self) -> List<Text> {
  able = @book.rules.filter((name, rule) => {
    (rule.charges else 1) > 0
      and @outcome.trail.all(step => step.rule != name)
      and @events.any(event => is_about(rule, event))
  })

  able.filter((_, rule) => able.all((_, other) => rule.tier <= other.tier)).keys()
}

fn Model.apply(edit self, name: Str, was_chosen: Bool) {
  rule = copy @book.rules[name]
  changes = @events
    .filter(event => is_about(rule, event))
    .map(before => Change { before, after: replaced(name, rule.instead, before) })
  @events = @events.flat_map(event => {
    if is_about(rule, event) { replaced(name, rule.instead, event) } else { [event].list() }
  })

  @outcome.trail.push(Step { rule: name, was_chosen, changes, events: @events })
  if rule.charges is some(left) {
    @book.rules[name].charges = Size(left - 1)
    @outcome.spent.push(name)
  }
}

// Applies rules until it's done or there's a tie.
fn Model.advance(edit self) -> Progress<Int, Int> {
  while @options() is [name] { @apply(name, false) }
  options = @options()
  if options.is_empty() { return :done(Outcome { ..@outcome, events: @events }) }
  :paused(Pause { proposed: @proposed, trail: @outcome.trail, events: @events, options })
}

// The package replays a pause's choices. The model takes each step of its trail instead.
fn Model.resumed(book: Book, pause: Pause<Int, Int>, choice: Str) -> Model {
  var model = Model(book, pause.proposed)
  for step in pause.trail { model.apply(step.rule, step.was_chosen) }
  model.apply(choice, true)
  model
}

// Most draws are from a few values, so that rules often overlap, tie and run out.
fn draw_filter(edit rng: random.Rng) -> Filter<Int> {
  match rng.below(4) {
    0 => :only([rng.below(3), rng.below(3)])
    1 => :all_but([rng.below(3)])
    else => :anything
  }
}

// Now and then it's at the edge of what can be added to, or doubled.
fn draw_amount(edit rng: random.Rng, usually_below: Int) -> Amount {
  match rng.below(16) {
    0 => most - rng.below(5)
    1 => most / 2 + rng.below(2)
    else => rng.below(usually_below)
  }
}

fn draw_event(edit rng: random.Rng) -> Event<Int, Int> {
  Event { kind: rng.below(3), target: rng.below(3), amount: draw_amount(edit rng, 12) }
}

fn draw_formula(edit rng: random.Rng) -> Formula {
  n = draw_amount(edit rng, 5)
  match rng.below(7) {
    0 => :same
    1 => :plus(n)
    2 => :minus(n)
    3 => :times(n)
    4 => {
      denominator = max(1, draw_amount(edit rng, 5))
      :scale(Fraction { numerator: n, denominator, rounds_up: rng.below(2) == 0 })
    }
    5 => :up_to(n)
    else => :exactly(n)
  }
}

fn draw_parts(edit rng: random.Rng) -> List<Part<Int, Int>> {
  List.filled_by(rng.below(4), _ => Part {
    kind: if rng.below(3) == 0 { rng.below(3) } else { none },
    target: if rng.below(3) > 0 { rng.below(3) } else { none },
    amount: draw_formula(edit rng),
  })
}

fn draw_rule(edit rng: random.Rng) -> Rule<Int, Int> {
  when = Pattern {
    kinds: draw_filter(edit rng),
    targets: draw_filter(edit rng),
    at_least: draw_amount(edit rng, 4),
    at_most: if rng.below(2) == 0 { 3 + rng.below(30) } else { most - rng.below(2) },
  }

  instead: Effect<Int, Int> = match rng.below(9) {
    0 => :prevent
    1..=3 => :alter(draw_formula(edit rng))
    4 | 5 => :redirect(rng.below(3))
    6 | 7 => :split(draw_parts(edit rng))
    else => :replace(draw_parts(edit rng))
  }

  charges: Size? = if rng.below(2) == 0 { rng.below(4) } else { none }
  Rule { when, instead, tier: rng.below(3) - 1, charges }
}

fn draw_book(edit rng: random.Rng) -> Book {
  var book = Book {}
  for n in 0..rng.below(10) { book.add("rule {n}", draw_rule(edit rng)) }
  book
}

type Answer = accepted(Progress<Int, Int>) | refused(Problem)

fn answer_to(call: fn() -> Progress<Int, Int> fails Problem) -> Answer {
  progress = call() catch problem { return :refused(problem) }
  :accepted(progress)
}

// What a call should answer, and the book that it should leave. `start` gives the model that it
// carries on from.
fn predicted(book: Book, start: fn() -> Model fails Problem) -> (Answer, Book) {
  var model = start() catch problem { return (:refused(problem), book) }
  progress = model.advance() catch problem { return (:refused(problem), book) }
  (:accepted(progress), if progress is :done(_) { model.book } else { book })
}

fn compare_resolve(edit book: Book, event: Event<Int, Int>) -> Answer {
  (answer, after) = predicted(book, () => Model(book, event))
  expect answer_to(() => book.preview(event)) == answer
  expect answer_to(() => book.resolve(event)) == answer
  expect book.rules.entry_list() == after.rules.entry_list()
  answer
}

fn compare_resume(edit book: Book, pause: Pause<Int, Int>, choice: Str) -> Answer {
  (answer, after) = predicted(book, () => Model.resumed(book, pause, choice))
  expect answer_to(() => book.preview_choice(pause, choice)) == answer
  expect answer_to(() => book.resume(pause, choice)) == answer
  expect book.rules.entry_list() == after.rules.entry_list()
  answer
}

test "a run of events goes as the model says" (seed: u64) {
  var rng = random.new(seed)
  for _ in 0..10 {
    var book = draw_book(edit rng)
    for _ in 0..5 {
      var answer = compare_resolve(edit book, draw_event(edit rng))
      while answer is :accepted(:paused(pause)) {
        answer = compare_resume(edit book, pause, pause.options[rng.below(pause.options.size)])
      }
    }
  }
}
