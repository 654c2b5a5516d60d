// Compares the package with a plain model, which shares its types and calls none of its functions.

import random

import ../instead { Amount, Change, Draw, Effect, Event, Filter, Formula, Fraction, Outcome, Part }
import ../instead { Pattern, Pause, Pool, Problem, Progress, Rule, Rulebook, Step }
import ./helpers { most }

type Book = Rulebook<Int, Int>
type Events = List<Event<Int, Int>>

fn passes(filter: Filter<Int>, value: Int) -> Bool {
  (filter is not :only(list) or list.has(value))
    and (filter is not :all_but(list) or not list.has(value))
}

fn is_about(rule: Rule<Int, Int>, event: Event<Int, Int>) -> Bool {
  if event.amount < rule.when.at_least or event.amount > rule.when.at_most { return false }
  passes(rule.when.kinds, event.kind) and passes(rule.when.targets, event.target)
}

fn worked_out(formula: Formula, amount: i128) -> i128 {
  match formula {
    :same => amount
    :plus(n) => amount + n
    :minus(n) => if n > amount { 0 } else { amount - n }
    :times(n) => amount * n
    :scale(f) => {
      whole = amount * f.numerator / f.denominator
      if f.rounds_up and amount * f.numerator % f.denominator > 0 { whole + 1 } else { whole }
    }
    :up_to(n) => if amount > n { n } else { amount }
    :exactly(n) => n
  }
}

fn replaced(name: Str, effect: Effect<Int, Int>, event: Event<Int, Int>) -> Events {
  parts: List<Part<Int, Int>> = match effect {
    :prevent => []
    :alter(amount) => [Part { amount }]
    :redirect(target) => [Part { target }]
    :split(listed) => listed + [Part {}]
    :replace(listed) => listed
  }

  var events: Events = []
  for part in parts {
    var amount = worked_out(part.amount, event.amount)
    if effect is :split(_) {
      amount = min(amount, event.amount - events.sum(e => e.amount))
    }

    if amount == 0 { continue }
    if amount > most { fail Problem.too_large(name) }
    kind = part.kind else event.kind
    events.push(Event { kind, target: part.target else event.target, amount: Amount(amount) })
  }

  events
}

fn floor_for(rule: Rule<Int, Int>, event: Event<Int, Int>) -> Amount {
  if event.amount < rule.floor { event.amount } else { rule.floor }
}

fn drawn_from(pool: Pool, event: Event<Int, Int>, floor: Amount) -> Amount {
  Amount(min(worked_out(pool.share, event.amount), min(event.amount - floor, pool.left)))
}

// A split or a redirect can't add to the amount, so what it moved last comes back.
fn take_back(edit moved: Events, amount: i128) {
  var owed = amount
  while owed > 0 {
    last = moved.remove(moved.size - 1)
    if last.amount > owed {
      moved.push(Event { ..last, amount: Amount(last.amount - owed) })
    }

    owed -= last.amount
  }
}

// The effect works on the portion as if that were the whole event, and the rest is then put back.
// If too little has stayed, it's brought up to the floor.
fn replaced_in_part(
  name: Str,
  effect: Effect<Int, Int>,
  event: Event<Int, Int>,
  portion: Amount,
  floor: Amount,
) -> Events {
  var events = replaced(name, effect, Event { ..event, amount: portion })
  var rest: i128 = event.amount - portion

  // What an alter makes, or a split leaves with the original event, is last if there's any.
  has_kept_some = match effect {
    :alter(_) => not events.is_empty()
    :split(parts) => parts.sum(part => min(worked_out(part.amount, portion), portion)) < portion
    :prevent | :redirect(_) | :replace(_) => false
  }

  if has_kept_some { rest += events.remove(events.size - 1).amount }
  if rest < floor {
    if effect is :split(_) | :redirect(_) { take_back(edit events, floor - rest) }
    rest = floor
  }

  if rest > most { fail Problem.too_large(name) }
  if rest > 0 { events.push(Event { ..event, amount: Amount(rest) }) }
  events
}

// A rule without a pool draws nothing, and works on the whole event.
fn changed(name: Str, rule: Rule<Int, Int>, event: Event<Int, Int>) -> Change<Int, Int> {
  floor = floor_for(rule, event)
  drawn = rule.pool.map(pool => drawn_from(pool, event, floor))
  after = replaced_in_part(name, rule.instead, event, drawn else event.amount, floor)
  Change { before: event, after, drawn: drawn else 0 }
}

// An event, and the names of the rules that made it.
data Strand { event: Event<Int, Int>, made_by: List<Text> }

// A resolution under way. The model pays each charge and draw at once, from its own copy of the
// book.
data Model {
  book: Book,
  proposed: Event<Int, Int>,
  strands: List<Strand>,
  outcome: Outcome<Int, Int>,
}

fn Model.new(book: Book, proposed: Event<Int, Int>) -> Model {
  strands = [Strand { event: proposed, made_by: [] }].filter(strand => strand.event.amount != 0)
  Model { book, proposed, strands, outcome: Outcome { events: [], spent: [], trail: [] } }
}

fn Model.events(self) -> Events { @strands.map(strand => strand.event) }

fn Model.is_open(self, name: Str, strand: Strand) -> Bool {
  rule = @book.rules[name]
  floor = floor_for(rule, strand.event)
  if rule.pool is some(pool) and drawn_from(pool, strand.event, floor) == 0 { return false }
  is_about(rule, strand.event) and (rule.charges else 1) > 0 and not strand.made_by.has(name)
}

fn Model.options(self) -> List<Text> {
  able = @book.rules.filter((name, _) => @strands.any(strand => @is_open(name, strand)))
  names = able.filter((_, rule) => able.all((_, other) => rule.tier <= other.tier)).keys()
  for name in names {
    its_own = @strands.filter(strand => @is_open(name, strand))
    if names.all(other => other == name or not its_own.any(strand => @is_open(other, strand))) {
      return [name]
    }
  }

  names
}

fn Model.pay(edit self, name: Str, drawn: Amount) {
  if edit @book.rules[name].pool is some(pool) {
    pool.left -= drawn
    @outcome.draws.push(Draw { rule: name, amount: drawn })
  }

  if @book.rules[name].charges is some(left) {
    @book.rules[name].charges = Size(left - 1)
    @outcome.spent.push(name)
  }
}

fn Model.apply(edit self, name: Str, was_chosen: Bool) {
  var changes = List<Change<Int, Int>>()
  for strand in replace(edit @strands, []) {
    if not @is_open(name, strand) {
      @strands.push(strand)
      continue
    }

    change = changed(name, @book.rules[name], strand.event)
    @pay(name, change.drawn)
    for event in change.after {
      @strands.push(Strand { event, made_by: strand.made_by + [name] })
    }

    changes.push(change)
  }

  @outcome.trail.push(Step { rule: name, was_chosen, changes, events: @events() })
  if @strands.size > 100_000 or @outcome.trail.size > 100_000 { fail Problem.too_many(name) }
  if @outcome.trail.sum(step => step.events.size) > 10_000_000 { fail Problem.too_many(name) }
}

// Applies rules until it's done or there's a tie.
fn Model.advance(edit self) -> Progress<Int, Int> {
  while @options() is [name] { @apply(name, false) }
  options = @options()
  if options.is_empty() { return :done(Outcome { ..@outcome, events: @events() }) }
  :paused(Pause { proposed: @proposed, trail: @outcome.trail, events: @events(), options })
}

// The package replays a pause's choices. The model checks each step of its trail instead.
fn Model.resumed(book: Book, pause: Pause<Int, Int>, choice: Str) -> Model {
  var model = Model(book, pause.proposed)
  for step in pause.trail {
    options = model.options()
    if not options.has(step.rule) { fail Problem.stale }
    model.apply(step.rule, options.size > 1) catch _ { fail Problem.stale }
  }

  is_same_question = model.outcome.trail == pause.trail
    and model.events() == pause.events
    and model.options() == pause.options
  if not is_same_question or pause.options.size < 2 { fail Problem.stale }
  if not pause.options.has(choice) { fail Problem.not_offered(choice) }
  model.apply(choice, true)
  model
}

// Most picks are from a few values, so that rules often overlap, tie and run out.
fn random_filter(edit rng: random.Rng) -> Filter<Int> {
  match rng.below(4) {
    0 => :only([rng.below(3), rng.below(3)])
    1 => :all_but([rng.below(3)])
    else => :anything
  }
}

// Now and then it's at the edge of what can be added to, or doubled.
fn random_amount(edit rng: random.Rng, usually_below: Int) -> Amount {
  match rng.below(16) {
    0 => most - rng.below(5)
    1 => most / 2 + rng.below(2)
    else => rng.below(usually_below)
  }
}

fn random_event(edit rng: random.Rng) -> Event<Int, Int> {
  Event { kind: rng.below(3), target: rng.below(3), amount: random_amount(edit rng, 12) }
}

fn random_formula(edit rng: random.Rng) -> Formula {
  n = random_amount(edit rng, 5)
  match rng.below(7) {
    0 => :same
    1 => :plus(n)
    2 => :minus(n)
    3 => :times(n)
    4 => {
      denominator = max(1, random_amount(edit rng, 5))
      :scale(Fraction { numerator: n, denominator, rounds_up: rng.below(2) == 0 })
    }
    5 => :up_to(n)
    else => :exactly(n)
  }
}

fn random_parts(edit rng: random.Rng) -> List<Part<Int, Int>> {
  List.filled_by(rng.below(4), _ => Part {
    kind: if rng.below(3) == 0 { rng.below(3) } else { none },
    target: if rng.below(3) > 0 { rng.below(3) } else { none },
    amount: random_formula(edit rng),
  })
}

fn random_pool(edit rng: random.Rng) -> Pool {
  share: Formula = if rng.below(2) == 0 { :same } else { random_formula(edit rng) }
  Pool { left: random_amount(edit rng, 25), share }
}

fn random_rule(edit rng: random.Rng) -> Rule<Int, Int> {
  when = Pattern {
    kinds: random_filter(edit rng),
    targets: random_filter(edit rng),
    at_least: random_amount(edit rng, 4),
    at_most: if rng.below(2) == 0 { 3 + rng.below(30) } else { most - rng.below(2) },
  }

  instead: Effect<Int, Int> = match rng.below(9) {
    0 => :prevent
    1..=3 => :alter(random_formula(edit rng))
    4 | 5 => :redirect(rng.below(3))
    6 | 7 => :split(random_parts(edit rng))
    else => :replace(random_parts(edit rng))
  }

  charges: Size? = if rng.below(2) == 0 { rng.below(4) } else { none }
  pool: Pool? = if rng.below(3) == 0 { random_pool(edit rng) } else { none }
  floor: Amount = if rng.below(3) == 0 { random_amount(edit rng, 8) } else { 0 }
  Rule { when, instead, tier: rng.below(3) - 1, charges, pool, floor }
}

fn random_book(edit rng: random.Rng) -> Book {
  var book = Book {}
  for n in 0..rng.below(10) { book.add("rule {n}", random_rule(edit rng)) }
  book
}

type Answer = accepted(Progress<Int, Int>) | refused(Problem)

fn answer_to(call: fn() -> Progress<Int, Int> fails Problem) -> Answer {
  progress = call() catch problem { return :refused(problem) }
  :accepted(progress)
}

// What a call should answer, and the book that it should leave. `start` gives the model that it
// carries on from.
fn predicted(book: Book, start: fn() -> Model fails Problem) -> (Answer, Book) {
  var model = start() catch problem { return (:refused(problem), book) }
  progress = model.advance() catch problem { return (:refused(problem), book) }
  (:accepted(progress), if progress is :done(_) { model.book } else { book })
}

fn compare_resolve(edit book: Book, event: Event<Int, Int>) -> Answer {
  (answer, after) = predicted(book, () => Model(book, event))
  expect answer_to(() => book.preview(event)) == answer
  expect answer_to(() => book.resolve(event)) == answer
  expect book.rules.entry_list() == after.rules.entry_list()
  answer
}

fn compare_resume(edit book: Book, pause: Pause<Int, Int>, choice: Str) -> Answer {
  (answer, after) = predicted(book, () => Model.resumed(book, pause, choice))
  expect answer_to(() => book.preview_choice(pause, choice)) == answer
  expect answer_to(() => book.resume(pause, choice)) == answer
  expect book.rules.entry_list() == after.rules.entry_list()
  answer
}

test "a run of events goes as the model says" (seed: u64) {
  var rng = random.new(seed)
  for _ in 0..10 {
    var book = random_book(edit rng)
    for _ in 0..5 {
      var answer = compare_resolve(edit book, random_event(edit rng))
      while answer is :accepted(:paused(pause)) {
        answer = compare_resume(edit book, pause, pause.options[rng.below(pause.options.size)])
      }
    }
  }
}

test "with no pool and a floor of 0, a rule does just what its effect says" (seed: u64) {
  var rng = random.new(seed)
  for _ in 0..100 {
    var book = Book {}
    book.add("rule", Rule { when: Pattern {}, instead: random_rule(edit rng).instead })
    event = Event { ..random_event(edit rng), amount: max(1, random_amount(edit rng, 12)) }
    events = replaced("rule", book.rules["rule"].instead, event) catch problem {
      expect answer_to(() => book.preview(event)) == :refused(problem)
      continue
    }

    expect book.preview(event) is :done(outcome) and outcome.events == events
  }
}

type Ending = done | paused | too_large | not_offered | stale | too_many

fn Answer.ending(self) -> Ending {
  match self {
    :accepted(:done(_)) => :done
    :accepted(:paused(_)) => :paused
    :refused(:too_large(_)) => :too_large
    :refused(:not_offered(_)) => :not_offered
    :refused(:stale) => :stale
    :refused(:too_many(_)) => :too_many
    :refused(:name_taken(_)) => panic("only adding a rule can find its name taken")
  }
}

// A pause, and the book as it was then.
data Waiting { pause: Pause<Int, Int>, book: Book }

// Several resolutions that wait at once, on a book that changes under them.
data Game {
  book: Book,
  waiting: List<Waiting> = [],
  // How each resume ended, and whether the book had changed since its pause.
  endings: Set<(Ending, Bool)> = Set(),
}

fn change_book(edit book: Book, edit rng: random.Rng) {
  name = "rule {rng.below(10)}"
  other = random_rule(edit rng)
  if not book.rules.has(name) {
    book.add(name, other)
    return
  }

  match rng.below(8) {
    0 => book.rules[name].charges = other.charges
    1 => book.rules[name].tier = other.tier
    2 => book.rules[name].when = other.when
    3 => book.rules[name].instead = other.instead
    4 => _ = book.remove(name)
    5 => book.rules[name].pool = other.pool
    6 => book.rules[name].floor = other.floor
    // This only changes the book's order.
    else => book.add(name, book.remove(name) else panic("the book has this rule"))
  }
}

fn tamper(edit pause: Pause<Int, Int>, edit rng: random.Rng) {
  match rng.below(9) {
    0 => pause.proposed = random_event(edit rng)
    1 => pause.events.push(random_event(edit rng))
    2 => pause.options.reverse()
    3 => pause.options.truncate(1)
    4 => _ = pause.trail.pop()
    5 => if not pause.trail.is_empty() { pause.trail[0].changes.clear() }
    6 => if not pause.trail.is_empty() { pause.trail[0].events.clear() }
    7 => if not pause.trail.is_empty() { pause.trail[0].changes[0].drawn = rng.below(3) }
    else => for edit step in pause.trail { step.was_chosen = not step.was_chosen }
  }
}

// Resumes one of the pauses, usually as it was given and with one of its options. The pause may
// stay, to be resumed again.
fn Game.resume_one(edit self, edit rng: random.Rng) -> Answer {
  at = rng.below(@waiting.size)
  var pause = copy @waiting[at].pause
  has_changed = @book != @waiting[at].book
  if rng.below(3) > 0 { @waiting.remove(at) }

  offered = copy pause.options[rng.below(pause.options.size)]
  choice = if rng.below(5) == 0 { "rule {rng.below(11)}" } else { offered }
  if rng.below(5) == 0 { tamper(edit pause, edit rng) }

  answer = compare_resume(edit @book, pause, choice)
  @endings.add((answer.ending(), has_changed))
  answer
}

fn Game.take_turn(edit self, edit rng: random.Rng) {
  if rng.below(4) == 0 { change_book(edit @book, edit rng) }
  answer = if rng.below(4) < @waiting.size {
    @resume_one(edit rng)
  } else {
    compare_resolve(edit @book, random_event(edit rng))
  }

  if answer is :accepted(:paused(pause)) { @waiting.push(Waiting { pause, book: @book }) }
}

fn played_game(edit rng: random.Rng) -> Game {
  var game = Game { book: random_book(edit rng) }
  for _ in 0..100 { game.take_turn(edit rng) }
  game
}

test "pauses that wait on a changing book go as the model says" (seed: u64) {
  var rng = random.new(seed)
  _ = played_game(edit rng)
}

test "games end a resume in every way, both on a book that has changed and on one that hasn't" {
  var rng = random.new(1), endings = Set<(Ending, Bool)>()
  for _ in 0..50 { endings.add_all(played_game(edit rng).endings) }

  // These books are too small to pass a limit, so limits.tests has those.
  for ending in Ending.all.filter(ending => ending is not :too_many) {
    expect endings.has((ending, true)) and endings.has((ending, false))
  }
}
