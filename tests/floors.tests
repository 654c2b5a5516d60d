// A rule's floor always gets through it.

import ../instead { Amount, Change, Draw, Effect, Event, Part, Pattern, Rule }
import ./helpers { applied, blow, book_of, charged, done, floored, half, most, on_all, paused }
import ./helpers { pooled }

// A rule about damage to the knight.
fn on_knight(instead: Effect<Text, Text>, tier: Int = 0) -> Rule<Text, Text> {
  Rule { when: Pattern { kinds: :only(["damage"]), targets: :only(["knight"]) }, instead, tier }
}

fn plate() -> Rule<Text, Text> { floored(on_knight(:alter(:minus(3))), 1) }

// What happens in place of a blow to the knight, in a book that has just this rule.
fn after(rule: Rule<Text, Text>, amount: Amount) -> List<Event<Text, Text>> {
  done(book_of([("rule", rule)]).preview(blow("knight", amount))).events
}

test "plate always lets 1 through" {
  var book = book_of([("plate", plate())])
  cases: List<(Amount, Amount)> = [(8, 5), (4, 1), (3, 1), (2, 1)]
  for (amount, taken) in cases {
    outcome = done(book.resolve(blow("knight", amount)))
    expect outcome.events == [blow("knight", taken)] and applied(outcome) == ["plate"]
    expect outcome.trail[0].changes
      == [Change { before: blow("knight", amount), after: outcome.events }]
  }
}

test "a ward lets a small blow through whole, and still pays its charge" {
  var book = book_of([("ward", charged(floored(on_knight(:prevent), 5), 2))])
  expect done(book.resolve(blow("knight", 9))).events == [blow("knight", 5)]

  small = done(book.resolve(blow("knight", 2)))
  expect small.events == [blow("knight", 2)] and small.spent == ["ward"]
  expect book.rules["ward"].charges == 0

  last = done(book.resolve(blow("knight", 9)))
  expect last.events == [blow("knight", 9)] and last.trail.is_empty()
}

test "the floor follows a replacement's parts, and its rule doesn't apply to it again" {
  var book = book_of([("feather", floored(on_knight(:replace([Part { kind: "healing" }])), 2))])
  outcome = done(book.resolve(blow("knight", 7)))
  expect outcome.events
    == [Event { kind: "healing", target: "knight", amount: 7 }, blow("knight", 2)]
  expect outcome.trail.size == 1
}

test "nothing that an effect makes counts toward the floor, even if it's like the original" {
  expect after(floored(on_knight(:replace([Part {}])), 2), 7)
    == [blow("knight", 7), blow("knight", 2)]

  instead: Effect<Text, Text> = each(:redirect("knight"), :split([Part {}]))
  expect after(floored(on_knight(instead), 2), 7) == [blow("knight", 5), blow("knight", 2)]
}

test "a floor adds nothing to a split that leaves enough" {
  guard = on_knight(:split([Part { target: "squire", amount: :scale(half) }]))
  expect after(floored(guard, each(2, 5)), 10) == [blow("squire", 5), blow("knight", 5)]
}

test "a split's last parts give way to the floor, so that it makes no amount" {
  guard = on_knight(:split(["squire", "page"].map(target => Part { target, amount: :scale(half) })))
  expect after(floored(guard, 2), 10) == [blow("squire", 5), blow("page", 3), blow("knight", 2)]
  expect after(floored(guard, 6), 10) == [blow("squire", 4), blow("knight", 6)]
}

test "a redirect moves only what's above the floor, so that it makes no amount" {
  decoy = floored(on_knight(:redirect("squire")), 2)
  expect after(decoy, 7) == [blow("squire", 5), blow("knight", 2)]
  expect after(decoy, most) == [blow("squire", most - 2), blow("knight", 2)]
}

test "a redirect pays its charge even if its floor leaves nothing to move" {
  var book = book_of([("decoy", charged(floored(on_all(:redirect("squire")), 2), 2))])
  whole = done(book.resolve(blow("knight", 2)))
  expect whole.events == [blow("knight", 2)] and whole.spent == ["decoy"]

  shared = done(book.resolve(blow("knight", 3)))
  expect shared.events == [blow("squire", 1), blow("knight", 2)] and shared.spent == ["decoy"]
  expect book.rules["decoy"].charges == 0
}

test "an event that's no larger than the floor gets through whole, and no larger" {
  instead: Effect<Text, Text> = each(
    :prevent,
    :alter(:exactly(0)),
    :redirect("squire"),
    :split([Part { target: "squire" }]),
    :replace([]),
  )

  (floor, amount) = each<(Amount, Amount)>((3, 3), (4, 3), (most, 1), (most, most))
  expect after(floored(on_knight(instead), floor), amount) == [blow("knight", amount)]
  expect after(floored(on_knight(instead), floor), 0).is_empty()
}

test "a floor doesn't hold back an amount that grows, or hide its overflow" {
  fury = floored(on_knight(:alter(:times(2))), 9)
  expect after(fury, 3) == [blow("knight", 6)]
  expect book_of([("fury", fury)]).preview(blow("knight", most)) fails :too_large("fury")
}

test "a later rule may go below the floor" {
  var book = book_of([("plate", plate()), ("charm", on_knight(:alter(:minus(1)), 1))])
  outcome = done(book.resolve(blow("knight", 2)))
  expect outcome.events.is_empty() and applied(outcome) == ["plate", "charm"]
}

test "what gets through is still there for the other rule of a tie" {
  var book = book_of([("plate", plate()), ("fury", on_knight(:alter(:times(2))))])
  pause = paused(book.resolve(blow("knight", 2)))
  expect pause.options == ["plate", "fury"]
  expect done(book.preview_choice(pause, "plate")).events == [blow("knight", 2)]
  expect done(book.resume(pause, "fury")).events == [blow("knight", 1)]
}

test "a barrier doesn't pay for what gets through" {
  var book = book_of([("barrier", floored(pooled(on_knight(:prevent), 10), 1))])
  first = done(book.resolve(blow("knight", 5)))
  expect first.events == [blow("knight", 1)]
    and first.draws == [Draw { rule: "barrier", amount: 4 }]
  expect book.rules["barrier"].pool?.left == 6

  slight = done(book.resolve(blow("knight", 1)))
  expect slight.events == [blow("knight", 1)] and slight.trail.is_empty()

  last = done(book.resolve(blow("knight", 9)))
  expect last.events == [blow("knight", 3)] and last.draws == [Draw { rule: "barrier", amount: 6 }]
  expect book.rules["barrier"].pool?.left == 0
}

test "a pool's share is of the whole amount, floor and all" {
  var book = book_of([("armor", floored(pooled(on_knight(:prevent), 100, :scale(half)), 4))])
  cases: List<(Amount, Amount, Amount)> = [(20, 10, 10), (6, 4, 2)]
  for (amount, taken, drawn) in cases {
    outcome = done(book.resolve(blow("knight", amount)))
    expect outcome.events == [blow("knight", taken)]
    expect outcome.draws == [Draw { rule: "armor", amount: drawn }]
  }

  expect book.rules["armor"].pool?.left == 88
}

test "a pool's rest is its floor, and isn't added to it" {
  (instead, events) = each<(Effect<Text, Text>, List<Event<Text, Text>>)>(
    (:alter(:scale(half)), [blow("knight", 6)]),
    (:redirect("squire"), [blow("squire", 8), blow("knight", 2)]),
    (
      :split([Part { target: "squire", amount: :scale(half) }]),
      [blow("squire", 4), blow("knight", 6)],
    ),
    (:replace([Part { target: "squire" }]), [blow("squire", 8), blow("knight", 2)]),
  )

  expect after(floored(pooled(on_knight(instead), 100), 2), 10) == events
}

test "a rule whose floor leaves nothing to draw spends nothing and ties with nothing" {
  barrier = charged(floored(pooled(on_knight(:prevent), 10), each(5, 6, most)), 1)
  book = book_of([("barrier", barrier), ("charm", on_knight(:alter(:minus(1))))])
  outcome = done(book.preview(blow("knight", 5)))
  expect applied(outcome) == ["charm"] and outcome.spent.is_empty() and outcome.draws.is_empty()
}

test "a step passes over a part that's within the floor, and draws from the next" {
  parts: List<Part<Text, Text>> = [Part { amount: :up_to(2) }, Part {}, Part {}]
  dome = charged(floored(pooled(on_knight(:prevent, 1), 5), 2), 2)
  book = book_of([("flurry", on_knight(:replace(parts))), ("dome", dome)])
  outcome = done(book.preview(blow("knight", 6)))
  expect outcome.events == [blow("knight", 2), blow("knight", 2), blow("knight", 5)]
  expect outcome.draws.map(draw => draw.amount) == [4, 1]
}

test "each part of an earlier split gets its own floor" {
  barrier = floored(pooled(on_all(:prevent, 1), 100), 1)
  whole = done(book_of([("barrier", barrier)]).preview(blow("knight", 6)))
  expect whole.events == [blow("knight", 1)] and whole.draws.map(draw => draw.amount) == [5]

  flurry = on_all(:split([Part { amount: :up_to(1) }, Part { amount: :up_to(2) }]))
  var book = book_of([("barrier", barrier), ("flurry", flurry)])
  split = done(book.resolve(blow("knight", 6)))
  expect split.events == List.filled(3, blow("knight", 1))
  expect split.draws.map(draw => draw.amount) == [1, 2] and book.rules["barrier"].pool?.left == 97
}
