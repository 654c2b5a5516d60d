// A pool wears down from one call to the next.

import ../instead { Amount, Draw, Fraction, Pool, Rulebook }
import ./helpers { applied, blast, blow, book_of, charged, done, most, on, on_the_three, paused }
import ./helpers { pooled }

fn left_in(book: Rulebook<Text, Text>, name: Str) -> Amount? { book.rules[name].pool?.left }

fn drew(rule: Str, amount: Amount) -> Draw { Draw { rule, amount } }

test "a barrier wears down, and stays in the book" {
  var book = book_of([("barrier", pooled(on("knight", :prevent), 10))])
  for amount in [Amount(2), 5] {
    outcome = done(book.resolve(blow("knight", amount)))
    expect outcome.events.is_empty() and outcome.spent.is_empty()
    expect outcome.draws == [drew("barrier", amount)]
  }

  expect left_in(book, "barrier") == 3
  shown = done(book.preview(blow("knight", 7)))
  expect shown.events == [blow("knight", 4)] and shown.draws == [drew("barrier", 3)]
  expect shown.spent.is_empty() and left_in(book, "barrier") == 3
  expect done(book.resolve(blow("knight", 7))) == shown and left_in(book, "barrier") == 0

  last = done(book.resolve(blow("knight", 4)))
  expect last.events == [blow("knight", 4)] and last.trail.is_empty() and last.spent.is_empty()
}

test "a pool can be refilled or taken away" {
  var book = book_of([("barrier", pooled(on("knight", :prevent), 0))])
  if edit book.rules["barrier"].pool is some(pool) { pool.left += 3 }
  expect done(book.resolve(blow("knight", 7))).events == [blow("knight", 4)]

  book.rules["barrier"].pool = none
  outcome = done(book.resolve(blow("knight", 7)))
  expect outcome.events.is_empty() and outcome.draws.is_empty()
}

test "armor stops a third of each blow, for a charge each time" {
  third = Fraction { numerator: 1, denominator: 3 }
  var book = book_of([("armor", charged(pooled(on("knight", :prevent), 5, :scale(third)), 3))])
  expect done(book.resolve(blow("knight", 10))).events == [blow("knight", 7)]
  expect left_in(book, "armor") == 2 and book.rules["armor"].charges == 2

  slight = done(book.resolve(blow("knight", 2)))
  expect slight.events == [blow("knight", 2)] and slight.trail.is_empty()
  expect slight.spent.is_empty() and slight.draws.is_empty()

  expect done(book.resolve(blow("knight", 30))).events == [blow("knight", 28)]
  expect left_in(book, "armor") == 0 and book.rules["armor"].charges == 1
}

test "the charges can run out before the pool does" {
  dome = charged(pooled(on_the_three(:prevent), 100), 2)
  var book = book_of([("blast", blast()), ("dome", dome)])
  outcome = done(book.resolve(blow("army", 5)))
  expect outcome.events == [blow("page", 5)] and outcome.spent == ["dome", "dome"]
  expect outcome.draws == [drew("dome", 5), drew("dome", 5)] and left_in(book, "dome") == 90
}

test "an event that the pool doesn't reach costs no charge" {
  dome = charged(pooled(on_the_three(:prevent), 8), 3)
  var book = book_of([("blast", blast()), ("dome", dome)])
  expect done(book.resolve(blow("army", 5))).draws == [drew("dome", 5), drew("dome", 3)]
  expect left_in(book, "dome") == 0 and book.rules["dome"].charges == 1
}

test "a draw is paid even if the effect changes nothing" {
  var book = book_of([("cap", pooled(on("knight", :alter(:up_to(10))), 9))])
  expect done(book.resolve(blow("knight", 5))).events == [blow("knight", 5)]
  expect left_in(book, "cap") == 4
}

test "a pool goes down only when the resume is done, and then no longer ties" {
  var book = book_of([
    ("barrier", pooled(on("knight", :prevent), 6)),
    ("fury", on("knight", :alter(:times(2)))),
  ])

  pause = paused(book.resolve(blow("knight", 5)))
  expect pause.options == ["barrier", "fury"]
  shown = done(book.preview_choice(pause, "barrier"))
  expect shown.events.is_empty() and shown.draws == [drew("barrier", 5)]
  expect left_in(book, "barrier") == 6

  outcome = done(book.resume(pause, "fury"))
  expect outcome.events == [blow("knight", 4)] and outcome.draws == [drew("barrier", 6)]
  expect left_in(book, "barrier") == 0
  expect done(book.resolve(blow("knight", 5))).events == [blow("knight", 10)]
}

fn barrier_before_a_tie() -> Rulebook<Text, Text> {
  book_of([
    ("barrier", pooled(on("knight", :prevent), 10, :up_to(3))),
    ("fury", on("knight", :alter(:times(2)), 1)),
    ("plate", on("knight", :alter(:minus(3)), 1)),
  ])
}

test "a pause outlasts a change to a pool that leaves its draws alone" {
  var book = barrier_before_a_tie()
  pause = paused(book.resolve(blow("knight", 8)))
  expect pause.events == [blow("knight", 5)] and left_in(book, "barrier") == 10

  book.rules["barrier"].pool = Pool { left: 3, share: :up_to(3) }
  expect done(book.resume(pause, "fury")).events == [blow("knight", 7)]
  expect left_in(book, "barrier") == 0
}

test "a pause is stale if its pool can no longer pay, and takes nothing" {
  var book = barrier_before_a_tie()
  pause = paused(book.resolve(blow("knight", 8)))
  book.rules["barrier"].pool = Pool { left: 2, share: :up_to(3) }
  expect book.resume(pause, "fury") fails :stale
  expect left_in(book, "barrier") == 2
}

test "pauses that wait at once can't draw more than the pool has" {
  var book = barrier_before_a_tie()
  pauses = List.filled_by(4, _ => paused(book.resolve(blow("knight", 8))))
  for pause in pauses[..3] {
    expect applied(done(book.resume(pause, "fury")))[0] == "barrier"
  }

  expect book.resume(pauses[3], "fury") fails :stale
  expect left_in(book, "barrier") == 1
}

test "a refused call takes nothing from the pool" {
  var book = book_of([("surge", pooled(on("knight", :alter(:times(2))), 1))])
  expect book.resolve(blow("knight", most)) fails :too_large("surge")
  expect left_in(book, "surge") == 1
}

test "a huge share is no overflow" {
  var book = book_of([("wall", pooled(on("knight", :prevent), most, :times(2)))])
  expect done(book.resolve(blow("knight", most))).events.is_empty()
  expect left_in(book, "wall") == 0
}
