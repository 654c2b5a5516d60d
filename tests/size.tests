import ../instead { Part, Rulebook }
import ./helpers { blow, charged, done, on, on_all }

test "two thousand redirects in a ring each apply once" {
  var book = Rulebook<Text, Text> {}
  for n in 0..2000 {
    book.add("hop {n}", charged(on("{n}", :redirect("{(n + 1) % 2000}")), 2))
  }

  outcome = done(book.resolve(blow("0", 5)))
  expect outcome.events == [blow("0", 5)] and outcome.spent == book.rules.keys()
  expect book.rules.all((_, rule) => rule.charges == 1)
}

test "sixty rules that all tie take a choice for all but the last" {
  var book = Rulebook<Text, Text> {}
  for n in 0..60 { book.add("rage {n}", on_all(:alter(:plus(1)))) }
  var progress = book.resolve(blow("knight", 5)), asked = 0
  while progress is :paused(pause) {
    progress = book.resume(pause, pause.options[pause.options.size - 1])
    asked += 1
  }

  expect asked == 59 and done(progress).events == [blow("knight", 65)]
}

test "twelve rules that each double the events take twelve steps" {
  var book = Rulebook<Text, Text> {}
  for n in 0..12 {
    book.add("echo {n}", on_all(:replace([Part {}, Part {}]), n))
  }

  outcome = done(book.resolve(blow("knight", 5)))
  expect outcome.trail.size == 12 and outcome.events.size == 4096
}
