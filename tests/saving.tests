// Books and pauses that are saved, by this version or an earlier one.

import bytes { Bytes }
import codec
import json { Json }

import ../instead { Part, Pause, Pool, Rulebook }
import ./helpers { applied, blow, book_of, charged, done, floored, fury_and_armor, most, on }
import ./helpers { on_all, paused, pooled }

data SavedGame is Json, Bytes { book: Rulebook<Text, Text>, pause: Pause<Text, Text> }

test "a book and a pause can be saved, and resumed later" {
  book = fury_and_armor()
  text = json.encode(SavedGame { book, pause: paused(book.preview(blow("knight", 5))) })
  var game = json.decode<SavedGame>(text)
  expect done(game.book.resume(game.pause, "fury")).events == [blow("knight", 8)]
}

test "a saved game keeps its pools and its draws" {
  var book = fury_and_armor()
  book.add("barrier", pooled(on_all(:prevent, -1), 10, :up_to(3)))
  saved = SavedGame { book, pause: paused(book.preview(blow("knight", 8))) }
  expect bytes.try_decode<SavedGame>(bytes.encode(saved)) == saved

  var game = json.decode<SavedGame>(json.encode(saved))
  expect done(game.book.resume(game.pause, "fury")).events == [blow("knight", 8)]
  expect game.book.rules["barrier"].pool == Pool { left: 7, share: :up_to(3) }
}

test "a saved game keeps its floors" {
  var book = fury_and_armor()
  book.add("ward", floored(on_all(:prevent, -1), 3))
  saved = SavedGame { book, pause: paused(book.preview(blow("knight", 8))) }
  expect bytes.try_decode<SavedGame>(bytes.encode(saved)) == saved

  var game = json.decode<SavedGame>(json.encode(saved))
  expect game == saved
  expect done(game.book.resume(game.pause, "fury")).events == [blow("knight", 4)]
}

data SavedBook is Json { book: Rulebook<Text, Text> }

test "a misspelled field widens its rule, unless the book is decoded strictly" {
  book = `{"rules":{"ward":{"when":{"targets":{"only":["knight"]}},"instead":"prevent"}}}`
  text = `{"book":` + book + `}`
  for saved in [json.decode<SavedBook>(text), json.decode_strict<SavedBook>(text)] {
    expect done(saved.book.preview(blow("squire", 5))).events == [blow("squire", 5)]
  }

  misspelled = text.replace("targets", "target")
  expect done(json.decode<SavedBook>(misspelled).book.preview(blow("squire", 5))).events.is_empty()
  expect json.decode_strict<SavedBook>(misspelled) fails json.Error { .. }
}

test "sorting a saved book's rules can change an answer, with no pause" {
  parts: List<Part<Text, Text>> = [
    Part { target: "page" },
    Part { target: "knight", amount: :times(2) },
  ]
  book = book_of([
    ("blast", on("army", :replace(parts))),
    ("lure", on("page", :redirect("horse"))),
    ("decoy", on("knight", :redirect("horse"))),
    ("barding", charged(on("horse", :prevent, -1), 1)),
  ])

  rules = Map.of(book.rules.keys().sorted(), name => (name, book.rules[name]))
  sorted = json.decode<SavedBook>(json.encode(SavedBook { book: Rulebook { rules } })).book
  expect sorted == book
  expect done(book.preview(blow("army", 5))).events == [blow("horse", 10)]
  expect done(sorted.preview(blow("army", 5))).events == [blow("horse", 5)]
}

test "a saved book whose default at_most has been rounded doesn't open" {
  text = json.encode(SavedBook { book: fury_and_armor() })
  rounded = text.replace("{most}", "9223372036854776000")
  expect json.decode<SavedBook>(rounded) fails json.Error { .. }
}

// A pause after a split, as it was saved when one charge covered every part.
const older_game: List<Text> = [
  `{"book":{"rules":{"guard":{"when":{"kinds":"anything","targets":"anything","at_least":0,`,
  `"at_most":9223372036854775807},"instead":{"split":[{"target":"squire",`,
  `"amount":{"up_to":3}}]},"tier":-1},"fury":{"when":{"kinds":"anything",`,
  `"targets":"anything","at_least":0,"at_most":9223372036854775807},`,
  `"instead":{"alter":{"times":2}},"tier":0,"charges":1},"armor":{"when":{"kinds":"anything",`,
  `"targets":"anything","at_least":0,"at_most":9223372036854775807},`,
  `"instead":{"alter":{"minus":1}},"tier":0}}},"pause":{"proposed":{"kind":"damage",`,
  `"target":"knight","amount":5},"trail":[{"rule":"guard","was_chosen":false,`,
  `"changes":[{"before":{"kind":"damage","target":"knight","amount":5},`,
  `"after":[{"kind":"damage","target":"squire","amount":3},{"kind":"damage",`,
  `"target":"knight","amount":2}]}],"events":[{"kind":"damage","target":"squire","amount":3},`,
  `{"kind":"damage","target":"knight","amount":2}]}],"events":[{"kind":"damage",`,
  `"target":"squire","amount":3},{"kind":"damage","target":"knight","amount":2}],`,
  `"options":["fury","armor"]}}`,
]

test "a game that an earlier version saved still resumes, under today's rules" {
  var game = json.decode<SavedGame>(older_game.join(""))
  outcome = done(game.book.resume(game.pause, "fury"))
  expect outcome.events == [blow("squire", 5), blow("knight", 1)] and outcome.spent == ["fury"]
}

// A pause after one step, in the binary format, as it was saved before there were pools.
const game_before_pools: List<Text> = [
  "gqxLCaOBLydmRHJhZ2WEE5w8rljpbvoCwaVNwdgCASCEmTkMy937F/wf/////////38AwIQTwIQTRGZ1cnmEE5w8rljp",
  "bvrgwaVNwd2zAgCEmTkMy937F/wf/////////38AwIQTwIQTRHdhcmSEE5w8rljpbvrgwHJpAISZOQzL3fsX/B//////",
  "////fwDAhBPAhBOEFh/Xfo2DXPGhBISv/bxj7FzxAERyYWdloQKnZnvHoQPMOVA7KLoGRmRhbWFnZUZrbmlnaHSDzDlQ",
  "Oyi6BUZkYW1hZ2VGa25pZ2h0oQPMOVA7KLoGRmRhbWFnZUZrbmlnaHSDzDlQOyi6BUZkYW1hZ2VGa25pZ2h0YkRmdXJ5",
  "RHdhcmShA8w5UDsougZGZGFtYWdlRmtuaWdodA==",
]

test "a game that was saved as bytes before there were pools still resumes" {
  saved = codec.from_base64(game_before_pools.join("")) else panic("it isn't base64")
  var game = bytes.try_decode<SavedGame>(saved) else panic("it didn't open")
  outcome = done(game.book.resume(game.pause, "ward"))
  expect applied(outcome) == ["rage", "ward"] and outcome.spent == ["rage"]
  expect outcome.draws.is_empty() and game.book.rules.all((_, rule) => rule.pool is none)
}

// A pause after a draw, in the binary format, as it was saved before there were floors.
const game_before_floors: List<Text> = [
  "gqxLCaOBLydmR2JhcnJpZXKFE5w8rl7oWOlu+uDAcmmC8VU6/sGryAMKIISZOQzL3fsX/B//////////fwDAhBPAhBNE",
  "ZnVyeYUTnDyuXuhY6W764MGlTcHdswLgAISZOQzL3fsX/B//////////fwDAhBPAhBNEd2FyZIUTnDyuXuhY6W764MBy",
  "aeAAhJk5DMvd+xf8H/////////9/AMCEE8CEE4QWH9d+jYNc8aEEhK/9vGPsXPEAR2JhcnJpZXKhA5Yxp2Z7xwOhA8w5",
  "UDsougVGZGFtYWdlRmtuaWdodIPMOVA7KLoIRmRhbWFnZUZrbmlnaHShA8w5UDsougVGZGFtYWdlRmtuaWdodIPMOVA7",
  "KLoIRmRhbWFnZUZrbmlnaHRiRGZ1cnlEd2FyZKEDzDlQOyi6BUZkYW1hZ2VGa25pZ2h0",
]

test "a game that was saved as bytes before there were floors still resumes" {
  saved = codec.from_base64(game_before_floors.join("")) else panic("it isn't base64")
  var game = bytes.try_decode<SavedGame>(saved) else panic("it didn't open")
  outcome = done(game.book.resume(game.pause, "ward"))
  expect applied(outcome) == ["barrier", "ward"] and outcome.events.is_empty()
  expect game.book.rules["barrier"].pool?.left == 7
  expect game.book.rules.all((_, rule) => rule.floor == 0)
}
