# Reviews

## 2027-01-09, at a9cb168 (a second look, as a program that imports it)

No wrong answer, lost data or panic was found. But a program that imports the package can't be
released. The two bugs of cost in the review below are still open, and weren't tried again.

### What was tried
- Releasing programs that add the package, and upgrading one with saved types through two versions.
- 3,000 random games, with 3,526 pauses and amounts around 2^31, 2^53 and the limit, built as
  native, development, JavaScript and Wasm programs. All four printed the same. Each game was also
  unchanged by saving at every call, by up to 69 idle rules before each rule, and by removing one of
  those during a pause.
- Targets with their own `equals`, empty records, recursive types, and a book as a target. Names and
  rules borrowed from the very book that the call edits.
- Eight tasks that share one book and pause at once, for 4,000 blows. The pool and charges added up.
- Every one-byte change to a saved game. None panicked, and no refusal changed the book.
  Hand-written JSON with a repeated name or a number out of range is refused.
- Small books whose rules feed each other, and books of up to 100,000 rules.

### Bugs
**1. A program that imports the package can't be released.**
- Input: `stet new app tool`, and in it `stet add DIR games/instead`. Make README.md's first example
  its src/main.stet, delete the starter's other sources and tests, and run `stet release`.
- Right: a release in out/. SPEC.md asks for "a package that other programs import", and
  `stet release` is how one is shipped. The starter releases before the package is added.
- Seen: `FAILED: 8 errors. Nothing was built.` Each says that a guard is unproved, that
  `must only panic explicitly` covers it, and "Its author needs to fix it". They're at
  src/branches.stet:104, src/effects.stet:84 and 130, and src/resolution.stet:108, 117, 128, 181 and
  184. The importing program has no `must` line of its own.
- The other two examples and a copy of the demo fail too, as do Int or variant kinds and targets,
  and a release for JavaScript. It doesn't help to pass `--fresh` or `--thorough`, to run
  `stet prove deps` first, or to claim `never panics` in the caller.
- It's easy to miss. The importer's `stet check`, `stet build` and `stet prove` pass, and so does
  `stet release` in the package's own folder. A Text program releases against 53b5193, and fails
  against the next commit, 4373e1c, and each later version that was tried.

**2. With a float or its own `equals` in a target, the release fails in another way.**
- Input: the same, with a main that adds one rule of minus 3 to a `Rulebook<Text, F64>`, and
  resolves a blow of 5 to the target 0.5.
- Right: a release that prints 2, as the built program does. README.md lists other types, floats
  included, as tested, and doesn't say that they can't be shipped.
- Seen: after a minute, `5 claims aren't proved`, all inside the package, such as
  `Rulebook.new_branch<Text, F64>`. A record that holds a float fails likewise, and a record that's
  compared by its id fails on 3 claims.
- Check this apart from bug 1, since floats already failed at aa260b7, where Texts released. Both
  the Text and the F64 program did release against a scratch copy without the package's `must` line.

### For the owner to decide
Each was seen, and none breaks a stated rule.
- **Twenty ordinary rules can take over 11 GB.** Give 20 units a rule each, that replaces damage to
  that unit with the same damage, and half of it to each of the others, as chain lightning might. A
  blow of 4 takes 3 ms, and one of 8 takes 490 MB. One of 16 passed 11 GB in 11 s with neither limit
  refusing it, and was stopped there. This is the trail's memory, which the ticket for pools settled,
  but README.md's warning speaks of thousands of parts and of strangers' rules. A caller's
  `tasks.isolated` with a limit of 64 MB stopped it in 31 ms.
- **A misspelled field in a hand-written book widens its rule.** `json.decode` skips it, so a prevent
  with `"target"` for `"targets"` protects everyone, and one with `"charge": 0` never runs out.
  `json.decode_strict` refuses both, and README.md doesn't mention it.
- **Two more slow cases.** Removing 100,000 rules one by one, oldest first, takes 76 s, where adding
  them takes 9 ms and one `book.rules.retain` takes 14 ms. For 10,000 it's 0.7 s. One event through
  a ring of 100,000 redirects takes 34 s, so README.md's 0.1 s for 100,000 steps needs a small book.

## 2027-01-09, at 4ec79a6 (floors)

No wrong answer, lost data or panic was found. There are two bugs of cost, which take thousands of
parts to hurt.

### What was tried
- 46,000 random books against a new model, written from the three tickets and NOTES.md's reading of
  a floor on a split. They had ties, charges, pools, floors, empty lists, odd names, and amounts and
  tiers at the limits. Every trail, pause, overflow and book agreed.
- About 29,000 pauses, saved as JSON and as bytes by this version and by those before floors and
  before pools. All resumed here with the right answer. A save that's cut short or holds a negative
  floor or pool is refused.
- Sixteen other types of kind and target, saved and not: optionals, sets, tuples, variants, -0.0,
  and NaN inside a record, list, map, Box or Frozen.
- README.md's three examples, from another project by `stet add`.
- Most of README.md's timings, which hold, and other large books in a built program.

### Bugs
In both, *blast* is a rule in the lowest tier that replaces damage to the army with the same amount
to each of N units, and 5 damage to the army is proposed. Kinds and targets are Texts.

**1. Rules that run out can make one call take minutes.**
- Input: blast on 5,000 units, and 5,000 wards. Each is a `:prevent` with `Pattern {}`, 1 charge and
  a tier of its own, as in a game where the newest shield goes first. Ward i, counting from 0, has
  tier 5,000 - i, and blast has tier -1.
- Right: no events and 5,001 steps, in a second or two. Each ward's step changes one event and makes
  none, and README.md says that a step checks the rules against "the events that it made".
- Seen: the right events, after 124 s. With ward i in tier i it's 43 s, but just 0.4 s if each of
  those wards also names its own unit, which gives the same trail. In that order, 1,000 take 0.4 s
  and 2,000 take 2.6 s. Pools do it too: 4,000 such wards with a pool of 3 and a floor of 1, in
  place of the charge, take 52 s.

**2. Parts that get nothing can take gigabytes.**
- Input: blast on 10,000 units, and in a later tier a `:split` with `Pattern {}` among 10,000 walls
  that each take `:up_to(5)`. The first wall takes all of each blow.
- Right: 10,000 events and 2 steps, in about 13 MB. That's what the same outcome takes if only the
  first wall is listed. README.md says that memory grows with events times steps, and an amount of 0
  is no event.
- Seen: the right events, with a peak of 10 GB. With 3,000 of each it's 745 MB, and 100,000 units
  with 100 walls take 865 MB in place of 88 MB. A `:replace` does it too: 3,000 units and 3,000 parts
  of `:minus(5)` take 733 MB to return no events. Neither limit comes near to refusing these. It
  wasn't run until memory gave out.

### For the owner to decide
Each was seen, and none breaks a stated rule.
- **A floor on a redirect or a split** comes out of what's moved, which is NOTES.md's open question.
  With a floor of 2, a redirect of 7 gives the squire 5. A redirect of 2 moves nothing, and still
  spends a charge.
- **Each part gets its own floor.** A barrier with a pool of 100 and a floor of 1 lets 1 of a blow
  of 10 through. If an earlier rule splits the blow into ten parts of 1, all 10 get through.
- **A pause can be forged.** A saved pause for a blow of 50 was edited to say 1, in `proposed` and
  in `events`. It resumed, and dealt 2 in place of 94. A host mustn't take a pause back from a
  player. README.md named only the choices as taken on trust, and now names the event too.
- **Sorting a saved book's JSON keys can change the answer,** with no pause and no warning, since
  the rules' order decides who gets a last charge. One book dealt 45 before and 5 after. Some
  databases and formatters reorder keys.
- **Rolling back loses floors.** The previous version opens today's JSON and ignores them, so plate
  with a floor of 1 stops a whole blow of 2. It refuses today's bytes.
- **A saved book doesn't survive a JSON reader that rounds,** as JavaScript's does. A pattern's
  default `at_most` is written as 9223372036854775807, and once rounded it's refused as out of range.
- **Two more slow cases.** Answering every tie among 400 wards of 1 charge, all in one tier, over 400
  parts takes 53 s in all. A pattern that lists 100,000 targets takes 10 s on as many events.
