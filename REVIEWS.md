# Reviews

## 2027-01-09, at 4ec79a6 (floors)

No wrong answer, lost data or panic was found. There are two bugs of cost, which take thousands of
parts to hurt.

### What was tried
- 46,000 random books against a new model, written from the three tickets and NOTES.md's reading of
  a floor on a split. They had ties, charges, pools, floors, empty lists, odd names, and amounts and
  tiers at the limits. Every trail, pause, overflow and book agreed.
- About 29,000 pauses, saved as JSON and as bytes by this version and by those before floors and
  before pools. All resumed here with the right answer. A save that's cut short or holds a negative
  floor or pool is refused.
- Sixteen other types of kind and target, saved and not: optionals, sets, tuples, variants, -0.0,
  and NaN inside a record, list, map, Box or Frozen.
- README.md's three examples, from another project by `stet add`.
- Most of README.md's timings, which hold, and other large books in a built program.

### Bugs
In both, *blast* is a rule in the lowest tier that replaces damage to the army with the same amount
to each of N units, and 5 damage to the army is proposed. Kinds and targets are Texts.

**1. Rules that run out can make one call take minutes.**
- Input: blast on 5,000 units, and 5,000 wards. Each is a `:prevent` with `Pattern {}`, 1 charge and
  a tier of its own, as in a game where the newest shield goes first. Ward i, counting from 0, has
  tier 5,000 - i, and blast has tier -1.
- Right: no events and 5,001 steps, in a second or two. Each ward's step changes one event and makes
  none, and README.md says that a step checks the rules against "the events that it made".
- Seen: the right events, after 124 s. With ward i in tier i it's 43 s, but just 0.4 s if each of
  those wards also names its own unit, which gives the same trail. In that order, 1,000 take 0.4 s
  and 2,000 take 2.6 s. Pools do it too: 4,000 such wards with a pool of 3 and a floor of 1, in
  place of the charge, take 52 s.

**2. Parts that get nothing can take gigabytes.**
- Input: blast on 10,000 units, and in a later tier a `:split` with `Pattern {}` among 10,000 walls
  that each take `:up_to(5)`. The first wall takes all of each blow.
- Right: 10,000 events and 2 steps, in about 13 MB. That's what the same outcome takes if only the
  first wall is listed. README.md says that memory grows with events times steps, and an amount of 0
  is no event.
- Seen: the right events, with a peak of 10 GB. With 3,000 of each it's 745 MB, and 100,000 units
  with 100 walls take 865 MB in place of 88 MB. A `:replace` does it too: 3,000 units and 3,000 parts
  of `:minus(5)` take 733 MB to return no events. Neither limit comes near to refusing these. It
  wasn't run until memory gave out.

### For the owner to decide
Each was seen, and none breaks a stated rule.
- **A floor on a redirect or a split** comes out of what's moved, which is NOTES.md's open question.
  With a floor of 2, a redirect of 7 gives the squire 5. A redirect of 2 moves nothing, and still
  spends a charge.
- **Each part gets its own floor.** A barrier with a pool of 100 and a floor of 1 lets 1 of a blow
  of 10 through. If an earlier rule splits the blow into ten parts of 1, all 10 get through.
- **A pause can be forged.** A saved pause for a blow of 50 was edited to say 1, in `proposed` and
  in `events`. It resumed, and dealt 2 in place of 94. A host mustn't take a pause back from a
  player. README.md named only the choices as taken on trust, and now names the event too.
- **Sorting a saved book's JSON keys can change the answer,** with no pause and no warning, since
  the rules' order decides who gets a last charge. One book dealt 45 before and 5 after. Some
  databases and formatters reorder keys.
- **Rolling back loses floors.** The previous version opens today's JSON and ignores them, so plate
  with a floor of 1 stops a whole blow of 2. It refuses today's bytes.
- **A saved book doesn't survive a JSON reader that rounds,** as JavaScript's does. A pattern's
  default `at_most` is written as 9223372036854775807, and once rounded it's refused as out of range.
- **Two more slow cases.** Answering every tie among 400 wards of 1 charge, all in one tier, over 400
  parts takes 53 s in all. A pattern that lists 100,000 targets takes 10 s on as many events.
