# instead

This is a Stet package for rules of the form "if this would happen, do that instead". Games,
simulations and automation tools are full of them: a shield takes 3 off a blow, a guard steps in
front of the knight, and a curse turns healing into damage.

You put your rules in a *book*, and propose an *event*, such as 5 damage to the knight. The package
passes the event through the rules, and returns the events that actually happen, what the rules
spent, and a *trail* that shows each step. If two rules could both go next on the same event, it
pauses so that you can choose the order. No rule applies twice to an event, or to anything that's
derived from it, so rules that feed each other can't loop.

## Resolving an event

Add the package to your program with `stet add DIR games/instead`, where DIR is this folder. Then
put this in src/main.stet, and run it with `stet run`.

```stet
import games/instead { Event, Pattern, Rule, Rulebook }

fn main() {
  at_knight = Pattern<Text, Text> { kinds: :only(["damage"]), targets: :only(["knight"]) }
  var book = Rulebook<Text, Text> {}
  book.add("fury", Rule { when: at_knight, instead: :alter(:times(2)) })
  book.add("shield", Rule { when: at_knight, instead: :alter(:minus(3)), charges: 1 })

  var progress = book.resolve(Event { kind: "damage", target: "knight", amount: 5 })
  while progress is :paused(pause) {
    Console.print("Which goes first: {pause.options.join(" or ")}?")
    progress = book.resume(pause, "shield")  // Ask your player here.
  }

  if progress is :done(outcome) {
    for event in outcome.events { Console.print("{event.amount} {event.kind} to {event.target}") }
    Console.print("Spent: {outcome.spent.join(", ")}")
  }
}
```

It prints:

```
Which goes first: fury or shield?
4 damage to knight
Spent: shield
```

Both rules match the blow, so `resolve` pauses and offers their names. The program answers by
calling `resume` with the shield, which takes the 5 down to 2. Fury is then the only rule left, so
it goes unasked and doubles that to 4. The shield's one charge is taken from the book when the
resolution is done.

In `Rulebook<Text, Text>`, the two types are those of an event's kind and its target.
[demo/main.stet](demo/main.stet) goes further. It has its own types for kinds and targets, splits an
event, previews each option before it chooses, and prints the trail.

## Writing rules

An event has a kind, a target and an amount. An amount is a whole number from 0 up, and an event
whose amount is 0 doesn't happen. Check a number from outside with `Amount.of(n)`, since a negative
one panics.

| A rule's field | What it says |
|-|-|
| `when` | The events that it matches: `kinds` and `targets`, each `:only([…])` or `:all_but([…])`, and amounts from `at_least` to `at_most`. What you leave out matches anything. |
| `instead` | Its effect, from the next table. |
| `tier` | Lower tiers go first. The default is 0. |
| `charges` | How many more events it can apply to. The default is no limit. |
| `pool` | How much more it can draw from events, as [Pools](#pools) describes. The default is no pool. |
| `floor` | How much of an event always gets through it, as [Floors](#floors) describes. The default is 0. |

| Effect | What happens instead |
|-|-|
| `:prevent` | Nothing. |
| `:alter(formula)` | The same event with another amount: `:plus(n)`, `:minus(n)`, `:times(n)`, `:scale(fraction)`, `:up_to(n)` or `:exactly(n)`. |
| `:redirect(target)` | The same event, to another target. |
| `:split(parts)` | Each `Part` in turn takes a share of the amount, and what's left stays with the original event. |
| `:replace(parts)` | Each `Part` happens in the event's place, and they needn't add up to it. |

A `Part` may give a new `kind`, a new `target` and a formula for its `amount`. So
`:split([Part { target: "squire", amount: :up_to(3) }])` has the squire take the first 3.

## How an event resolves

A resolution keeps a list of the events that would happen, which starts as just the one that you
proposed. Each *step* applies one rule to that list, and then all the rules are checked again.

**A rule applies only to the events that it's open to.** A rule is *open* to an event if all of
these are true:
- Its pattern matches the event.
- It has a charge left, if it needs one.
- It would draw more than 0 from the event, if it has a [pool](#pools).
- It has applied neither to that event nor to any that the event was derived from.

A resolution is done when no rule is open to any event.

**Each part of a split is an event of its own.** Derived events take their original's place in the
list. So a rule may be in a trail several times, for different parts.

**Each event costs a charge.** A step's rule changes the events that it's open to, in the list's
order, and leaves the others alone once its charges or its pool run out. What it used earlier in the
resolution counts as gone. `outcome.spent` names a rule once for each charge, in order.

**Rules tie only over the same event.** Take the rules that are open to some event, in the lowest
tier that has any. The earliest in the book that shares none of its events with another of them goes
next, unasked. If each shares an event with another, there's a pause, which offers them all in the
order that they were added.

So where charges or a pool won't stretch to all the parts, the order of the book and of the list can
decide who gets them.

## Pools

Charges count events, and a pool counts amounts. A rule may have either, or both. This barrier
prevents the next 10 damage:

```stet
import games/instead { Event, Pattern, Pool, Rule, Rulebook }

fn main() {
  var book = Rulebook<Text, Text> {}
  book.add("barrier", Rule { when: Pattern {}, instead: :prevent, pool: Pool { left: 10 } })

  for amount in [2, 5, 7, 4] {
    progress = book.resolve(Event { kind: "damage", target: "knight", amount })
    :done(outcome) = progress else panic("one rule can't tie")
    taken = outcome.events.sum(event => event.amount)
    left = book.rules["barrier"].pool?.left else panic("an empty pool stays in the book")
    Console.print("A blow of {amount}: the knight takes {taken}, and the barrier has {left} left")
  }
}
```

```
A blow of 2: the knight takes 0, and the barrier has 8 left
A blow of 5: the knight takes 0, and the barrier has 3 left
A blow of 7: the knight takes 4, and the barrier has 0 left
A blow of 4: the knight takes 4, and the barrier has 0 left
```

**The draw** from an event is the least of its amount less the rule's floor, what the pool's `share`
makes of the whole amount, and what the pool has `left`. A share is any formula, and is the whole
amount by default. So armor that stops a third of each blow, until it has stopped 100, is a
`:prevent` with `Pool { left: 100, share: :scale(Fraction { numerator: 1, denominator: 3 }) }`.

**The effect works on the draw,** as if that were the whole event, though the pattern is matched
against all of it. The *rest* keeps the event's kind and target, and the same rule never draws from
it. A rest of 0 is no event.

| After | The rest is |
|-|-|
| `:prevent`, `:redirect` or `:replace` | An event of its own, following those that the effect made. |
| `:alter` | Added to the altered amount. |
| `:split` | Added to what the split leaves with the original event. |

A change in the trail has the whole event `before`, all that takes its place `after`, and how much
was `drawn`, which is 0 for a rule without a pool. `outcome.draws` lists each draw's `rule` and
`amount`, in order.

To refill a pool, write `if edit book.rules[name].pool is some(pool) { pool.left = 10 }`. Setting
`book.rules[name].pool = none` takes it away, and the rule then works on the whole of each event.

## Floors

Whatever its effect, a rule leaves at least its `floor` with the original event, or all of an event
that's smaller. This armor takes 3 off each blow, but a blow always deals at least 1:

```stet
import games/instead { Event, Pattern, Rule, Rulebook }

fn main() {
  var book = Rulebook<Text, Text> {}
  book.add("plate", Rule { when: Pattern {}, instead: :alter(:minus(3)), floor: 1 })

  for amount in [8, 4, 3, 2] {
    progress = book.resolve(Event { kind: "damage", target: "knight", amount })
    :done(outcome) = progress else panic("one rule can't tie")
    taken = outcome.events.sum(event => event.amount)
    Console.print("A blow of {amount}: the knight takes {taken}")
  }
}
```

```
A blow of 8: the knight takes 5
A blow of 4: the knight takes 1
A blow of 3: the knight takes 1
A blow of 2: the knight takes 1
```

If enough stays with the original event already, the floor adds nothing. Otherwise:

| After | The floor |
|-|-|
| `:prevent` | Is all that happens. |
| `:alter` | Takes the place of the altered amount. |
| `:redirect` | Stays behind, as an event that follows the redirected one. Only what's above it moves, so with a floor of 2, a blow of 7 becomes 5 to the squire and 2 to the knight. |
| `:split` | Stays with the original event. Shares are still worked out from the whole amount, and the last parts get less, so that it all adds up. |
| `:replace` | Is an event of its own, following the parts. They're worked out as usual, and don't count toward it. |

**A pool doesn't pay for what gets through.** Its rule draws no more than the event's amount less
the floor, so it isn't open to an event that's no larger than the floor. A rule without a pool is,
and pays its charge even if the floor leaves the event as it was.

**A floor binds only its own rule,** so a later rule may take the event lower. What gets through is
derived from the event, is in the change's `after`, and counts toward the [limits](#limits).

## Calls

| Call | What it does |
|-|-|
| `book.add(name, rule)`, `book.remove(name)` | Adds or removes a rule. `add` fails with `:name_taken`. To recharge one, write `book.rules[name].charges = 3`. |
| `book.resolve(event)` | Returns `:done(outcome)` and spends its charges and draws, or returns `:paused(pause)` and spends nothing yet. |
| `book.resume(pause, name)` | Carries on with that rule next, and returns the same way. It fails with `:not_offered` for a name that isn't in `pause.options`. |
| `book.preview(event)`, `book.preview_choice(pause, name)` | Return what `resolve` and `resume` would, and never spend. |

A call that fails has changed nothing.

## Pauses

A pause reserves nothing, so you can drop it, or resolve other events while it waits. If the book
has changed so that the pause's trail (with its draws), events or options would now differ, resuming
fails with `:stale`. You then resolve `pause.proposed` again.

The book doesn't remember pauses, so finishing one twice is like proposing its event twice. A pause
that's forged or edited is accepted if the book could have led to it, so keep pauses where a player
can't change them.

## Limits

A resolve, a resume or a preview fails with `:too_large` if an amount wouldn't fit in an Int. It
fails with `:too_many` if a step would pass one of three limits:
- A step may leave 100,000 events.
- A trail may have 100,000 steps.
- The events that a trail's steps leave may add up to 10,000,000. Each step counts all that it
  leaves, changed or not, and so do the steps from before a pause.

Both problems name the step's rule, and a step that has both is `:too_large`.

## Saving

A book and a pause are plain data, which you can copy or save. To save them as JSON or as bytes, put
them in a type of your own, such as `data Game is Json { book: Rulebook<Text, Text> }`. Saved JSON
needs care in three ways.

**A tool that reorders the rules can change an answer, with no pause.** Some formatters and
databases sort an object's keys, and the book's order can decide which event gets a last charge. The
reordered book is still `==` to the original. It also lists a tie's options differently, so a pause
from one can be stale in the other.

**A misspelled field widens its rule, unless it's decoded strictly.** `json.decode` skips a name
that it doesn't know, so a ward with `"target"` in place of `"targets"` protects everyone. Read a
book that a person has edited with `json.decode_strict`, which refuses it.

**A reader that rounds large numbers makes the default `at_most` unreadable.** It's saved as
9223372036854775807. JavaScript's `JSON.parse` rounds that up to a number that doesn't fit in an
Int, and the book that it writes back is refused. Pass a saved book through such a tool as text.

## Time

Each step checks every rule against the events that it made, and keeps a copy of all the events.
Each choice replays the steps before it. These times are from a built program with short Texts as
kinds and targets, and a slower machine can take three or four times as long.

| Work | Time |
|-|-|
| Five steps among 10,000 rules | 0.2 ms |
| Every choice among 100 rules that tie, or 1,000 | 5 ms, or 2.3 s |
| 400 parts that each have their own rule, or 1,000, or 2,000 | 5 ms, or 30 ms, or 0.15 s |
| Every choice for 100 parts that each have two rules that tie, or 400 | 0.1 s, or 8 s |
| Every choice among 100 rules that tie, and each change all of 100 parts | 0.4 s |
| Every choice among 400 rules that tie over 400 parts, and each have one charge | 16 s |
| 1,000 rules in different tiers that each change all of 1,000 parts | 0.8 s |
| 4,000 parts, and 4,000 rules in different tiers that match them all and have one charge | 0.5 s |
| 16 rules that each double every event, to 65,536 | 15 ms |
| A trail of 100,000 steps, in a book of 18 rules and with few events at a time | 60 ms |
| A trail of 20,000 steps, through a ring of 20,000 redirects | 0.8 s |
| A pattern that lists 30,000 targets, on as many events | 0.2 s |
| Removing 20,000 rules one by one | 2.5 s |

The last three grow with the square of their size. To remove many rules, call `book.rules.retain`
once, which takes 1 ms for those 20,000.

## Memory

Most of a large call's memory is its trail, so the third limit decides how much it can take. With
short Texts as kinds and targets, a call with 10,000,000 events in its trail takes about this much:

| The call | Memory |
|-|-|
| If each step changes few of them, as when 3,161 parts each have their own rule | 1 GB |
| If each step changes them all | 4 GB |
| A resume of such a trail, with the pause that you hold | Twice as much |

Longer Texts take more, since each event has its own copy, and numbers take less. A part that gets
nothing takes none. In a large book, each event of the latest step also takes up to a bit for each
rule, and 8 to 16 bytes for each rule that ties over it. So 1,000 rules that tie over 100,000 events
take another 1 GB or so. If strangers write your rules, make the call inside `tasks.isolated`, with
limits on memory and time.

## What's proved

Stet proves these for every book, event, pause and choice, with or without pools and floors:
- **Every resolution ends,** and without a panic. No rule applies twice to an event, or to anything
  that's derived from it.
- **Rules pay for just what they do.** A rule spends one charge for each event that it applies to,
  its pool loses what it drew, and neither is ever overdrawn.
- **Only a finished resolution spends.** A call that previews, pauses or fails changes nothing, and
  a preview shows just what resolving would do.
- **Lower tiers go first, and ties are yours.** The package never picks between rules of one tier
  that want the same event.
- **A split or a redirect neither makes nor loses any of the amount.**

The rest of this section gives them in full, and ends with where the proofs stop.

**What a call returns**
- Every call ends, without a panic, and leaves at most 100,000 events. Each resume makes the trail
  longer, and it never has more than 100,000 steps, so the pauses end too.
- The events that a trail's steps leave never add up to more than 10,000,000.
- No rule applies to an event that it has already changed, or to anything derived from that event.
  So a rule that has changed all the events at once is never in the trail again. If no step leaves
  more than one event, each rule is in the trail at most once.
- Each rule in the trail was open to an event when it applied, and no rule in a lower tier was open
  to any. It's done only when no rule is open to any event.
- A rule goes unasked only if it shares no event with another open rule of its tier, and it's the
  earliest such rule in the book. Every other step was the caller's choice.
- It pauses only if each open rule of the lowest tier shares an event with another, and offers
  exactly those, once each, in the book's order.
- Each step follows from the one before: it puts its rule's effect in the place of the events that
  it's open to, in order, as far as its charges and its pool go, and keeps the others. The last step
  leaves the events that are returned.
- A resume keeps the trail that its pause showed, and its next step applies the chosen rule to the
  events that the pause showed.
- None of the events that happen, or that a pause is waiting with, has an amount of 0.
- A proposed event that no rule matches happens as it is, unless its amount is 0, and spends and
  draws nothing.

**Patterns, pools, floors and effects**
- A pattern matches just the events that pass both of its filters and both of its bounds. An amount
  may be equal to a bound.
- A rule with a pool draws the least of the event's amount less the floor, its share of the whole
  amount and what it has left, and never 0. A rule without one draws 0.
- Each change leaves at least its rule's floor, or all of a smaller event, with the event's kind and
  target. No pool pays for that. A later rule may still take the event lower.
- What wasn't drawn is passed on whole, with the event's kind and target.
- Each effect produces exactly the kinds, targets and amounts, rounding included, that
  [src/meanings.stet](src/meanings.stet) sets out. That file calls none of the package's code.
- A split or a redirect keeps the whole amount, and so does a whole resolution in a book that has
  only those, whatever their floors. A prevented event leaves only what a pool didn't draw. If the
  rule has no pool, it leaves just the floor, or all of a smaller event.

**When a call is refused**
- A resume fails with `:stale` if the book doesn't lead to that very pause. Otherwise it fails with
  `:not_offered` if the choice isn't one of the options.
- Apart from that, a resolve or a resume succeeds, unless a rule whose turn has come would make an
  amount that doesn't fit in an Int, or pass one of the three limits. Then it fails with that rule's
  name: as `:too_large` if an amount doesn't fit, and otherwise as `:too_many`.

**What changes the book**
- A finished `resolve` or `resume` takes one charge from a limited rule for each event that it
  changed, which is never more than it had. It lists just those as spent, in order.
- It takes from each pool exactly what the trail says that its rule drew, which is never more than
  it had. It lists just those draws, in order, and changes nothing else in the book.
- A call that pauses or fails changes nothing.
- `resolve` and `resume` return or fail as their previews do. A preview can't change the book at
  all, which the compiler checks.
- `add` puts its rule last, unless the name is taken, when it fails and changes nothing. `remove`
  takes out and returns just the rule that's named. Both keep the others in order.

**Where the proofs stop**
- They're checked with Text kinds and targets, and with floats and a record that has its own
  `equals`. Whether a pause is stale goes by `==`. So if that can't tell a pause from all others, as
  with a NaN or a unit that's compared by its id, it isn't proved when its resume is refused, or
  that it keeps the pause's trail.
- A program whose own proofs reach these calls has the claims proved again for its types, which adds
  some 15 s to a release. That fails if a type's own `equals` could panic. Such a caller can
  `claim never panics`, but Stet doesn't accept `must not panic` over a resolve or a resume.
- They rely on the claims of Stet's own `bitset` library.
- They assume that memory doesn't run out, and say nothing of how long a call takes. A book that's
  within the three limits can still take gigabytes or minutes.
- They take a pause's word for the event that was proposed, and for the choices so far.

## What's only tested

These have tests, and no proof:
- The calls work for other types of kind and target, and a pause that holds a NaN can be resumed.
- A program that imports the package can be released. That's tried for over a dozen types of kind
  and target.
- A book or a pause can be saved, and one that an earlier version saved still opens. The three
  warnings about JSON are tested too.
- Each problem is worded as it should be.
- Large calls give the right answers: 2,000 redirects in a ring, 60 rules that tie, 100,000 events,
  draws or steps, and 10,000,000 events in a trail.
- A call's work stays within a bound when a hundred or a thousand parts each have their own rules,
  when thousands of rules run out, and when it refuses a step that would make billions of events.
- A call's memory stays within a bound when most parts get nothing, and when a trail gets too full.

Beside the examples, the tests run random books, events and choices against a separate, plain model.
Several pauses wait at once while the book changes, some are tampered with, some choices weren't
offered and some amounts are near the limit. A test checks that those runs reach each way that a
resume can be refused.

## What's checked at run time

An amount, a floor, a pool or a count of charges can't be negative, and a denominator is at least 1.
Charges go up to 2^56, so write `none` for no limit. Where the compiler can't see that a number of
yours is in range, it's tested, and a bad one panics.
