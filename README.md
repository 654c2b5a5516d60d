# instead

A Stet package for rules of the form "if this would happen, do that instead". You propose an event,
and it applies your rules by tier, checks them again after each change, and pauses when someone has
to choose the order. It returns the events that actually happen, the charges spent, the draws from
pools and the trail.

Add it to your program with `stet add DIR games/instead`, where DIR is this folder.

```stet
import games/instead { Event, Pattern, Rule, Rulebook }

fn main() {
  at_knight = Pattern<Text, Text> { kinds: :only(["damage"]), targets: :only(["knight"]) }
  var book = Rulebook<Text, Text> {}
  book.add("fury", Rule { when: at_knight, instead: :alter(:times(2)) })
  book.add("shield", Rule { when: at_knight, instead: :alter(:minus(3)), charges: 1 })

  var progress = book.resolve(Event { kind: "damage", target: "knight", amount: 5 })
  while progress is :paused(pause) {
    Console.print("Which goes first: {pause.options.join(" or ")}?")
    progress = book.resume(pause, "shield")  // Ask your player here.
  }

  if progress is :done(outcome) {
    for event in outcome.events { Console.print("{event.amount} {event.kind} to {event.target}") }
    Console.print("Spent: {outcome.spent.join(", ")}")
  }
}
```

```
Which goes first: fury or shield?
4 damage to knight
Spent: shield
```

[demo/main.stet](demo/main.stet) goes further. It has its own types for kinds and targets, splits an
event, previews each option before it chooses, and prints the trail.

## Writing rules

An event has a kind, a target and an amount. An amount is a whole number from 0 up, and an event
whose amount is 0 doesn't happen. Check a number from outside with `Amount.of(n)`, since a negative
one panics.

| A rule's field | What it says |
|-|-|
| `when` | The events that it matches: `kinds` and `targets`, each `:only([…])` or `:all_but([…])`, and amounts from `at_least` to `at_most`. What you leave out matches anything. |
| `instead` | Its effect, from the next table. |
| `tier` | Lower tiers go first. The default is 0. |
| `charges` | How many more events it can apply to. The default is no limit. |
| `pool` | How much more it can draw from events, as [Pools](#pools) describes. The default is no pool. |
| `floor` | How much of an event always gets through it, as [Floors](#floors) describes. The default is 0. |

| Effect | What happens instead |
|-|-|
| `:prevent` | Nothing. |
| `:alter(formula)` | The same event with another amount: `:plus(n)`, `:minus(n)`, `:times(n)`, `:scale(fraction)`, `:up_to(n)` or `:exactly(n)`. |
| `:redirect(target)` | The same event, to another target. |
| `:split(parts)` | Each `Part` in turn takes a share of the amount, and what's left stays with the original event. |
| `:replace(parts)` | Each `Part` happens in the event's place, and they needn't add up to it. |

A `Part` may give a new `kind`, a new `target` and a formula for its `amount`. So
`:split([Part { target: "squire", amount: :up_to(3) }])` has the squire take the first 3.

## Pools

Charges count events, and a pool counts amounts. A rule may have either, or both. This barrier
prevents the next 10 damage:

```stet
import games/instead { Event, Pattern, Pool, Rule, Rulebook }

fn main() {
  var book = Rulebook<Text, Text> {}
  book.add("barrier", Rule { when: Pattern {}, instead: :prevent, pool: Pool { left: 10 } })

  for amount in [2, 5, 7, 4] {
    progress = book.resolve(Event { kind: "damage", target: "knight", amount })
    :done(outcome) = progress else panic("one rule can't tie")
    taken = outcome.events.sum(event => event.amount)
    left = book.rules["barrier"].pool?.left else panic("an empty pool stays in the book")
    Console.print("A blow of {amount}: the knight takes {taken}, and the barrier has {left} left")
  }
}
```

```
A blow of 2: the knight takes 0, and the barrier has 8 left
A blow of 5: the knight takes 0, and the barrier has 3 left
A blow of 7: the knight takes 4, and the barrier has 0 left
A blow of 4: the knight takes 4, and the barrier has 0 left
```

**The draw** from an event is the least of its amount less the rule's floor, what the pool's `share`
makes of the whole amount, and what the pool has `left`. A share is any formula, and is the whole
amount by default. So armor that stops a third of each blow, until it has stopped 100, is a
`:prevent` with `Pool { left: 100, share: :scale(Fraction { numerator: 1, denominator: 3 }) }`.

**The effect works on the draw,** as if that were the whole event, though the pattern is matched
against all of it. The *rest* keeps the event's kind and target, and the same rule never draws from
it. A rest of 0 is no event.

| After | The rest is |
|-|-|
| `:prevent`, `:redirect` or `:replace` | An event of its own, following those that the effect made. |
| `:alter` | Added to the altered amount. |
| `:split` | Added to what the split leaves with the original event. |

A change in the trail has the whole event `before`, all that takes its place `after`, and how much
was `drawn`, which is 0 for a rule without a pool. `outcome.draws` lists each draw's `rule` and
`amount`, in order.

To refill a pool, write `if edit book.rules[name].pool is some(pool) { pool.left = 10 }`. Setting
`book.rules[name].pool = none` takes it away, and the rule then works on the whole of each event.

## Floors

Whatever its effect, a rule leaves at least its `floor` with the original event, or all of an event
that's smaller. This armor takes 3 off each blow, but a blow always deals at least 1:

```stet
import games/instead { Event, Pattern, Rule, Rulebook }

fn main() {
  var book = Rulebook<Text, Text> {}
  book.add("plate", Rule { when: Pattern {}, instead: :alter(:minus(3)), floor: 1 })

  for amount in [8, 4, 3, 2] {
    progress = book.resolve(Event { kind: "damage", target: "knight", amount })
    :done(outcome) = progress else panic("one rule can't tie")
    taken = outcome.events.sum(event => event.amount)
    Console.print("A blow of {amount}: the knight takes {taken}")
  }
}
```

```
A blow of 8: the knight takes 5
A blow of 4: the knight takes 1
A blow of 3: the knight takes 1
A blow of 2: the knight takes 1
```

If enough stays with the original event already, the floor adds nothing. Otherwise:

| After | The floor |
|-|-|
| `:prevent` | Is all that happens. |
| `:alter` | Takes the place of the altered amount. |
| `:redirect` | Stays behind, as an event that follows the redirected one. Only what's above it moves, so with a floor of 2, a blow of 7 becomes 5 to the squire and 2 to the knight. |
| `:split` | Stays with the original event. Shares are still worked out from the whole amount, and the last parts get less, so that it all adds up. |
| `:replace` | Is an event of its own, following the parts. They're worked out as usual, and don't count toward it. |

**A pool doesn't pay for what gets through.** Its rule draws no more than the event's amount less
the floor, so it isn't open to an event that's no larger than the floor. A rule without a pool is,
and pays its charge even if the floor leaves the event as it was.

**A floor binds only its own rule,** so a later rule may take the event lower. What gets through is
derived from the event, is in the change's `after`, and counts toward the limit on events.

## How an event resolves

**Each part of a split is an event of its own.** A rule is *open* to an event if it matches it, has
a charge left if it needs one, would draw more than 0 if it has a pool, and has applied neither to
that event nor to any that it was derived from. So a rule may be in a trail several times, for
different parts. A resolution is done when no rule is open to any event.

**Each event costs a charge.** A step is one rule. It changes the events that it's open to, in the
list's order, and leaves the others alone once its charges or its pool run out. Charges and draws
from earlier in the resolution count as gone. `outcome.spent` names a rule once for each charge, in
order.

**Rules tie only over the same event.** Take the rules that are open to some event, in the lowest
tier that has any. The earliest in the book that shares none of its events with another of them goes
next, unasked. If each shares an event with another, there's a pause, which offers them all.

So where charges or a pool won't stretch to all the parts, the order of the book and of the list can
decide who gets them.

## Calls

| Call | What it does |
|-|-|
| `book.add(name, rule)`, `book.remove(name)` | Adds or removes a rule. `add` fails with `:name_taken`. To recharge one, write `book.rules[name].charges = 3`. |
| `book.resolve(event)` | Returns `:done(outcome)` and spends its charges and draws, or returns `:paused(pause)` and spends nothing yet. |
| `book.resume(pause, name)` | Carries on with that rule next, and returns the same way. It fails with `:not_offered` for a name that isn't in `pause.options`. |
| `book.preview(event)`, `book.preview_choice(pause, name)` | Return what `resolve` and `resume` would, and never spend. |

The last four fail with `:too_large` if an amount wouldn't fit in an Int. They fail with `:too_many`
if a step would pass one of three limits:
- A step may leave 100,000 events.
- A trail may have 100,000 steps.
- The events that a trail's steps leave may add up to 10,000,000. Each step counts all that it
  leaves, changed or not, and so do the steps from before a pause.

Both problems name the step's rule, and a step that has both is `:too_large`.

A book and a pause are plain data, which you can copy or save. A pause reserves nothing, so you
can drop it, or resolve other events while it waits. If the book has changed so that it would no
longer ask the same question, resuming fails with `:stale`, and you resolve `pause.proposed` again.
A change to a pool only does that if the pause's trail (with its draws), events or options would
now differ. The book doesn't remember pauses, so finishing one twice is like proposing its event
twice.

Keep the rules in order when you save a book. Two books that differ only in their order are `==`,
but they list a tie's options differently, so a pause from one can be stale in the other.

Each step checks every rule against the events that it made, and keeps a copy of all the events.
Each choice replays the steps before it. So these take about:

| Resolving | Time |
|-|-|
| Five steps among 10,000 rules | 0.2 ms |
| Every choice among 100 rules that tie, or 1,000 | 4 ms, or 2 s |
| 400 parts that each have their own rule, or 1,000, or 2,000 | 5 ms, or 70 ms, or 0.2 to 0.4 s |
| Every choice for 100 parts that each have two rules that tie, or 400 | 0.1 s, or 10 s |
| Every choice among 100 rules that tie, and each change all of 100 parts | 0.5 s |
| 1,000 rules in different tiers that each change all of 1,000 parts | 1 s |
| 4,000 parts, and 4,000 rules in different tiers that match them all and have one charge | 2 s |
| 16 rules that each double every event, to 65,536 | 30 ms |
| A trail of 100,000 steps, with few events at a time | 0.1 s |

Most of a large call's memory is its trail, so the third limit decides how much it can take. With
short Texts as kinds and targets, that's about:

| A call with 10,000,000 events in its trail | Memory |
|-|-|
| If each step changes few of them, as when 3,161 parts each have their own rule | 1 GB |
| If each step changes them all | 4 GB |
| A resume of such a trail, with the pause that you hold | Twice as much |

Longer Texts take more, since each event has its own copy, and numbers take less. A part that gets
nothing takes none. In a large book, each event of the latest step also takes up to a bit for each
rule, and 8 to 16 bytes for each rule that ties over it. So 1,000 rules that tie over 100,000 events
take another 1 GB or so. If strangers write your rules, make the call inside `tasks.isolated`, with
limits on memory and time.

## What's proved

These hold for every book, event, pause and choice, with or without pools and floors.

**What a call returns**
- Every call ends, without a panic, and leaves at most 100,000 events. Each resume makes the trail
  longer, and it never has more than 100,000 steps, so the pauses end too.
- The events that a trail's steps leave never add up to more than 10,000,000.
- No rule applies to an event that it has already changed, or to anything derived from that event.
  So a rule that has changed all the events at once is never in the trail again. If no step leaves
  more than one event, each rule is in the trail at most once.
- Each rule in the trail was open to an event when it applied, and no rule in a lower tier was open
  to any. It's done only when no rule is open to any event.
- A rule goes unasked only if it shares no event with another open rule of its tier, and it's the
  earliest such rule in the book. Every other step was the caller's choice.
- It pauses only if each open rule of the lowest tier shares an event with another, and offers
  exactly those, once each, in the book's order.
- Each step follows from the one before: it puts its rule's effect in the place of the events that
  it's open to, in order, as far as its charges and its pool go, and keeps the others. The last step
  leaves the events that are returned.
- A resume keeps the trail that its pause showed, and its next step applies the chosen rule to the
  events that the pause showed.
- None of the events that happen, or that a pause is waiting with, has an amount of 0.
- A proposed event that no rule matches happens as it is, unless its amount is 0, and spends and
  draws nothing.

**Patterns, pools, floors and effects**
- A pattern matches just the events that pass both of its filters and both of its bounds. An amount
  may be equal to a bound.
- A rule with a pool draws the least of the event's amount less the floor, its share of the whole
  amount and what it has left, and never 0. A rule without one draws 0.
- Each change leaves at least its rule's floor, or all of a smaller event, with the event's kind and
  target. No pool pays for that. A later rule may still take the event lower.
- What wasn't drawn is passed on whole, with the event's kind and target.
- Each effect produces exactly the kinds, targets and amounts, rounding included, that
  [src/meanings.stet](src/meanings.stet) sets out. That file calls none of the package's code.
- A split or a redirect keeps the whole amount, and so does a whole resolution in a book that has
  only those, whatever their floors. A prevented event leaves only what a pool didn't draw. If the
  rule has no pool, it leaves just the floor, or all of a smaller event.

**When a call is refused**
- A resume fails with `:stale` if the book doesn't lead to that very pause. Otherwise it fails with
  `:not_offered` if the choice isn't one of the options.
- Apart from that, a resolve or a resume succeeds, unless a rule whose turn has come would make an
  amount that doesn't fit in an Int, or pass one of the three limits. Then it fails with that rule's
  name: as `:too_large` if an amount doesn't fit, and otherwise as `:too_many`.

**What changes the book**
- A finished `resolve` or `resume` takes one charge from a limited rule for each event that it
  changed, which is never more than it had. It lists just those as spent, in order.
- It takes from each pool exactly what the trail says that its rule drew, which is never more than
  it had. It lists just those draws, in order, and changes nothing else in the book.
- A call that pauses or fails changes nothing.
- `resolve` and `resume` return or fail as their previews do. A preview can't change the book at
  all, which the compiler checks.
- `add` puts its rule last, unless the name is taken, when it fails and changes nothing. `remove`
  takes out and returns just the rule that's named. Both keep the others in order.

**Where the proofs stop**
- They're checked with Text kinds and targets, and with floats and a record that has its own
  `equals`. Whether a pause is stale goes by `==`. So if that can't tell a pause from all others, as
  with a NaN or a unit that's compared by its id, it isn't proved when its resume is refused, or
  that it keeps the pause's trail.
- A program whose own proofs reach these calls has the claims proved again for its types, which adds
  some 10 s to a release. That fails if a type's own `equals` could panic. Such a caller can
  `claim never panics`, but Stet doesn't accept `must not panic` over a resolve or a resume.
- They rely on the claims of Stet's own `bitset` library.
- They assume that memory doesn't run out, and say nothing of how long a call takes. A book that's
  within the three limits can still take gigabytes or minutes.
- They take a pause's word for the event that was proposed, and for the choices so far. A pause
  that's forged or edited is accepted if the book could have led to it, so keep pauses where a
  player can't change them.

## What's only tested

- Other types of kind and target, and resuming a pause that holds a NaN.
- That a program which imports the package can be released, for over a dozen types of kind and
  target.
- Saving a book or a pause, opening one that an earlier version saved, and the wording of a problem.
- That a book whose floors are all 0 resolves as it did before there were floors.
- Large cases: 2,000 redirects in a ring, 60 rules that tie, 100,000 events, draws or steps, and
  10,000,000 events in a trail.
- How much work a call takes when a hundred or a thousand parts each have their own rules, when
  thousands of rules run out, and when it refuses a step that would make billions of events.
- How much memory a call takes when most parts get nothing, and when a trail gets too full.

Beside the examples, the tests run random books, events and choices against a separate, plain model.
Several pauses wait at once while the book changes, some are tampered with, some choices weren't
offered and some amounts are near the limit. A test checks that those runs reach each way that a
resume can be refused.

## What's checked at run time

An amount, a floor, a pool or a count of charges can't be negative, and a denominator is at least 1.
Charges go up to 2^56, so write `none` for no limit. Where the compiler can't see that a number of
yours is in range, it's tested, and a bad one panics.
