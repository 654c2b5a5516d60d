# Notes

## Open questions about the spec
- Does rule 15 cover a program whose own proofs reach the package, and whose kind or target has an
  `equals` that could panic? The package's claims can't be proved for such a type, so that program
  has to mend its `equals`, or keep its claims off these calls. It releases if it has none.

## Rules that must always hold
A rule is *open* to an event if it matches it, has a charge left if it needs one, would draw more
than 0 from it if it has a pool, and has applied neither to that event nor to any that it was
derived from. That's what SPEC.md's "at most once" means. The *draw* is the least of the event's
amount less the rule's floor, what the pool's share makes of the whole amount, and what the pool has
left.

1. No rule applies to an event that it has already changed, or to anything derived from that event,
   and resolution always ends.
2. A rule spends exactly one charge for each event that it applies to, and never more than it has.
   One that no longer matches spends nothing.
3. Previewing never uses up a charge or takes from a pool, and shows just what resolving would do.
   Nor does a resolution that's paused or refused use or take anything.
4. Lower tiers go first, the rules are checked again after each change, and none that could still
   apply is left out.
5. The caller is asked only when rules contend for the same event, and the package never picks
   between rules of one tier that do.
6. The trail tells the whole story, from the proposed event to the events that happen.
7. A split or a redirect neither makes nor loses any of the amount, whatever its floor.
8. A resumed resolution carries on from the trail and the events that its pause showed.
9. A call is refused only for one of README.md's reasons, which include a step that would leave more
   than 100,000 events, make the trail longer than 100,000 steps, or break rule 14. So a pause that
   this version made is never stale on a book that hasn't changed.
10. A pool loses exactly what its rule drew, and never more than it had.
11. The part of an event that wasn't drawn is passed on whole, so a split or a redirect with a pool
    neither makes nor loses any amount.
12. A rule never leaves the original event with less than its floor, or than the event had if that's
    less. A pool never pays for what the floor lets through.
13. A floor of 0 changes nothing about how a rule resolves, and costs next to no time.
14. No trail's steps leave more than 10,000,000 events in all, counting those that they left alone
    and the steps from before a pause. A refused call changes nothing.
15. A program that imports the package can be released, whatever its kinds and targets.

## Other rules that a user would notice
- A rule that's open to an event applies, and pays its charge and its draw, even if its effect
  leaves the event as it was, as `:up_to(10)` does to 5. A pattern's `at_least` avoids that.
- An amount of 0 is no event, so `:plus(2)` can't raise it. A program that needs "set the dial to 0"
  has to put that number in the kind.
- What a split's part or a redirect sends to the original's own kind and target doesn't count toward
  the floor.
- A pause's options are in the order that the rules were added in.
- A rule contends for every event that it's open to, even one that its pool or its charges
  wouldn't reach.
- Derived events take their original's place in the list, and equal events are never merged.
- An amount that's too large refuses the whole call, even if a later rule would have reduced it. An
  event that the rule has no charge or pool left for is left alone, so it can't overflow.
- A pause is stale only if its trail (with its draws), events or options would now differ. If a
  rule, its pool or its floor was edited in some other way, resuming uses it as it is now. That goes
  too for a pause that was saved by an earlier version of the package. If its trail is already past
  one of today's limits it's stale, and proposing its event again runs into that limit.
- A kind or a target that isn't equal to itself, such as a NaN, is in no pattern's list. In deciding
  whether a pause is stale, all such values count as the same.
