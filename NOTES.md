# Notes

## Rules that must always hold
README.md says what a rule's *draw* is, and when a rule is *open* to an event.

1. No rule applies to an event that it has already changed, or to anything derived from that event,
   and resolution always ends. That's what SPEC.md's "at most once" means.
2. A rule spends exactly one charge for each event that it applies to, and its pool loses exactly
   what it drew. Neither is ever more than it has. A rule that no longer matches spends nothing.
3. A preview shows just what resolving would do. A call that previews, pauses or is refused changes
   nothing, so it uses no charge and takes from no pool.
4. Lower tiers go first, the rules are checked again after each change, and none that could still
   apply is left out.
5. The caller is asked only when rules contend for the same event, and the package never picks
   between rules of one tier that do.
6. The trail tells the whole story, from the proposed event to the events that happen.
7. The part of an event that wasn't drawn is passed on whole, and a split or a redirect neither
   makes nor loses any of the amount, whatever its pool or its floor.
8. A rule never leaves the original event with less than its floor, or than the event had if that's
   less. A pool never pays for what the floor lets through.
9. A resumed resolution carries on from the trail and the events that its pause showed.
10. No step leaves more than 100,000 events, and no trail has more than 100,000 steps. No trail's
    steps leave more than 10,000,000 events in all, counting those that they left alone and the
    steps from before a pause. A call is refused only for a step that would pass one of these
    limits, or for another of README.md's reasons. So a pause that this version made is never stale
    on a book that hasn't changed.
11. A program that imports the package can be released, whatever its kinds and targets. That doesn't
    cover a program whose own proofs reach the package, and whose kind or target has an `equals`
    that could panic.

## Other rules that a user would notice
- A rule that's open to an event applies, and pays its charge and its draw, even if its effect
  leaves the event as it was, as `:up_to(10)` does to 5. A pattern's `at_least` avoids that.
- No rule sees an event of amount 0, so `:plus(2)` can't raise it. A program that needs "set the
  dial to 0" has to put that number in the kind.
- What a split's part or a redirect sends to the original's own kind and target doesn't count toward
  the floor.
- A rule contends for every event that it's open to, even one that its pool or its charges
  wouldn't reach.
- Equal events are never merged.
- An amount that's too large refuses the whole call, even if a later rule would have reduced it. An
  event that the rule has no charge or pool left for is left alone, so it can't overflow.
- Resuming uses each rule as it is now, if an edit to it hasn't made the pause stale. That goes too
  for a pause that was saved by an earlier version of the package. If its trail is already past one
  of today's limits it's stale, and proposing its event again runs into that limit.
- A kind or a target that isn't equal to itself, such as a NaN, is in no pattern's list. In deciding
  whether a pause is stale, all such values count as the same.
