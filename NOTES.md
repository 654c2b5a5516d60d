# Notes

## Open questions about the spec
- **After a split, may a rule apply to each part separately?** SPEC.md says that each rule applies
  "at most once", to an event "or to anything derived from it". We take that at its word: once in
  the whole resolution. That one application changes every part that the rule matches just then,
  for one charge, so a shield's last charge can stop a blast on three targets. A part that only
  comes to match later is left alone. So a squire whose unlimited immunity has stopped his share of
  a blow is still hurt if the knight's share is then redirected to him. The looser reading, once
  along each branch, would let a rule appear twice in a trail and spend several charges on one
  proposed event.
- **Is an amount of 0 an event?** We say no, so that no shield is spent on a blow that armor has
  already stopped. A program that needs "set the dial to 0" has to put that number in the kind.
- **May a pause be finished twice?** We say yes, since the book doesn't remember pauses. So a
  player's repeated answer returns the events twice and spends twice, unless the caller drops the
  pause. To refuse that, the book would have to list the pauses that are open.
- **Should rules pause if they're about different parts?** We pause at every tie. So a blast on 400
  units that each have armor in the same tier asks 399 questions, though none changes the events.
  The package could instead go on by itself where the order can't matter.

## Rules that must always hold
1. No rule applies twice to an event or to anything derived from it, so resolution always ends.
2. A rule spends one charge when it applies, and at no other time. One that no longer matches
   spends nothing, and one with no charges left doesn't apply.
3. Previewing never uses up a charge, and shows just what resolving would do. Nor does a resolution
   that's paused or refused use one up.
4. Lower tiers go first, the rules are checked again after each change, and none that could still
   apply is left out.
5. Among equals, the caller chooses. The package never picks for them, and never asks when there's
   only one rule to pick.
6. The trail tells the whole story, from the proposed event to the events that happen.
7. A split neither makes nor loses any of the amount.
8. A resumed resolution carries on from the trail and the events that its pause showed.
9. A call is refused only for one of README.md's reasons. So a pause is never stale on a book that
   hasn't changed.

## Other rules that a user would notice
- A rule that matches applies and spends its charge, even if its effect leaves the event as it was,
  as `:up_to(10)` does to 5. A pattern's `at_least` avoids that.
- A pause's options are in the order that the rules were added in.
- Derived events take their original's place in the list, and equal events are never merged.
- An amount that's too large refuses the whole call, even if a later rule would have reduced it.
- A pause is stale only if its trail, events or options would now differ. If a rule that hasn't yet
  applied was edited in some other way, resuming uses it as it is now.
- A kind or a target that isn't equal to itself, such as a NaN, is in no pattern's list. In deciding
  whether a pause is stale, all such values count as the same.
