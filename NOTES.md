# Notes

## Rules that must always hold
1. A repaired history begins with a starting status, follows permitted transitions and respects every minimum wait.
2. A legal history comes back untouched.
3. No cheaper repair exists among the allowed edits, and a history is refused only if it has no repair at all.
4. A verified entry is never dropped or moved, even if it's a repeat, and its time never changes.
5. Nothing is made up or lost in silence: an entry that wasn't recorded is labeled as assumed, and each recorded one is accounted for exactly once.
6. An assumed entry's window holds every time at which it could have happened, and no other.
7. The summary counts each assumed entry exactly once, as unrecorded or as misrecorded, and puts the most often unrecorded status first. The order in which repairs are added makes no difference.
8. A refusal's position is the size of the longest opening that can be repaired.
9. Every call ends, and none panics unless a number that it has to report doesn't fit in an Int. Keeping a cost, a limit or a wait within its type's bounds is the caller's job.
10. Every status of an accepted lifecycle can be reached from a start.
11. A lifecycle and its costs are refused only for a mistake that they really have, and the error names it.
12. Every repair that `explain` lists keeps rules 1 to 6, and the first is the one that `repair` returns.
13. No two listed repairs are the same explanation, and none is missing unless the limit was reached and the answer says so.
14. No explanation, listed or not, falls outside a status's range, and each end of the range is met by some explanation.
15. A summary of ranges adds up the fewest and the most for each status. Neither the limits used nor the order of adding makes any difference.
16. The time that `explain` takes doesn't grow with the number of explanations that it leaves out, with the number of ways to reach one, or with a limit that isn't reached.
17. Setting a repeat cost never makes a history's repair dearer, and never gets a history refused that could be repaired without it.
18. A history with no repeat gets the same answers, whatever the repeat cost.
19. A long gap with a few thousand entries around it is explained in seconds, whether they're copies or not, and however their times are spaced. README.md gives the limits that are left.

## Other rules
- In a swap, the entry that ends up first gets the earlier of the pair's two times, and the other gets the later. It costs the same however far apart the times are, so one wild timestamp can be handed to the neighbor.
- An entry's neighbor is the one next to it in the history as it was given. An entry takes part in one swap at most, and a pair with a dropped entry between them can't be swapped.
- A repeat has the same status and time as the entry just before it, in the history as given. It's still one if that entry is verified, dropped or swapped away, or if the lifecycle lacks their status.
- A repeat that isn't verified is dropped at the lower of the repeat cost and its spurious cost, or at whichever of them isn't forbidden. The first of a run has only its spurious cost, even if a later copy is verified and has to stay.
- A history may stop at any status, so a lost last entry is never noticed.
- A cost is at least 1, so that a legal history is cheaper than any edited copy of it.
- The summary counts by status, whichever transition led to it.
- If `card` and `cash` explain a gap equally well, one of them gets all of the blame in a `Summary`. Only `explain` and a `RangeSummary` show that there was a tie.
- Among equally cheap repairs, `repair` reads from the start and keeps an entry if it can, and otherwise swaps it, and only then drops it. So of two copies of an entry, the second goes, unless it's verified.
- Among equally cheap ways to fill a gap, `repair` assumes the one with the least total wait. Which one it assumes after that is unspecified.
- If several repairs give the same explanation, which of them `explain` lists is unspecified, except for the first. It's the same every time.
- An empty history is legal, so a repair may drop every entry if that's cheapest.
- Entries may share a time if the wait between them is zero. A status may repeat only if it has a transition to itself.
- A repair has to fit within the times that a Moment can hold, so none is offered that needs an entry before the first Moment.
- Statuses are compared exactly, byte for byte.
- An entry whose status isn't in the lifecycle can only be dropped.
- No edit changes a time alone. An entry with an impossible time is dropped, and may then be assumed again, which the summary counts as misrecorded.
- A verified entry's neighbor can't swap with it, but entries may be assumed or dropped on either side of it.
- The search suits histories of up to a few thousand entries, and lifecycles of up to about a hundred statuses, or more if they're sparse, so long as lost costs don't trade off much against waits. Larger ones aren't refused, and README.md has their timings.
- Preparing a lifecycle is slow if a pair of statuses has thousands of routes that are each cheaper or quicker than the others, however small and sparse it is. Each fork where the cheaper way is the slower can double them, so 62 statuses can take 14 s, and 38 over 100 s. It isn't refused, and README.md says how to tell.
- If the cheapest repair costs 2^63 or more, the call panics, since a refusal would wrongly say that there's no repair.
