# Notes

## Rules that must always hold
Rules 1 to 6 hold for the repair that `repair` returns, and for each that `explain` lists.

1. A repaired history begins with a starting status, follows permitted transitions and respects every minimum wait.
2. A legal history comes back untouched.
3. No cheaper repair exists among the allowed edits.
4. A verified entry is never dropped or moved, even if it's a repeat, and its time never changes.
5. Nothing is made up or lost in silence: an entry that wasn't recorded is labeled as assumed, and each recorded one is accounted for exactly once.
6. An assumed entry's window holds every time at which it could have happened, and no other.
7. A history is refused only if it has no repair at all, and the refusal's position is the size of the longest opening that can be repaired.
8. `explain` lists the repair that `repair` returns first. No two listed repairs are the same explanation, and none is missing unless the limit was reached and the answer says so.
9. No explanation, listed or not, falls outside a status's range, and each end of the range is met by some explanation.
10. A `Summary` counts each assumed entry exactly once, as unrecorded or as misrecorded, and puts the most often unrecorded status first. A `RangeSummary` adds up the fewest and the most for each status, whatever limits were used. The order of adding makes no difference to either.
11. A repeat cost never makes a repair dearer or gets a history refused, and it changes no answer for a history with no repeat.
12. A lifecycle and its costs are refused only for a mistake that they really have, and the error names it. Every status of an accepted lifecycle can be reached from a start.
13. Every call ends, and none panics unless a number that it has to report doesn't fit in an Int.
14. The time that `explain` takes doesn't grow with the number of explanations that it leaves out, with the number of ways to reach one, or with a limit that isn't reached. A long gap with a few thousand entries around it takes seconds at most, whether they're copies or not and however their times are spaced, within the limits that README.md gives.

## Other rules
- Among equally cheap repairs, `repair` reads from the start and keeps an entry if it can, and otherwise swaps it, and only then drops it. So of two copies of an entry, the second goes, unless it's verified.
- Among equally cheap ways to fill a gap, `repair` assumes the one with the least total wait. Which one it assumes after that is unspecified.
- If several repairs give the same explanation, which of them `explain` lists is unspecified, except for the first.
- An empty history is legal, so a repair may drop every entry if that's cheapest.
- Entries may share a time if the wait between them is zero. A status may follow itself only if it has a transition to itself.
- Statuses are compared byte for byte, and an entry whose status isn't in the lifecycle can only be dropped.
- A swap costs the same however far apart the two times are, so one wild timestamp can be handed to the neighbor.
- Entries may be assumed or dropped on either side of a verified entry.
- A repair has to fit within the times that a Moment can hold, so none is offered that needs an entry before the first Moment.
- The summaries count by status, whichever transition led to it.
