# Notes

## Open questions about the spec
- **What happens to the times of swapped entries?** The spec doesn't say. The entry that ends up first gets the earlier of the pair's two times, and the other gets the later. That mends rows that arrived out of order, and also statuses that were stamped with each other's times. It costs the same however far apart the times are, so one wild timestamp can be handed to the neighbor.
- **Who is an entry's neighbor?** The entry next to it in the history as it was given. An entry takes part in one swap at most, and a pair with a dropped entry between them can't be swapped.
- **Must a history reach a final status?** The spec names none, so a history may stop anywhere, as an order that's still under way does. A lost last entry is therefore never noticed.
- **May an edit be free?** No, a cost is at least 1. Otherwise a legal history would be no cheaper than an edited copy of it.
- **What is a "step" in the summary?** A status, whichever transition led to it.
- **Who gets the blame in a tie?** One status gets all of it. If `card` and `cash` explain a gap equally well, the summary lists one of them every time, and nothing shows that there was a tie. It could mark such entries, or share the count.
- **How large do histories and lifecycles get?** The spec gives no sizes, so the search suits histories of up to a few thousand entries, and lifecycles of up to about a hundred statuses, or more if they're sparse. README.md has the timings beyond that. An index by status and time would speed up long, damaged histories, and probably slow down short ones.
- **What if the cheapest repair costs more than an Int holds?** The call panics. That takes over two billion edits at the highest cost, whose lines would fill over 100 GB, and a refusal would wrongly say that there's no repair.

## Rules that must always hold
1. A repaired history begins with a starting status, follows permitted transitions and respects every minimum wait.
2. A legal history comes back untouched.
3. No cheaper repair exists among the allowed edits, and a history is refused only if it has no repair at all.
4. A verified entry is never dropped or moved, and its time never changes.
5. Nothing is made up or lost in silence: an entry that wasn't recorded is labeled as assumed, and each recorded one is accounted for exactly once.
6. An assumed entry's window holds every time at which it could have happened, and no other.
7. The summary counts each assumed entry exactly once, as unrecorded or as misrecorded, and puts the most often unrecorded status first. The order in which repairs are added makes no difference.
8. A refusal's position is the size of the longest opening that can be repaired.
9. Every call ends, and none panics unless a number that it has to report doesn't fit in an Int.
10. Every status of an accepted lifecycle can be reached from a start.
11. A lifecycle and its costs are refused only for a mistake that they really have, and the error names it.

## Other rules
- Among equally cheap repairs, reading from the start, an entry is kept if it can be, and otherwise swapped, and only then dropped. So of two copies of an entry, the second goes.
- Among equally cheap ways to fill a gap, the one with the least total wait is assumed. Which one is assumed after that is unspecified.
- An empty history is legal, so a repair may drop every entry if that's cheapest.
- Entries may share a time if the wait between them is zero. A status may repeat only if it has a transition to itself.
- A repair has to fit within the times that a Moment can hold, so none is offered that needs an entry before the first Moment.
- Statuses are compared exactly, byte for byte.
- An entry whose status isn't in the lifecycle can only be dropped.
- No edit changes a time alone. An entry with an impossible time is dropped, and may then be assumed again, which the summary counts as misrecorded.
- A verified entry's neighbor can't swap with it, but entries may be assumed or dropped on either side of it.
