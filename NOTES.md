# Notes

## Open questions about the spec
- **What happens to the times of swapped entries?** The spec doesn't say. The entry that ends up first gets the earlier of the pair's two times, and the other gets the later. That mends rows that arrived out of order, and also statuses that were stamped with each other's times.
- **Who is an entry's neighbor?** The entry next to it in the history as it was given. An entry takes part in one swap at most, and a pair with a dropped entry between them can't be swapped.
- **Must a history reach a final status?** The spec names none, so a history may stop anywhere, as an order that's still under way does. A lost last entry is therefore never noticed.
- **May an edit be free?** No, a cost is at least 1. Otherwise a legal history would be no cheaper than an edited copy of it.
- **What is a "step" in the summary?** A status, whichever transition led to it.

## Rules that must always hold
1. A repaired history begins with a starting status, follows permitted transitions and respects every minimum wait.
2. A legal history comes back untouched.
3. No cheaper repair exists among the allowed edits, and a history is refused only if it has no repair at all.
4. A verified entry is never dropped or moved, and its time never changes.
5. Nothing is made up or lost in silence: an entry that wasn't recorded is labeled as assumed, and each recorded one is accounted for exactly once.
6. An assumed entry's window holds every time at which it could have happened, and no other.
7. The summary counts each assumed entry once, and puts the most often unrecorded status first.
