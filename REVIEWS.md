# Reviews

## 8 January 2027, after the repeat cost
I found no wrong answer or panic, and one case that's far too slow.

### What I tried
All of it went through another project that had added the package.
- 60,000 random histories of up to nine entries, against a model written for this review. They had retries, verified entries, noise, forbidden edits, and the most extreme times, waits and costs. About 12,000 were refused and 10,000 were tied. The costs, refusals, windows, explanations, ranges, both summaries and the violations' positions all agreed.
- Each of those at a small limit and the largest, and without the repeat cost. A higher limit only added to the end, the repeat cost never made a repair dearer, and it changed no answer for a history with no repeat.
- Retries that meet a verified entry, a swap or a real loss.
- Histories of 1,000 and 3,000 entries on up to 100 statuses: reversed, imported twice, random, all at one time, and all copies. Each took under 4 s, apart from the bug below. A million legal entries, or a million gaps, took under 2 s.

### Bug: `explain` takes minutes on a polled history with one long gap
**Input.** The lifecycle is a chain from the start `s0` to `s29`, with no waits. The costs are `Costs { lost: 1, spurious: 30, swapped: 1 }`. The history has 3,000 entries a minute apart: 1,500 of `s0` and then 1,500 of `s29`, as if a job recorded the current status each minute and missed the steps between. Call `explain(history, 1)`.

**Right answer.** One repair that costs 89,968, tied and cut short, within a few seconds. NOTES.md says that the search suits a few thousand entries and about a hundred statuses, and every explanation here assumes the same 28 statuses by the only route. README.md does warn that `explain` looks at each pair of entries, but its timing for that is 1.7 s.

**What it did.** It answered after 175 s, where `repair` takes 0.13 s. It's slow whenever assuming the whole gap costs less than one drop. These all have a `lost` of 1 and no repeat cost:

| Statuses in the chain | `spurious` | Entries | Limit | `repair` | `explain` |
|-|-|-|-|-|-|
| 3 | 10 | 3,000 | 1 | 0.07 s | 1.3 s |
| 10 | 10 | 3,000 | 1 | 0.10 s | 19 s |
| 20 | 20 | 3,000 | 1 | 0.11 s | 85 s |
| 30 | 30 | 3,000 | 1 | 0.13 s | 175 s |
| 100 | 100 | 1,000 | 3 | 0.01 s | 212 s |

### For the owner to decide
Each of these follows the rules as written, but could hurt a user. They use the help desk from the repeat cost's ticket: `open` leads to `pending` and back, and to `solved` after an hour. Unless they say otherwise, lost costs 2, spurious 5, swapped 1 and a repeat 1.

1. **Two retries in a row become a round trip that never happened.** `open` 09:00 twice and then `pending` 10:00 twice is repaired by one swap, to `open` 09:00, `pending` 09:00, `open` 10:00, `pending` 10:00. It isn't tied, so nothing warns of it. These are the costs that README.md suggests for retries. With `swapped` at 3, both copies are dropped.
2. **A verified copy gets no help from the repeat cost.** This is the open question in NOTES.md. `open` 09:00 and then `solved` 11:00 twice, both verified, is refused. It also happens when only the second copy is verified: `open` 09:00, a verified `open` 09:00, `solved` 11:00 assumes `pending`, and counts it as unrecorded.
3. **A retry blocks a swap.** `solved` 11:00, `open` 09:00 costs 1. With `solved` recorded twice it costs 6 and not 2, and ties with dropping both copies, which loses `solved` altogether. If spurious is forbidden, it's refused. That's because a swap can't cross the dropped copy, and the first copy has no repeat cost.
4. **A retry hides a real loss from the summaries.** With `swapped` at 5, `open` 09:00, `pending` 10:00, `solved` 13:00 has `open` unrecorded once. If the first entry is retried, that becomes misrecorded, and there's no range.
5. **A swap hands a wild time to a good entry.** On README.md's first lifecycle, take `paid` 09:00, `delivered` 17:00, and `shipped` eleven years later. For a cost of 1 and with no tie, the order is shipped at 17:00 and delivered eleven years later.
6. **A history of unknown statuses is repaired to nothing.** `opne`, `Solved` succeeds at a cost of 10, with an empty legal version and nothing in either summary.
7. **A storm of retries is quadratic,** as README.md says. `open` and then 50,000 copies of `solved` takes 18 s to repair and 37 s to explain.
