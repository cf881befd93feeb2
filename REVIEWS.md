# Reviews

## 8 January 2027, after the repeat cost
I found no wrong answer or panic, and one case that's far too slow.

### What I tried
All of it went through another project that had added the package.
- 60,000 random histories of up to nine entries, against a model written for this review. They had retries, verified entries, noise, forbidden edits, and the most extreme times, waits and costs. About 12,000 were refused and 10,000 were tied. The costs, refusals, windows, explanations, ranges, both summaries and the violations' positions all agreed.
- Each of those at a small limit and the largest, and without the repeat cost. A higher limit only added to the end, the repeat cost never made a repair dearer, and it changed no answer for a history with no repeat.
- Retries that meet a verified entry, a swap or a real loss.
- Histories of 1,000 and 3,000 entries on up to 100 statuses: reversed, imported twice, random, all at one time, and all copies. Each took under 4 s, apart from the bug below. A million legal entries, or a million gaps, took under 2 s.

### Bug: `explain` takes minutes on a polled history with one long gap
**Input.** The lifecycle is a chain from the start `s0` to `s29`, with no waits. The costs are `Costs { lost: 1, spurious: 30, swapped: 1 }`. The history has 3,000 entries a minute apart: 1,500 of `s0` and then 1,500 of `s29`, as if a job recorded the current status each minute and missed the steps between. Call `explain(history, 1)`.

**Right answer.** One repair that costs 89,968, tied and cut short, within a few seconds. NOTES.md says that the search suits a few thousand entries and about a hundred statuses, and every explanation here assumes the same 28 statuses by the only route. README.md does warn that `explain` looks at each pair of entries, but its timing for that is 1.7 s.

**What it did.** It answered after 175 s, where `repair` takes 0.13 s. It's slow whenever assuming the whole gap costs less than one drop. These all have a `lost` of 1 and no repeat cost:

| Statuses in the chain | `spurious` | Entries | Limit | `repair` | `explain` |
|-|-|-|-|-|-|
| 3 | 10 | 3,000 | 1 | 0.07 s | 1.3 s |
| 10 | 10 | 3,000 | 1 | 0.10 s | 19 s |
| 20 | 20 | 3,000 | 1 | 0.11 s | 85 s |
| 30 | 30 | 3,000 | 1 | 0.13 s | 175 s |
| 100 | 100 | 1,000 | 3 | 0.01 s | 212 s |

### For the owner to decide
Each of these follows the rules as written, but could hurt a user. They use the help desk from the repeat cost's ticket: `open` leads to `pending` and back, and to `solved` after an hour. Unless they say otherwise, lost costs 2, spurious 5, swapped 1 and a repeat 1.

1. **Two retries in a row become a round trip that never happened.** `open` 09:00 twice and then `pending` 10:00 twice is repaired by one swap, to `open` 09:00, `pending` 09:00, `open` 10:00, `pending` 10:00. It isn't tied, so nothing warns of it. These are the costs that README.md suggests for retries. With `swapped` at 3, both copies are dropped.
2. **A verified copy gets no help from the repeat cost.** This is the open question in NOTES.md. `open` 09:00 and then `solved` 11:00 twice, both verified, is refused. It also happens when only the second copy is verified: `open` 09:00, a verified `open` 09:00, `solved` 11:00 assumes `pending`, and counts it as unrecorded.
3. **A retry blocks a swap.** `solved` 11:00, `open` 09:00 costs 1. With `solved` recorded twice it costs 6 and not 2, and ties with dropping both copies, which loses `solved` altogether. If spurious is forbidden, it's refused. That's because a swap can't cross the dropped copy, and the first copy has no repeat cost.
4. **A retry hides a real loss from the summaries.** With `swapped` at 5, `open` 09:00, `pending` 10:00, `solved` 13:00 has `open` unrecorded once. If the first entry is retried, that becomes misrecorded, and there's no range.
5. **A swap hands a wild time to a good entry.** On README.md's first lifecycle, take `paid` 09:00, `delivered` 17:00, and `shipped` eleven years later. For a cost of 1 and with no tie, the order is shipped at 17:00 and delivered eleven years later.
6. **A history of unknown statuses is repaired to nothing.** `opne`, `Solved` succeeds at a cost of 10, with an empty legal version and nothing in either summary.
7. **A storm of retries is quadratic,** as README.md says. `open` and then 50,000 copies of `solved` takes 18 s to repair and 37 s to explain.

## 9 January 2027, where the last review didn't look
I found no wrong answer or panic in the package, and a second case that's far too slow. The code hasn't changed since the last review, so its bug is still open too.

### What I tried
All of it went through other projects that had added the package.
- 5,000 legal histories of 15 to 120 entries, most of them then damaged by known losses, swaps, retries and noise. They had up to 15 statuses with odd names. Every repair was legal, kept its verified entries, and cost no more than undoing the damage. About 1,900 were tied.
- Each of those at six limits, and again with its statuses renamed, its transitions shuffled, and its costs and times scaled. A higher limit only added to the end, the first repair kept the rule for ties, and the costs, ranges and complete lists of explanations matched.
- Callers built as JavaScript and as Wasm. They gave the native answers for 500 of those histories, and explained a legal one of 200,000 entries.
- A release of a caller that uses every call but `legal_version` under `must only panic explicitly`, and 64 tasks that share one `Checker`. Both worked.
- 600 histories of about 1,500 entries, on nine shapes of lifecycle with 100 statuses: two orders mixed, sampled, with dates only, flapping, copied, imported many times, and with jittered clocks. All but three took under 3 s. I stopped the worst after 25 s. It alternates between the two ends of a chain, with lost 1 and spurious 1,000, and may be the last review's bug again.

### Bug: `explain` takes minutes when the entry after one gap has many identical copies
**Input.** The start is `first`. Then come 30 steps, where step i is either `slow{i}` or `fast{i}`, and then `last`, which makes 62 statuses. Each status leads to all of those in the next step. Leaving `slow{i}` takes i hours, and nothing else has a wait. The costs are `Costs { lost: 1, spurious: 1000, swapped: 1 }`, and `lost_by_status` has 1 + i for `fast{i}` and `none` for `first`. The history is `first`, and 240 hours later `last`, retried so that there are 3,000 identical copies. Call `explain(history, 1)`.

**Right answer.** One repair that costs 2,999,255, tied and cut short, in well under a second. Keeping any of the copies gives the same explanations, and rule 16 in NOTES.md says that the time doesn't grow "with the number of ways to reach one". README.md's timing for 3,000 identical copies is 50 ms.

**What it did.** It gave that answer after 160 s. If the first copy is verified, so that there's only one way, it gives the very same answer in 0.17 s. Unlike the last review's case, this history has only two different entries.

| Copies of `last` | `explain` | With the first copy verified |
|-|-|-|
| 1 | 0.05 s | |
| 100 | 5.2 s | |
| 1,000 | 52 s | 0.06 s |
| 3,000 | 160 s | 0.17 s |

With 3,000 copies, `repair` takes 0.08 s, and `explain` with a repeat cost of 1 takes 0.19 s.

It also happens with no tie, no waits and no costs by status. Take a chain from `s0` to `s99`, where each status but the last may also go back to any earlier one. At the same three costs, `s0` and then 3,000 copies of `s99` has one explanation. That takes 18 s, or 0.14 s with the first copy verified.

### For the owner to decide
Each of these follows the rules as written, but could hurt a user. Unless they say otherwise, the costs are README.md's: lost 2, spurious 5 and swapped 1. "The order" is README.md's first lifecycle, and the help desk is the one above. None of the first five is tied, and each leaves both summaries empty.

1. **The worst gaps are missing from the summaries.** On a chain of `placed`, `paid`, `packed`, `shipped` and `delivered`, the history `placed`, `delivered` is repaired by dropping `delivered`, since three losses cost more than one drop. If `delivered` is verified, all three are counted.
2. **A swap hides a loss, and changes the final status.** On the help desk, `open` 09:00, `open` 11:00, `pending` 12:00 has lost a `pending`. It's repaired to `open` 09:00, `pending` 11:00, `open` 12:00, though its times were in order. With `swapped` at 3, the loss is found.
3. **Coarse times lose real entries.** If a source only records dates, an order that's `paid`, `shipped` and `delivered` on one day is repaired to `paid` alone.
4. **A misspelled final status is accepted.** If the order's last transition leads to `deliverd`, then `paid` 09:00, `delivered` 17:00 drops the delivery as noise, and the lost shipment isn't counted. Only `violations` says that the status is unknown.
5. **A misspelled high cost protects nothing,** as README.md says. With a spurious cost of 100 for `deliverd`, the order `paid` 09:00, `delivered` 10:00 loses its delivery for 5. Spelled rightly, the delivery stays.
6. **A refusal may point away from the bad entry.** In the order, take a verified `paid` that's a year late, `shipped` 11:00 and a verified `delivered` 17:00. It's refused at position 2, and the message blames that entry.
7. **`Checker` can be slow on a small, sparse lifecycle.** README.md warns of trade-offs, but its example has 300 statuses that all lead to each other. The 62 statuses of the bug above take 36 s and 275 MB, if i² replaces i in the waits and costs. I stopped three lifecycles of about 100 statuses after 100 s. Their lost costs ran from 1 to 1,000, and the cheaper a status was, the longer its wait.
8. **A bad setting stops the caller.** A cost of 0, a limit of 0 or a negative wait that's read at run time panics in the caller's own line, with "The value doesn't meet its type's `where` clause". It isn't a `LifecycleError`, and README.md doesn't say to check such numbers first. A repeat cost of 0 is a likely thing to try.
