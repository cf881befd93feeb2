# histories
An order's history says that it was delivered, but never that it was shipped. This Stet package checks recorded status changes against a permitted lifecycle, and finds the cheapest explanation in entries that were lost, added by mistake or swapped with a neighbor.

Add it to a project with `stet add DIR acme/histories`, where DIR is this folder and `acme` is a scope of your choice.

```stet
import acme/histories { Checker, Costs, Entry, Lifecycle, Summary, Transition }

fn main() {
  lifecycle = Lifecycle {
    starts: ["paid"],
    transitions: [
      Transition { from: "paid", to: "shipped", min_wait: 1h },
      Transition { from: "shipped", to: "delivered", min_wait: 4h },
    ],
  }

  checker = Checker(lifecycle, Costs { lost: 2, spurious: 5, swapped: 3 })

  nine = Moment.from_seconds(1_799_053_200)  // 09:00 UTC on 4 January 2027
  repair = checker.repair([
    Entry { status: "paid", at: nine },
    Entry { status: "delivered", at: nine + 8h, is_verified: true },
  ])

  for line in repair.lines {
    Console.print(match line {
      :kept(entry) => "{entry.status} at {entry.at}"
      :swapped(entry) => "{entry.status} at {entry.at}, swapped"
      :dropped(entry) => "{entry.status} was spurious"
      :assumed(entry) => {
        from = entry.earliest.map(at => " from {at}") else ""
        "{entry.status} assumed{from} until {entry.latest}"
      }
    })
  }

  var summary = Summary()
  summary.add(repair)
  for count in summary.most_unrecorded() {
    Console.print("{count.status} unrecorded: {count.unrecorded}, misrecorded: {count.misrecorded}")
  }
}
```
```text
paid at 2027-01-04T09:00:00.000Z
shipped assumed from 2027-01-04T10:00:00.000Z until 2027-01-04T13:00:00.000Z
delivered at 2027-01-04T17:00:00.000Z
shipped unrecorded: 1, misrecorded: 0
```
demo/main.stet is a longer example, with every kind of edit and a history that can't be repaired.

## Calls
| Call | What it does |
|-|-|
| `Checker(lifecycle, costs)` | Prepares a lifecycle and its costs, once for all histories. It fails with a `LifecycleError` if they have one of the mistakes below. |
| `checker.violations(history)` | Lists each entry that can't follow the one recorded before it, and why. |
| `checker.repair(history)` | Returns the cheapest repair's `lines` and `cost`. If there's no repair, it fails with `NoRepair`, whose `position` is the entry just after the longest opening that can be repaired. |
| `repair.legal_version()` | Returns the lines that aren't dropped. |
| `summary.add(repair)`, `summary.most_unrecorded()` | Lists each status that was ever assumed, by how often it went unrecorded, highest first, and then by name. |
| `checker.explain(history, limit)` | Lists a repair for each equally cheap explanation, up to a limit of 1 or more, and says what's certain. It fails just as `repair` does. See Ties. |
| `sums.add(answer)`, `sums.ranges()` | A `RangeSummary` adds up what `explain` returns. |

A history is read in the order given, and isn't sorted. It's legal if it begins with a start, and each entry follows the last by a permitted transition, at least `min_wait` later. It may stop at any status. Positions count from 0.

## Mistakes that are refused
If there are several, the error is for the first of these that applies.

| Mistake | `LifecycleError` |
|-|-|
| There's no start. | `:no_start` |
| A transition is listed twice. | `:repeated_transition` |
| A transition's `from`, or else a key of `lost_by_status`, isn't a start, and no transition leads to it. | `:never_reached` |
| A status can't be reached from a start by the transitions, whatever their waits and costs. The error names the `from` of the first listed transition that no start reaches. | `:unreachable` |
| `spurious_by_status` forbids dropping a status that isn't in the lifecycle. If there are several, the error names one of them. | `:never_reached` |

So a retired loop is refused. Remove it, or list one of its statuses as a start.

## Numbers that are yours to check
A `Cost` is from 1 to 2^32 - 1, a `Limit` is 1 or more, and a `Wait` isn't negative. These bounds are part of the types, so a number outside them isn't refused with an error: **your program panics** where it puts the number in a `Costs`, a `Transition` or a call. Check one that you read at run time with the type's `of`, which returns none if it's out of bounds.

```stet
import acme/histories { Cost, Limit, Wait }

data Settings { lost: Cost, limit: Limit, min_wait: Wait }
data BadSetting { name: Text, value: Int }

fn check_settings(lost: Int, limit: Int, hours: Int) -> Settings {
  Settings {
    lost: Cost.of(lost) else fail BadSetting { name: "lost", value: lost },
    limit: Limit.of(limit) else fail BadSetting { name: "limit", value: limit },
    min_wait: Wait.of(hours * 1h) else fail BadSetting { name: "hours", value: hours },
  }
}

fn main() {
  for (lost, limit, hours) in [(0, 5, 1), (2, 0, 1), (2, 5, -1), (2, 5, 1)] {
    settings = check_settings(lost, limit, hours) catch bad {
      Console.print("{bad.name} can't be {bad.value}")
      continue
    }

    Console.print("lost {settings.lost}, limit {settings.limit}, wait {settings.min_wait}")
  }
}
```
```text
lost can't be 0
limit can't be 0
hours can't be -1
lost 2, limit 5, wait 3600s
```
Don't put `Cost.of(n)` straight into a `Costs`. There, none forbids the edit, so a bad number would go unnoticed.

## Edits
| Cost | Line | Meaning |
|-|-|-|
| `lost` | `:assumed` | The entry was never recorded. It falls between `earliest` and `latest`, ends included, and `earliest` is none if no recorded entry is left before it. Several in a row have to respect the waits between them too. |
| `spurious` | `:dropped` | The entry was added by mistake. |
| `swapped` | `:swapped`, twice | Two neighbors change places, for one cost. The first gets the earlier of their two times, and the second the later. An entry is swapped once at most. |
| `repeat` | `:dropped` | The entry is a copy of the one just before it. This cost is optional. See Retries. |

A cost is a whole number from 1 to 2^32 - 1, or `none` to forbid that edit. `lost_by_status` and `spurious_by_status` give a status its own cost, as in `lost_by_status: Map.of_pairs([("paid", none)])`. `spurious_by_status` may give a number to a status that isn't in the lifecycle, for known noise. So a misspelled key with a number is taken for noise, and isn't refused.

Several repairs may be equally cheap. `repair` returns one of them with no warning, and its windows and the summary are about that one. To know whether it's a guess, call `explain`.

## Choosing costs
The cheapest repair wins even if it never happened, and only an exact tie warns you. So weigh the edits against each other:
- **A swap against a loss.** Keep `swapped` above `lost`. If `open` and `pending` lead to each other, then `open`, `open`, `pending` is explained by one lost `pending` or by one swap. A cheaper swap hides the loss, and changes the final status. The price is that a real swap there is taken for a loss.
- **A swap against two repeats.** Keep `swapped` above twice `repeat`. Otherwise `open`, `open`, `pending`, `pending` may be swapped into a round trip, when both entries were only retried. Keep it below `spurious` too, or a pair that's out of order may just lose an entry.
- **A drop against a long gap.** Keep `spurious` above the total `lost` cost of the longest gap that you want counted. With `lost` at 2 and `spurious` at 5, a last entry that follows three lost steps is dropped, and the gap never reaches the summaries. At 7, all three are counted. Marking that entry as verified also keeps it.

## Retries
When a sender retries, the same entry is recorded twice in a row. If the copy is as dear to drop as a real entry, a repair often assumes a round trip instead. So give it a lower cost, as in `Costs { lost: 2, spurious: 5, swapped: 3, repeat: 1 }`. If you leave `repeat` out, a copy costs what any entry does.

An entry is a *repeat* if it has the same status and the same time as the entry just before it, in the history as given. The status needn't be in the lifecycle. In a run of copies, all but the first are repeats. **A retry that got a new time, or that arrived after another entry, isn't a repeat.**

- A repeat may be dropped at the `repeat` cost, even if `spurious` or `spurious_by_status` forbids dropping its status. If its spurious cost is lower, that applies.
- A verified entry is never dropped, even if it's a repeat. A copy of it that isn't verified may be, but it only gets the repeat cost if it comes after a copy. If it's the first of the run, it has only its spurious cost.
- Dropping a repeat is one more edit to weigh, so a repeat stays if that's cheaper. It shows as an ordinary dropped line, and the summaries count it like any other drop. `violations` ignores the cost.

## The summary
| Count | Meaning |
|-|-|
| `recorded` | Entries that were kept or swapped. |
| `misrecorded` | Entries that were recorded at the wrong time or place. In each repair, that's the smaller of how often the status is assumed and how often it's dropped, wherever those lines stand. |
| `unrecorded` | The rest of the assumed entries. |

A drop in one repair never offsets anything in another. But a stray copy and a real loss of the same status in one history look like one misrecorded entry.

## Ties
Here an order may also go by courier, and nothing in its history says which way it went.

```stet
import acme/histories { Checker, Costs, Entry, Lifecycle, RangeSummary, Transition }

fn main() {
  lifecycle = Lifecycle {
    starts: ["paid"],
    transitions: [
      Transition { from: "paid", to: "shipped", min_wait: 1h },
      Transition { from: "shipped", to: "delivered", min_wait: 4h },
      Transition { from: "paid", to: "courier", min_wait: 1h },
      Transition { from: "courier", to: "delivered", min_wait: 1h },
    ],
  }

  checker = Checker(lifecycle, Costs { lost: 2, spurious: 5, swapped: 3 })

  five = Moment.from_seconds(1_799_082_000)  // 17:00 UTC on 4 January 2027
  answer = checker.explain([Entry { status: "delivered", at: five }], 5)

  if answer.is_tied { Console.print("These are equally cheap:") }
  for repair in answer.repairs {
    Console.print(repair.legal_version().map(line => line.status()).join(", "))
  }

  if answer.is_cut_short { Console.print("and more") }

  var sums = RangeSummary()
  sums.add(answer)
  Console.print("{sums.tied} of {sums.answers} tied")
  for range in sums.ranges() {
    Console.print("{range.status} unrecorded: {range.fewest} to {range.most}")
  }
}
```
```text
These are equally cheap:
paid, courier, delivered
paid, shipped, delivered
1 of 1 tied
paid unrecorded: 1 to 1
courier unrecorded: 0 to 1
shipped unrecorded: 0 to 1
```
An *explanation* is the legal version of a cheapest repair, including one that assumes a slower route whose waits fit. Two are the same if they have the same statuses in the same order, the same ones are assumed, and the others have the same times. So it's no tie when either of two identical copies could be dropped.

| In the answer | Meaning |
|-|-|
| `repairs` | One repair for each explanation, up to the limit. The first is what `repair` returns. The order is the same every time, and a higher limit only adds to the end. |
| `is_cut_short` | Whether any explanation was left out. |
| `is_tied` | Whether there's more than one explanation, whatever the limit. |
| `ranges` | For each status, the `fewest` and the `most` times that it goes unrecorded in any one explanation, listed or not. As in the summary, a misrecorded entry doesn't count. A status whose most is 0 is left out. The order is by most and then by fewest, highest first, and then by name. |

A `RangeSummary` counts its `answers`, and how many were `tied`. Its `ranges()` have the sum of the fewest and the sum of the most for each status, with the same order and omissions.

Ranges have two limits:
- **The ranges of different statuses can't be added together,** since one gap may be in several. Above, the mosts add up to 3, but each explanation lacks two entries.
- **Only the cheapest explanations count,** so the truth may lie outside a range.

## Speed
On one core, 100,000 histories of 20 entries take about half a second, and a legal one of 20,000 takes 5 ms. A refusal takes one pass, so 200,000 entries are refused in 20 ms.

Repairing a damaged history is quadratic at worst, since an entry may be compared with all the later ones. That starts to matter at thousands of entries:

| History | 1,000 entries | 20,000 entries |
|-|-|-|
| One status in 20 is unknown | 1 ms | 0.4 s |
| One entry is repeated, or the whole history was imported twice | 15 ms | 5 s |
| The entries are newest first | 40 ms | 20 s |

`explain` takes at least twice as long as `repair`, and its time and memory grow with the number of repairs that it lists, so keep the limit small for histories that you haven't seen. It doesn't try the others one by one, or slow down for a limit that isn't reached. A long gap with a few thousand entries around it takes a second or two at most, whether they're copies or not and however their times are spaced, apart from the two limits below.

| To explain | Limit | Time |
|-|-|-|
| 10,000 random histories of six entries, on ten statuses | 5 | 0.2 s |
| One gap with 2^39 routes | 3 | 2 ms |
| 100,000 gaps with two routes each | 3 | 0.4 s |
| 16 such gaps, with all 65,536 explanations listed | The largest | 0.3 s |
| 1,000 identical copies of each of three entries | The largest | 30 ms |
| 1,000 identical copies of each of two entries, with a repeat cost | The largest | 70 ms |
| 3,000 identical copies after a gap of 98 steps | The largest | 0.15 s |
| Two statuses that were each recorded at 1,500 different times, with 28 steps lost between | 1 | 0.4 s |

Two things can still make it slow:
- **Far more entries.** It looks at each pair of entries that are next to each other in some explanation, and at each status that's been assumed or dropped so far. So it's quadratic: two statuses with 98 steps lost between them take 0.7 s at 3,000 entries in all, 8 s at 10,000 and 40 s at 20,000.
- **Many different gaps that each have many routes.** Gaps between the same two statuses that cost the same share their work, but others don't. Each takes under 1 ms on a chain of 30, but about 50 ms across 30 steps that are either cheap and slow or dear and fast. If any of 20 statuses is recorded before those steps and any of 20 after, that makes 400 gaps, and 3,000 entries take 19 s.

### Preparing a lifecycle
**Even a small, sparse lifecycle can take minutes to prepare, if its lost costs trade off against its waits.** For every pair of statuses, a Checker keeps each route that no other beats on both its lost costs and its waits. Memory grows with the number of those routes, and time with the statuses, the transitions and up to the square of that number.

To tell whether yours is at risk, look for forks where the cheaper way is the slower one. With none, a pair keeps one route. Otherwise each such fork along the way can double the number, up to the number of different totals that the lost costs can add up to, or that the waits can. In a sparse lifecycle, a few hundred routes for a pair are fine, and about 10,000 can take seconds. So with small lost costs, such as 1 to 10, about a hundred statuses take 0.1 s if they're sparse, and seconds if all lead to each other. 300 that all lead to each other take two minutes if their waits and costs are random. If you have more than a dozen such forks in a row and larger costs, time `Checker` first, since nothing refuses a lifecycle for being slow.

In the last five rows, each step is a fork: wait n hours, or pay n more to skip the wait.

| Lifecycle | Statuses | Routes for a pair | Time | Memory |
|-|-|-|-|-|
| A ring | 500 | 1 | 35 ms | 55 MB |
| All lead to each other, with no waits | 300 | 1 | 3 s | 60 MB |
| All lead to each other, with lost costs of 1 to 10, and longer waits for longer jumps | 100 | Up to 1,000 | 11 s | 70 MB |
| 30 steps, where n is 1, 2, 3 and so on | 62 | Up to 466 | 0.1 s | 20 MB |
| 30 steps, where n is 1, 4, 9 and so on | 62 | Up to 9,456 | 14 s | 260 MB |
| 12 steps, where n is 1, 2, 4 and so on | 26 | Up to 4,096 | 20 ms | 15 MB |
| 16 such steps | 34 | Up to 65,536 | 7 s | 50 MB |
| 18 such steps | 38 | Up to 262,144 | Over 100 s | Over 175 MB |

## What's proved
These hold for every lifecycle and history, unless memory runs out.

**Calls**
- Every call ends. That says nothing about how soon.
- Once your numbers are within their bounds, only two things can cause a panic: a cheapest repair that costs 2^63 or more, which takes over two billion edits, and a summary in which a count reaches 2^63.
- `Checker` refuses just the lifecycles and costs that have one of the mistakes above, and its error names the first, which is a real one.
- Every status of an accepted lifecycle can be reached from a start.
- `violations` lists each entry that can't follow the one before it, once, in order and with the true reason. It's empty exactly when a history is legal.

**Repairs**

A repair is *allowed* if it's legal and uses only the edits above that your costs don't forbid. So it never changes a time alone, and only swaps entries that are neighbors in the history as given, with not even a dropped repeat between them. The cheapest one needn't be what really happened.

- A repaired history begins with a start, follows permitted transitions and respects their waits, with each assumed entry at the end of its window.
- A legal history is never refused and comes back untouched, at no cost.
- The repair is allowed, its stated cost is that of its edits, and no allowed repair is cheaper. That takes in each status's own costs and the repeat cost, as allowed.stet defines them.
- A history is refused only if it has no allowed repair.
- The entries before a refusal's `position` can be repaired by themselves, and no longer opening can.
- A verified entry is kept with its own time, and no recorded entry crosses from one side of it to the other.
- Every line that isn't labeled as assumed shows an entry that was recorded, though a swapped one may have its neighbor's time. Every recorded entry has exactly one line.
- `legal_version` leaves out the dropped lines and no others.
- An assumed entry's window holds just the times at which it fits into that repair. Two windows can't be used independently: a time for one entry may narrow the other's. Where there's no `earliest`, fitting may put the entries before it earlier than any `Moment`.

**Retries**
- Setting a repeat cost never makes a history's repair dearer, and never gets a history refused that could be repaired without it.
- A history with no repeat has the same allowed repairs at the same costs, whatever the repeat cost. So it's repaired at the same cost, or refused either way.

**Explanations**
- Each listed repair is allowed and as cheap as any, and keeps all the rules above. The first is what `repair` returns. `explain` refuses the same histories as `repair`, at the same position.
- No two listed repairs are the same explanation. An answer is cut short just when some explanation isn't listed, and then it has as many repairs as the limit, which it never exceeds.
- A history is reported as tied just when it has more than one explanation. A legal history isn't tied.
- No explanation, listed or not, falls outside a status's range, and each end of a range is met by some explanation. A status that's left out goes unrecorded in none. So the ranges don't depend on the limit.
- The ranges are in order, with no status twice and no most of 0.

**The summaries**
- A `Summary` lists each status that was assumed exactly once, and no other, with the three counts above. The most often unrecorded comes first, and ties go by name.
- Every assumed entry is counted exactly once, as unrecorded or as misrecorded.
- The order in which repairs are added makes no difference.
- A status's `unrecorded` count for a repair is how many more entries of it the legal version has than the history, or 0 if it has no more. So a dropped repeat can hide a real loss of the same status.
- A `RangeSummary` counts its answers and the tied ones, and lists the exact sums of their ranges, in order, for just the statuses whose most isn't 0. The order in which answers are added makes no difference.

`stet add` reports 13 calls of `panic`, 58 unproved guards and 7 loops that may not terminate, because it counts them without using the claims. The proofs rule out all but the two panics above.

## What's only tested
- Which of several equally cheap repairs `repair` returns.
- That a higher limit only adds to the end of the listed repairs.
- That a history with no repeat gets the very same answers whatever the repeat cost, down to which repair is returned and the order of those listed.
- The wording of messages.
- That a refusal is quick, and so are `explain` and checking that a start reaches every status.
- That another project can add the package, and release the examples above.

tests/model.tests also compares costs, refusals, windows and ties with a brute-force search on small, random lifecycles, which checks the definitions that the proofs rely on. tests/explained.tests compares the explanations and ranges, at every limit, with a model that writes out every cheapest repair. Both do so with and without retries. Other speeds, and memory, are only measured.
