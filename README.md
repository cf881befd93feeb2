# histories
An order's history says that it was delivered, but never that it was shipped. This Stet package checks recorded status changes against a permitted lifecycle, and finds the cheapest explanation in entries that were lost, added by mistake or swapped with a neighbor. It also counts which steps most often go unrecorded.

## Repairing a history
Add the package to a project with `stet add DIR acme/histories`, where DIR is this folder and `acme` is a scope of your choice. Then put this in src/main.stet, and run `stet run`.

```stet
import acme/histories { Checker, Costs, Entry, Lifecycle, Summary, Transition }

fn main() {
  lifecycle = Lifecycle {
    starts: ["paid"],
    transitions: [
      Transition { from: "paid", to: "shipped", min_wait: 1h },
      Transition { from: "shipped", to: "delivered", min_wait: 4h },
    ],
  }

  checker = Checker(lifecycle, Costs { lost: 2, spurious: 5, swapped: 3 })

  nine = Moment.from_seconds(1_799_053_200)  // 09:00 UTC on 4 January 2027
  repair = checker.repair([
    Entry { status: "paid", at: nine },
    Entry { status: "delivered", at: nine + 8h, is_verified: true },
  ])

  for line in repair.lines {
    Console.print(match line {
      :kept(entry) => "{entry.status} at {entry.at}"
      :swapped(entry) => "{entry.status} at {entry.at}, swapped"
      :dropped(entry) => "{entry.status} was spurious"
      :assumed(entry) => {
        from = entry.earliest.map(at => " from {at}") else ""
        "{entry.status} assumed{from} until {entry.latest}"
      }
    })
  }

  var summary = Summary()
  summary.add(repair)
  for count in summary.most_unrecorded() {
    Console.print("{count.status} unrecorded: {count.unrecorded}, misrecorded: {count.misrecorded}")
  }
}
```
```text
paid at 2027-01-04T09:00:00.000Z
shipped assumed from 2027-01-04T10:00:00.000Z until 2027-01-04T13:00:00.000Z
delivered at 2027-01-04T17:00:00.000Z
shipped unrecorded: 1, misrecorded: 0
```
Make one `Checker` and use it for every history. demo/main.stet is a longer example.

A history is read in the order given, and positions count from 0. It's *legal* if it begins with a start, and each entry follows the last by a permitted transition, at least `min_wait` later. It may stop at any status, so a lost last entry is never noticed. `checker.violations(history)` lists each entry that can't follow the one before it, and why.

`checker.repair(history)` returns the `lines` and the `cost` of the cheapest repair, and `repair.legal_version()` leaves out the dropped lines. If there's no repair, the call fails with `NoRepair`, whose `position` is the entry just after the longest opening that can be repaired.

## Edits
An *edit* is one thing that a repair takes to have gone wrong, and you give each kind a cost.

| Cost | Line | What it means |
|-|-|-|
| `lost` | `:assumed` | The entry was never recorded. It falls between `earliest` and `latest`, ends included. There's no `earliest` if no recorded entry is left before it. |
| `spurious` | `:dropped` | The entry was added by mistake. |
| `swapped` | `:swapped`, twice | Two neighbors change places, for one cost. The first gets the earlier of their two times, and the second gets the later. |
| `repeat` | `:dropped` | The entry has the same status and time as the one just before it, as when a sender retries. This cost is optional. |

A verified entry is never dropped or swapped. An entry is swapped once at most, and only with its neighbor in the history as given, so never across a dropped entry. No edit changes a time alone: an entry with an impossible time is dropped, and may be assumed again.

A cost of `none` forbids an edit. `lost_by_status` and `spurious_by_status` give a status its own cost, as in `lost_by_status: Map.of_pairs([("paid", none)])`. `spurious_by_status` may price known noise that isn't in the lifecycle, so a misspelled key with a number isn't refused.

### Choosing costs
The cheapest repair wins even if it never happened, so weigh the edits against each other. `Costs { lost: 2, spurious: 5, swapped: 3, repeat: 1 }` is a good start.
- **Keep `swapped` above `lost`.** If `open` and `pending` lead to each other, then `open`, `open`, `pending` is explained by one lost `pending` or by one swap. A cheaper swap hides the loss, and changes the final status. The price is that a real swap there is taken for a loss.
- **Keep `swapped` below `spurious`,** or a pair that's out of order may just lose an entry.
- **Set `repeat` if senders retry, and keep it below half of `swapped`.** Otherwise a repair may turn the copies into a round trip.
- **Keep `spurious` above the total `lost` cost of the longest gap that you want counted.** With `lost` at 2 and `spurious` at 5, a last entry that follows three lost steps is dropped unless it's verified. At 7, all three steps are counted.

### Retries
In a run of copies, all but the first are repeats, whatever becomes of the others and even if the lifecycle lacks their status. The first has only its spurious cost, even if a later copy is verified. A retry that got a new time, or arrived after another entry, isn't a repeat.

A repeat is dropped at the lower of its repeat and spurious costs, or at whichever isn't forbidden. It stays if that's cheaper. The summaries count it like any other drop, and `violations` ignores its cost.

## The summary
`summary.most_unrecorded()` lists each status that was ever assumed, with the most often unrecorded first, and then by name.

| Count | What it counts |
|-|-|
| `recorded` | These entries were kept or swapped. |
| `misrecorded` | These were recorded at the wrong time or place. In each repair, that's the smaller of how often the status is assumed and how often it's dropped. |
| `unrecorded` | These are the rest of the assumed entries. |

So a stray copy and a real loss of the same status in one history look like one misrecorded entry.

## Ties
If several repairs are equally cheap, `repair` returns one with no warning, and a `Summary` gives that one all of the blame. To know whether it's a guess, call `checker.explain(history, limit)`. Here an order may also go by courier.

```stet
import acme/histories { Checker, Costs, Entry, Lifecycle, RangeSummary, Transition }

fn main() {
  lifecycle = Lifecycle {
    starts: ["paid"],
    transitions: [
      Transition { from: "paid", to: "shipped", min_wait: 1h },
      Transition { from: "shipped", to: "delivered", min_wait: 4h },
      Transition { from: "paid", to: "courier", min_wait: 1h },
      Transition { from: "courier", to: "delivered", min_wait: 1h },
    ],
  }

  checker = Checker(lifecycle, Costs { lost: 2, spurious: 5, swapped: 3 })

  five = Moment.from_seconds(1_799_082_000)  // 17:00 UTC on 4 January 2027
  answer = checker.explain([Entry { status: "delivered", at: five }], 5)

  if answer.is_tied { Console.print("These are equally cheap:") }
  for repair in answer.repairs {
    Console.print(repair.legal_version().map(line => line.status()).join(", "))
  }

  if answer.is_cut_short { Console.print("and more") }

  var sums = RangeSummary()
  sums.add(answer)
  Console.print("{sums.tied} of {sums.answers} tied")
  for range in sums.ranges() {
    Console.print("{range.status} unrecorded: {range.fewest} to {range.most}")
  }
}
```
```text
These are equally cheap:
paid, courier, delivered
paid, shipped, delivered
1 of 1 tied
paid unrecorded: 1 to 1
courier unrecorded: 0 to 1
shipped unrecorded: 0 to 1
```
An *explanation* is the legal version of a cheapest repair, even one that takes a slower route whose waits fit. Two are the same if they have the same statuses in the same order, the same ones are assumed, and the others have the same times. So it's no tie when either of two identical copies could be dropped.

| In the answer | What it means |
|-|-|
| `repairs` | There's one for each explanation, up to the limit, and the first is what `repair` returns. The order is the same every time, and a higher limit only adds to the end. |
| `is_cut_short` | Some explanation was left out. |
| `is_tied` | There's more than one explanation, whatever the limit. |
| `ranges` | Each has the `fewest` and the `most` times that a status goes unrecorded in any one explanation, listed or not. They're ordered by most and then by fewest, highest first, and then by name. A status whose most is 0 is left out. |

A `RangeSummary` adds up the ranges of many answers, and orders them in the same way. The ranges of different statuses can't be added together, since one gap may be in several. Only the cheapest explanations count, so the truth may lie outside a range.

## Mistakes in your settings
`Checker(lifecycle, costs)` fails with a `LifecycleError` for the first of these that applies.

| Mistake | Error |
|-|-|
| There's no start. | `:no_start` |
| A transition is listed twice. | `:repeated_transition` |
| A transition's `from`, or else a key of `lost_by_status`, isn't a start, and no transition leads to it. | `:never_reached` |
| No start leads to a status, whatever the waits and costs, as in a retired loop. The error names the `from` of the first such transition. | `:unreachable` |
| `spurious_by_status` forbids dropping a status that isn't in the lifecycle. | `:never_reached` |

**A bad number isn't refused: your program panics** where it puts the number in a `Costs`, a `Transition` or a call. A `Cost` is from 1 to 2^32 - 1, a `Limit` is 1 or more, and a `Wait` isn't negative. Check a number that you read at run time with its type's `of`, as below. Don't put `Cost.of(n)` straight into a `Costs`, where none would silently forbid the edit.

```stet
import acme/histories { Cost, Limit, Wait }

data Settings { lost: Cost, limit: Limit, min_wait: Wait }
data BadSetting { name: Text, value: Int }

fn check_settings(lost: Int, limit: Int, hours: Int) -> Settings {
  Settings {
    lost: Cost.of(lost) else fail BadSetting { name: "lost", value: lost },
    limit: Limit.of(limit) else fail BadSetting { name: "limit", value: limit },
    min_wait: Wait.of(hours * 1h) else fail BadSetting { name: "hours", value: hours },
  }
}

fn main() {
  for (lost, limit, hours) in [(0, 5, 1), (2, 0, 1), (2, 5, -1), (2, 5, 1)] {
    settings = check_settings(lost, limit, hours) catch bad {
      Console.print("{bad.name} can't be {bad.value}")
      continue
    }

    Console.print("lost {settings.lost}, limit {settings.limit}, wait {settings.min_wait}")
  }
}
```
```text
lost can't be 0
limit can't be 0
hours can't be -1
lost 2, limit 5, wait 3600s
```

## Speed
The package suits histories of up to a few thousand entries, and lifecycles of up to about a hundred statuses, or more if they're sparse. Larger ones aren't refused. On one core, 100,000 histories of 20 entries take about half a second to repair.

- **Repairing a long, damaged history is quadratic at worst.** If the entries are newest first, 1,000 take 40 ms and 20,000 take 20 s. Legal histories and refusals stay quick.
- **`explain` takes at least twice as long as `repair`.** Its time and memory grow with the repairs that it lists, and not with those it leaves out, so keep the limit small for histories that you haven't seen. It's quadratic too: around a gap of 98 steps, 3,000 entries take 0.7 s and 10,000 take 8 s.
- **Many different gaps that each have many routes are slow to explain,** since gaps only share their work if they have the same two statuses and the same cost. With 400 different gaps across 30 forks like those below, 3,000 entries take 19 s.
- **Even a small lifecycle can take minutes to prepare, if its lost costs trade off against its waits.** Each fork where the cheaper way is the slower one can double the routes that a `Checker` keeps. With lost costs of 1 to 10, a hundred statuses take 0.1 s if they're sparse, and about 10 s if all lead to each other. But 18 such forks in a row, whose costs and waits double each time, take over 100 s. If you have more than a dozen such forks and larger costs, time `Checker` first.

## What's proved
These hold for every lifecycle and history, unless memory runs out. A repair is *allowed* if it's legal and uses only the edits that your costs don't forbid, as allowed.stet defines them.

**Each repair that `repair` returns or `explain` lists**
- It's allowed, its stated cost is that of its edits, and no allowed repair is cheaper.
- Its legal version begins with a start, follows permitted transitions and respects their waits, with each assumed entry at the end of its window.
- A legal history comes back untouched, at no cost, and isn't tied.
- A verified entry is kept with its own time, and no recorded entry crosses from one side of it to the other.
- Every recorded entry has exactly one line, and every other line is labeled as assumed. `legal_version` leaves out just the dropped lines.
- A window holds just the times at which its entry fits into that repair. A time for one entry may narrow another's window, and where there's no `earliest`, may put the entries before it earlier than any `Moment`.

**Refusals**
- A history is refused only if it has no allowed repair. The entries before the `position` can be repaired by themselves, and no longer opening can.
- `Checker` refuses just the settings that have a mistake in the table above, and names the first. Every status of an accepted lifecycle can be reached from a start.
- `violations` lists each entry that can't follow the one before it, once, in order and with the true reason.

**Ties, summaries and retries**
- `explain` lists the repair that `repair` returns first, lists no explanation twice, and only leaves one out at the limit. `is_cut_short` and `is_tied` mean just what the table says.
- No explanation falls outside a range, each end of a range is met by some explanation, and the ranges are in order.
- Both summaries have exactly the counts and the order given above, whatever order you add in. A repair leaves a status unrecorded only as often as the history has too few entries of it for the legal version.
- A repeat cost never makes a repair dearer or gets a history refused. A history with no repeat has the same allowed repairs at the same costs, whatever the repeat cost.

**Every call**
- It ends, though that says nothing about how soon.
- Once your numbers are within their bounds, it only panics if the cheapest repair's cost or a summary's count reaches 2^63. `stet add` reports other panics, guards and loops, because it counts them without using the claims.

## What's only tested
- Tests check which of several equally cheap repairs `repair` returns, the order of those that `explain` lists, and that a higher limit only adds to the end.
- They check that a history with no repeat gets the very same answers whatever the repeat cost, and they check the wording of messages.
- They compare the answers with slow models on small, random lifecycles, which also checks the definitions that the proofs rely on.
- Scripts check that refusals, `explain` and the search for unreachable statuses are quick. Other speeds, and memory, are only measured.
- Scripts release the examples above from another project, and check that the costs shown here don't hide a loss or invent a round trip.

## Where things are
Run `stet prove --thorough` and `stet test --thorough --scripts` after a change. NOTES.md has the rules that must always hold, and the finer ones that this page leaves out.

| Job | Files |
|-|-|
| What callers import | histories.stet |
| Checking and preparing a lifecycle | lifecycle.stet, costs.stet, mistakes.stet, reach.stet, routes.stet |
| Repairing | search.stet, openings.stet, draft.stet, repair.stet, summary.stet |
| Listing explanations | ties.stet, plans.stet, scripts.stet, gaps.stet, explanations.stet |
| Counting ranges | ranges.stet, tally.stet, gap_counter.stet, needs.stet |
| What the claims mean | proved.stet, allowed.stet, windows.stet, stories.stet |
| Why they're true | proofs/ |

A module's own tests are beside it, in a .tests file. test/ has only the scripts that `--scripts` runs. All other test code is in tests/: the slow models, the tests that span modules, the shared samples and helpers, and the program that test/large_gaps.sh builds.
