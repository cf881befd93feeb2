// Explains histories that have astronomically many explanations, or ways to reach one. Each has a
// limit on its time that's far above what it needs, and far below what trying them all would take.
import histories { Checker, Costs, Entry, Explanations, Lifecycle, RangeSummary, Transition, Wait }
import random
import ../tests/timing { in_time, timed }
import ../tests/samples { stages, usual_costs }

fn entry(status: Str, minutes: Int) -> Entry { Entry { status, at: Moment.epoch() + minutes * 1m } }

// Lets "last" lead back to "first", so that a history can go through the stages many times.
fn looped(lifecycle: Lifecycle, costs: Costs = usual_costs()) -> Checker {
  transitions = [Transition { from: "last", to: "first" }] + lifecycle.transitions
  Checker(Lifecycle { ..lifecycle, transitions }, costs)
}

// Every entry between "first" and "last" is lost.
fn bare_laps(count: Size) -> List<Entry> {
  List.filled_by(2 * count, i => entry(if i % 2 == 0 { "first" } else { "last" }, i))
}

// Expects a description of the answer, with the number of ranges and the first of them.
fn expect_answer<E: Copy>(title: Str, expected: Text, work: fn() -> Explanations fails E) {
  timed(title, expected, () => {
    answer = in_time(60s, () => work())
    more = if answer.is_cut_short { "+" } else { "" }
    listed = "{answer.repairs.size}{more} at {answer.repairs[0].cost}"
    range = answer.ranges.first() else return listed
    "{listed}, {answer.ranges.size} from {range.status} {range.fewest}..{range.most}"
  })
}

// Histories of six entries on ten statuses, drawn at random so that nearly all need repair.
fn many_short_histories() {
  checker = looped(stages(4, 2))
  statuses = ["first", "last"] + List.filled_by(8, i => "s{i / 2}_{i % 2}")
  timed("10,000 histories of six entries, at least half tied", true, () => in_time(5s, () => {
    var rng = random.new(1), sums = RangeSummary()
    for _ in 0..10_000 {
      sums.add(checker.explain(List.filled_by(6, i => entry(statuses[rng.below(10)], i)), 5))
    }

    sums.tied >= 5_000
  }))
}

fn main() {
  many_short_histories()

  fork = looped(stages(1, 2))
  expect_answer("100,000 gaps with two routes each", "3+ at 200000, 2 from s0_0 0..100000", () => {
    fork.explain(bare_laps(100_000), 3)
  })

  expect_answer("all 65,536 explanations of 16 gaps", "65536 at 32, 2 from s0_0 0..16", () => {
    fork.explain(bare_laps(16), Int.max_value())
  })

  dear_drops = Costs { ..usual_costs(), spurious: 1_000 }

  // The slow way through the last stage is just too slow for the gap.
  expect_answer(
    "40 stages whose routes all have different waits",
    "3+ at 80, 79 from s39_0 1..1",
    () => {
      history = [
        entry("first", 0),
        Entry { status: "last", at: Moment.epoch() + ((1 << 40) - 1) * 1us },
      ]
      waits = Map<Text, Wait>.of_pairs(List.filled_by(40, n => ("s{n}_1", Wait((2 << n) * 1us))))
      looped(stages(40, 2, waits), dear_drops).explain(history, 3)
    },
  )

  expect_answer(
    "100 gaps of 10 stages with 10 statuses each",
    "3+ at 2000, 100 from s0_0 0..100",
    () => {
      looped(stages(10, 10), dear_drops).explain(bare_laps(100), 3)
    },
  )

  expect_answer("10 gaps of 500 certain statuses", "1 at 10000, 500 from s0_0 10..10", () => {
    looped(stages(500, 1), Costs { ..usual_costs(), spurious: none })
      .explain(bare_laps(10), Int.max_value())
  })

  // All but one "first" is dropped. Repairs that cost a little more have 2^100 sets of routes.
  expect_answer("a limit that only dearer repairs would reach", "1 at 199", () => {
    history = bare_laps(100).map(lap => Entry { ..lap, at: Moment.epoch() })
    looped(stages(1, 2), Costs { lost: 3, spurious: 1, swapped: 1 })
      .explain(history, Int.max_value())
  })

  no_losses = looped(stages(1, 2), Costs { ..usual_costs(), lost: none, swapped: none })
  expect_answer("100 pairs of copies", "1 at 500", () => {
    lap = ["first", "s0_0", "s0_0", "last"]
    no_losses.explain(List.filled_by(400, i => entry(lap[i % 4], i / 4)), Int.max_value())
  })

  expect_answer("1,000 copies of each of three entries", "1 at 14985", () => {
    lap = ["first", "s0_0", "last"]
    no_losses.explain(List.filled_by(3_000, i => entry(lap[i / 1_000], i / 1_000)), Int.max_value())
  })

  // Any of the first 1,000 may be kept with any of the rest, so there are a million gaps to tally.
  expect_answer("1,000 times for each of two entries", "3+ at 9992, 2 from s0_0 0..1", () => {
    costs = Costs {
      ..usual_costs(),
      swapped: none,
      lost_by_status: Map.of_pairs([("first", none), ("last", none)]),
    }

    history = List.filled_by(2_000, i => entry(if i < 1_000 { "first" } else { "last" }, i))
    looped(stages(1, 2), costs).explain(history, 3)
  })

  expect_answer("5,000 different kinds of noise", "1 at 25000", () => {
    lap = ["first", "s0_0", "last"]
    fork.explain(
      List.filled_by(10_000, i => entry(if i % 2 == 0 { lap[i / 2 % 3] } else { "noise{i}" }, i)),
      3,
    )
  })
}
