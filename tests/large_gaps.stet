// Explains long gaps that have thousands of entries around them. Each has to take under 10 seconds.
// test/large_gaps.sh builds this and runs it.
import histories { Checker, Cost, Costs, Entry, Explanations, Lifecycle, Limit, Transition, Wait }
import random
import ./timing { in_time, timed }
import ./samples { stages, trade_offs }

fn costs_with(spurious: Cost) -> Costs { Costs { lost: 1, spurious, swapped: 1 } }

fn entry(status: Str, after: Duration) -> Entry { Entry { status, at: Moment.epoch() + after } }

// From "s0", each status leads to the next.
fn chain(size: Size) -> Lifecycle {
  transitions = List.filled_by(size - 1, i => Transition { from: "s{i}", to: "s{i + 1}" })
  Lifecycle { starts: ["s0"], transitions }
}

// The statuses between the ends of a chain.
fn inside_chain(size: Size) -> List<Text> { List.filled_by(size - 2, i => "s{i + 1}") }

// Each status of a chain but the last may also go back to any earlier one.
fn chain_with_returns(size: Size) -> Lifecycle {
  var lifecycle = chain(size)
  for i in 1..size - 1 {
    lifecycle.transitions.extend(List.filled_by(i, j => Transition { from: "s{i}", to: "s{j}" }))
  }

  lifecycle
}

// "first" is never lost, so no repair can assume it again at an earlier time.
fn after_first(spurious: Cost) -> Costs {
  Costs { ..costs_with(spurious), lost_by_status: Map.of_pairs([("first", none)]) }
}

// The statuses that have a range, which is the same for all of them.
data Ranges { statuses: List<Text>, fewest: Int, most: Int }

// What matters of an answer that lists one repair.
data Outcome { cost: Int, kept: List<Int>, is_tied: Bool, ranges: Ranges }

fn Outcome.describes(self, answer: Explanations) -> Bool {
  [repair] = answer.repairs else return false
  kept =
    repair.lines.filter_map(line => if line is :kept(entry) { some(entry.position) } else { none })
  repair.cost == @cost
    and kept == @kept
    and answer.is_tied == @is_tied
    and answer.is_cut_short == @is_tied
    and answer.ranges.map(range => range.status) == @ranges.statuses.sorted()
    and answer.ranges.all(range => range.fewest == @ranges.fewest and range.most == @ranges.most)
}

fn expect_outcome(
  title: Str,
  expected: Outcome,
  checker: Checker,
  history: [Entry],
  limit: Limit = 1,
) {
  timed(title, true, () => expected.describes(in_time(10s, () => checker.explain(history, limit))))
}

// A job recorded the current status again and again, and missed every step of a chain.
fn polled_histories() {
  short = Checker(chain(30), costs_with(30))
  all_28 = Ranges { statuses: inside_chain(30), fewest: 1, most: 1 }
  halves = Outcome { cost: 89_968, kept: [0, 1_500], is_tied: true, ranges: all_28 }
  expect_outcome("3,000 polls of 30 statuses", halves, short, List.filled_by(3_000, p => {
    entry(if p < 1_500 { "s0" } else { "s29" }, p * 1m)
  }))

  expect_outcome("3,000 polls that are unevenly spaced", halves, short, List.filled_by(3_000, p => {
    entry(if p < 1_500 { "s0" } else { "s29" }, p * p * 1s)
  }))

  all_98 = Ranges { statuses: inside_chain(100), fewest: 1, most: 1 }
  expect_outcome(
    "1,000 polls of 100 statuses",
    Outcome { cost: 99_898, kept: [0, 500], is_tied: true, ranges: all_98 },
    Checker(chain(100), costs_with(100)),
    List.filled_by(1_000, p => entry(if p < 500 { "s0" } else { "s99" }, p * 1m)),
  )

  expect_outcome(
    "1,500 polls that alternate",
    Outcome { cost: 1_498_098, kept: [0, 1], is_tied: true, ranges: all_98 },
    Checker(chain(100), costs_with(1_000)),
    List.filled_by(1_500, p => entry(if p % 2 == 0 { "s0" } else { "s99" }, p * 1m)),
  )
}

// The entry after a gap was retried, so there are 3,000 ways to reach each explanation.
fn copies_after_a_gap() {
  steps = List.filled_by(60, i => "s{i / 2}_{i % 2}")
  expect_outcome(
    "3,000 copies after 30 slow or fast steps",
    Outcome {
      cost: 2_999_255,
      kept: [0, 1],
      is_tied: true,
      ranges: Ranges { statuses: steps, fewest: 0, most: 1 },
    },
    trade_offs(List.filled_by(30, n => n + 1), after_first(1_000)),
    [entry("first", 0s)] + List.filled(3_000, entry("last", 240h)),
  )

  checker = Checker(chain_with_returns(100), costs_with(1_000))
  all_98 = Ranges { statuses: inside_chain(100), fewest: 1, most: 1 }
  untied = Outcome { cost: 2_999_098, kept: [0, 1], is_tied: false, ranges: all_98 }
  history = [entry("s0", 0s)] + List.filled(3_000, entry("s99", 240h))
  expect_outcome("3,000 copies with one explanation", untied, checker, history)
  expect_outcome("the same at the largest limit", untied, checker, history, Int.max_value())
}

// A lifecycle, and some statuses to record in order, with a long gap somewhere between them.
data Shape { title: Text, checker: Checker, statuses: List<Text> }

fn shapes() -> List<Shape> {
  var ring = chain(100)
  ring.transitions.push(Transition { from: "s99", to: "s0" })
  dear_drops = costs_with(1_000)
  near_waits =
    Map<Text, Wait>.of_pairs(List.filled_by(49, n => ("s{n}_0", Wait(240h + (n + 1) * 1m))))
  [
    Shape {
      title: "a gap and then a step",
      checker: Checker(chain(100), dear_drops),
      statuses: ["s0", "s98", "s99"],
    },
    Shape {
      title: "a chain with returns",
      checker: Checker(chain_with_returns(100), Costs {
        ..dear_drops,
        lost_by_status: Map.of_pairs([("s0", none)]),
      }),
      statuses: ["s0", "s99"],
    },
    Shape {
      title: "laps that tie with drops",
      checker: Checker(ring, costs_with(99)),
      statuses: ["s0", "s50"],
    },
    Shape {
      title: "routes that trade cost against time",
      checker: trade_offs(List.filled_by(30, n => n + 1), after_first(1_000)),
      statuses: ["first", "last"],
    },
    Shape {
      title: "thousands of such routes",
      checker: trade_offs(List.filled_by(12, n => 1 << n), after_first(10_000)),
      statuses: ["first", "last"],
    },
    Shape {
      title: "equally cheap routes that fit one by one",
      checker: Checker(stages(49, 2, near_waits), dear_drops),
      statuses: ["first", "last"],
    },
  ]
}

type Spacing = copies | even | uneven | newest_first | shuffled

// 3,000 entries, in a run for each status. The runs begin 240 hours apart, and last under an hour.
fn drawn_runs(edit rng: random.Rng, statuses: [Text], spacing: Spacing) -> List<Entry> {
  var history = List<Entry>()
  for run, status in statuses {
    size = if run + 1 == statuses.size { 3_000 - history.size } else { 1 + rng.below(1_499) }
    for i in 0..size {
      offset = match spacing {
        :copies => 0s
        :even => i * 1s
        :uneven => i * i * 300us
        :newest_first => (size - i) * 1s
        :shuffled => rng.below(3_000_000) * 1ms
      }

      history.push(entry(status, run * 240h + offset))
    }
  }

  history
}

// The time mustn't be that of one gap for each pair of entries, whatever the routes and the times.
fn drawn_histories() {
  var rng = random.new(1)
  for shape in shapes() {
    for spacing in Spacing.all {
      history = drawn_runs(edit rng, shape.statuses, spacing)
      limit = 1 + rng.below(5)
      usual = shape.checker.repair(history)
      timed("{shape.title}, {spacing}", true, () => {
        in_time(10s, () => shape.checker.explain(history, limit)).repairs[0] == usual
      })
    }
  }
}

fn main() {
  drawn_histories()
  copies_after_a_gap()
  polled_histories()
}
