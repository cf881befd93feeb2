// Runs the package on far more data than the unit tests use, and checks the costs that it finds.
import histories { Checker, Cost, Costs, Entry, Lifecycle, Summary, Transition, Wait }
import random
import ../tests/timing { in_time, timed }
import ../tests/samples { hour, trade_offs, usual_costs }

// Statuses in a ring, each at least min_wait after the last.
fn ring(size: Size, min_wait: Wait = 1h, costs: Costs = usual_costs()) -> Checker {
  transitions = List.filled_by(size, i => {
    Transition { from: "s{i}", to: "s{(i + 1) % size}", min_wait }
  })

  Checker(Lifecycle { starts: ["s0"], transitions }, costs)
}

// Laps of a ring. In every 20 entries one is lost, one is noise, and two are swapped, at a cost
// of 8.
fn damaged_laps(ring_size: Size, size: Size) -> List<Entry> {
  var history = List<Entry>()
  for i in 0..size {
    entry = Entry { status: "s{i % ring_size}", at: Moment.epoch() + i * 1h }
    match i % 20 {
      3 => {}
      9 => history.extend([entry, Entry { status: "noise", at: entry.at }])
      15 => history.insert(history.size - 1, entry)
      else => history.push(entry)
    }
  }

  history
}

// A few statuses that repeat in any order, while time stands still, runs forward or runs backward.
fn drawn_history(edit rng: random.Rng, ring_size: Size, size: Size) -> List<Entry> {
  pattern = List.filled_by(1 + rng.below(6), _ => "s{rng.below(ring_size)}")
  step = (rng.below(3) - 1) * 1h
  List.filled_by(size, i => {
    Entry { status: pattern[i % pattern.size], at: Moment.epoch() + i * step }
  })
}

// Any entry can be dropped, except the one that's planted, so the refusal has to name that one.
fn is_drawn_refusal_right(edit rng: random.Rng) -> Bool {
  costs = Costs {
    lost: Cost.of(rng.below(4)),
    spurious: Cost(1 + rng.below(3)),
    swapped: Cost.of(rng.below(4)),
  }

  ring_size = 1 + rng.below(10)
  var history = drawn_history(edit rng, ring_size, 200_000)
  position = rng.below(history.size)
  history[position] = Entry { ..history[position], status: "noise", is_verified: true }
  quick_refusal(ring(ring_size, rng.below(2) * 1h, costs), history) == position
}

// A refusal of 200,000 entries takes a fraction of a second, or minutes if its work is quadratic.
fn quick_refusal(checker: Checker, history: [Entry]) -> Int {
  in_time(10s, () => {
    _ = checker.repair(history) catch refusal { return refusal.position }
    panic("the history was repaired")
  })
}

fn main() {
  checker = ring(10)
  timed("100,000 histories of 20 entries", 100_000, () => {
    history = damaged_laps(10, 20)
    var summary = Summary()
    for _ in 0..100_000 { summary.add(checker.repair(history)) }
    summary.most_unrecorded().sum(count => count.unrecorded)
  })

  timed("one history of 20,000 entries", 8_000, () => checker.repair(damaged_laps(10, 20_000)).cost)

  // This is quadratic, since no entry can follow any other.
  timed("5,000 copies of one entry", 4_999 * 5, () => {
    checker.repair(List.filled(5_000, Entry { status: "s0", at: Moment.epoch() })).cost
  })

  timed("30 drawn refusals of 200,000 entries", 30, () => {
    var rng = random.new(1), right = 0
    for _ in 0..30 {
      if is_drawn_refusal_right(edit rng) { right += 1 }
    }

    right
  })

  timed("a refusal of the last of 200,000 entries", 200_000, () => {
    last = Entry { status: "noise", at: Moment.epoch(), is_verified: true }
    quick_refusal(checker, damaged_laps(10, 200_000) + [last])
  })

  timed("a lifecycle of 500 statuses", 400, () => ring(500).repair(damaged_laps(500, 1_000)).cost)

  // With no entry ever lost the routes are quick to find, and the check for reach has to keep up.
  timed("a chain of 100,000 statuses that's listed backward", 0, () => {
    transitions = List.filled_by(100_000, i => Transition { from: "s{i + 1}", to: "s{i}" })
    lifecycle = Lifecycle { starts: ["s100000"], transitions }
    in_time(10s, () => {
      Checker(lifecycle, Costs { lost: none, spurious: 1, swapped: 1 }).repair([]).cost
    })
  })

  // There are 59 entries to assume. The slow ways would take 465 hours, and each hour that the
  // history lacks adds 1 to its cost.
  timed("59 stages, of which 30 trade cost against time", 59 + 65, () => {
    hours = List.filled_by(59, n => if n % 2 == 0 { n / 2 + 1 } else { 0 })
    history = [Entry { status: "first", at: hour(0) }, Entry { status: "last", at: hour(400) }]
    trade_offs(hours, Costs { lost: 1, spurious: none, swapped: none }).repair(history).cost
  })

  // Nothing explains the second entry. Each one after it lacks a whole lap, at the highest cost.
  timed("a refusal whose later entries cost more than an Int holds", 1, () => {
    var history = List.filled(2_200_000, Entry { status: "s0", at: Moment.epoch() })
    history[1].status = "noise"
    dear = ring(1_000, 0s, Costs { lost: Cost(u32.max_value()), spurious: none, swapped: none })
    _ = dear.repair(history) catch refusal { return refusal.position }
    panic("the history was repaired")
  })
}
