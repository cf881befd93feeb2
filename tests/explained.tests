// Compares `explain` with a slow model, which writes out every allowed repair of a small history.
import ./model {
  Case, Event, every_edit, expect_faithful, expect_legal_with_exact_windows, hours, price,
  random_case, with_retries,
}
import ./samples { hour }
import histories {
  Checker, Cost, Costs, Entry, Explanations, Lifecycle, Repair, StatusRange, Transition,
}
import random

// Low costs and few different times, so that most histories are tied. Half of the lifecycles have
// two or three statuses, for many copies and swaps, and half have seven in layers, for long gaps.
fn tied_case(edit rng: random.Rng) -> Case {
  is_layered = rng.chance(0.5)
  statuses = List.filled_by(if is_layered { 7 } else { 2 + rng.below(2) }, i => "s{i}")
  var lifecycle = Lifecycle { starts: ["s0"], transitions: [] }
  if rng.chance(0.3) { lifecycle.starts.push(statuses[rng.below(2)]) }
  for j, to in statuses {
    for i, from in statuses {
      is_next = if is_layered { (i + 1) / 2 + 1 == (j + 1) / 2 } else { i + 1 == j }
      if is_next or rng.chance(if is_layered { 0.1 } else { 0.4 }) {
        lifecycle.transitions.push(Transition { from, to, min_wait: rng.below(3) * 1h })
      }
    }
  }

  spurious = Cost(if is_layered { 2 + rng.below(4) } else { 1 + rng.below(2) })
  var costs = Costs { lost: 1, spurious, swapped: Cost(1 + rng.below(2)) }
  for status in statuses {
    if rng.chance(0.2) { costs.lost_by_status[status] = Cost.of(rng.below(3)) }
  }

  var times = List.filled_by(rng.below(if is_layered { 4 } else { 7 }), _ => rng.below(4))
  if rng.chance(0.7) { times.sort() }
  history = times.map(n => Entry {
    status: statuses[rng.below(statuses.size)],
    at: hour(if is_layered { 3 * n } else { n }),
    is_verified: rng.chance(0.1),
  })

  Case { lifecycle, costs, history }
}

// An entry of a legal version: its status, and its hour unless it's assumed.
type Item = (Text, Int?)

data Version { items: List<Item>, cost: Int }

// Every way to go from one event to another, which ends with that one. An assumed entry is put as
// early as it can be. Going round in a circle costs more, so no status in `used` is assumed again.
fn every_join(case: Case, before: Event?, after: Event, used: [Text]) -> List<Version> {
  onward: List<Event> = match before {
    none => case.lifecycle.starts.map(status => (status, -999))
    some((from, n)) =>
      case.lifecycle.transitions.filter(t => t.from == from).map(t => (t.to, n + t.min_wait / 1h))
  }

  var joins = List<Version>()
  for (status, n) in onward {
    if n > after.1 or used.has(status) { continue }
    if status == after.0 { joins.push(Version { items: [(status, after.1)], cost: 0 }) }
    cost = price(case.costs.lost_by_status, case.costs.lost, status) else continue
    assumed: List<Item> = [(status, none)]
    for rest in every_join(case, (status, n), after, used + [status]) {
      joins.push(Version { items: assumed + rest.items, cost: cost + rest.cost })
    }
  }

  joins
}

fn cheapest(versions: [Version]) -> List<Version> {
  least = versions.map(version => version.cost).min()
  versions.filter(version => least == version.cost)
}

// The legal version of each cheapest repair, so one explanation may be here several times.
fn cheapest_versions(case: Case) -> List<Version> {
  var known = Map<(Event?, Event), List<Version>>(), all = List<Version>()
  for edited in every_edit(case.costs, case.history) {
    var versions: List<Version> = [Version { items: [], cost: edited.cost }], last: Event? = none
    for event in edited.events {
      joins =
        known.get_or_insert_by((last, event), () => cheapest(every_join(case, last, event, [])))
      versions = versions.flat_map(so_far => joins.map(join => {
        Version { items: so_far.items + join.items, cost: so_far.cost + join.cost }
      }))

      last = event
    }

    all.extend(versions)
  }

  cheapest(all)
}

fn version_of(repair: Repair) -> Version {
  items: List<Item> = repair.legal_version().map(line => match line {
    :kept(entry) | :dropped(entry) | :swapped(entry) => (entry.status, some(hours(entry.at)))
    :assumed(entry) => (entry.status, none)
  })

  Version { items, cost: repair.cost }
}

// A status goes unrecorded as often as the history has too few entries of it for a legal version.
fn ranges_of(history: [Entry], versions: [Version]) -> List<StatusRange> {
  statuses = Set.of(versions.flat_map(version => version.items.map(item => item.0)))
  ranges = statuses.map(status => {
    recorded = history.count(entry => entry.status == status)
    counts = versions
      .map(version => max(0, version.items.count(item => item.0 == status) - recorded))
      .sorted()
    StatusRange { status, fewest: counts[0], most: counts[counts.size - 1] }
  })

  ranges
    .filter(range => range.most > 0)
    .sorted_by(range => (-range.most, -range.fewest, range.status[..]))
}

// Returns the full answer, and the number of cheapest repairs behind it.
fn expect_agreement(case: Case) -> (Explanations, Int)? {
  checker = Checker(case.lifecycle, case.costs)
  versions = cheapest_versions(case)
  usual = checker.repair(case.history) catch refusal {
    expect versions.is_empty()
    expect checker.explain(case.history, 1) fails again and again == refusal
    return none
  }

  all = checker.explain(case.history, Int.max_value())
  count = Set.of(versions).size
  expect Set.of(all.repairs.map(version_of)) == Set.of(versions)
  expect all.repairs.size == count and not all.is_cut_short
  expect all.is_tied == (count > 1)
  expect all.ranges == ranges_of(case.history, versions)
  expect all.repairs[0] == usual
  for repair in all.repairs {
    expect_faithful(case, repair)
    expect_legal_with_exact_windows(case.lifecycle, repair.legal_version())
  }

  for limit in 1..=count + 1 {
    expect checker.explain(case.history, limit) == Explanations {
      ..all,
      repairs: all.repairs.first_items(limit),
      is_cut_short: limit < count,
    }
  }

  (all, versions.size)
}

test "the explanations and ranges are the model's, at every limit" (seed: u64) {
  var rng = random.new(seed)
  _ = expect_agreement(random_case(edit rng))
  _ = expect_agreement(tied_case(edit rng))
  _ = expect_agreement(with_retries(random_case(edit rng), edit rng))
  _ = expect_agreement(with_retries(tied_case(edit rng), edit rng))
}

test "a fixed run of cases agrees with the model, and has every kind of tie" {
  set_time_limit(120s)
  var rng = random.new(1), outcomes = List<(Explanations, Int)>()
  for _ in 0..15_000 {
    if expect_agreement(tied_case(edit rng)) is some(outcome) { outcomes.push(outcome) }
  }

  tied = outcomes.map(((answer, _)) => answer).filter(answer => answer.is_tied)
  expect outcomes.count(((answer, ways)) => ways > answer.repairs.size) > 100
  expect tied.count(answer => answer.ranges.any(range => 0 < range.fewest < range.most)) > 100
  expect tied.count(answer => answer.repairs.size > 5) > 100
  expect tied.count(answer => answer.repairs[1].lines.any(line => line is :swapped(_))) > 100
}

test "a fixed run of retries agrees with the model, and a repeat cost makes and breaks ties" {
  set_time_limit(120s)
  var rng = random.new(2), made = 0, broken = 0
  for _ in 0..25_000 {
    case = with_retries(tied_case(edit rng), edit rng)
    (answer, _) = expect_agreement(case) else continue
    without = answer_with(case, none) else continue
    if answer.is_tied and not without.is_tied { made += 1 }
    if without.is_tied and not answer.is_tied { broken += 1 }
  }

  expect made > 100 and broken > 100
}

fn answer_with(case: Case, repeat: Cost?) -> Explanations? {
  checker = Checker(case.lifecycle, Costs { ..case.costs, repeat })
  checker.explain(case.history, Int.max_value()) catch _ { none }
}

test "a history with no repeat gets the same answers, whatever the repeat cost" (
  seed: u64,
  repeat: Cost,
) {
  var rng = random.new(seed)
  for drawn in [random_case(edit rng), tied_case(edit rng)] {
    var entries = copy drawn.history
    entries.dedup_by(entry => (entry.status, entry.at))
    usual = Checker(drawn.lifecycle, drawn.costs)
    checker = Checker(drawn.lifecycle, Costs { ..drawn.costs, repeat })
    expect checker.violations(entries) == usual.violations(entries)

    answer = usual.explain(entries, Int.max_value()) catch refusal {
      expect checker.repair(entries) fails again and again == refusal
      expect checker.explain(entries, 1) fails again and again == refusal
      continue
    }

    expect checker.repair(entries) == usual.repair(entries)
    expect checker.explain(entries, Int.max_value()) == answer
  }
}
