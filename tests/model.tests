// Compares the package with a slow model on small, random lifecycles. The model tries every way of
// keeping, dropping and swapping entries, and every whole hour for each assumed one.
import histories { Checker, Cost, Costs, Entry, Lifecycle, Line, Repair, Transition }
import random
import ./samples { hour }

const statuses: List<Text> = ["a", "b", "c", "d"]

// Entries fall in hours 0 to 11. Four statuses with waits of up to 3 hours all fit after this one.
const first_hour = -12

pub fn hours(at: Moment) -> Int { (at - Moment.epoch()) / 1h }

pub data Case { lifecycle: Lifecycle, costs: Costs, history: List<Entry> }

fn random_cost(edit rng: random.Rng) -> Cost? {
  if rng.chance(0.15) { none } else { Cost(rng.below(6) + 1) }
}

fn random_lifecycle(edit rng: random.Rng) -> Lifecycle {
  var transitions = List<Transition>()
  for i, to in statuses {
    parent = if i == 0 { none } else { some(rng.below(i)) }
    for j, from in statuses {
      if parent == j or rng.chance(0.25) {
        transitions.push(Transition { from, to, min_wait: rng.below(4) * 1h })
      }
    }
  }

  Lifecycle { starts: if rng.chance(0.3) { ["a", "c"] } else { ["a"] }, transitions }
}

pub fn random_case(edit rng: random.Rng) -> Case {
  var costs = Costs {
    lost: random_cost(edit rng),
    spurious: random_cost(edit rng),
    swapped: random_cost(edit rng),
  }

  for status in statuses {
    if rng.chance(0.3) { costs.lost_by_status[status] = random_cost(edit rng) }
    if rng.chance(0.3) { costs.spurious_by_status[status] = random_cost(edit rng) }
  }

  var times = List.filled_by(rng.below(6), _ => rng.below(12)), history = List<Entry>()
  if rng.chance(0.7) { times.sort() }
  for n in times {
    status: Text = if rng.chance(0.05) { "unknown" } else { statuses[rng.below(4)] }
    history.push(Entry { status, at: hour(n), is_verified: rng.chance(0.15) })
  }

  Case { lifecycle: random_lifecycle(edit rng), costs, history }
}

// Sets a repeat cost, and records some entries again. Each copy is verified or not by itself.
pub fn with_retries(case: Case, edit rng: random.Rng) -> Case {
  var history = List<Entry>()
  for entry in case.history {
    history.push(entry)
    while rng.chance(0.35) {
      history.push(Entry { ..entry, is_verified: rng.chance(0.1) })
    }
  }

  costs = Costs { ..case.costs, repeat: Cost(1 + rng.below(3)) }
  Case { ..case, costs, history: history.first_items(6) }
}

// A status and its hour.
pub type Event = (Text, Int)

fn may_follow(lifecycle: Lifecycle, before: Event?, after: Event) -> Bool {
  last = before else return lifecycle.starts.has(after.0)
  lifecycle.transitions.any(t => {
    t.from == last.0 and t.to == after.0 and t.min_wait <= (after.1 - last.1) * 1h
  })
}

pub fn price(own: Map<Text, Cost?>, usual: Cost?, status: Str) -> Int? {
  Int(try (own.get(status) else usual))
}

// What happens to a recorded entry, in the order that ties prefer.
pub type Fate = kept | swapped | dropped

// The recorded entries that are left, after drops and swaps that cost this much.
pub data Edited { events: List<Event>, fates: List<Fate>, cost: Int }

// The lowest of the costs at which an entry may be dropped, given the one recorded before it.
fn drop_price(costs: Costs, before: Entry?, entry: Entry) -> Int? {
  if entry.is_verified { return none }
  var prices = List<Int>()
  if price(costs.spurious_by_status, costs.spurious, entry.status) is some(cost) {
    prices.push(cost)
  }

  if before?.status == entry.status and before?.at == entry.at and costs.repeat is some(cost) {
    prices.push(cost)
  }

  prices.min()
}

pub fn every_edit(costs: Costs, history: [Entry], before: Entry? = none) -> List<Edited> {
  entry = history.first() else return [Edited { events: [], fates: [], cost: 0 }]
  var all = List<Edited>()
  for rest in every_edit(costs, history[1..], entry) {
    events = [(entry.status, hours(entry.at))] + rest.events
    all.push(Edited { ..rest, events, fates: [Fate.kept] + rest.fates })
    if drop_price(costs, before, entry) is some(cost) {
      all.push(Edited { ..rest, fates: [Fate.dropped] + rest.fates, cost: rest.cost + cost })
    }
  }

  neighbor = history.get(1) else return all
  cost = costs.swapped else return all
  if entry.is_verified or neighbor.is_verified { return all }
  times = [hours(entry.at), hours(neighbor.at)].sorted()
  pair: List<Event> = [(neighbor.status, times[0]), (entry.status, times[1])]
  for rest in every_edit(costs, history[2..], neighbor) {
    fates = [Fate.swapped, Fate.swapped] + rest.fates
    all.push(Edited { events: pair + rest.events, fates, cost: rest.cost + cost })
  }

  all
}

// The least cost of entries to assume between two events. Going round in a circle never helps, so
// there are no more of them than there are statuses.
fn cost_to_join(case: Case, before: Event?, after: Event) -> Int? {
  var reached = Map<Event?, Int>.of_pairs([(before, 0)])
  for _ in statuses {
    for last, spent in copy reached {
      for status in statuses {
        cost = price(case.costs.lost_by_status, case.costs.lost, status) else continue
        for n in first_hour..=after.1 {
          if may_follow(case.lifecycle, last, (status, n)) {
            edit best = reached.get_or_insert((status, n), spent + cost)
            best = min(best, spent + cost)
          }
        }
      }
    }
  }

  reached
    .filter_map((last, spent) => {
      if may_follow(case.lifecycle, last, after) { some(spent) } else { none }
    })
    .min()
}

// The edit that should be chosen, with a cost that includes its assumed entries.
fn best_edit(case: Case) -> Edited? {
  var joins = Map<(Event?, Event), Int?>()
  possible = every_edit(case.costs, case.history).filter_map(edited => {
    var total = edited.cost, last: Event? = none
    for event in edited.events {
      total += try joins.get_or_insert_by((last, event), () => cost_to_join(case, last, event))
      last = event
    }

    some(Edited { ..edited, cost: total })
  })

  possible.sorted_by(edited => (edited.cost, edited.fates.map(fate => Int(fate)))).first()
}

fn least_cost(case: Case) -> Int? { best_edit(case)?.cost }

fn fates_in(repair: Repair) -> List<Fate> {
  repair.lines.filter_map(line => match line {
    :kept(_) => some(Fate.kept)
    :swapped(_) => some(Fate.swapped)
    :dropped(_) => some(Fate.dropped)
    :assumed(_) => none
  })
}

// Expects the lines to be one of the allowed edits plus assumed entries, at the stated cost.
pub fn expect_faithful(case: Case, repair: Repair) {
  var events = List<Event>(), positions = List<Int>(), assumed_cost = 0
  for line in repair.lines {
    match line {
      :assumed(entry) => {
        assumed_cost += price(case.costs.lost_by_status, case.costs.lost, entry.status)
          else panic("{entry.status} is never lost")
      }
      :kept(entry) | :dropped(entry) | :swapped(entry) => {
        original = case.history[entry.position]
        expect entry.status == original.status
        expect line is :swapped(_) or entry.at == original.at
        expect line is :kept(_) or not original.is_verified
        positions.push(entry.position)
        if line is not :dropped(_) { events.push((entry.status, hours(entry.at))) }
      }
    }
  }

  expect positions.sorted() == List.filled_by(case.history.size, i => i)
  edited = Edited { events, fates: fates_in(repair), cost: repair.cost - assumed_cost }
  expect every_edit(case.costs, case.history).has(edited)
}

// For each line of a legal version, the hours that it has in some legal timing of them all.
fn possible_hours(lifecycle: Lifecycle, lines: [Line]) -> List<List<Int>> {
  var possible = lines.map(line => match line {
    :kept(entry) | :dropped(entry) | :swapped(entry) => List.filled(1, hours(entry.at))
    :assumed(_) => List.filled_by(12 - first_hour, i => first_hour + i)
  })

  for i in 0..lines.size {
    event = lines[i].status()
    earlier: List<Event?> = if i == 0 {
      [none]
    } else {
      possible[i - 1].map(n => some((lines[i - 1].status(), n)))
    }

    possible[i].retain(n => earlier.any(before => may_follow(lifecycle, before, (event, n))))
  }

  for i in reverse 1..lines.size {
    later: List<Event> = possible[i].map(n => (lines[i].status(), n))
    status = lines[i - 1].status()
    possible[i - 1].retain(n => later.any(after => may_follow(lifecycle, (status, n), after)))
  }

  possible
}

pub fn expect_legal_with_exact_windows(lifecycle: Lifecycle, lines: [Line]) {
  for i, possible in possible_hours(lifecycle, lines) {
    expect not possible.is_empty()
    if lines[i] is :assumed(entry) {
      expect possible.last() == hours(entry.latest)
      expect entry.earliest
        == if lines[..i].all(line => line is :assumed(_)) { none } else { some(hour(possible[0])) }
    }
  }
}

// A gap has as much time to spare as its windows are wide. With an hour less than it needs, it has
// to cost more, or there was an equally cheap way that's quicker.
fn expect_quickest_ways(case: Case, lines: [Line]) {
  var before: Event? = none, spare: Int? = none
  for line in lines {
    match line {
      :assumed(entry) => spare = entry.earliest.map(at => hours(entry.latest) - hours(at))
      :kept(entry) | :dropped(entry) | :swapped(entry) => {
        after: Event = (entry.status, hours(entry.at))
        if spare.take() is some(n) {
          expect cost_to_join(case, before, (after.0, after.1 - n - 1))
            != cost_to_join(case, before, after)
        }

        before = after
      }
    }
  }
}

fn expect_agreement(case: Case) -> Repair? {
  checker = Checker(case.lifecycle, case.costs)
  best = best_edit(case)
  least = best?.cost
  expect checker.violations(case.history).is_empty() == (least == 0)

  repair = checker.repair(case.history) catch refusal {
    expect least is none
    for size in refusal.position..case.history.size {
      expect (least_cost(Case { ..case, history: case.history[..size] }) is not none)
        == (size == refusal.position)
    }

    expect refusal.position < case.history.size
    return none
  }

  expect least == repair.cost
  expect best?.fates == fates_in(repair)
  expect_faithful(case, repair)
  expect_quickest_ways(case, repair.legal_version())
  expect_legal_with_exact_windows(case.lifecycle, repair.legal_version())
  repair
}

test "a repair is legal, faithful and as cheap as the model's" (seed: u64) {
  var rng = random.new(seed)
  case = random_case(edit rng)
  _ = expect_agreement(case)
  _ = expect_agreement(with_retries(case, edit rng))
}

test "a fixed run of cases agrees with the model, and has every kind of outcome" {
  set_time_limit(120s)
  var rng = random.new(1), refused = 0, lines = List<Line>()
  for _ in 0..1500 {
    if expect_agreement(random_case(edit rng)) is some(repair) {
      lines.extend(repair.lines)
    } else {
      refused += 1
    }
  }

  expect refused > 100
  expect lines.count(line => line is :dropped(_)) > 100
  expect lines.count(line => line is :swapped(_)) > 100
  expect lines.count(line => line is :assumed(_)) > 100
}

test "a fixed run of retries agrees with the model, and a repeat cost never makes one worse" {
  set_time_limit(120s)
  var rng = random.new(2), cheaper = 0, rescued = 0, refused = 0
  for _ in 0..1000 {
    case = with_retries(random_case(edit rng), edit rng)
    repair = expect_agreement(case)
    checker = Checker(case.lifecycle, Costs { ..case.costs, repeat: none })
    without = checker.repair(case.history) catch _ {
      if repair is none { refused += 1 } else { rescued += 1 }
      continue
    }

    expect repair is some(found) and found.cost <= without.cost
    if repair?.cost != without.cost { cheaper += 1 }
  }

  expect cheaper > 100 and rescued > 10 and refused > 100
}
