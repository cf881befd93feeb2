// Defines which repairs are allowed, and what each costs. Nothing here is compiled: it's what the
// claims mean by "a repair", and it says nothing about how to find one.
import ./costs { Costs }
import ./lifecycle { Entry, Lifecycle, Point, beginning }
import ./repair { Line, Recorded }

// Where a reader has got to in a repair's lines. `next` is the first position that they don't
// account for, and it stays at a swapped pair until both of its lines have been read.
pub spec data Progress { last: Point, next: Int, is_mid_swap: Bool, cost: Int }

// The cost of these lines, or none if they aren't an allowed repair of the whole history.
pub spec fn cost_of(lifecycle: Lifecycle, costs: Costs, history: [Entry], lines: [Line]) -> Int? {
  end = try replay(lifecycle, costs, history, lines)
  if end.next == history.size { end.cost } else { none }
}

pub spec fn replay(
  lifecycle: Lifecycle,
  costs: Costs,
  history: [Entry],
  lines: [Line],
) -> Progress? {
  claim if result is some(now) {
    0 <= now.next <= history.size and (not now.is_mid_swap or now.next + 1 < history.size)
  }

  line = lines.last()
    else return Progress { last: beginning(), next: 0, is_mid_swap: false, cost: 0 }
  now = try replay(lifecycle, costs, history, lines[..lines.size - 1])
  after = try account_for(costs, history, now, line)
  if line is :dropped(_) or lifecycle.permits(now.last, after.last) { after } else { none }
}

// Reads one line, or returns none if it misreports the history or makes a forbidden edit.
pub spec fn account_for(costs: Costs, history: [Entry], now: Progress, line: Line) -> Progress? {
  match line {
    :kept(shown) => {
      entry = try history.get(now.next)
      if now.is_mid_swap or not shows(shown, now.next, entry.status, entry.at) { return none }
      Progress { ..now, last: line.point(), next: now.next + 1 }
    }
    :dropped(shown) => {
      entry = try history.get(now.next)
      if now.is_mid_swap or not shows(shown, now.next, entry.status, entry.at) { return none }
      cost = try drop_cost(costs, history, now.next)
      Progress { ..now, next: now.next + 1, cost: now.cost + cost }
    }
    :swapped(shown) => {
      a = try history.get(now.next)
      b = try history.get(now.next + 1)
      cost = try swapped_cost(costs, a, b)
      if now.is_mid_swap {
        if not shows(shown, now.next, a.status, max(a.at, b.at)) { return none }
        Progress { last: line.point(), next: now.next + 2, is_mid_swap: false, cost: now.cost }
      } else {
        if not shows(shown, now.next + 1, b.status, min(a.at, b.at)) { return none }
        Progress { last: line.point(), next: now.next, is_mid_swap: true, cost: now.cost + cost }
      }
    }
    :assumed(entry) => {
      Progress { ..now, last: line.point(), cost: now.cost + (try lost_cost(costs, entry.status)) }
    }
  }
}

spec fn shows(shown: Recorded, position: Int, status: Text, at: Moment) -> Bool {
  shown.position == position and shown.status == status and shown.at == at
}

// What each edit costs, or none if it's forbidden. These mustn't call the lookups in costs.stet, or
// a slip there would change what "cheapest" means along with the search.

pub spec fn lost_cost(costs: Costs, status: Text) -> Int? {
  if costs.lost_by_status.has(status) { try costs.lost_by_status[status] } else { try costs.lost }
}

pub spec fn spurious_cost(costs: Costs, entry: Entry) -> Int? {
  own = costs.spurious_by_status
  cost = try if own.has(entry.status) { own[entry.status] } else { costs.spurious }
  if entry.is_verified { none } else { cost }
}

pub spec fn is_repeat(history: [Entry], position: Int) -> Bool {
  history.get(position) is some(entry)
    and history.get(position - 1) is some(before)
    and entry.status == before.status
    and entry.at == before.at
}

// A drop costs the least that any reason for it does.
pub spec fn drop_cost(costs: Costs, history: [Entry], position: Int) -> Int? {
  entry = try history.get(position)
  spurious = spurious_cost(costs, entry)
  if is_repeat(history, position) and not entry.is_verified and costs.repeat is some(repeat) {
    if spurious is some(cost) and cost < repeat { cost } else { repeat }
  } else {
    spurious
  }
}

pub spec fn swapped_cost(costs: Costs, a: Entry, b: Entry) -> Int? {
  if not a.is_verified and not b.is_verified { try costs.swapped } else { none }
}
