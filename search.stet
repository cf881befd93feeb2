// Finds the cheapest repair of one history.
//
// Once an entry is in place, what came before it no longer matters. So one pass from the end works
// out what the rest costs after each entry, and one from the start follows the cheapest choices.
import ./costs { Costs }
import ./lifecycle { Entry, Point, beginning }
import ./repair { Assumed, Line, Recorded, Repair }
import ./routes { Route, Routes }

// What it costs to repair a history from one position on. A cost of none means that it can't be.
// `floor` is no more than any way of going on from here, which tells a search when to stop looking.
data Outlook { if_kept: Int?, if_swapped: Int?, floor: Int? }

type Action = keep | swap | finish

// Drop everything before `position`, and then take the action. The cost runs to the history's end.
data Choice { position: Size, action: Action, cost: Int }

fn plus(a: Int?, b: Int?) -> Int? { (try a) + (try b) }

fn is_cheaper(a: Int?, b: Int?) -> Bool { a is some(x) and (b is none or b is some(y) and x < y) }

fn cheaper(a: Int?, b: Int?) -> Int? {
  if is_cheaper(b, a) { b } else { a }
}

// The entries at `position` and after it, once they have changed places.
fn swapped_pair(history: [Entry], position: Size) -> (Point, Point) {
  a = history[position]
  b = history[position + 1]
  (Point { status: b.status, at: min(a.at, b.at) }, Point { status: a.status, at: max(a.at, b.at) })
}

// Chooses how to go on from a point, when the entries from `start` on are left.
fn best_choice(
  routes: Routes,
  costs: Costs,
  history: [Entry],
  outlooks: [Outlook],
  from: Point,
  start: Size,
) -> Choice? {
  var best: Choice? = none, dropped = 0
  for position in start..history.size {
    outlook = outlooks[position]
    if not is_cheaper(plus(dropped, outlook.floor), best?.cost) { return best }

    bridge = routes.cheapest(from, history[position].point())?.cost
    consider(edit best, position, :keep, plus(dropped, plus(bridge, outlook.if_kept)))
    if outlook.if_swapped is some(rest) {
      (first, _) = swapped_pair(history, position)
      consider(edit best, position, :swap, plus(dropped + rest, routes.cheapest(from, first)?.cost))
    }

    dropped += costs.to_drop(history[position]) else return best
  }

  consider(edit best, history.size, :finish, dropped)
  best
}

// A tie goes to the choice that was considered first.
fn consider(edit best: Choice?, position: Size, action: Action, offer: Int?) {
  if offer is some(cost) and is_cheaper(cost, best?.cost) {
    best = Choice { position, action, cost }
  }
}

// Returns the outlook for each position, and for the end.
fn look_ahead(routes: Routes, costs: Costs, history: [Entry]) -> List<Outlook> {
  var outlooks =
    List.filled(history.size + 1, Outlook { if_kept: none, if_swapped: none, floor: 0 })
  for position, entry in reverse history {
    if_kept = best_choice(routes, costs, history, outlooks, entry.point(), position + 1)?.cost
    if_swapped = cost_if_swapped(routes, costs, history, outlooks, position)
    if_dropped = plus(costs.to_drop(entry), outlooks[position + 1].floor)
    floor = cheaper(cheaper(if_kept, if_swapped), if_dropped)
    outlooks[position] = Outlook { if_kept, if_swapped, floor }
  }

  outlooks
}

fn cost_if_swapped(
  routes: Routes,
  costs: Costs,
  history: [Entry],
  outlooks: [Outlook],
  position: Size,
) -> Int? {
  swap_cost = try costs.to_swap(history[position], try history.get(position + 1))
  (first, second) = swapped_pair(history, position)
  between = try routes.cheapest(first, second)
  rest = try best_choice(routes, costs, history, outlooks, second, position + 2)
  swap_cost + between.cost + rest.cost
}

pub fn cheapest_repair(routes: Routes, costs: Costs, history: [Entry]) -> Repair? {
  outlooks = look_ahead(routes, costs, history)
  var lines = List<Line>(), last = beginning(), next = 0
  cost = (try best_choice(routes, costs, history, outlooks, last, next)).cost
  while next < history.size {
    choice = best_choice(routes, costs, history, outlooks, last, next)
      else panic("a choice is only made if the rest can be repaired")

    for position in next..choice.position {
      entry = history[position]
      lines.push(:dropped(Recorded { position, status: entry.status, at: entry.at }))
    }

    next = choice.position
    match choice.action {
      :keep => {
        entry = history[next]
        assume_between(routes, last, entry.point(), edit lines)
        lines.push(:kept(Recorded { position: next, status: entry.status, at: entry.at }))
        last = entry.point()
        next += 1
      }
      :swap => {
        (first, second) = swapped_pair(history, next)
        assume_between(routes, last, first, edit lines)
        status = history[next + 1].status
        lines.push(:swapped(Recorded { position: next + 1, status, at: first.at }))
        assume_between(routes, first, second, edit lines)
        lines.push(:swapped(Recorded {
          position: next,
          status: history[next].status,
          at: second.at,
        }))

        last = second
        next += 2
      }
      :finish => {}
    }
  }

  Repair { lines, cost }
}

// Returns how many entries from the start can be repaired, in a history that as a whole can't.
pub fn longest_repairable(routes: Routes, costs: Costs, history: [Entry]) -> Size {
  var good = 0, bad = history.size
  while bad - good > 1 {
    decreases bad - good

    // A cut through a swapped pair can spoil a repair, but not two cuts in a row.
    middle = good + (bad - good) / 2
    if cheapest_repair(routes, costs, history[..middle]) is not none {
      good = middle
    } else if middle + 1 < bad
        and cheapest_repair(routes, costs, history[..middle + 1]) is not none {
      good = middle + 1
    } else {
      bad = middle
    }
  }

  good
}

// Adds the entries that the cheapest route between two points assumes. Each has to leave room for
// the waits before it, and for those after it.
fn assume_between(routes: Routes, from: Point, to: Point, edit lines: List<Line>) {
  route = routes.cheapest(from, to) else panic("a choice is only made if a route fits")
  var rest = route.rest
  while rest is some(onward) {
    status = onward.from else panic("only a route's first step can be from the beginning")
    earliest = if from.status is none { none } else { some(from.at + (route.wait - onward.wait)) }
    lines.push(:assumed(Assumed { status, earliest, latest: to.at - onward.wait }))
    rest = onward.rest
  }
}
