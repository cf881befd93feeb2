// What the search works out, written as a plain recursion over the three things that can happen to
// the next entry. As in the code, a cost of none means that it can't be done.
part of search

// The least that it costs to go on from a point, when the entries from `position` on are left.
internal spec fn least(routes: Routes, history: [Entry], from: Point, position: Int) -> Int? {
  claim is_bounded(result, history.size - position)
  decreases history.size - position

  entry = history.get(position) else return 0
  if_dropped =
    both(drop_cost(routes.costs, history, position), least(routes, history, from, position + 1))
  if_kept =
    both(routes.bridge(from, entry.point()), least(routes, history, entry.point(), position + 1))
  neighbor = history.get(position + 1) else return either(if_dropped, if_kept)
  (first, second) = swapped_pair(entry, neighbor)
  pair = both(routes.costs.to_swap(entry, neighbor), routes.bridge(first, second))
  if_swapped =
    both(routes.bridge(from, first), both(pair, least(routes, history, second, position + 2)))
  either(either(if_dropped, if_kept), if_swapped)
}

// Why a Total never overflows: each entry adds at most one edit, and the route that leads to it.
internal spec fn is_bounded(cost: Int?, entries: Int) -> Bool {
  0 <= (cost else 0) <= max(entries, 0) * (1 << 65)
}

internal spec fn both(a: Int?, b: Int?) -> Int? { (try a) + (try b) }

spec fn either(a: Int?, b: Int?) -> Int? {
  if is_at_most(a, b) { a } else { b }
}

internal spec fn is_at_most(a: Int?, b: Int?) -> Bool {
  b is none or (a is some(x) and b is some(y) and x <= y)
}

// How many entries an action puts in place.
internal spec fn Action.size(self) -> Int {
  if self is :swap { 2 } else { 1 }
}

spec fn after_keeping(routes: Routes, history: [Entry], position: Int) -> Int? {
  least(routes, history, (try history.get(position)).point(), position + 1)
}

spec fn after_swapping(routes: Routes, history: [Entry], position: Int) -> Int? {
  a = try history.get(position)
  b = try history.get(position + 1)
  (first, second) = swapped_pair(a, b)
  both(
    both(routes.costs.to_swap(a, b), routes.bridge(first, second)),
    least(routes, history, second, position + 2),
  )
}

// The least that it costs to take an action right away, and then go on.
internal spec fn least_with(
  routes: Routes,
  history: [Entry],
  from: Point,
  position: Int,
  action: Action?,
) -> Int? {
  taken = action else return if position == history.size { 0 } else { none }
  match taken {
    :keep => both(
      routes.bridge(from, (try history.get(position)).point()),
      after_keeping(routes, history, position),
    )
    :swap => {
      (first, _) = swapped_pair(try history.get(position), try history.get(position + 1))
      both(routes.bridge(from, first), after_swapping(routes, history, position))
    }
  }
}

// What the rest would cost if getting to its first entry were free.
internal spec fn floor_at(routes: Routes, history: [Entry], position: Int) -> Int? {
  claim is_bounded(result, history.size - position)
  decreases history.size - position

  if history.get(position) is none { return 0 }
  placed =
    either(after_keeping(routes, history, position), after_swapping(routes, history, position))
  either(
    placed,
    both(drop_cost(routes.costs, history, position), floor_at(routes, history, position + 1)),
  )
}

internal spec fn cost_to_drop(routes: Routes, history: [Entry], start: Int, end: Int) -> Int? {
  claim is_bounded(result, end - start)
  decreases end - start

  if end <= start { return 0 }
  both(drop_cost(routes.costs, history, start), cost_to_drop(routes, history, start + 1, end))
}

spec fn is_priced_right(
  routes: Routes,
  history: [Entry],
  from: Point,
  start: Int,
  choice: Choice,
) -> Bool {
  start <= choice.position <= history.size
    and both(
      cost_to_drop(routes, history, start, choice.position),
      least_with(routes, history, from, choice.position, choice.action),
    ) == choice.cost
}

internal spec fn are_right(
  routes: Routes,
  history: [Entry],
  outlooks: [Outlook],
  start: Int,
) -> Bool {
  0 <= start and outlooks.size == history.size + 1 and every i in start..outlooks.size {
    outlooks[i].if_kept == after_keeping(routes, history, i)
      and outlooks[i].if_swapped == after_swapping(routes, history, i)
      and outlooks[i].floor == floor_at(routes, history, i)
  }
}

internal proof fn floor_is_a_floor(routes: Routes, history: [Entry], from: Point, position: Int) {
  claim is_at_most(floor_at(routes, history, position), least(routes, history, from, position))
  decreases history.size - position

  if position < history.size { floor_is_a_floor(routes, history, from, position + 1) }
}

internal proof fn drop_one_more(routes: Routes, history: [Entry], start: Int, end: Int) {
  require 0 <= start <= end < history.size

  claim cost_to_drop(routes, history, start, end + 1)
    == both(cost_to_drop(routes, history, start, end), drop_cost(routes.costs, history, end))
  decreases end - start

  if start < end { drop_one_more(routes, history, start + 1, end) }
}

// Checker.repair's claims let this one function panic, and only give it the cheapest repair's cost.
pub proof fn any_cost_that_fits_is_stated(cost: i128) {
  require 0 <= cost <= Int.max_value()

  claim stated_cost(cost) returns _
}
