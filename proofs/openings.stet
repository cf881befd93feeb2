// Why one pass finds the longest opening that can be repaired: whichever opening is asked about, it
// has a repair just if one can go on from the ends that the pass holds.
part of search

spec fn can_finish(routes: Routes, history: [Entry], ends: [Point], position: Int) -> Bool {
  any end in ends { least(routes, history, end, position) is not none }
}

spec fn can_go_on(routes: Routes, history: [Entry], ends: Ends, position: Int) -> Bool {
  can_finish(routes, history, ends.points, position)
    or (position < history.size
      and ends.mid_swap is some(end)
      and least(routes, history, end, position + 1) is not none)
}

proof fn any_end_will_do(routes: Routes, history: [Entry], ends: Ends) {
  claim can_go_on(routes, history, ends, history.size) == not ends.points.is_empty()
}

spec fn reaches(routes: Routes, ends: [Point], to: Point) -> Bool {
  any from in ends { routes.bridge(from, to) is not none }
}

spec fn swap_end(routes: Routes, history: [Entry], ends: [Point], position: Int) -> Point? {
  a = try history.get(position)
  b = try history.get(position + 1)
  (first, second) = swapped_pair(a, b)
  _ = try both(routes.costs.to_swap(a, b), routes.bridge(first, second))
  if reaches(routes, ends, first) { second } else { none }
}

spec fn has_as_early(ends: [Point], point: Point) -> Bool {
  any end in ends { end.status == point.status and end.at <= point.at }
}

// Whether a repair can end at a point, once it has dealt with one more entry.
spec fn is_next_end(
  routes: Routes,
  history: [Entry],
  position: Int,
  ends: Ends,
  point: Point,
) -> Bool {
  entry = history.get(position) else return false
  (ends.points.has(point) and drop_cost(routes.costs, history, position) is not none)
    or (point == entry.point() and reaches(routes, ends.points, point))
    or point == ends.mid_swap
}

proof fn ends_carry_on(routes: Routes, history: [Entry], position: Int, were: Ends, ends: Ends) {
  require 0 <= position < history.size
  require position + 1 == history.size
    or ends.mid_swap == swap_end(routes, history, were.points, position)
  require every point: Point {
    if is_next_end(routes, history, position, were, point) { has_as_early(ends.points, point) }
  }

  require every end in ends.points { is_next_end(routes, history, position, were, end) }

  claim can_go_on(routes, history, were, position) == can_go_on(routes, history, ends, position + 1)

  prove every point: Point {
    if has_as_early(ends.points, point)
        and least(routes, history, point, position + 1) is not none {
      can_finish(routes, history, ends.points, position + 1)
    }
  } by {
    prove every end in ends.points {
      if end.status == point.status
          and end.at <= point.at
          and least(routes, history, point, position + 1) is not none {
        least(routes, history, end, position + 1) is not none
      }
    } by {
      earlier_is_as_good(routes, history, end, point, position + 1)
    }
  }
}

proof fn earlier_is_as_good(
  routes: Routes,
  history: [Entry],
  early: Point,
  late: Point,
  position: Int,
) {
  claim if early.status == late.status
      and early.at <= late.at
      and least(routes, history, late, position) is not none {
    least(routes, history, early, position) is not none
  }

  decreases history.size - position

  if 0 <= position < history.size {
    earlier_is_as_good(routes, history, early, late, position + 1)
  }
}

proof fn all_can_be_dropped(routes: Routes, history: [Entry], position: Int) {
  require 0 <= position
    and every entry in history { routes.costs.to_drop_as_spurious(entry) is not none }

  claim least(routes, history, beginning(), position) is not none
  decreases history.size - position

  if position < history.size { all_can_be_dropped(routes, history, position + 1) }
}
