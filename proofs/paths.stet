// Facts about a gap's cheapest paths. A path is any entries that a repair assumes in one gap, at
// any legal times, so it's what a rival would write and not a Route.
part of gaps

// The cost of assuming some entries after a point, or none if that isn't allowed.
pub spec fn path_cost(routes: Routes, from: Point, path: [Point]) -> Int? {
  claim if result is some(cost) {
    cost >= path.size and every point in path { point.status is not none }
  }

  last = path.last() else return 0
  earlier = path[..path.size - 1]
  if not routes.graph.lifecycle.permits(earlier.last() else from, last) { return none }
  (try path_cost(routes, from, earlier)) + (try routes.costs.to_assume(try last.status))
}

pub spec fn is_cheapest_path(routes: Routes, from: Point, path: [Point], to: Point) -> Bool {
  routes.graph.lifecycle.permits(path.last() else from, to)
    and path_cost(routes, from, path) is some(cost)
    and routes.bridge(from, to) == cost
}

pub spec fn times_on(path: [Point], status: Text?) -> Int {
  path.count(point => point.status == status)
}

// A list in a claim's `any` has a limit on its size, but this one doesn't.
pub spec data Path { points: List<Point> }

// Whether some cheapest path between two points assumes a status.
pub spec fn may_assume(routes: Routes, from: Point, to: Point, status: Text) -> Bool {
  opaque

  any path: Path {
    is_cheapest_path(routes, from, path.points, to) and times_on(path.points, status) > 0
  }
}

// Whether some cheapest path between two points doesn't assume a status.
pub spec fn may_skip(routes: Routes, from: Point, to: Point, status: Text) -> Bool {
  opaque

  any path: Path {
    is_cheapest_path(routes, from, path.points, to) and times_on(path.points, status) == 0
  }
}

pub proof fn path_is_within_bounds(
  routes: Routes,
  from: Point,
  path: Path,
  to: Point,
  status: Text,
) {
  require is_cheapest_path(routes, from, path.points, to)

  claim if times_on(path.points, status) == 0 {
    may_skip(routes, from, to, status)
  } else {
    may_assume(routes, from, to, status) and times_on(path.points, status) == 1
  }

  has_no_loop(routes, from, path.points, to, status)
}

pub proof fn no_path_is_cheaper(routes: Routes, from: Point, path: [Point], to: Point) {
  require routes.graph.lifecycle.permits(path.last() else from, to)

  claim if path_cost(routes, from, path) is some(cost) {
    routes.bridge(from, to) is some(least) and least <= cost and from.at <= to.at
  }

  if path.last() is some(last) {
    if path_cost(routes, from, path) is none { return }
    no_path_is_cheaper(routes, from, path[..path.size - 1], last)
    going_on_is_no_cheaper(routes, from, last, to)
  } else {
    transition_is_free(routes, from, to)
  }
}

internal proof fn going_on_is_no_cheaper(routes: Routes, from: Point, via: Point, to: Point) {
  require routes.graph.lifecycle.permits(via, to)

  claim if via.status is some(status)
      and routes.costs.to_assume(status) is some(lost)
      and routes.bridge(from, via) is some(before) {
    routes.bridge(from, to) is some(cost) and cost <= before + lost
  }

  if routes.cheapest(from, via) is some(route) {
    one_more_is_no_cheaper(routes, from, via, to, route)
  }
}

proof fn later_is_no_dearer(routes: Routes, from: Point, early: Point, late: Point) {
  require early.status == late.status and early.at <= late.at

  claim if routes.bridge(from, early) is some(most) {
    routes.bridge(from, late) is some(cost) and cost <= most
  }
}

internal proof fn shorter_is_cheapest(routes: Routes, from: Point, path: [Point], to: Point) {
  require is_cheapest_path(routes, from, path, to)

  claim if path.last() is some(last) {
    is_cheapest_path(routes, from, path[..path.size - 1], last) and from.at <= last.at <= to.at
  }

  last = path.last() else return
  no_path_is_cheaper(routes, from, path[..path.size - 1], last)
  going_on_is_no_cheaper(routes, from, last, to)
}

// A status costs more to reach each time that it's passed, but a later time is never dearer.
proof fn has_no_loop(routes: Routes, from: Point, path: [Point], to: Point, status: Text) {
  require is_cheapest_path(routes, from, path, to)

  claim times_on(path, status) <= 1
  claim every point in path {
    point.at <= to.at
      and routes.bridge(from, point) is some(cost)
      and routes.bridge(from, to) is some(all)
      and cost < all
  }

  last = path.last() else return
  earlier = path[..path.size - 1]
  shorter_is_cheapest(routes, from, path, to)
  has_no_loop(routes, from, earlier, last, status)

  // An earlier visit would have been a cheaper way to get to the last point.
  prove every point in earlier { point.status != last.status } by {
    // Getting to the same status later never costs more.
    if point.status == last.status { later_is_no_dearer(routes, from, point, last) }
  }
}

// A cheapest path to a point. Which one doesn't matter.
internal spec fn path_to(routes: Routes, from: Point, to: Point, cost: Int) -> [Point] {
  decreases cost

  status = to.status else return []
  way = routes.graph.arrivals_at(status).first_where(way => cost_by(routes, from, way, to) == cost)
    else return []
  last = Point { status: way.from, at: to.at - way.min_wait }
  before = routes.bridge(from, last) else return []
  path_to(routes, from, last, before) + [last]
}

internal proof fn path_to_is_cheapest(routes: Routes, from: Point, to: Point, cost: Int) {
  require routes.bridge(from, to) == cost

  claim is_cheapest_path(routes, from, path_to(routes, from, to, cost), to)
  decreases cost

  has_a_last_stop(routes, from, to)
  status = to.status else return
  if routes.graph.arrivals_at(status).first_where(way => cost_by(routes, from, way, to) == cost)
      is some(way) {
    last = Point { status: way.from, at: to.at - way.min_wait }
    if routes.bridge(from, last) is some(before) { path_to_is_cheapest(routes, from, last, before) }
  } else if routes.cheapest(from, to) is some(route) {
    prove route.rest is none
  }
}

pub proof fn has_a_path(routes: Routes, from: Point, to: Point) {
  claim if routes.bridge(from, to) is not none {
    any path: Path { is_cheapest_path(routes, from, path.points, to) }
  }

  cost = routes.bridge(from, to) else return
  path_to_is_cheapest(routes, from, to, cost)
}

pub proof fn is_assumed_or_skipped(routes: Routes, from: Point, to: Point, status: Text) {
  require routes.bridge(from, to) is not none

  claim if may_assume(routes, from, to, status) {
    routes.bridge(from, to) != 0
  } else {
    may_skip(routes, from, to, status)
  }

  has_a_path(routes, from, to)
}
