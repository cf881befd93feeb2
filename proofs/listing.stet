// Why the list of routes has no repeat and misses none: each cheapest path ends in the way that
// just one of the routes does, whether that one is found or still pending.
part of gaps

pub spec fn statuses_on(path: [Point]) -> [Text?] { path.map(point => point.status) }

// Whether some cheapest path between two points assumes just these statuses.
pub spec fn is_a_cheapest_way(routes: Routes, from: Point, statuses: [Text?], to: Point) -> Bool {
  opaque

  any path: Path {
    is_cheapest_path(routes, from, path.points, to) and statuses_on(path.points) == statuses
  }
}

// A claim's `every` would limit the size of a plain list.
pub spec data Way { statuses: List<Text?> }

// Whether a list of routes has no repeat, and misses no cheapest way unless it's over the limit.
pub spec fn are_routes_for(
  routes: Routes,
  from: Point,
  to: Point,
  limit: Int,
  found: [Route],
) -> Bool {
  found.all_distinct(route => statuses_from(route.rest)) and every way: Way {
    if found.size <= limit and is_a_cheapest_way(routes, from, way.statuses, to) {
      any route in found { statuses_from(route.rest) == way.statuses }
    }
  }
}

// Whether two lists differ somewhere, when they're lined up by their ends.
spec fn end_apart(a: [Text?], b: [Text?]) -> Bool {
  any back in 1..=min(a.size, b.size) { a[a.size - back] != b[b.size - back] }
}

spec fn are_apart(found: [Route], pending: [Pending]) -> Bool {
  found.all_distinct(route => statuses_from(route.rest))
    and (every route in found {
      every item in pending { end_apart(statuses_from(route.rest), statuses_from(item.1)) }
    })
    and every i, item in pending {
      every earlier in pending[..i] { end_apart(statuses_from(earlier.1), statuses_from(item.1)) }
    }
}

// Whether the last of `before` has been taken off, and has been found or traced one stop back.
spec fn is_one_step(
  was_found: [Route],
  before: [Pending],
  stops: [Stop],
  found: [Route],
  pending: [Pending],
) -> Bool {
  (stop, rest) = before.last() else return false
  kept = before.size - 1
  pending.size == kept + stops.size
    and pending[..kept] == before[..kept]
    and (every i, earlier in stops {
      pending[kept + i].0 == earlier
        and statuses_from(pending[kept + i].1) == [earlier.point.status] + statuses_from(rest)
    })
    and if stop.cost == 0 {
      stops.is_empty()
        and found.size == was_found.size + 1
        and found[..was_found.size] == was_found
        and found[was_found.size].rest == rest
    } else {
      found == was_found
    }
}

proof fn stay_apart(
  was_found: [Route],
  before: [Pending],
  stops: [Stop],
  found: [Route],
  pending: [Pending],
) {
  require is_one_step(was_found, before, stops, found, pending) and are_apart(was_found, before)
  require stops.all_distinct(stop => stop.point.status)

  claim are_apart(found, pending)
}

// Whether a stop is where a cheapest path gets to, or the same but later.
spec fn stands_for(routes: Routes, from: Point, stop: Stop, path: [Point], to: Point) -> Bool {
  is_cheapest_path(routes, from, path, to)
    and is_priced(routes, from, stop)
    and routes.bridge(from, to) == stop.cost
    and to.status == stop.point.status
    and to.at <= stop.point.at
}

// Whether tracing back from a pending stop will come to a path.
spec fn will_find(routes: Routes, from: Point, to: Point, item: Pending, path: [Point]) -> Bool {
  left = path.size - statuses_from(item.1).size
  left >= 0
    and statuses_on(path[left..]) == statuses_from(item.1)
    and stands_for(routes, from, item.0, path[..left], path.get(left) else to)
}

spec fn is_in_hand(
  routes: Routes,
  from: Point,
  to: Point,
  found: [Route],
  pending: [Pending],
  path: [Point],
) -> Bool {
  (any route in found { statuses_from(route.rest) == statuses_on(path) })
    or any item in pending { will_find(routes, from, to, item, path) }
}

spec fn are_all_in_hand(
  routes: Routes,
  from: Point,
  to: Point,
  found: [Route],
  pending: [Pending],
) -> Bool {
  every path: Path {
    if is_cheapest_path(routes, from, path.points, to) {
      is_in_hand(routes, from, to, found, pending, path.points)
    }
  }
}

proof fn has_a_stop_before(routes: Routes, from: Point, next: Stop, path: [Point], to: Point) {
  require stands_for(routes, from, next, path, to)

  claim path.is_empty() == (next.cost == 0)
  claim if path.last() is some(last) {
    any stop: Stop {
      is_just_before(routes, from, stop, next)
        and stands_for(routes, from, stop, path[..path.size - 1], last)
    }
  }

  last = path.last() else return
  shorter_is_cheapest(routes, from, path, to)
  cost = routes.bridge(from, last) else return
  status = to.status else return
  ways = routes.graph.arrivals_at(status)
  way = ways.first_where(way => way.from == last.status and way.min_wait <= to.at - last.at)
    else return
  stop = Stop {
    point: Point { status: last.status, at: next.point.at - way.min_wait },
    cost: u64(cost),
  }

  later_is_no_dearer(routes, from, last, stop.point)
  going_on_is_no_cheaper(routes, from, stop.point, next.point)
  prove is_just_before(routes, from, stop, next)
    and stands_for(routes, from, stop, path[..path.size - 1], last)
}

proof fn stays_in_hand(
  routes: Routes,
  from: Point,
  to: Point,
  was_found: [Route],
  before: [Pending],
  stops: [Stop],
  found: [Route],
  pending: [Pending],
  path: [Point],
) {
  require is_one_step(was_found, before, stops, found, pending)
  require is_in_hand(routes, from, to, was_found, before, path)
  require every stop: Stop {
    stops.has(stop) == is_just_before(routes, from, stop, before[before.size - 1].0)
  }

  claim is_in_hand(routes, from, to, found, pending, path)

  kept = before.size - 1
  item = before[kept]
  if not will_find(routes, from, to, item, path) { return }
  left = path.size - statuses_from(item.1).size
  has_a_stop_before(routes, from, item.0, path[..left], path.get(left) else to)
  if left == 0 { return }

  prove statuses_on(path[left - 1..]) == [path[left - 1].status] + statuses_on(path[left..])
}

proof fn all_stay_in_hand(
  routes: Routes,
  from: Point,
  to: Point,
  was_found: [Route],
  before: [Pending],
  stops: [Stop],
  found: [Route],
  pending: [Pending],
) {
  require is_one_step(was_found, before, stops, found, pending)
  require are_all_in_hand(routes, from, to, was_found, before)
  require every stop: Stop {
    stops.has(stop) == is_just_before(routes, from, stop, before[before.size - 1].0)
  }

  claim are_all_in_hand(routes, from, to, found, pending)

  prove every path: Path {
    if is_cheapest_path(routes, from, path.points, to) {
      is_in_hand(routes, from, to, found, pending, path.points)
    }
  } by {
    stays_in_hand(routes, from, to, was_found, before, stops, found, pending, path.points)
  }
}
