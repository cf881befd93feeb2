// Why going back across a gap never meets a dead end: the last entry that a cheapest route assumes
// is a stop, since the rest of that route gets to it and nothing cheaper can.
part of gaps

// Whether a cheapest route can go straight from one stop to the next.
internal spec fn is_just_before(routes: Routes, from: Point, stop: Stop, next: Stop) -> Bool {
  routes.bridge(from, stop.point) == stop.cost
    and stop.point.status is some(status)
    and routes.costs.to_assume(status) is some(lost)
    and stop.cost + lost == next.cost
    and next.point.status is some(after)
    and any way in routes.graph.arrivals_at(after) {
      way.from == status and way.min_wait == next.point.at - stop.point.at
    }
}

// Whether a stop is on a cheapest route between two points, which goes on from it as `rest` says.
spec fn is_on_route(
  routes: Routes,
  from: Point,
  to: Point,
  stop: Stop,
  rest: Frozen<Route>?,
) -> Bool {
  if routes.bridge(from, stop.point) != stop.cost { return false }
  route = rest else return stop.point == to
  route.from == stop.point.status
    and route.wait == to.at - stop.point.at
    and to.status is some(destination)
    and is_real(routes.graph, routes.costs, destination, route.value)
    and route.from is some(status)
    and routes.costs.to_assume(status) is some(lost)
    and routes.bridge(from, to) == stop.cost + lost + route.cost
}

// The least that it costs to get to a point, if the last entry that's assumed takes this way there.
spec fn cost_by(routes: Routes, from: Point, way: Arrival, to: Point) -> Int? {
  lost = try routes.costs.to_assume(try way.from)
  if way.min_wait > to.at - from.at { return none }
  lost + (try routes.bridge(from, Point { status: way.from, at: to.at - way.min_wait }))
}

spec fn fits(routes: Routes, from: Point, to: Point, route: Route) -> Bool {
  route.from == from.status
    and route.wait <= to.at - from.at
    and to.status is some(status)
    and is_real(routes.graph, routes.costs, status, route)
}

proof fn has_a_last_stop(routes: Routes, from: Point, to: Point) {
  claim if routes.bridge(from, to) is some(cost) and cost > 0 {
    to.status is some(status)
      and any way in routes.graph.arrivals_at(status) { cost_by(routes, from, way, to) == cost }
  }

  route = routes.cheapest(from, to) else return
  status = to.status else return
  if route.rest is none { return }
  route_has_a_last_way(routes, from, to, route)
  prove every way in routes.graph.arrivals_at(status) {
    if cost_by(routes, from, way, to) is some(cost) { route.cost <= cost }
  } by {
    via = Point { status: way.from, at: to.at - way.min_wait }
    if routes.cheapest(from, via) is some(part) {
      one_more_is_no_cheaper(routes, from, via, to, part)
    }
  }
}

proof fn route_has_a_last_way(routes: Routes, from: Point, to: Point, route: Route) {
  require fits(routes, from, to, route) and route.rest is not none

  claim to.status is some(status) and any way in routes.graph.arrivals_at(status) {
    cost_by(routes, from, way, to) is some(cost) and cost <= route.cost
  }

  rest = route.rest else return
  status = to.status else return
  if rest.rest is none {
    transition_is_free(routes, from, Point { status: rest.from, at: to.at - rest.wait })
    return
  }

  via = Point { status: rest.from, at: to.at - rest.wait }
  route_has_a_last_way(routes, via, to, rest.value)
  prove every way in routes.graph.arrivals_at(status) {
    if cost_by(routes, via, way, to) is some(onward) {
      cost_by(routes, from, way, to) is some(cost) and cost <= route.cost - rest.cost + onward
    }
  } by {
    detour_is_no_cheaper(routes, from, via, Point { status: way.from, at: to.at - way.min_wait })
  }
}

// A route to `via` can be taken on to a point that may follow it.
proof fn one_more_is_no_cheaper(routes: Routes, from: Point, via: Point, to: Point, route: Route) {
  require fits(routes, from, via, route) and routes.graph.lifecycle.permits(via, to)

  claim if via.status is some(status) and routes.costs.to_assume(status) is some(lost) {
    routes.bridge(from, to) is some(cost) and cost <= route.cost + lost
  }

  if route.rest is some(rest) {
    first = Point { status: rest.from, at: via.at - rest.wait }
    one_more_is_no_cheaper(routes, first, via, to, rest.value)
    detour_is_no_cheaper(routes, from, first, to)
  } else {
    detour_is_no_cheaper(routes, from, via, to)
  }
}
