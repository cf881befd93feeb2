// Lists every cheapest way to fill the gap between two entries, of which routes.stet only keeps
// one.
//
// There may be exponentially many. So we go back from the later entry one status at a time, and ask
// the routes whether the rest can still be as cheap and fit, so that no step is wasted.
import ./explanations { Limit }
import ./lifecycle { Arrival, Point }
import ./needs { is_priced }
import ./routes { Route, Routes, detour_is_no_cheaper, is_real, statuses_from, transition_is_free }

part proofs/gaps, proofs/paths, proofs/listing

// An entry on a cheapest route, at the last time that it can happen. `cost` is that of the entries
// that are assumed before it.
internal data Stop { point: Point, cost: u64 }

// The entries that a cheapest route from a point can assume just before a stop.
internal fn stops_before(routes: Routes, from: Point, next: Stop) -> List<Stop> {
  claim every stop: Stop { result.has(stop) == is_just_before(routes, from, stop, next) }
  claim if routes.bridge(from, next.point) == next.cost { result.is_empty() == (next.cost == 0) }
  claim result.all_distinct(stop => stop.point.status)

  proof has_a_last_stop(routes, from, next.point)
  status = next.point.status else return []
  routes.graph.ways_to(status).filter_map(way => {
    lost = try routes.costs.to_assume(try way.from)
    if lost > next.cost or way.min_wait > next.point.at - from.at { return none }
    point = Point { status: way.from, at: next.point.at - way.min_wait }
    cost = next.cost - lost
    if routes.cheapest(from, point)?.cost == cost { Stop { point, cost } } else { none }
  })
}

// A stop that's still to be traced back, and the route onward from it.
type Pending = (Stop, Frozen<Route>?)

// Lists the cheapest routes whose waits fit between two points. It stops at one more than the
// limit, and a higher limit only adds to the end.
internal fn cheapest_routes(routes: Routes, from: Point, to: Point, limit: Limit) -> List<Route> {
  claim every route in result { routes.is_cheapest(from, to, route) }
  claim result.is_empty() == (routes.bridge(from, to) is none)
  claim are_routes_for(routes, from, to, limit, result)

  cost = routes.cheapest(from, to)?.cost else return []
  var found = List<Route>(), pending: List<Pending> = [(Stop { point: to, cost }, none)]
  while found.size <= limit {
    invariant every route in found { routes.is_cheapest(from, to, route) }
    invariant every item in pending { is_on_route(routes, from, to, item.0, item.1) }
    invariant found.size + pending.size > 0
    invariant are_apart(found, pending) and are_all_in_hand(routes, from, to, found, pending)
    decreases (limit + 1 - found.size, pending.last().map(item => item.0.cost) else 0)

    spec was_found = found
    spec was_pending = pending
    (stop, rest) = pending.pop() else break
    if stop.cost == 0 {
      first = routes.cheapest(from, stop.point) else panic("a route leads to every stop")
      wait = first.wait + (to.at - stop.point.at)
      found.push(Route { from: from.status, cost, wait, rest })
    }

    stops = stops_before(routes, from, stop)
    pending.append(stops.map(earlier => {
      wait = to.at - earlier.point.at
      onward = Route { from: earlier.point.status, cost: cost - stop.cost, wait, rest }
      (earlier, some(Frozen.of(onward)))
    }))

    proof stay_apart(was_found, was_pending, stops, found, pending)
    proof all_stay_in_hand(routes, from, to, was_found, was_pending, stops, found, pending)
  }

  found
}
