// Why a route's cost fits in 64 bits: it assumes no status twice, a Map has fewer than 2^32 keys,
// and each status costs less than 2^32.
part of routes

spec fn assumed_by(route: Route) -> [Text?] {
  rest = route.rest else return []
  assumed_by(rest.value) + [rest.from]
}

// Each status on the route already has a way that's as good, so a return to one would be discarded.
spec fn has_no_loop(found: Approaches, route: Route) -> Bool {
  opaque

  statuses = assumed_by(route)
  statuses.all_distinct(status => status)
    and route.cost <= statuses.size * u32.max_value()
    and every status in statuses { is_covered(found, [], status, route.cost, route.wait) }
}

proof fn has_room_for_one_more(found: Approaches, route: Route) {
  require has_no_loop(found, route)

  claim route.cost + u32.max_value() <= u64.max_value()

  pigeonhole(assumed_by(route), status => status, found.keys())
}

proof fn stay_without_loops(
  graph: Graph,
  costs: Costs,
  popped: Route,
  was_found: Approaches,
  was_queued: [Route],
  found: Approaches,
  queued: [Route],
) {
  require covers_all(found, [], was_found, [])
  require has_no_loop(was_found, popped),
    every route in was_queued { has_no_loop(was_found, route) }
  require every route in queued {
    was_queued.has(route)
      or (has_gained(was_found, found, popped) and extends(graph, costs, route, popped))
  }

  claim every route in queued { has_no_loop(found, route) } by {
    stays_without_a_loop(was_found, found, route)

    // The popped route was only extended if it was a gain, so its first status is new to it.
    extension_has_no_loop(graph, costs, was_found, found, route, popped)
  }
}

proof fn stays_without_a_loop(was_found: Approaches, found: Approaches, route: Route) {
  require covers_all(found, [], was_found, [])

  claim if has_no_loop(was_found, route) { has_no_loop(found, route) }
}

proof fn extension_has_no_loop(
  graph: Graph,
  costs: Costs,
  was_found: Approaches,
  found: Approaches,
  route: Route,
  rest: Route,
) {
  require covers_all(found, [], was_found, []) and has_no_loop(was_found, rest)

  claim if has_gained(was_found, found, rest) and extends(graph, costs, route, rest) {
    has_no_loop(found, route)
  }

  stays_without_a_loop(was_found, found, rest)
}
