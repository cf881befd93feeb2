// Why the routes miss nothing: each single transition is matched by a route that's at least as
// good, and so is each route with one more transition in front of it.
part of routes

// This lemma and the next say that no way of assuming entries is cheaper than the bridge.
pub proof fn transition_is_free(routes: Routes, from: Point, to: Point) {
  require routes.graph.lifecycle.permits(from, to)

  claim routes.bridge(from, to) is some(cost) and cost <= 0
}

pub proof fn detour_is_no_cheaper(routes: Routes, from: Point, via: Point, to: Point) {
  require routes.graph.lifecycle.permits(from, via)

  claim if via.status is some(status)
      and routes.costs.to_assume(status) is some(assumed)
      and routes.bridge(via, to) is some(onward) {
    routes.bridge(from, to) is some(cost) and cost <= assumed + onward
  }

  // The route that gives the bridge from `via` has been extended by each transition into it.
  if to.status is some(status)
      and routes.toward.get(status) is some(found)
      and found.get(via.status) is some(known) {
    prove every route in known {
      is_extended(routes.graph, routes.costs, route.value, found, [])
    }

    if via.status is some(assumed) {
      prove any way in routes.graph.arrivals_at(assumed) {
        way.from == from.status and way.min_wait <= via.at - from.at
      }
    }
  }
}

spec fn least_that_fits(known: [Frozen<Route>], gap: Duration) -> Int? {
  claim if result is some(cost) {
    any route in known { route.wait <= gap and route.cost == cost }
  }

  claim every route in known {
    if route.wait <= gap { result is some(cost) and cost <= route.cost }
  }

  last = try known.last()
  before = least_that_fits(known[..known.size - 1], gap)
  if last.wait > gap or (before is some(cost) and cost <= last.cost) { before } else { last.cost }
}

spec fn are_real(graph: Graph, costs: Costs, destination: Str, found: Approaches) -> Bool {
  every from, known in found {
    every route in known {
      route.from == from and is_real(graph, costs, destination, route.value)
    }
  }
}

// Whether each route is quicker than those before it, and no cheaper.
spec fn are_in_order(found: Approaches) -> Bool {
  every _, known in found {
    every i, route in known {
      every earlier in known[..i] { earlier.cost <= route.cost and earlier.wait > route.wait }
    }
  }
}

spec fn are_no_dearer(found: Approaches, queued: [Route]) -> Bool {
  every _, known in found {
    every route in known {
      every later in queued { route.cost <= later.cost }
    }
  }
}

spec fn has_as_good(routes: [Route], from: Text?, cost: Int, wait: Duration) -> Bool {
  any route in routes {
    route.from == from and route.cost <= cost and route.wait <= wait
  }
}

// Whether a route that's at least this good has been found, or is queued.
spec fn is_covered(
  found: Approaches,
  queued: [Route],
  from: Text?,
  cost: Int,
  wait: Duration,
) -> Bool {
  has_as_good(queued, from, cost, wait)
    or (found.get(from) is some(known)
      and any route in known { route.cost <= cost and route.wait <= wait })
}

// Whether each way of putting one more transition in front of a route is covered.
spec fn is_extended(
  graph: Graph,
  costs: Costs,
  route: Route,
  found: Approaches,
  queued: [Route],
) -> Bool {
  opaque

  status = route.from else return true
  cost = costs.to_assume(status) else return true
  every way in graph.arrivals_at(status) {
    if way.min_wait <= longest_gap - route.wait {
      is_covered(found, queued, way.from, route.cost + cost, way.min_wait + route.wait)
    }
  }
}

spec fn are_complete(
  graph: Graph,
  costs: Costs,
  destination: Str,
  found: Approaches,
  queued: [Route],
) -> Bool {
  (every way in graph.arrivals_at(destination) {
    is_covered(found, queued, way.from, 0, way.min_wait)
  })
    and every _, known in found {
      every route in known { is_extended(graph, costs, route.value, found, queued) }
    }
}

// Whether a step of the search has kept, or bettered, every route that it had.
spec fn covers_all(
  found: Approaches,
  queued: [Route],
  was_found: Approaches,
  was_queued: [Route],
) -> Bool {
  (every route in was_queued {
    is_covered(found, queued, route.from, route.cost, route.wait)
  })
    and every from, known in was_found {
      every route in known { is_covered(found, queued, from, route.cost, route.wait) }
    }
}

proof fn stays_extended(
  graph: Graph,
  costs: Costs,
  route: Route,
  found: Approaches,
  queued: [Route],
  was_found: Approaches,
  was_queued: [Route],
) {
  require covers_all(found, queued, was_found, was_queued)

  claim if is_extended(graph, costs, route, was_found, was_queued)
      or is_extended(graph, costs, route, Approaches(), queued) {
    is_extended(graph, costs, route, found, queued)
  }
}

proof fn stays_complete(
  graph: Graph,
  costs: Costs,
  destination: Str,
  was_found: Approaches,
  was_queued: [Route],
  found: Approaches,
  queued: [Route],
) {
  require are_complete(graph, costs, destination, was_found, was_queued)
  require covers_all(found, queued, was_found, was_queued)
  require every from, known in found {
    every route in known {
      (was_found.get(from) is some(earlier) and earlier.has(route))
        or is_extended(graph, costs, route.value, Approaches(), queued)
    }
  }

  claim are_complete(graph, costs, destination, found, queued)

  prove every _, known in found {
    every route in known { is_extended(graph, costs, route.value, found, queued) }
  } by {
    stays_extended(graph, costs, route.value, found, queued, was_found, was_queued)
  }
}
