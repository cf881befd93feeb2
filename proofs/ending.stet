// Why the search for routes ends: add up the price of every gap, from every status. A route is only
// kept if it lowers one of those prices, and none of them ever rises.
part of routes

// This is more than any route costs.
spec fn unreachable_price() -> Int { 1 << 64 }

spec fn price(found: Approaches, from: Text?, gap: Duration) -> Int {
  claim result >= 0

  known = found.get(from) else return unreachable_price()
  least_that_fits(known, gap) else unreachable_price()
}

spec fn prices_up_to(found: Approaches, from: Text?, gap: Duration) -> Int {
  claim result >= 0
  decreases gap.micros()

  if gap < 0s {
    0
  } else {
    price(found, from, gap) + prices_up_to(found, from, gap - 1us)
  }
}

spec fn room_to_improve(graph: Graph, found: Approaches) -> Int {
  opaque

  claim result >= 0

  prices_up_to(found, none, longest_gap)
    + graph.lifecycle.transitions.sum(t => prices_up_to(found, t.from, longest_gap))
}

spec fn has_gained(was_found: Approaches, found: Approaches, route: Route) -> Bool {
  is_covered(found, [], route.from, route.cost, route.wait)
    and not is_covered(was_found, [], route.from, route.cost, route.wait)
}

proof fn improves(graph: Graph, was_found: Approaches, found: Approaches, route: Route) {
  require covers_all(found, [], was_found, [])
  require route.from is none or any t in graph.lifecycle.transitions { t.from == route.from }

  claim room_to_improve(graph, found) <= room_to_improve(graph, was_found)
  claim if has_gained(was_found, found, route) {
    room_to_improve(graph, found) < room_to_improve(graph, was_found)
  }

  prices_fall(was_found, found, route, none, longest_gap)
  prove every t in graph.lifecycle.transitions {
    prices_up_to(found, t.from, longest_gap) <= prices_up_to(was_found, t.from, longest_gap)
  } by {
    prices_fall(was_found, found, route, t.from, longest_gap)
  }

  prices_fall(was_found, found, route, route.from, longest_gap)
}

proof fn prices_fall(
  was_found: Approaches,
  found: Approaches,
  route: Route,
  from: Text?,
  gap: Duration,
) {
  require covers_all(found, [], was_found, [])

  claim prices_up_to(found, from, gap) <= prices_up_to(was_found, from, gap)
  claim if has_gained(was_found, found, route) and route.from == from and route.wait <= gap {
    prices_up_to(found, from, gap) < prices_up_to(was_found, from, gap)
  }

  decreases gap.micros()

  if gap < 0s { return }
  prove price(found, from, gap) <= price(was_found, from, gap)
  prices_fall(was_found, found, route, from, gap - 1us)
}
