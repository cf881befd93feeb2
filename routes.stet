// The cheapest way to get from one recorded entry to the next, by assuming the entries between.
//
// A cheap route may take longer than the gap allows, so for each pair of statuses we keep every
// route that no other beats on both cost and waiting time.
import ./costs { Costs }
import ./lifecycle { Graph, Point, Wait }

part proofs/routes, proofs/ending, proofs/lengths

// The longest time between two Moments.
const longest_gap = (1 << 60) * 1us

// A path from a status, or from the beginning of a history, to a destination. `rest` is the route
// onward from the first assumed status, and is none if a single transition gets there.
pub data Route { from: Text?, cost: u64, wait: Wait, rest: Frozen<Route>? }

// The routes to one destination, by where they're from. Each list goes from cheapest to quickest.
type Approaches = Map<Text?, List<Frozen<Route>>>

pub type Routes {
  pub readonly graph: Graph,
  pub readonly costs: Costs,
  toward: Map<Text, Approaches>,
}
  claim every destination, _ in @graph.arrivals { @toward.has(destination) }
  claim every destination, found in @toward {
    are_real(@graph, @costs, destination, found)
      and are_complete(@graph, @costs, destination, found, [])
  }
  claim every _, found in @toward { are_in_order(found) }

pub fn Routes.new(graph: Graph, costs: Costs) -> Routes {
  claim identical(result.graph, graph) and identical(result.costs, costs)

  var toward = Map<Text, Approaches>()
  for destination, _ in graph.arrivals {
    toward[destination] = approaches(graph, costs, destination)
  }

  Routes { graph, costs, toward }
}

// Searches backward from the destination, cheapest route first.
fn approaches(graph: Graph, costs: Costs, destination: Str) -> Approaches {
  claim are_real(graph, costs, destination, result)
  claim are_complete(graph, costs, destination, result, [])
  claim are_in_order(result)

  var found = Approaches(), queue = Heap<Route>()
  for done, way in graph.ways_to(destination) {
    invariant every route in queue.items() { is_real(graph, costs, destination, route) }
    invariant every route in queue.items() { route.rest is none and route.cost == 0 }
    invariant is_heap(queue.items(), is_better)
    invariant every earlier in graph.arrivals_at(destination)[..done] {
      has_as_good(queue.items(), earlier.from, 0, earlier.min_wait)
    }

    queue.push(Route { from: way.from, cost: 0, wait: way.min_wait, rest: none }, is_better)
  }

  loop {
    invariant every route in queue.items() { is_real(graph, costs, destination, route) }
    invariant are_complete(graph, costs, destination, found, queue.items())
    invariant every route in queue.items() { has_no_loop(found, route) }
    invariant is_heap(queue.items(), is_better)
    invariant are_in_order(found) and are_no_dearer(found, queue.items())
    decreases (room_to_improve(graph, found), queue.size)

    spec was_found = found
    spec was_queued = queue.items()
    next = queue.pop(is_better) else return found
    spec popped = next
    proof has_room_for_one_more(found, popped)
    edit known = found.get_or_insert(next.from, [])
    if not known.any(other => other.cost <= next.cost and other.wait <= next.wait) {
      route = Frozen.of(next)
      known.push(route)
      queue_extensions(graph, costs, route, edit queue)
    }

    proof stay_without_loops(graph, costs, popped, was_found, was_queued, found, queue.items())
    proof improves(graph, was_found, found, popped)
    proof stays_complete(graph, costs, destination, was_found, was_queued, found, queue.items())
  }
}

// Queues each route that begins one transition earlier, and so assumes this one's first status.
fn queue_extensions(graph: Graph, costs: Costs, route: Frozen<Route>, edit queue: Heap<Route>) {
  proved require route.cost + u32.max_value() <= u64.max_value()

  claim every earlier in (old queue).items() { queue.items().has(earlier) }
  claim every added in queue.items() {
    (old queue).items().has(added) or extends(graph, costs, added, route.value)
  }

  claim is_extended(graph, costs, route.value, Approaches(), queue.items())
  claim if is_heap((old queue).items(), is_better) { is_heap(queue.items(), is_better) }

  status = route.from else return
  cost = route.cost + (costs.to_assume(status) else return)
  for way in graph.ways_to(status) {
    // No history has room for a longer wait, and a Duration couldn't hold it.
    if way.min_wait <= longest_gap - route.wait {
      wait = way.min_wait + route.wait
      queue.push(Route { from: way.from, cost, wait, rest: route }, is_better)
    }
  }
}

fn is_better(a: Route, b: Route) -> Bool { (a.cost, a.wait) < (b.cost, b.wait) }

// Returns the cheapest route whose waits fit between two points.
pub fn Routes.cheapest(self, from: Point, to: Point) -> read Route? {
  claim if result is some(route) { @is_cheapest(from, to, route) }
  claim result?.cost == @bridge(from, to)

  known = try (try @toward.get(try to.status)).get(from.status)
  gap = to.at - from.at
  (try known.get(known.partition_point(route => route.wait > gap))).value
}

// The shortest gap between two statuses that can be filled for this cost or less.
pub fn Routes.shortest_gap(self, from: Text?, to: Text?, cost: i128) -> Wait? {
  claim every gap: Duration {
    @can_fill(from, to, gap, cost) == (result is some(least) and least <= gap)
  }

  known = try (try @toward.get(try to)).get(from)
  known.get(known.partition_point(route => route.cost <= cost) - 1)?.wait
}

// Whether a route is one of the cheapest whose waits fit between two points.
pub spec fn Routes.is_cheapest(self, from: Point, to: Point, route: Route) -> Bool {
  route.from == from.status
    and route.wait <= to.at - from.at
    and to.status is some(status)
    and is_real(@graph, @costs, status, route)
    and @bridge(from, to) == route.cost
}

// The cost of the cheapest route between two points.
pub spec fn Routes.bridge(self, from: Point, to: Point) -> Int? {
  claim if result is some(cost) { 0 <= cost <= u64.max_value() }

  known = try (try @toward.get(try to.status)).get(from.status)
  least_that_fits(known, to.at - from.at)
}

// Whether a gap between two statuses can be filled for this cost or less.
pub spec fn Routes.can_fill(self, from: Text?, to: Text?, gap: Duration, cost: Int) -> Bool {
  destination = to else return false
  found = @toward.get(destination) else return false
  known = found.get(from) else return false
  least_that_fits(known, gap) is some(least) and least <= cost
}

// Whether a route is another with one more transition in front.
pub spec fn extends(graph: Graph, costs: Costs, route: Route, rest: Route) -> Bool {
  route.rest is some(onward)
    and onward.value == rest
    and rest.from is some(status)
    and costs.to_assume(status) is some(cost)
    and route.cost == rest.cost + cost
    and any way in graph.arrivals_at(status) {
      way.from == route.from and way.min_wait == route.wait - rest.wait
    }
}

// Whether a route follows the lifecycle to the destination, and has the cost and wait that it says.
pub spec fn is_real(graph: Graph, costs: Costs, destination: Str, route: Route) -> Bool {
  match route.rest {
    some(rest) =>
      extends(graph, costs, route, rest.value) and is_real(graph, costs, destination, rest.value)
    none => route.cost == 0 and any way in graph.arrivals_at(destination) {
      way.from == route.from and way.min_wait == route.wait
    }
  }
}

// The statuses that a route assumes, given its `rest`.
pub spec fn statuses_from(rest: Frozen<Route>?) -> [Text?] {
  onward = rest else return []
  [onward.from] + statuses_from(onward.rest)
}
