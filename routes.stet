// The cheapest way to get from one recorded entry to the next, by assuming the entries between.
//
// A cheap route may take longer than the gap allows, so for each pair of statuses we keep every
// route that no other beats on both cost and waiting time.
import ./costs { Costs }
import ./lifecycle { Graph, Point, Wait }

// The longest time between two Moments.
const longest_gap = (1 << 60) * 1us

// A path from a status, or from the beginning of a history, to a destination. `rest` is the route
// onward from the first assumed status, and is none if a single transition gets there.
pub data Route { from: Text?, cost: Int, wait: Wait, rest: Frozen<Route>? }

// The routes to one destination, by where they're from.
type Approaches = Map<Text?, List<Frozen<Route>>>

pub type Routes { toward: Map<Text, Approaches> }

pub fn Routes.new(graph: Graph, costs: Costs) -> Routes {
  var toward = Map<Text, Approaches>()
  for destination, _ in graph.arrivals {
    toward[destination] = approaches(graph, costs, destination)
  }

  Routes { toward }
}

// Searches backward from the destination, cheapest route first.
fn approaches(graph: Graph, costs: Costs, destination: Str) -> Approaches {
  var found = Approaches(), queue = Heap<Route>()
  for way in graph.ways_to(destination) {
    queue.push(Route { from: way.from, cost: 0, wait: way.min_wait, rest: none }, is_better)
  }

  while queue.pop(is_better) is some(next) {
    edit known = found.get_or_insert(next.from, [])
    if known.any(other => other.cost <= next.cost and other.wait <= next.wait) { continue }

    route = Frozen.of(next)
    known.push(route)
    queue_extensions(graph, costs, route, edit queue)
  }

  found
}

// Queues each route that begins one transition earlier, and so assumes this one's first status.
fn queue_extensions(graph: Graph, costs: Costs, route: Frozen<Route>, edit queue: Heap<Route>) {
  status = route.from else return
  cost = route.cost + (costs.to_assume(status) else return)
  for way in graph.ways_to(status) {
    // No history has room for a longer wait, and a Duration couldn't hold it.
    if way.min_wait <= longest_gap - route.wait {
      wait = way.min_wait + route.wait
      queue.push(Route { from: way.from, cost, wait, rest: route }, is_better)
    }
  }
}

fn is_better(a: Route, b: Route) -> Bool { (a.cost, a.wait) < (b.cost, b.wait) }

// Returns the cheapest route whose waits fit between two points.
pub fn Routes.cheapest(self, from: Point, to: Point) -> read Route? {
  known = try (try @toward.get(try to.status)).get(from.status)
  gap = to.at - from.at
  best = try known.min_by(route => (route.wait > gap, route.cost))
  if best.wait <= gap { best.value } else { none }
}
