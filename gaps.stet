// Every cheapest way to fill the gap between two entries, of which routes.stet only keeps one.
//
// There may be exponentially many. So we go back from the later entry one status at a time, and ask
// the routes whether the rest can still be as cheap and fit, so that no step is wasted.
import ./lifecycle { Point }
import ./routes { Route, Routes }

// An entry on a cheapest route, at the last time that it can happen. `cost` is that of the entries
// that are assumed before it.
data Stop { point: Point, cost: u64 }

// The entries that a cheapest route from a point can assume just before a stop.
fn stops_before(routes: Routes, from: Point, next: Stop) -> List<Stop> {
  status = next.point.status else return []
  routes.graph.ways_to(status).filter_map(way => {
    lost = try routes.costs.to_assume(try way.from)
    if lost > next.cost or way.min_wait > next.point.at - from.at { return none }
    point = Point { status: way.from, at: next.point.at - way.min_wait }
    cost = next.cost - lost
    if routes.cheapest(from, point)?.cost == cost { Stop { point, cost } } else { none }
  })
}

// Lists the cheapest routes whose waits fit between two points. It stops at one more than the
// limit, and a higher limit only adds to the end.
fn cheapest_routes(routes: Routes, from: Point, to: Point, limit: Int) -> List<Route> {
  cost = routes.cheapest(from, to)?.cost else return []

  // Each stop that's still to be traced back, with the route onward from it.
  var pending: List<(Stop, Frozen<Route>?)> = [(Stop { point: to, cost }, none)]
  var found = List<Route>()
  while found.size <= limit and pending.pop() is some((stop, rest)) {
    if stop.cost == 0 {
      first = routes.cheapest(from, stop.point) else panic("a route leads to every stop")
      found.push(Route {
        from: from.status,
        cost,
        wait: first.wait + (to.at - stop.point.at),
        rest,
      })
    }

    for earlier in stops_before(routes, from, stop) {
      wait = to.at - earlier.point.at
      onward = Route { from: earlier.point.status, cost: cost - stop.cost, wait, rest }
      pending.push((earlier, Frozen.of(onward)))
    }
  }

  found
}

// Picks a route across each gap of a repair. It reads a number as an odometer would, with one digit
// for each gap, so counting up from 0 makes each choice of routes once.
pub type Picker {
  limit: Int,
  known: Map<(Point, Point), List<Route>> = Map(),
  digits: Int = 0,

  // Whether the next number would make a new choice for the gaps so far.
  pub readonly has_more: Bool = false,
}

// No number may be over the limit, since a gap's later routes aren't listed.
internal fn Picker.new(limit: Int) -> Picker { Picker { limit } }

internal fn Picker.start(edit self, number: Int) {
  @digits = number
  @has_more = false
}

internal fn Picker.pick(edit self, routes: Routes, from: Point, to: Point) -> Route {
  if not @known.has((from, to)) {
    @known[(from, to)] = cheapest_routes(routes, from, to, @limit)
  }

  options = @known[(from, to)]
  digit = @digits % options.size
  @digits /= options.size
  if digit + 1 < options.size { @has_more = true }
  options[digit]
}
