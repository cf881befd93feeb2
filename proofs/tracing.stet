// What a trace knows of its stops, and why each of them is on a cheapest path.
part of needs

spec fn is_as_late(a: Stop, b: Stop) -> Bool {
  a.point.status == b.point.status and a.cost == b.cost and a.point.at >= b.point.at
}

spec fn has_as_late(stops: [Stop], stop: Stop) -> Bool {
  any other in stops { is_as_late(other, stop) }
}

// Whether each stop just before `next` has been found, at that time or later, unless it's avoided.
spec fn is_traced(routes: Routes, from: Point, avoided: Text?, found: [Stop], next: Stop) -> Bool {
  every stop: Stop {
    if is_just_before(routes, from, stop, next) and stop.point.status != avoided {
      has_as_late(found, stop)
    }
  }
}

internal spec fn is_priced(routes: Routes, from: Point, stop: Stop) -> Bool {
  routes.bridge(from, stop.point) == stop.cost
}

// Whether a cheapest route can go on from a stop to the end, without the avoided status.
spec fn leads_on(routes: Routes, from: Point, end: Stop, avoided: Text?, stop: Stop) -> Bool {
  claim if result {
    stop == end
      or (stop.cost < end.cost and stop.point.at <= end.point.at and is_priced(routes, from, stop))
  }

  decreases u64.max_value() - stop.cost

  stop == end
    or (stop.point.status != avoided and any next: Stop {
      stop.cost < next.cost
        and is_just_before(routes, from, stop, next)
        and leads_on(routes, from, end, avoided, next)
    })
}

spec fn is_on_the_way(routes: Routes, from: Point, end: Stop, avoided: Text?, stop: Stop) -> Bool {
  is_priced(routes, from, stop)
    and stop.cost < end.cost
    and leads_on(routes, from, end, avoided, stop)
}

// A path to a stop that leads on can be taken to the end.
proof fn path_goes_on(
  routes: Routes,
  from: Point,
  end: Stop,
  avoided: Text?,
  stop: Stop,
  path: Path,
) {
  require is_priced(routes, from, end) and is_priced(routes, from, stop)
  require leads_on(routes, from, end, avoided, stop)
    and is_cheapest_path(routes, from, path.points, stop.point)

  claim every point in path.points {
    if point.status is some(status) { may_assume(routes, from, end.point, status) }
  }

  claim if stop != end and stop.point.status is some(status) {
    may_assume(routes, from, end.point, status)
  }

  claim if avoided is some(status) and times_on(path.points, status) == 0 {
    may_skip(routes, from, end.point, status)
  }

  decreases u64.max_value() - stop.cost

  if stop == end { return }

  longer = Path { points: path.points + [stop.point] }
  prove every next: Stop {
    if is_just_before(routes, from, stop, next) and leads_on(routes, from, end, avoided, next) {
      (every point in longer.points {
        if point.status is some(status) { may_assume(routes, from, end.point, status) }
      })
        and (if avoided is some(status) and times_on(path.points, status) == 0 {
          may_skip(routes, from, end.point, status)
        })
    }
  } by {
    path_goes_on(routes, from, end, avoided, next, longer)
  }
}

proof fn is_on_a_path(routes: Routes, from: Point, end: Stop, avoided: Text?, stop: Stop) {
  require is_priced(routes, from, end)
    and is_priced(routes, from, stop)
    and leads_on(routes, from, end, avoided, stop)

  claim if stop != end and stop.point.status is some(status) {
    may_assume(routes, from, end.point, status)
  }

  claim if stop.cost == 0 and avoided is some(status) { may_skip(routes, from, end.point, status) }

  path_to_is_cheapest(routes, from, stop.point, stop.cost)
  path_goes_on(routes, from, end, avoided, stop, Path {
    points: path_to(routes, from, stop.point, stop.cost),
  })
}

spec fn is_all_traced(
  routes: Routes,
  from: Point,
  end: Stop,
  avoided: Text?,
  found: [Stop],
) -> Bool {
  is_priced(routes, from, end)
    and is_traced(routes, from, avoided, found, end)
    and every stop in found {
      is_on_the_way(routes, from, end, avoided, stop)
        and is_traced(routes, from, avoided, found, stop)
    }
}
