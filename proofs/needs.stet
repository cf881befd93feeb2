// Why one trace answers for each shorter gap that costs the same: line the two gaps up by their
// ends, and the shorter one's cheapest paths pass just those stops that it has room for.
part of needs

pub spec data Gap { from: Point, to: Point }

pub spec fn Gap.length(self) -> Duration { @to.at - @from.at }

// Whether a gap has the same statuses and cost as the one between two points, and is no longer.
pub spec fn Gap.is_within(self, routes: Routes, from: Point, to: Point) -> Bool {
  @from.status == from.status
    and @to.status == to.status
    and routes.bridge(@from, @to) == routes.bridge(from, to)
    and @length() <= to.at - from.at
}

spec fn is_met(need: Duration?, length: Duration) -> Bool {
  need is some(least) and least <= length
}

// Whether some needs tell the truth about a status in a gap. One that has none is never assumed.
pub spec fn Gap.has_needs(self, routes: Routes, status: Text, needs: Needs?) -> Bool {
  may_assume(routes, @from, @to, status) == is_met(needs?.to_assume, @length())
    and (needs is none or may_skip(routes, @from, @to, status) == is_met(needs?.to_skip, @length()))
}

spec fn is_skipped_from(
  routes: Routes,
  from: Point,
  to: Point,
  status: Text,
  need: Duration?,
) -> Bool {
  opaque

  every gap: Gap {
    if gap.is_within(routes, from, to) {
      may_skip(routes, gap.from, gap.to, status) == is_met(need, gap.length())
    }
  }
}

// Whether a gap of this length can get to a stop for its cost, and leave it as long before the end.
spec fn has_room(routes: Routes, from: Point, stop: Stop, end: Stop, length: Duration) -> Bool {
  routes.can_fill(
    from.status,
    stop.point.status,
    length - (end.point.at - stop.point.at),
    stop.cost,
  )
}

// A stop, as long before the end of another gap.
spec fn moved(stop: Stop, end: Stop, gap: Gap) -> Stop {
  if stop.point.status is none { return stop }
  Stop { ..stop, point: Point { ..stop.point, at: gap.to.at - (end.point.at - stop.point.at) } }
}

proof fn room_is_enough(
  routes: Routes,
  from: Point,
  end: Stop,
  avoided: Text?,
  stop: Stop,
  gap: Gap,
) {
  require is_priced(routes, from, end) and leads_on(routes, from, end, avoided, stop)
  require gap.from.status == from.status
    and gap.to.status == end.point.status
    and routes.bridge(gap.from, gap.to) == end.cost
  require has_room(routes, from, stop, end, gap.length())

  claim is_priced(routes, gap.from, moved(stop, end, gap))
  claim leads_on(routes, gap.from, moved(end, end, gap), avoided, moved(stop, end, gap))
  decreases u64.max_value() - stop.cost

  if stop == end { return }

  prove every next: Stop {
    if is_just_before(routes, from, stop, next) and leads_on(routes, from, end, avoided, next) {
      is_just_before(routes, gap.from, moved(stop, end, gap), moved(next, end, gap))
        and leads_on(routes, gap.from, moved(end, end, gap), avoided, moved(next, end, gap))
    }
  } by {
    going_on_is_no_cheaper(
      routes,
      gap.from,
      moved(stop, end, gap).point,
      moved(next, end, gap).point,
    )
    room_is_enough(routes, from, end, avoided, next, gap)
  }
}

// Whether a stop is where one of a gap's cheapest paths gets to, and no further from the end.
spec fn lines_up(
  routes: Routes,
  from: Point,
  end: Stop,
  stop: Stop,
  gap: Gap,
  path: [Point],
  to: Point,
) -> Bool {
  is_cheapest_path(routes, gap.from, path, to)
    and is_priced(routes, from, stop)
    and routes.bridge(gap.from, to) == stop.cost
    and to.status == stop.point.status
    and 0s <= end.point.at - stop.point.at <= gap.to.at - to.at
}

proof fn lines_up_before(
  routes: Routes,
  from: Point,
  end: Stop,
  next: Stop,
  gap: Gap,
  path: [Point],
  to: Point,
) {
  require gap.is_within(routes, from, end.point)
    and lines_up(routes, from, end, next, gap, path, to)

  claim path.is_empty() == (next.cost == 0)
  claim has_room(routes, from, next, end, gap.length())
  claim if path.last() is some(last) {
    any stop: Stop {
      is_just_before(routes, from, stop, next)
        and lines_up(routes, from, end, stop, gap, path[..path.size - 1], last)
    }
  }

  last = path.last() else return
  shorter_is_cheapest(routes, gap.from, path, to)
  cost = routes.bridge(gap.from, last) else return
  status = to.status else return
  ways = routes.graph.arrivals_at(status)
  way = ways.first_where(way => way.from == last.status and way.min_wait <= to.at - last.at)
    else return
  stop = Stop {
    point: Point { status: last.status, at: next.point.at - way.min_wait },
    cost: u64(cost),
  }

  going_on_is_no_cheaper(routes, from, stop.point, next.point)
  prove is_just_before(routes, from, stop, next)
    and lines_up(routes, from, end, stop, gap, path[..path.size - 1], last)
}

proof fn path_is_traced(
  routes: Routes,
  from: Point,
  end: Stop,
  avoided: Text?,
  found: [Stop],
  next: Stop,
  gap: Gap,
  path: [Point],
  to: Point,
) {
  require is_all_traced(routes, from, end, avoided, found)
    and is_traced(routes, from, avoided, found, next)
  require gap.is_within(routes, from, end.point)
    and lines_up(routes, from, end, next, gap, path, to)
  require times_on(path, avoided) == 0

  claim every point in path {
    any stop in found {
      stop.point.status == point.status and has_room(routes, from, stop, end, gap.length())
    }
  }

  claim path.is_empty() or any stop in found {
    stop.cost == 0 and has_room(routes, from, stop, end, gap.length())
  }

  decreases path.size

  last = path.last() else return
  earlier = path[..path.size - 1]
  lines_up_before(routes, from, end, next, gap, path, to)
  prove any stop in found { lines_up(routes, from, end, stop, gap, earlier, last) }
  known =
    found.first_where(stop => lines_up(routes, from, end, stop, gap, earlier, last)) else return
  path_is_traced(routes, from, end, avoided, found, known, gap, earlier, last)
}

proof fn finds_each_status(
  routes: Routes,
  from: Point,
  end: Stop,
  found: [Stop],
  gap: Gap,
  status: Text,
) {
  require is_all_traced(routes, from, end, none, found) and gap.is_within(routes, from, end.point)

  spec is_found = any stop in found {
    stop.point.status == status and has_room(routes, from, stop, end, gap.length())
  }

  claim may_assume(routes, gap.from, gap.to, status) == is_found

  if found.first_where(
    stop => stop.point.status == status and has_room(routes, from, stop, end, gap.length())
  ) is some(stop) {
    room_is_enough(routes, from, end, none, stop, gap)
    is_on_a_path(routes, gap.from, moved(end, end, gap), none, moved(stop, end, gap))
  }

  prove every path: Path {
    if is_cheapest_path(routes, gap.from, path.points, gap.to)
        and times_on(path.points, status) > 0 {
      is_found
    }
  } by {
    path_is_traced(routes, from, end, none, found, end, gap, path.points, gap.to)
  }
}

proof fn finds_a_way_around(
  routes: Routes,
  from: Point,
  end: Stop,
  found: [Stop],
  gap: Gap,
  status: Text,
) {
  require is_all_traced(routes, from, end, status, found) and end.cost > 0
  require gap.is_within(routes, from, end.point)

  spec is_found = any stop in found {
    stop.cost == 0 and has_room(routes, from, stop, end, gap.length())
  }

  claim may_skip(routes, gap.from, gap.to, status) == is_found

  if found.first_where(stop => stop.cost == 0 and has_room(routes, from, stop, end, gap.length()))
      is some(stop) {
    room_is_enough(routes, from, end, status, stop, gap)
    is_on_a_path(routes, gap.from, moved(end, end, gap), status, moved(stop, end, gap))
  }

  prove every path: Path {
    if is_cheapest_path(routes, gap.from, path.points, gap.to)
        and times_on(path.points, status) == 0 {
      is_found
    }
  } by {
    path_is_traced(routes, from, end, status, found, end, gap, path.points, gap.to)
  }
}

// `soonest` ends the shortest gap that costs as much as the one up to `to`.
proof fn quickest_always_fits(
  routes: Routes,
  from: Point,
  to: Point,
  soonest: Stop,
  status: Text,
  first: Stop,
) {
  spec shortest = soonest.point.at - from.at

  require is_priced(routes, from, soonest)
    and leads_on(routes, from, soonest, status, first)
    and first.cost == 0
  require to.status == soonest.point.status and routes.bridge(from, to) == soonest.cost
  require every length: Duration {
    if routes.can_fill(from.status, to.status, length, soonest.cost) { shortest <= length }
  }

  claim is_skipped_from(routes, from, to, status, shortest)

  prove every gap: Gap {
    if gap.is_within(routes, from, to) {
      shortest <= gap.length() and may_skip(routes, gap.from, gap.to, status)
    }
  } by {
    room_is_enough(routes, from, soonest, status, first, gap)
    is_on_a_path(routes, gap.from, moved(soonest, soonest, gap), status, moved(first, soonest, gap))
  }
}
