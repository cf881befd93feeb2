// Works out which statuses a gap's cheapest routes assume, without listing the routes.
//
// It traces the stops of gaps.stet back from the later entry, and notes how long the gap has to be
// for each of them. So one trace also answers for each shorter gap that costs the same.
import ./gaps {
  Path, Stop, going_on_is_no_cheaper, is_cheapest_path, is_just_before, may_assume, may_skip,
  path_to, path_to_is_cheapest, shorter_is_cheapest, stops_before, times_on,
}
import ./lifecycle { Point }
import ./routes { Routes }

part proofs/tracing, proofs/needs

// How long a gap has to be for some cheapest route to assume a status, and for one to skip it.
pub data Needs { to_assume: Duration, to_skip: Duration? }

// Whether every cheapest route across a gap of this length assumes the status.
pub fn Needs.is_certain(self, gap: Duration) -> Bool {
  not (@to_skip is some(least) and least <= gap)
}

// The statuses that some cheapest route between two points assumes. Their needs also hold for each
// shorter gap that costs the same, since its cheapest routes are just those of these that fit.
//
// No cheapest route assumes a status twice, since leaving out the loop would cost less.
internal fn assumed_statuses(routes: Routes, from: Point, to: Point) -> Map<Text, Needs> {
  proved require routes.bridge(from, to) is not none

  claim every gap: Gap {
    if gap.is_within(routes, from, to) {
      every status: Text { gap.has_needs(routes, status, result.get(status)) }
    }
  }

  route = routes.cheapest(from, to) else panic("an entry is only placed if a route fits")
  end = Stop { point: to, cost: route.cost }
  shortest = gap_through(routes, from, end, end)
  quickest = on_quickest_route(routes, from, end, shortest)
  possible = gaps_to_assume(routes, from, end)
  var statuses = Map<Text, Needs>()
  for status, to_assume in possible {
    invariant every name: Text {
      statuses.get(name)?.to_assume == if _rest.has(name) { none } else { possible.get(name) }
    }

    invariant every name, needs in statuses {
      is_skipped_from(routes, from, to, name, needs.to_skip)
    }

    // The quickest route fits in all of those gaps, so only its statuses can ever be certain.
    to_skip = if quickest.has(status) { gap_around(routes, from, end, status) } else { shortest }
    statuses[status] = Needs { to_assume, to_skip }
  }

  statuses
}

// The statuses of one cheapest route that fits in the shortest gap.
fn on_quickest_route(routes: Routes, from: Point, end: Stop, shortest: Duration) -> List<Text> {
  proved require is_priced(routes, from, end) and every length: Duration {
    has_room(routes, from, end, end, length) == (shortest <= length)
  }

  claim result.is_empty() or end.cost > 0
  claim every name: Text {
    result.has(name) or is_skipped_from(routes, from, end.point, name, shortest)
  }

  var statuses = List<Text>()
  var next = Stop { ..end, point: Point { ..end.point, at: from.at + shortest } }
  spec soonest = next
  prove Gap { from, to: soonest.point }.is_within(routes, from, end.point)
  while next.cost > 0 {
    invariant is_priced(routes, from, next) and leads_on(routes, from, soonest, none, next)
    invariant every name: Text {
      statuses.has(name) or leads_on(routes, from, soonest, name, next)
    }

    decreases next.cost

    spec later = next
    next = stops_before(routes, from, next)[0]
    prove is_just_before(routes, from, next, later) and next.cost < later.cost

    if next.point.status is some(status) { statuses.push(status) }
  }

  prove every name: Text {
    if leads_on(routes, from, soonest, name, next) {
      is_skipped_from(routes, from, end.point, name, shortest)
    }
  } by {
    quickest_always_fits(routes, from, end.point, soonest, name, next)
  }

  statuses
}

// For each status that some cheapest route assumes, the shortest gap that has room for such a
// route.
fn gaps_to_assume(routes: Routes, from: Point, end: Stop) -> Map<Text, Duration> {
  proved require is_priced(routes, from, end)

  claim every gap: Gap {
    every name: Text {
      if gap.is_within(routes, from, end.point) {
        may_assume(routes, gap.from, gap.to, name) == is_met(result.get(name), gap.length())
      }
    }
  }

  var statuses = Map<Text, Duration>()
  stops = trace_back(routes, from, end, avoided: none)
  for done, stop in stops {
    invariant every name: Text {
      every length: Duration {
        is_met(statuses.get(name), length) == any earlier in stops[..done] {
          earlier.point.status == name and has_room(routes, from, earlier, end, length)
        }
      }
    }

    if stop.point.status is some(status) {
      gap = gap_through(routes, from, stop, end)
      edit least = statuses.get_or_insert(status, gap)
      least = min(least, gap)
    }
  }

  prove every gap: Gap {
    every name: Text {
      if gap.is_within(routes, from, end.point) {
        may_assume(routes, gap.from, gap.to, name) == is_met(statuses.get(name), gap.length())
      }
    }
  } by {
    if gap.is_within(routes, from, end.point) {
      finds_each_status(routes, from, end, stops, gap, name)
    }
  }

  statuses
}

// The shortest gap that has room for a cheapest route through a stop.
fn gap_through(routes: Routes, from: Point, stop: Stop, end: Stop) -> Duration {
  proved require is_priced(routes, from, stop) and stop.point.at <= end.point.at

  claim every length: Duration {
    has_room(routes, from, stop, end, length) == (result <= length)
  }

  before = routes.shortest_gap(from.status, stop.point.status, stop.cost)
    else panic("a route leads to every stop")
  before + (end.point.at - stop.point.at)
}

// The shortest gap that has room for a cheapest route without a status, if this one has.
fn gap_around(routes: Routes, from: Point, end: Stop, status: Text) -> Duration? {
  proved require is_priced(routes, from, end) and end.cost > 0

  claim is_skipped_from(routes, from, end.point, status, result)

  stops = trace_back(routes, from, end, avoided: status)
  prove every gap: Gap {
    if gap.is_within(routes, from, end.point) {
      may_skip(routes, gap.from, gap.to, status) == any stop in stops {
        stop.cost == 0 and has_room(routes, from, stop, end, gap.length())
      }
    }
  } by {
    finds_a_way_around(routes, from, end, stops, gap, status)
  }

  stops.filter(stop => stop.cost == 0).map(stop => gap_through(routes, from, stop, end)).min()
}

// The stops on the way back from `end` that don't pass the avoided status. A route gets through if
// one of them has a cost of 0.
fn trace_back(routes: Routes, from: Point, end: Stop, avoided: Text?) -> List<Stop> {
  proved require is_priced(routes, from, end)

  claim is_all_traced(routes, from, end, avoided, result)

  var found = List<Stop>(), layer: List<Stop> = [end]
  spec var dearest = Int(end.cost)
  while not layer.is_empty() {
    invariant every stop in layer { stop.cost <= dearest }
    invariant every stop in layer { leads_on(routes, from, end, avoided, stop) }
    invariant every stop in found { is_on_the_way(routes, from, end, avoided, stop) }
    invariant layer.has(end) or is_traced(routes, from, avoided, found, end)
    invariant every stop in found {
      layer.has(stop) or is_traced(routes, from, avoided, found, stop)
    }

    decreases dearest

    spec was_found = found
    spec was_layer = layer
    layer = layer_before(routes, from, layer, avoided)
    found.extend(layer)
    spec dearest -= 1
    prove every next in was_layer { is_traced(routes, from, avoided, found, next) }
    prove every stop: Stop {
      if has_as_late(was_found, stop) { has_as_late(found, stop) }
    }
  }

  found
}

// The stops that come just before any of these.
fn layer_before(routes: Routes, from: Point, layer: [Stop], avoided: Text?) -> List<Stop> {
  claim every next in layer { is_traced(routes, from, avoided, result, next) }
  claim every stop in result {
    stop.point.status != avoided and any next in layer { is_just_before(routes, from, stop, next) }
  }

  stops = layer.flat_map(next => stops_before(routes, from, next))
  allowed = stops.filter(stop => stop.point.status != avoided)

  // Without this step, the search for a proof is slow and sometimes fails.
  prove every next in layer {
    every stop: Stop {
      if is_just_before(routes, from, stop, next) and stop.point.status != avoided {
        allowed.has(stop)
      }
    }
  } by {
    if is_just_before(routes, from, stop, next) { prove stops_before(routes, from, next).has(stop) }
  }

  latest_of(allowed)
}

// Of two stops that only differ in their times, this keeps the later, which leaves more room.
fn latest_of(stops: [Stop]) -> List<Stop> {
  claim every stop in stops { has_as_late(result, stop) }
  claim every stop in result { stops.has(stop) }

  var latest = Map<(Text?, u64), Stop>()
  for done, stop in stops {
    invariant every key, known in latest {
      key == (known.point.status, known.cost) and stops.has(known)
    }

    invariant every earlier in stops[..done] {
      latest.get((earlier.point.status, earlier.cost)) is some(known)
        and earlier.point.at <= known.point.at
    }

    edit known = latest.get_or_insert((stop.point.status, stop.cost), stop)
    if known.point.at < stop.point.at { known = stop }
  }

  latest.values()
}
