// Why no rival repair is cheaper: whatever line a rival adds, what it has spent plus the least that
// the rest can cost never goes down.
part of search

// The least that it costs to finish a repair that has got this far.
internal spec fn least_to_finish(routes: Routes, history: [Entry], now: Progress) -> Int? {
  if not now.is_mid_swap { return least(routes, history, now.last, now.next) }
  (_, second) = swapped_pair(try history.get(now.next), try history.get(now.next + 1))
  both(routes.bridge(now.last, second), least(routes, history, second, now.next + 2))
}

internal proof fn no_rival_is_cheaper(routes: Routes, history: [Entry], rival: [Line]) {
  claim if replay(routes.graph.lifecycle, routes.costs, history, rival) is some(now) {
    is_at_most(
      least(routes, history, beginning(), 0),
      both(now.cost, least_to_finish(routes, history, now)),
    )
  }

  line = rival.last() else return
  earlier = rival[..rival.size - 1]
  no_rival_is_cheaper(routes, history, earlier)
  now = replay(routes.graph.lifecycle, routes.costs, history, earlier) else return
  no_line_gains(routes, history, now, line)
}

internal proof fn no_line_gains(routes: Routes, history: [Entry], now: Progress, line: Line) {
  claim if account_for(routes.costs, history, now, line) is some(after)
      and (line is :dropped(_) or routes.graph.lifecycle.permits(now.last, after.last)) {
    is_at_most(
      both(now.cost, least_to_finish(routes, history, now)),
      both(after.cost, least_to_finish(routes, history, after)),
    )
  }

  to = line.point()
  if not routes.graph.lifecycle.permits(now.last, to) { return }
  transition_is_free(routes, now.last, to)
  assuming_gains_nothing(routes, history, now.last, to, now.next)
  entry = history.get(now.next) else return
  neighbor = history.get(now.next + 1) else return
  detour_is_no_cheaper(routes, now.last, to, swapped_pair(entry, neighbor).1)
}

proof fn assuming_gains_nothing(
  routes: Routes,
  history: [Entry],
  from: Point,
  via: Point,
  position: Int,
) {
  require routes.graph.lifecycle.permits(from, via)

  claim if via.status is some(status) {
    is_at_most(
      least(routes, history, from, position),
      both(routes.costs.to_assume(status), least(routes, history, via, position)),
    )
  }

  decreases history.size - position

  entry = history.get(position) else return
  assuming_gains_nothing(routes, history, from, via, position + 1)
  detour_is_no_cheaper(routes, from, via, entry.point())

  neighbor = history.get(position + 1) else return

  // The entry may be swapped instead, and then the detour leads to its neighbor.
  detour_is_no_cheaper(routes, from, via, swapped_pair(entry, neighbor).0)
}
