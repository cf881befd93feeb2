// Finds how much of a history can be repaired at all, in one pass from the start.
//
// Costs don't matter here, and an earlier time leaves more room for what follows. So the pass only
// has to remember the earliest time at which a repair can be in each status.
part of search

// The points at which a repair of the entries so far can end. `mid_swap` is where it would end if
// the last of them were swapped with the next.
data Ends { points: List<Point>, mid_swap: Point? }

// Returns the size of the longest opening that can be repaired, which may be the whole history.
internal fn longest_repairable(routes: Routes, history: [Entry]) -> Size {
  claim result <= history.size and is_repairable(routes, history[..result])
  claim every size in result + 1..=history.size { not is_repairable(routes, history[..size]) }
  claim every rival: List<Line> {
    if cost_of(routes.graph.lifecycle, routes.costs, history, rival) is not none {
      result == history.size
    }
  } by {
    no_rival_is_cheaper(routes, history, rival)
  }

  if history.all(entry => routes.costs.to_drop_as_spurious(entry) is not none) {
    proof all_can_be_dropped(routes, history, 0)
    return history.size
  }

  var ends = Ends { points: [beginning()], mid_swap: none }, longest = 0
  for position in 0..history.size {
    invariant every size in position..=history.size {
      is_repairable(routes, history[..size]) == can_go_on(routes, history[..size], ends, position)
    }

    ends.pass_entry(routes, history, position)
    prove is_repairable(routes, history[..position + 1]) == not ends.points.is_empty() by {
      any_end_will_do(routes, history[..position + 1], ends)
    }

    if not ends.points.is_empty() { longest = position + 1 }
  }

  longest
}

// Moves on by one entry, which may be dropped, kept, or swapped with either neighbor.
fn Ends.pass_entry(edit self, routes: Routes, history: [Entry], position: Size) {
  proved require position < history.size

  claim every size in position + 1..=history.size {
    can_go_on(routes, history[..size], self, position + 1)
      == can_go_on(routes, history[..size], old self, position)
  } by {
    ends_carry_on(routes, history[..size], position, old self, self)
  }

  kept = history[position].point()
  can_keep = can_reach(routes, @points, kept)
  next_swap = end_of_swap(routes, history, @points, position)

  if routes.costs.to_drop_at(history, position) is none { @points.clear() }
  if can_keep { add_end(edit @points, kept) }
  if replace(edit @mid_swap, next_swap) is some(swapped) { add_end(edit @points, swapped) }
}

fn can_reach(routes: Routes, ends: [Point], to: Point) -> Bool {
  claim result == reaches(routes, ends, to)

  ends.any(from => routes.cheapest(from, to) is not none)
}

// Where swapping an entry with the next would end, or none if they can't be swapped.
fn end_of_swap(routes: Routes, history: [Entry], ends: [Point], position: Size) -> Point? {
  claim result == swap_end(routes, history, ends, position)

  entry = try history.get(position)
  neighbor = try history.get(position + 1)
  _ = try routes.costs.to_swap(entry, neighbor)
  (first, second) = swapped_pair(entry, neighbor)
  _ = try routes.cheapest(first, second)
  if can_reach(routes, ends, first) { second } else { none }
}

fn add_end(edit ends: List<Point>, take point: Point) {
  claim has_as_early(ends, point) and every end in old ends { has_as_early(ends, end) }
  claim every end in ends { end == point or (old ends).has(end) }

  if ends.find_where(end => end.status == point.status) is some(i) {
    if point.at < ends[i].at { ends[i] = point }
  } else {
    ends.push(point)
  }
}
