// Why each end of a range is met: for each front there are lines that have its value, and they can
// be continued in each way that the sweep goes on.
part of ties

// Whether some lines have got to a mark at `position`, on the way to a repair of this total cost.
spec fn gets_to(
  routes: Routes,
  history: [Entry],
  total: Int,
  position: Int,
  measure: Measure,
  mark: Mark,
  lines: [Line],
) -> Bool {
  progress_of(routes, history, lines)
      == Progress { last: mark.last, next: position, is_mid_swap: false, cost: total - mark.left }
    and value_of(routes, lines, measure) == mark.value
}

spec fn is_reached(
  routes: Routes,
  history: [Entry],
  total: Int,
  position: Int,
  measure: Measure,
  mark: Mark?,
) -> Bool {
  opaque

  goal = mark else return true
  any lines: Lines {
    gets_to(routes, history, total, position, measure, goal, lines.all)
  }
}

spec fn Sweep.is_met(self, position: Int, measure: Measure) -> Bool {
  is_reached(@routes, @history, @cost, position + 1, measure, @mid_swap?.mark(measure))
    and every front in @fronts {
      is_reached(@routes, @history, @cost, position, measure, front.mark(measure))
    }
}

spec fn with_path(lines: [Line], path: [Point]) -> [Line] {
  last = path.last() else return lines
  with_path(lines, path[..path.size - 1])
    + [:assumed(Assumed { status: last.status else "", earliest: none, latest: last.at })]
}

proof fn path_is_written(
  routes: Routes,
  history: [Entry],
  measure: Measure,
  lines: [Line],
  path: [Point],
) {
  claim if progress_of(routes, history, lines) is some(now)
      and path_cost(routes, now.last, path) is some(cost) {
    progress_of(routes, history, with_path(lines, path))
        == Progress { ..now, last: path.last() else now.last, cost: now.cost + cost }
      and value_of(routes, with_path(lines, path), measure)
        == value_of(routes, lines, measure) + measure.signed(times_on(path, measure.status))
  }

  if path.size > 0 {
    path_is_written(routes, history, measure, lines, path[..path.size - 1])
  }
}

spec fn is_top_path(
  routes: Routes,
  from: Point,
  path: [Point],
  to: Point,
  measure: Measure,
) -> Bool {
  is_cheapest_path(routes, from, path, to)
    and measure.signed(times_on(path, measure.status)) == gap_value(routes, from, to, measure)
}

proof fn has_a_top_path(routes: Routes, from: Point, to: Point, measure: Measure) {
  require routes.bridge(from, to) is not none

  claim any path: Path { is_top_path(routes, from, path.points, to, measure) }

  has_a_path(routes, from, to)
  prove every path: Path {
    if is_cheapest_path(routes, from, path.points, to) {
      if times_on(path.points, measure.status) == 0 {
        may_skip(routes, from, to, measure.status)
      } else {
        may_assume(routes, from, to, measure.status) and times_on(path.points, measure.status) == 1
      }
    }
  } by {
    path_is_within_bounds(routes, from, path, to, measure.status)
  }
}

proof fn start_is_met(routes: Routes, history: [Entry], total: Int, measure: Measure) {
  spec start = Mark { last: beginning(), left: total, value: 0 }

  claim is_reached(routes, history, total, 0, measure, start)

  prove gets_to(routes, history, total, 0, measure, start, Lines { all: [] }.all)
}

proof fn drop_is_met(
  routes: Routes,
  history: [Entry],
  total: Int,
  position: Int,
  measure: Measure,
  mark: Mark,
  lines: [Line],
) {
  require history.size <= 1 << 56
    and gets_to(routes, history, total, position, measure, mark, lines)

  claim is_reached(
    routes,
    history,
    total,
    position + 1,
    measure,
    dropped_mark(routes, history, position, measure, mark),
  )

  next = dropped_mark(routes, history, position, measure, mark) else return
  entry = history[position]
  longer = Lines {
    all: lines + [:dropped(Recorded { position, status: entry.status, at: entry.at })],
  }

  prove gets_to(routes, history, total, position + 1, measure, next, longer.all)
}

proof fn keep_is_met(
  routes: Routes,
  history: [Entry],
  total: Int,
  position: Int,
  measure: Measure,
  mark: Mark,
  lines: [Line],
) {
  require history.size <= 1 << 56
    and gets_to(routes, history, total, position, measure, mark, lines)

  spec kept = kept_mark(routes, history, position, measure, mark)

  claim is_reached(routes, history, total, position + 1, measure, kept)

  next = kept else return
  entry = history[position]
  has_a_top_path(routes, mark.last, next.last, measure)
  prove every path: Path {
    if is_top_path(routes, mark.last, path.points, next.last, measure) {
      is_reached(routes, history, total, position + 1, measure, kept)
    }
  } by {
    path_is_written(routes, history, measure, lines, path.points)
    line: Line = :kept(Recorded { position, status: entry.status, at: entry.at })
    longer = Lines { all: with_path(lines, path.points) + [line] }
    prove gets_to(routes, history, total, position + 1, measure, next, longer.all)
  }
}

proof fn swap_is_met(
  routes: Routes,
  history: [Entry],
  total: Int,
  position: Int,
  measure: Measure,
  mark: Mark,
  lines: [Line],
) {
  require history.size <= 1 << 56
    and gets_to(routes, history, total, position, measure, mark, lines)

  spec swapped = swapped_mark(routes, history, position, measure, mark)

  claim is_reached(routes, history, total, position + 2, measure, swapped)

  next = swapped else return
  a = history[position]
  b = history[position + 1]
  (first, last) = swapped_pair(a, b)
  has_a_top_path(routes, mark.last, first, measure)
  has_a_top_path(routes, first, last, measure)
  prove every to_first: Path {
    every to_last: Path {
      if is_top_path(routes, mark.last, to_first.points, first, measure)
          and is_top_path(routes, first, to_last.points, last, measure) {
        is_reached(routes, history, total, position + 2, measure, swapped)
      }
    }
  } by {
    opening: Line = :swapped(Recorded { position: position + 1, status: b.status, at: first.at })
    closing: Line = :swapped(Recorded { position, status: a.status, at: last.at })
    half = with_path(lines, to_first.points) + [opening]
    path_is_written(routes, history, measure, lines, to_first.points)
    prove progress_of(routes, history, half) is some(now)
      and now.is_mid_swap
      and now.next == position
      and now.last == first
    path_is_written(routes, history, measure, half, to_last.points)
    longer = Lines { all: with_path(half, to_last.points) + [closing] }
    prove gets_to(routes, history, total, position + 2, measure, next, longer.all)
  }
}

spec fn is_each_way_reached(
  routes: Routes,
  history: [Entry],
  total: Int,
  position: Int,
  measure: Measure,
  mark: Mark,
) -> Bool {
  is_reached(
    routes,
    history,
    total,
    position + 1,
    measure,
    dropped_mark(routes, history, position, measure, mark),
  )
    and is_reached(
      routes,
      history,
      total,
      position + 1,
      measure,
      kept_mark(routes, history, position, measure, mark),
    )
    and is_reached(
      routes,
      history,
      total,
      position + 2,
      measure,
      swapped_mark(routes, history, position, measure, mark),
    )
}

proof fn each_way_is_met(
  routes: Routes,
  history: [Entry],
  total: Int,
  position: Int,
  measure: Measure,
  mark: Mark,
) {
  require history.size <= 1 << 56 and is_reached(routes, history, total, position, measure, mark)

  claim is_each_way_reached(routes, history, total, position, measure, mark)

  prove every lines: Lines {
    if gets_to(routes, history, total, position, measure, mark, lines.all) {
      is_each_way_reached(routes, history, total, position, measure, mark)
    }
  } by {
    drop_is_met(routes, history, total, position, measure, mark, lines.all)
    keep_is_met(routes, history, total, position, measure, mark, lines.all)
    swap_is_met(routes, history, total, position, measure, mark, lines.all)
  }
}

proof fn stays_met(before: Sweep, position: Int, after: Sweep, measure: Measure) {
  require after.has_the_job_of(before) and before.history.size <= 1 << 56
  require before.is_met(position, measure) and before.accounts_for(position, after, measure)

  claim after.is_met(position + 1, measure)

  prove every front in before.fronts {
    is_each_way_reached(
      before.routes,
      before.history,
      before.cost,
      position,
      measure,
      front.mark(measure),
    )
  } by {
    each_way_is_met(
      before.routes,
      before.history,
      before.cost,
      position,
      measure,
      front.mark(measure),
    )
  }
}

// Whether some cheapest repair has this value.
spec fn is_had(routes: Routes, history: [Entry], measure: Measure, value: Int) -> Bool {
  any lines: Lines {
    is_cheapest(routes, history, lines.all) and value_of(routes, lines.all, measure) == value
  }
}

spec fn is_all_met(routes: Routes, history: [Entry], tally: Tally) -> Bool {
  every measure: Measure { is_had(routes, history, measure, tally.value(measure)) }
}

// Whether some cheapest repair leaves a status unrecorded just so many times.
spec fn is_missed(routes: Routes, history: [Entry], status: Text, times: Int) -> Bool {
  any lines: Lines {
    is_cheapest(routes, history, lines.all) and times_missing(lines.all, status) == times
  }
}

proof fn value_is_missed(routes: Routes, history: [Entry], measure: Measure, tally: Tally) {
  require is_all_met(routes, history, tally)

  spec times = max(0, measure.signed(tally.value(measure)))

  claim is_missed(routes, history, measure.status, times)

  prove every lines: Lines {
    if is_cheapest(routes, history, lines.all)
        and value_of(routes, lines.all, measure) == tally.value(measure) {
      times_missing(lines.all, measure.status) == times
    }
  } by {
    value_is_what_is_unrecorded(routes, history, lines.all, measure)
  }
}
