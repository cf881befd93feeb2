// Why no explanation falls outside a range: as far as any cheapest rival has got, some front has a
// value that's as high as the rival's.
part of ties

// How many more entries of a status some lines assume than they drop, with the measure's sign.
spec fn value_of(routes: Routes, lines: [Line], measure: Measure) -> Int {
  line = lines.last() else return 0
  value_of(routes, lines[..lines.size - 1], measure) + match line {
    :assumed(entry) => measure.signed(Int(entry.status == measure.status))
    :dropped(entry) => drop_value(routes, entry.status, measure)
    :kept(_) | :swapped(_) => 0
  }
}

spec fn progress_of(routes: Routes, history: [Entry], lines: [Line]) -> Progress? {
  replay(routes.graph.lifecycle, routes.costs, history, lines)
}

// Whether some lines are the beginning of a cheapest repair.
spec fn is_on_course(routes: Routes, history: [Entry], lines: [Line]) -> Bool {
  progress_of(routes, history, lines) is some(now)
    and least_cost(routes, history) is some(total)
    and both(now.cost, least_to_finish(routes, history, now)) == total
}

proof fn was_on_course(routes: Routes, history: [Entry], lines: [Line]) {
  require is_on_course(routes, history, lines) and lines.size > 0

  claim is_on_course(routes, history, lines[..lines.size - 1])

  earlier = lines[..lines.size - 1]
  no_rival_is_cheaper(routes, history, earlier)
  if progress_of(routes, history, earlier) is some(now) {
    no_line_gains(routes, history, now, lines[lines.size - 1])
  }
}

// Some lines as the sweep sees them. The mark leaves out the entries that were assumed since the
// last keep or swap was completed. Those are `gap`, and in the middle of a swap `first_gap` too.
spec data Reading { mark: Mark, first_gap: List<Point>, gap: List<Point> }

spec fn reading(
  routes: Routes,
  history: [Entry],
  total: Int,
  measure: Measure,
  lines: [Line],
) -> Reading {
  start = Reading {
    mark: Mark { last: beginning(), left: total, value: 0 },
    first_gap: [],
    gap: [],
  }

  line = lines.last() else return start
  now = progress_of(routes, history, lines) else return start
  then = progress_of(routes, history, lines[..lines.size - 1]) else return start
  before = reading(routes, history, total, measure, lines[..lines.size - 1])
  match line {
    :assumed(_) => Reading { ..before, gap: before.gap + [line.point()] }
    :dropped(entry) => {
      left = before.mark.left - (now.cost - then.cost)
      value = before.mark.value + drop_value(routes, entry.status, measure)
      Reading { ..before, mark: Mark { last: before.mark.last, left, value } }
    }
    :swapped(_) if now.is_mid_swap => Reading { ..before, first_gap: before.gap, gap: [] }
    :kept(_) | :swapped(_) => Reading {
      ..start,
      mark: Mark {
        last: now.last,
        left: total - now.cost,
        value: value_of(routes, lines, measure),
      },
    }
  }
}

spec fn is_read_right(
  routes: Routes,
  history: [Entry],
  total: Int,
  measure: Measure,
  seen: Reading,
  now: Progress,
  value: Int,
) -> Bool {
  from = seen.mark.last
  unmarked = now.cost - (total - seen.mark.left)
  if not now.is_mid_swap {
    return now.last == (seen.gap.last() else from)
      and path_cost(routes, from, seen.gap) == unmarked
      and value == seen.mark.value + measure.signed(times_on(seen.gap, measure.status))
  }

  a = history.get(now.next) else return false
  b = history.get(now.next + 1) else return false
  (first, _) = swapped_pair(a, b)
  now.last == (seen.gap.last() else first)
    and routes.graph.lifecycle.permits(seen.first_gap.last() else from, first)
    and both(
      path_cost(routes, from, seen.first_gap),
      both(routes.costs.to_swap(a, b), path_cost(routes, first, seen.gap)),
    ) == unmarked
    and value
      == seen.mark.value + measure.signed(
        times_on(seen.first_gap, measure.status) + times_on(seen.gap, measure.status)
      )
}

proof fn reading_is_right(
  routes: Routes,
  history: [Entry],
  total: Int,
  measure: Measure,
  lines: [Line],
) {
  claim if progress_of(routes, history, lines) is some(now) {
    is_read_right(
      routes,
      history,
      total,
      measure,
      reading(routes, history, total, measure, lines),
      now,
      value_of(routes, lines, measure),
    )
  }

  if lines.size > 0 {
    reading_is_right(routes, history, total, measure, lines[..lines.size - 1])
  }
}

// Whether the sweep, at `position`, has a front that's as high as some lines that have got as far.
spec fn Sweep.covers(self, position: Int, measure: Measure, lines: [Line]) -> Bool {
  opaque

  now = progress_of(@routes, @history, lines) else return true
  if not is_on_course(@routes, @history, lines) { return true }
  mark = reading(@routes, @history, @cost, measure, lines).mark
  if now.next == position { return any_tops(@fronts, measure, mark) }
  if now.next == position + 1 and not now.is_mid_swap and lines.last() is some(:swapped(_)) {
    tops(@mid_swap, measure, mark)
  } else {
    true
  }
}

// A list in a claim's `every` or `any` has a limit on its size, but this one doesn't.
pub spec data Lines { all: List<Line> }

spec fn Sweep.covers_all(self, position: Int, measure: Measure) -> Bool {
  every lines: Lines { @covers(position, measure, lines.all) }
}

proof fn start_is_covered(sweep: Sweep, measure: Measure, lines: [Line]) {
  require any_tops(sweep.fronts, measure, Mark { last: beginning(), left: sweep.cost, value: 0 })

  claim sweep.covers(0, measure, lines)
  claim if progress_of(sweep.routes, sweep.history, lines) is some(now) and now.next == 0 {
    reading(sweep.routes, sweep.history, sweep.cost, measure, lines).mark
      == Mark { last: beginning(), left: sweep.cost, value: 0 }
  }

  if lines.size > 0 { start_is_covered(sweep, measure, lines[..lines.size - 1]) }
}

spec fn Sweep.has_the_job_of(self, other: Sweep) -> Bool {
  identical(@routes, other.routes)
    and @history == other.history
    and @cost == other.cost
    and @limit == other.limit
}

proof fn stays_covered(
  before: Sweep,
  position: Int,
  after: Sweep,
  measure: Measure,
  lines: [Line],
) {
  require after.has_the_job_of(before) and least_cost(before.routes, before.history) == before.cost
  require before.has_right_fronts(position) and before.covers_all(position, measure)
  require before.carries_on(position, after, measure) and position >= 0

  claim after.covers(position + 1, measure, lines)

  routes = before.routes
  history = before.history
  line = lines.last() else return
  if not is_on_course(routes, history, lines) { return }
  earlier = lines[..lines.size - 1]
  was_on_course(routes, history, lines)
  then = progress_of(routes, history, earlier) else return
  now = progress_of(routes, history, lines) else return
  was = reading(routes, history, before.cost, measure, earlier).mark
  mark = reading(routes, history, before.cost, measure, lines).mark
  if now.next == then.next {
    stays_covered(before, position, after, measure, earlier)
  } else if then.next == position {
    prove before.covers(position, measure, Lines { all: earlier }.all)
    prove any_tops(before.fronts, measure, was)
    front = before.fronts.first_where(front => tops(front, measure, was)) else return
    match line {
      :dropped(_) =>
        drop_is_marked(routes, history, before.cost, measure, lines, front.mark(measure))
      :kept(_) => keep_is_marked(routes, history, before.cost, measure, lines, front.mark(measure))
      else => swap_is_marked(routes, history, before.cost, measure, lines, front.mark(measure))
    }
  } else {
    prove before.covers(position, measure, Lines { all: lines }.all)
  }
}

// Whether some lines are on course, and a front's mark was as high as they were before the last.
spec fn was_topped(
  routes: Routes,
  history: [Entry],
  total: Int,
  measure: Measure,
  lines: [Line],
  high: Mark,
) -> Bool {
  lines.size > 0
    and is_on_course(routes, history, lines)
    and least_cost(routes, history) == total
    and is_as_high(high, reading(routes, history, total, measure, lines[..lines.size - 1]).mark)
    and progress_of(routes, history, lines[..lines.size - 1]) is some(then)
    and is_at_most(high.left, least(routes, history, high.last, then.next))
}

proof fn drop_is_marked(
  routes: Routes,
  history: [Entry],
  total: Int,
  measure: Measure,
  lines: [Line],
  high: Mark,
) {
  require was_topped(routes, history, total, measure, lines, high)
    and lines.last() is some(:dropped(_))

  claim progress_of(routes, history, lines) is some(now)
    and dropped_mark(routes, history, now.next - 1, measure, high) is some(next)
    and is_as_high(next, reading(routes, history, total, measure, lines).mark)

  reading_is_right(routes, history, total, measure, lines)
  if progress_of(routes, history, lines) is some(now) {
    floor_is_a_floor(routes, history, now.last, now.next)
  }
}

proof fn keep_is_marked(
  routes: Routes,
  history: [Entry],
  total: Int,
  measure: Measure,
  lines: [Line],
  high: Mark,
) {
  require was_topped(routes, history, total, measure, lines, high)
    and lines.last() is some(:kept(_))

  claim progress_of(routes, history, lines) is some(now)
    and kept_mark(routes, history, now.next - 1, measure, high) is some(next)
    and is_as_high(next, reading(routes, history, total, measure, lines).mark)

  claim progress_of(routes, history, lines) is some(now)
    and is_cheapest_path(
      routes,
      high.last,
      reading(routes, history, total, measure, lines[..lines.size - 1]).gap,
      now.last,
    )

  earlier = lines[..lines.size - 1]
  reading_is_right(routes, history, total, measure, earlier)
  now = progress_of(routes, history, lines) else return
  gap = reading(routes, history, total, measure, earlier).gap
  no_path_is_cheaper(routes, high.last, gap, now.last)
  path_is_within_bounds(routes, high.last, Path { points: gap }, now.last, measure.status)
}

proof fn swap_is_marked(
  routes: Routes,
  history: [Entry],
  total: Int,
  measure: Measure,
  lines: [Line],
  high: Mark,
) {
  require was_topped(routes, history, total, measure, lines, high)
    and lines.last() is some(:swapped(_))
  require progress_of(routes, history, lines)?.is_mid_swap == false

  claim progress_of(routes, history, lines) is some(now)
    and swapped_mark(routes, history, now.next - 2, measure, high) is some(next)
    and is_as_high(next, reading(routes, history, total, measure, lines).mark)

  claim progress_of(routes, history, lines) is some(now)
    and if placed_by(history, now.next - 2, :swap) is [first, last] {
      before = reading(routes, history, total, measure, lines[..lines.size - 1])
      is_cheapest_path(routes, high.last, before.first_gap, first)
        and is_cheapest_path(routes, first, before.gap, last)
    }

  earlier = lines[..lines.size - 1]
  reading_is_right(routes, history, total, measure, earlier)
  then = progress_of(routes, history, earlier) else return
  (first, last) = swapped_pair(history[then.next], history[then.next + 1])
  seen = reading(routes, history, total, measure, earlier)
  no_path_is_cheaper(routes, high.last, seen.first_gap, first)
  no_path_is_cheaper(routes, first, seen.gap, last)
  path_is_within_bounds(routes, high.last, Path { points: seen.first_gap }, first, measure.status)
  path_is_within_bounds(routes, first, Path { points: seen.gap }, last, measure.status)
}

// Whether some lines are a cheapest repair of a whole history.
pub spec fn is_cheapest(routes: Routes, history: [Entry], lines: [Line]) -> Bool {
  cost_of(routes.graph.lifecycle, routes.costs, history, lines) is some(cost)
    and least_cost(routes, history) == cost
}

proof fn end_is_covered(sweep: Sweep, measure: Measure, lines: [Line]) {
  require sweep.has_right_fronts(sweep.history.size)
    and sweep.covers_all(sweep.history.size, measure)
  require least_cost(sweep.routes, sweep.history) == sweep.cost
    and is_cheapest(sweep.routes, sweep.history, lines)

  claim any front in sweep.fronts {
    front.mark(measure).value >= value_of(sweep.routes, lines, measure)
  }

  prove sweep.covers(sweep.history.size, measure, Lines { all: lines }.all)

  reading_is_right(sweep.routes, sweep.history, sweep.cost, measure, lines)
}

// A status that isn't in the lifecycle is never assumed, so its drops needn't be counted.
proof fn value_is_what_is_unrecorded(
  routes: Routes,
  history: [Entry],
  lines: [Line],
  measure: Measure,
) {
  require progress_of(routes, history, lines) is not none

  claim if routes.graph.arrivals.has(measure.status) {
    value_of(routes, lines, measure)
      == measure.signed(times_assumed(lines, measure.status) - times_dropped(lines, measure.status))
  } else {
    value_of(routes, lines, measure) == 0 and times_assumed(lines, measure.status) == 0
  }

  if lines.size > 0 {
    value_is_what_is_unrecorded(routes, history, lines[..lines.size - 1], measure)
  }
}

// Whether no cheapest repair has a higher value than a tally.
spec fn bounds_all(routes: Routes, history: [Entry], tally: Tally) -> Bool {
  every measure: Measure {
    every lines: Lines {
      if is_cheapest(routes, history, lines.all) {
        value_of(routes, lines.all, measure) <= tally.value(measure)
      }
    }
  }
}

proof fn is_within_ranges(
  routes: Routes,
  history: [Entry],
  tally: Tally,
  ranges: [StatusRange],
  lines: [Line],
  status: Text,
) {
  require bounds_all(routes, history, tally)
    and tally.has_ranges(ranges)
    and is_cheapest(routes, history, lines)

  claim fewest_of(ranges, status) <= times_missing(lines, status) <= most_of(ranges, status)

  most = Measure { status, is_most: true }
  fewest = Measure { status, is_most: false }
  value_is_what_is_unrecorded(routes, history, lines, most)
  value_is_what_is_unrecorded(routes, history, lines, fewest)
}
