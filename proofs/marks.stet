// What the sweep does to one end of one status's range. Only the highest value matters, since the
// fewest is measured with its sign changed.
part of ties

// Where some repairs have got to, and a value that one of them has.
spec data Mark { last: Point, left: Int, value: Int }

spec fn Front.mark(self, measure: Measure) -> Mark {
  Mark { last: @last, left: @left, value: @bundle.tally.value(measure) }
}

spec fn is_as_high(a: Mark, b: Mark) -> Bool {
  a.last == b.last and a.left == b.left and a.value >= b.value
}

spec fn drop_value(routes: Routes, status: Text, measure: Measure) -> Int {
  measure.signed(-Int(status == measure.status and routes.graph.arrivals.has(status)))
}

// What becomes of a mark at an entry, or none if the sweep doesn't go that way.

spec fn dropped_mark(
  routes: Routes,
  history: [Entry],
  position: Int,
  measure: Measure,
  mark: Mark,
) -> Mark? {
  entry = try history.get(position)
  left = mark.left - (try drop_cost(routes.costs, history, position))
  if left < (try floor_at(routes, history, position + 1)) { return none }
  Mark { last: mark.last, left, value: mark.value + drop_value(routes, entry.status, measure) }
}

spec fn kept_mark(
  routes: Routes,
  history: [Entry],
  position: Int,
  measure: Measure,
  mark: Mark,
) -> Mark? {
  if least_with(routes, history, mark.last, position, :keep) != mark.left { return none }
  last = (try history.get(position)).point()
  value = mark.value + gap_value(routes, mark.last, last, measure)
  Mark { last, left: try least(routes, history, last, position + 1), value }
}

spec fn swapped_mark(
  routes: Routes,
  history: [Entry],
  position: Int,
  measure: Measure,
  mark: Mark,
) -> Mark? {
  if least_with(routes, history, mark.last, position, :swap) != mark.left { return none }
  (first, last) = swapped_pair(try history.get(position), try history.get(position + 1))
  value = mark.value
    + gap_value(routes, mark.last, first, measure)
    + gap_value(routes, first, last, measure)
  Mark { last, left: try least(routes, history, last, position + 2), value }
}

// Whether there's a front that's as high as a mark, if there's a mark.
spec fn tops(front: Front?, measure: Measure, mark: Mark?) -> Bool {
  low = mark else return true
  front is some(high) and is_as_high(high.mark(measure), low)
}

spec fn any_tops(fronts: [Front], measure: Measure, mark: Mark?) -> Bool {
  mark is none or any front in fronts { tops(front, measure, mark) }
}

// Each of these says that a result is as high as all that it came from, and no higher than one.

spec fn Sweep.is_top_arrival(
  self,
  bundle: Bundle,
  to: Point,
  rest: Int,
  count: Int,
  measure: Measure,
) -> Bool {
  (every front in @fronts[..count] {
    if both(@routes.bridge(front.last, to), rest) == front.left {
      bundle.tally.value(measure)
        >= front.mark(measure).value + gap_value(@routes, front.last, to, measure)
    }
  })
    and any front in @fronts[..count] {
      both(@routes.bridge(front.last, to), rest) == front.left
        and bundle.tally.value(measure)
          == front.mark(measure).value + gap_value(@routes, front.last, to, measure)
    }
}

spec fn Sweep.is_top_keep(self, position: Int, kept: Front?, measure: Measure) -> Bool {
  (every front in @fronts {
    tops(kept, measure, kept_mark(@routes, @history, position, measure, front.mark(measure)))
  })
    and if kept is some(top) {
      any front in @fronts {
        kept_mark(@routes, @history, position, measure, front.mark(measure)) == top.mark(measure)
      }
    }
}

spec fn Sweep.is_top_swap(self, position: Int, swapped: Front?, measure: Measure) -> Bool {
  (every front in @fronts {
    tops(swapped, measure, swapped_mark(@routes, @history, position, measure, front.mark(measure)))
  })
    and if swapped is some(top) {
      any front in @fronts {
        swapped_mark(@routes, @history, position, measure, front.mark(measure)) == top.mark(measure)
      }
    }
}

spec fn Sweep.are_top_drops(self, position: Int, after: [Front], measure: Measure) -> Bool {
  (every front in @fronts {
    any_tops(
      after,
      measure,
      dropped_mark(@routes, @history, position, measure, front.mark(measure)),
    )
  })
    and every top in after {
      any front in @fronts {
        dropped_mark(@routes, @history, position, measure, front.mark(measure)) == top.mark(measure)
      }
    }
}

spec fn is_top_union(before: [Front], added: Front?, after: [Front], measure: Measure) -> Bool {
  (every front in before { any_tops(after, measure, front.mark(measure)) })
    and any_tops(after, measure, added?.mark(measure))
    and every top in after {
      added?.mark(measure) == top.mark(measure)
        or any front in before { front.mark(measure) == top.mark(measure) }
    }
}

// Whether passing an entry loses no mark.
spec fn Sweep.carries_on(self, position: Int, after: Sweep, measure: Measure) -> Bool {
  any_tops(after.fronts, measure, @mid_swap?.mark(measure)) and every front in @fronts {
    mark = front.mark(measure)
    any_tops(after.fronts, measure, dropped_mark(@routes, @history, position, measure, mark))
      and any_tops(after.fronts, measure, kept_mark(@routes, @history, position, measure, mark))
      and tops(after.mid_swap, measure, swapped_mark(@routes, @history, position, measure, mark))
  }
}

// Whether passing an entry makes up no mark.
spec fn Sweep.accounts_for(self, position: Int, after: Sweep, measure: Measure) -> Bool {
  @is_top_swap(position, after.mid_swap, measure) and every top in after.fronts {
    @mid_swap?.mark(measure) == top.mark(measure) or any front in @fronts {
      dropped_mark(@routes, @history, position, measure, front.mark(measure)) == top.mark(measure)
        or kept_mark(@routes, @history, position, measure, front.mark(measure)) == top.mark(measure)
    }
  }
}

// `dropped` and `joined` are the fronts after the entry is dropped, and once `kept` has been added.
proof fn marks_are_passed(
  before: Sweep,
  position: Int,
  kept: Front?,
  dropped: [Front],
  joined: [Front],
  after: Sweep,
  measure: Measure,
) {
  require before.is_top_keep(position, kept, measure)
    and before.is_top_swap(position, after.mid_swap, measure)
  require before.are_top_drops(position, dropped, measure)
  require is_top_union(dropped, kept, joined, measure)
    and is_top_union(joined, before.mid_swap, after.fronts, measure)

  claim before.carries_on(position, after, measure)
    and before.accounts_for(position, after, measure)

  prove every mark: Mark {
    if any_tops(joined, measure, mark) { any_tops(after.fronts, measure, mark) }
  }

  prove every mark: Mark {
    if any_tops(dropped, measure, mark) or tops(kept, measure, mark) {
      any_tops(joined, measure, mark)
    }
  }
}
