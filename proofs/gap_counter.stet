// What a counter knows of its traces, and what it adds to a tally.
part of gap_counter

spec fn GapKind.has_length(self, routes: Routes, gap: Duration) -> Bool {
  routes.can_fill(@from, @to, gap, @cost) and not routes.can_fill(@from, @to, gap, @cost - 1)
}

spec fn GapKind.has(self, routes: Routes, gap: Gap) -> Bool {
  gap.from.status == @from and gap.to.status == @to and routes.bridge(gap.from, gap.to) == @cost
}

// Whether a trace tells the truth about each gap that it's used for.
spec fn is_right(routes: Routes, numbers: Numbers, kind: GapKind, trace: Trace) -> Bool {
  (every number, _ in trace.statuses { number < numbers.size() }) and every gap: Gap {
    if kind.has(routes, gap) and gap.length() <= trace.longest {
      every status: Text {
        gap.has_needs(routes, status, numbers.look_up(trace.statuses, status))
      }
    }
  }
}

// The highest value that a cheapest path between two points adds.
pub spec fn gap_value(routes: Routes, from: Point, to: Point, measure: Measure) -> Int {
  if measure.is_most {
    Int(may_assume(routes, from, to, measure.status))
  } else {
    -Int(not may_skip(routes, from, to, measure.status))
  }
}
