// Tallies the entries that a history's gaps assume, less those that are dropped.
//
// Millions of pairs of entries may have a gap between them, and tracing a gap's routes is slow. But
// gaps between the same two statuses that cost the same can all share one trace.
import ./gaps { is_assumed_or_skipped, may_assume, may_skip }
import ./lifecycle { Point, beginning }
import ./needs { Gap, Needs, assumed_statuses }
import ./ranges { StatusRange }
import ./routes { Routes }
import ./tally { Measure, Numbers, Tally }

part proofs/gap_counter

// The gaps from one status to another that cost this much to fill.
data GapKind { from: Text?, to: Text?, cost: u64 }

// What the gaps of one kind assume, if they're no longer than this. The statuses are by number.
data Trace { longest: Duration, statuses: Map<Size, Needs> }

pub type GapCounter {
  pub readonly routes: read Routes,
  pub readonly numbers: Numbers,
  traces: Map<GapKind, Trace>,
}
  claim every kind, trace in @traces { is_right(@routes, @numbers, kind, trace) }

pub fn GapCounter.new(routes: Routes) -> GapCounter {
  GapCounter { routes, numbers: Numbers(), traces: Map() }
}

// The number by which tallies know a status.
internal fn GapCounter.number(edit self, status: Text) -> Size {
  claim @numbers.go_on_from(old @numbers) and @numbers.of(status) == result

  @numbers.add(status)
}

// Takes a dropped entry off a tally. Its status is given by number, since many tallies drop it.
internal fn GapCounter.count_drop(self, edit tally: Tally, number: Size) {
  proved require tally.is_within(1 << 60) and tally.goes_by(@numbers) and number < @numbers.size()

  tally.drop(@numbers, number)
}

internal fn GapCounter.ranges(self, tally: Tally) -> List<StatusRange> {
  proved require tally.goes_by(@numbers)

  tally.ranges(@numbers)
}

// Adds to a tally the entries that are assumed between two points, which cost this much to join.
internal fn GapCounter.count_gap(edit self, edit tally: Tally, from: Point, to: Point, cost: u64) {
  proved require tally.is_within(1 << 60)
    and tally.goes_by(@numbers)
    and @routes.bridge(from, to) == cost

  claim @numbers.go_on_from(old @numbers) and tally.goes_by(@numbers)
  claim every entries: Int {
    if (old tally).is_within(entries) { tally.is_within(entries + 1) }
  }

  claim every measure: Measure {
    tally.value(measure) == (old tally).value(measure) + gap_value(@routes, from, to, measure)
  }

  prove every status: Text {
    if may_assume(@routes, from, to, status) {
      cost > 0
    } else {
      may_skip(@routes, from, to, status)
    }
  } by {
    is_assumed_or_skipped(@routes, from, to, status)
  }

  if cost == 0 { return }
  kind = GapKind { from: from.status, to: to.status, cost }
  prove kind.has(@routes, Gap { from, to })
  gap = to.at - from.at
  known: read Trace? = @traces.get(kind)
  if known is some(trace) and gap <= trace.longest {
    return tally.assume(@numbers, trace.statuses, gap)
  }

  // Most kinds only come up once, and a tight gap is the quicker to trace.
  trace = @trace(kind, if known is none { gap } else { @roomier(kind, gap) })
  tally.assume(@numbers, trace.statuses, gap)
  @traces[kind] = trace
}

// The longest gap of a kind that has up to twice as much time to spare as this one. So gaps that
// keep growing only need a few traces.
fn GapCounter.roomier(self, kind: GapKind, gap: Duration) -> Duration {
  proved require kind.has_length(@routes, gap)

  claim result >= gap and kind.has_length(@routes, result)

  shortest = @routes.shortest_gap(kind.from, kind.to, kind.cost) else panic("a route fits the gap")
  doubled = gap + (gap - shortest)
  cheaper = @routes.shortest_gap(kind.from, kind.to, i128(kind.cost) - 1) else return doubled
  min(doubled, cheaper - 1us)
}

fn GapCounter.trace(edit self, kind: GapKind, longest: Duration) -> Trace {
  proved require kind.has_length(@routes, longest)

  claim @numbers.go_on_from(old @numbers) and identical(@traces, old @traces)
  claim result.longest == longest and is_right(@routes, @numbers, kind, result)

  // Routes only depend on the statuses and the time between them, so any two such points will do.
  // Starting at the first Moment leaves room for the longest gap, and it's the only time that a
  // point with no status can have.
  from = Point { status: kind.from, at: beginning().at }
  to = Point { status: kind.to, at: from.at + longest }
  named = assumed_statuses(@routes, from, to)
  var statuses = Map<Size, Needs>()
  for status, needs in named {
    invariant @numbers.go_on_from(old @numbers)
    invariant every number, _ in statuses { number < @numbers.size() }
    invariant every name: Text {
      @numbers.look_up(statuses, name) == if _rest.has(name) { none } else { named.get(name) }
    }

    statuses[@numbers.add(status)] = needs
  }

  Trace { longest, statuses }
}
