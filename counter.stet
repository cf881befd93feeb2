// Counts the entries that a history's gaps assume.
//
// Millions of pairs of entries may have a gap between them, and tracing a gap's routes is slow. But
// gaps between the same two statuses that cost the same can all share one trace.
import ./gaps { Needs, assumed_statuses }
import ./lifecycle { Point, beginning }
import ./ranges { Numbers, Tally }
import ./routes { Routes, longest_gap }

// The gaps from one status to another that cost this much to fill.
data Kind { from: Text?, to: Text?, cost: u64 }

// What the gaps of one kind assume, if they're no longer than this. The statuses are by number.
data Trace { longest: Duration, statuses: Map<Size, Needs> }

pub type Counter { routes: read Routes, pub readonly numbers: Numbers, traces: Map<Kind, Trace> }

pub fn Counter.new(routes: Routes) -> Counter {
  Counter { routes, numbers: Numbers(), traces: Map() }
}

internal fn Counter.number(edit self, status: Str) -> Size { @numbers.add(status) }

// Adds to a tally the entries that are assumed between two points, which cost this much to join.
internal fn Counter.cross(edit self, edit tally: Tally, from: Point, to: Point, cost: u64) {
  proved require tally.is_within(1 << 60) and @routes.bridge(from, to) == cost

  if cost == 0 { return }
  kind = Kind { from: from.status, to: to.status, cost }
  gap = to.at - from.at
  known: read Trace? = @traces.get(kind)
  if known is some(trace) and gap <= trace.longest {
    return tally.assume(@numbers, trace.statuses, gap)
  }

  // Most kinds only come up once, and a tight gap is the quicker to trace.
  trace = @trace(kind, if known is none { gap } else { @roomier(kind, gap) })
  tally.assume(@numbers, trace.statuses, gap)
  @traces[kind] = trace
}

// The longest gap of a kind that has up to twice as much time to spare as this one. So gaps that
// keep growing only need a few traces.
fn Counter.roomier(self, kind: Kind, gap: Duration) -> Duration {
  shortest = @routes.shortest_gap(kind.from, kind.to, kind.cost) else panic("a route fits the gap")
  doubled = gap + min(gap - shortest, longest_gap - gap)
  cheaper = @routes.shortest_gap(kind.from, kind.to, i128(kind.cost) - 1) else return doubled
  min(doubled, cheaper - 1us)
}

fn Counter.trace(edit self, kind: Kind, longest: Duration) -> Trace {
  from = Point { status: kind.from, at: beginning().at }
  to = Point { status: kind.to, at: from.at + longest }
  var statuses = Map<Size, Needs>()
  for status, needs in assumed_statuses(@routes, from, to) {
    statuses[@numbers.add(status)] = needs
  }

  Trace { longest, statuses }
}
