// Keeps count of the ranges while ties.stet follows a history's cheapest repairs.
import ./needs { Needs }
import ./ranges { Bounds, StatusRange, fewest_of, is_ranked, most_of, ranked }

// For some repairs, the bounds on how many more entries of each status one assumes than it drops.
// That's how often the status goes unrecorded, once the repair is complete, unless it's negative.
//
// A tally is copied and merged for each pair of entries that some explanation joins, and there may
// be millions. So it's a plain list, by the numbers of the statuses. A GapCounter holds those, so
// only it adds to a tally or reads one.
pub type Tally { net: List<Bounds> = [], numbers: ProofOnly<Numbers> = proof_only(Numbers {}) }

// Numbers the statuses as they come up, so that a tally isn't as long as the lifecycle.
pub type Numbers { statuses: Set<Text> = Set() }

internal fn Numbers.new() -> Numbers { Numbers {} }

internal spec fn Numbers.size(self) -> Int { @statuses.size }

internal spec fn Numbers.of(self, status: Text) -> Int? { @statuses.position(status) }

internal spec fn Numbers.look_up(self, statuses: Map<Size, Needs>, status: Text) -> Needs? {
  statuses.get(try @of(status))
}

// Whether each status that had a number still has it.
internal spec fn Numbers.go_on_from(self, earlier: Numbers) -> Bool {
  earlier.statuses.size <= @statuses.size and every status: Text {
    earlier.of(status)
      == if @of(status) is some(n) and n < earlier.statuses.size { some(n) } else { none }
  }
}

internal fn Numbers.add(edit self, status: Text) -> Size {
  claim @go_on_from(old self) and @of(status) == result

  @statuses.add(status)
  @statuses.position(status) else panic("the status has just been added")
}

internal fn Tally.new() -> Tally { Tally {} }

spec fn Tally.bounds(self, status: Text) -> Bounds {
  number = @numbers.of(status) else return Bounds {}
  @net.get(number) else Bounds {}
}

internal spec fn Tally.goes_by(self, numbers: Numbers) -> Bool {
  @net.size == @numbers.size() and numbers.go_on_from(@numbers)
}

// Whether two tallies give each status the same number, though one may have more statuses.
internal spec fn Tally.is_numbered_like(self, other: Tally) -> Bool {
  (@goes_by(@numbers) and other.goes_by(@numbers))
    or (@goes_by(other.numbers) and other.goes_by(other.numbers))
}

// One end of one status's range. The fewest has its sign changed, so that either end is a maximum.
pub spec data Measure { status: Text, is_most: Bool }

internal spec fn Measure.signed(self, count: Int) -> Int {
  if @is_most { count } else { -count }
}

// What a gap of this length adds, if these are the needs of the status.
internal spec fn Measure.added_by(self, needs: Needs?, gap: Duration) -> Int {
  known = needs else return 0
  if known.to_assume > gap { 0 } else if @is_most { 1 } else { -Int(known.is_certain(gap)) }
}

internal spec fn Tally.value(self, measure: Measure) -> Int {
  bounds = @bounds(measure.status)
  if measure.is_most { bounds.most } else { -bounds.fewest }
}

// Why a tally never overflows: each entry of a history moves a count by one at most.
internal spec fn Tally.is_within(self, entries: Int) -> Bool {
  entries >= 0 and every bounds in @net { -entries <= bounds.fewest and bounds.most <= entries }
}

// Counts one entry of each status that some of the repairs assume in a gap of this length.
internal fn Tally.assume(edit self, numbers: Numbers, statuses: Map<Size, Needs>, gap: Duration) {
  proved require @is_within(1 << 60) and @goes_by(numbers)
  proved require every number, _ in statuses { number < numbers.size() }

  claim @goes_by(numbers)
  claim every measure: Measure {
    @value(measure) - (old self).value(measure)
      == measure.added_by(numbers.look_up(statuses, measure.status), gap)
  }

  claim every entries: Int {
    if (old self).is_within(entries) { @is_within(entries + 1) }
  }

  @catch_up(numbers)
  spec before = @net
  for number, needs in statuses {
    invariant @net.size == before.size and every n, was in before {
      if not _rest.has(n) and statuses.get(n) is some(known) and known.to_assume <= gap {
        @net[n].fewest == was.fewest + Int(known.is_certain(gap)) and @net[n].most == was.most + 1
      } else {
        @net[n] == was
      }
    }

    if needs.to_assume > gap { continue }
    edit bounds = @net[number]
    bounds = Bounds { fewest: bounds.fewest + Int(needs.is_certain(gap)), most: bounds.most + 1 }
  }
}

internal fn Tally.drop(edit self, numbers: Numbers, number: Size) {
  proved require @is_within(1 << 60) and @goes_by(numbers) and number < numbers.size()

  claim @goes_by(numbers)
  claim every measure: Measure {
    @value(measure)
      == (old self).value(measure) - measure.signed(Int(numbers.of(measure.status) == number))
  }

  claim every entries: Int {
    if (old self).is_within(entries) { @is_within(entries + 1) }
  }

  @catch_up(numbers)
  edit bounds = @net[number]
  bounds = Bounds { fewest: bounds.fewest - 1, most: bounds.most - 1 }
}

// Covers another tally's repairs too.
internal fn Tally.widen(edit self, other: Tally) {
  proved require @is_numbered_like(other)

  claim every numbers: Numbers {
    if (old self).goes_by(numbers) and other.goes_by(numbers) { @goes_by(numbers) }
  }

  claim every entries: Int {
    if (old self).is_within(entries) and other.is_within(entries) { @is_within(entries) }
  }

  claim every measure: Measure {
    @value(measure) == max((old self).value(measure), other.value(measure))
  }

  if @net.size < other.net.size {
    @net.grow_to(other.net.size, Bounds {})
    @numbers = other.numbers
  }

  for number, edit bounds in @net {
    more = other.net.get(number) else Bounds {}
    bounds = Bounds { fewest: min(bounds.fewest, more.fewest), most: max(bounds.most, more.most) }
  }
}

// Makes room for the statuses that have been numbered since the tally last changed.
fn Tally.catch_up(edit self, numbers: Numbers) {
  @net.grow_to(numbers.statuses.size, Bounds {})
  @numbers = proof_only(numbers)
}

internal fn Tally.ranges(self, numbers: Numbers) -> List<StatusRange> {
  proved require @goes_by(numbers)

  claim is_ranked(result) and @has_ranges(result)

  var counts = Map<Text, Bounds>()
  for number, bounds in @net {
    invariant every status: Text {
      counts.get(status)
        == if numbers.of(status) is some(n) and n < number { @net.get(n) } else { none }
    }

    counts[numbers.statuses.key_at(number)] = bounds
  }

  ranked(counts)
}

internal spec fn Tally.has_ranges(self, ranges: [StatusRange]) -> Bool {
  every status: Text {
    fewest_of(ranges, status) == max(0, @bounds(status).fewest)
      and most_of(ranges, status) == max(0, @bounds(status).most)
  }
}
