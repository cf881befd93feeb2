// How often each status goes unrecorded, when that depends on the explanation.
import ./explanations { Explanations }

// The fewest and the most times that a status goes unrecorded.
pub data StatusRange { status: Text, fewest: Int, most: Int } where 0 <= fewest <= most

data Bounds { fewest: Int = 0, most: Int = 0 } where fewest <= most

// For some repairs, the bounds on how many more entries of each status one assumes than it drops.
// That's how often the status goes unrecorded, once the repair is complete, unless it's negative.
pub type Tally { net: Map<Text, Bounds> = Map() }

internal fn Tally.new() -> Tally { Tally {} }

// Counts an entry that some of the repairs assume, or all of them if it's certain.
internal fn Tally.assume(edit self, status: Str, is_certain: Bool) {
  edit bounds = @net.get_or_insert(status, Bounds {})
  bounds = Bounds { fewest: bounds.fewest + Int(is_certain), most: bounds.most + 1 }
}

internal fn Tally.drop(edit self, status: Str) {
  edit bounds = @net.get_or_insert(status, Bounds {})
  bounds = Bounds { fewest: bounds.fewest - 1, most: bounds.most - 1 }
}

// Covers another tally's repairs too.
internal fn Tally.widen(edit self, other: Tally) {
  for status, _ in other.net { _ = @net.get_or_insert(status, Bounds {}) }
  for status, edit bounds in @net {
    more = other.net.get(status) else Bounds {}
    bounds = Bounds { fewest: min(bounds.fewest, more.fewest), most: max(bounds.most, more.most) }
  }
}

internal fn Tally.ranges(self) -> List<StatusRange> { ranked(@net) }

// Adds up the ranges of many answers, and counts those that were tied.
pub type RangeSummary { pub readonly answers: Int, pub readonly tied: Int, sums: Map<Text, Bounds> }

pub fn RangeSummary.new() -> RangeSummary { RangeSummary { answers: 0, tied: 0, sums: Map() } }

pub fn RangeSummary.add(edit self, answer: Explanations) {
  @answers = total(@answers, 1)
  if answer.is_tied { @tied += 1 }
  for range in answer.ranges {
    edit sum = @sums.get_or_insert(range.status, Bounds {})
    sum = Bounds { most: total(sum.most, range.most), fewest: sum.fewest + range.fewest }
  }
}

// This panics if a count reaches 2^63.
fn total(a: Int, b: Int) -> Int { a + b }

// The sum of the fewest and the sum of the most for each status, ordered as in one answer.
pub fn RangeSummary.ranges(self) -> List<StatusRange> { ranked(@sums) }

// Leaves out each status whose most is 0 or less. The order is by most and then by fewest, highest
// first, and then by name.
fn ranked(counts: Map<Text, Bounds>) -> List<StatusRange> {
  var ranges = counts.filter((_, bounds) => bounds.most > 0).map((status, bounds) => {
    StatusRange { status, fewest: max(bounds.fewest, 0), most: bounds.most }
  })

  ranges.sort_by(range => (-i128(range.most), -i128(range.fewest), range.status[..]))
  ranges
}
