// How often each status goes unrecorded, when that depends on the explanation.
import ./explanations { Explanations }

// The fewest and the most times that a status goes unrecorded.
pub data StatusRange { status: Text, fewest: Int, most: Int } where 0 <= fewest <= most

// A range that's still being counted, and so may be negative.
internal data Bounds { fewest: Int = 0, most: Int = 0 } where fewest <= most

// The ends of a status's range, which are 0 if it's left out.

pub spec fn fewest_of(ranges: [StatusRange], status: Text) -> Int {
  ranges.first_where(range => range.status == status)?.fewest else 0
}

pub spec fn most_of(ranges: [StatusRange], status: Text) -> Int {
  ranges.first_where(range => range.status == status)?.most else 0
}

// Adds up the ranges of many answers, and counts those that were tied.
pub type RangeSummary { pub readonly answers: Int, pub readonly tied: Int, sums: Map<Text, Bounds> }
  claim 0 <= @tied <= @answers
  claim every _, sum in @sums { sum.fewest >= 0 }

pub fn RangeSummary.new() -> RangeSummary {
  claim never panics
  claim result.answers == 0 and result.tied == 0
  claim every status: Text { result.fewest(status) == 0 and result.most(status) == 0 }

  RangeSummary { answers: 0, tied: 0, sums: Map() }
}

pub spec fn RangeSummary.fewest(self, status: Text) -> Int { @sums.get(status)?.fewest else 0 }

pub spec fn RangeSummary.most(self, status: Text) -> Int { @sums.get(status)?.most else 0 }

spec fn fewest_in(ranges: [StatusRange], status: Text) -> Int {
  ranges.sum(range => if range.status == status { range.fewest } else { 0 })
}

spec fn most_in(ranges: [StatusRange], status: Text) -> Int {
  ranges.sum(range => if range.status == status { range.most } else { 0 })
}

pub fn RangeSummary.add(edit self, answer: Explanations) {
  claim never panics except [total]
  claim @answers == old @answers + 1 and @tied == old @tied + Int(answer.is_tied)
  claim every status: Text {
    @fewest(status) == (old self).fewest(status) + fewest_in(answer.ranges, status)
      and @most(status) == (old self).most(status) + most_in(answer.ranges, status)
  }

  @answers = total(@answers, 1)
  if answer.is_tied { @tied += 1 }
  for done, range in answer.ranges {
    invariant every status: Text {
      @fewest(status) == (old self).fewest(status) + fewest_in(answer.ranges[..done], status)
        and @most(status) == (old self).most(status) + most_in(answer.ranges[..done], status)
    }

    edit sum = @sums.get_or_insert(range.status, Bounds {})
    sum = Bounds { most: total(sum.most, range.most), fewest: sum.fewest + range.fewest }
  }
}

fn total(a: Int, b: Int) -> Int {
  claim result == a + b

  a.checked_add(b) else panic("a summary's count has reached 2^63")
}

// The sum of the fewest and the sum of the most for each status, ordered as in one answer.
pub fn RangeSummary.ranges(self) -> List<StatusRange> {
  claim never panics
  claim is_ranked(result)
  claim every range in result {
    range.fewest == @fewest(range.status) and range.most == @most(range.status)
  }

  claim every status: Text {
    if @most(status) > 0 {
      any range in result { range.status == status }
    }
  }

  ranked(@sums)
}

// Whether each status is listed once at most, none has a most of 0, and they're in order.
pub spec fn is_ranked(ranges: [StatusRange]) -> Bool {
  ranges.all_distinct(range => range.status)
    and (every range in ranges { range.most > 0 })
    and every i in 1..ranges.size { comes_before(ranges[i - 1], ranges[i]) }
}

pub spec fn comes_before(a: StatusRange, b: StatusRange) -> Bool {
  a.most > b.most
    or (a.most == b.most
      and (a.fewest > b.fewest or (a.fewest == b.fewest and a.status < b.status)))
}

// Leaves out each status whose most is 0 or less. The order is by most and then by fewest, highest
// first, and then by name.
internal fn ranked(counts: Map<Text, Bounds>) -> List<StatusRange> {
  claim is_ranked(result)
  claim every range in result {
    counts.get(range.status) is some(bounds)
      and range.fewest == max(bounds.fewest, 0)
      and range.most == bounds.most
  }

  claim every status, bounds in counts {
    if bounds.most > 0 {
      any range in result { range.status == status }
    }
  }

  var ranges = counts.filter((_, bounds) => bounds.most > 0).map((status, bounds) => {
    StatusRange { status, fewest: max(bounds.fewest, 0), most: bounds.most }
  })

  ranges.sort_by(range => (-i128(range.most), -i128(range.fewest), range.status[..]))
  ranges
}
