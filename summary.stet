// Adds up many repairs, to show which steps most often go unrecorded.
import ./repair { Line, Repair }

// How often a status appears in the legal versions, as a recorded entry and as an assumed one.
pub data StatusCount { status: Text, recorded: Int, unrecorded: Int }

pub type Summary { recorded: Map<Text, Int>, unrecorded: Map<Text, Int> }
  claim every _, times in @unrecorded { times > 0 }

pub fn Summary.new() -> Summary {
  claim never panics
  claim every status: Text { result.times_recorded(status) == 0 }
  claim every status: Text { result.times_unrecorded(status) == 0 }

  Summary { recorded: Map(), unrecorded: Map() }
}

pub spec fn Summary.times_recorded(self, status: Text) -> Int { @recorded.get(status) else 0 }

pub spec fn Summary.times_unrecorded(self, status: Text) -> Int { @unrecorded.get(status) else 0 }

spec fn times_kept_or_swapped(lines: [Line], status: Text) -> Int {
  lines.count(line => line is :kept(entry) | :swapped(entry) and entry.status == status)
}

spec fn times_assumed(lines: [Line], status: Text) -> Int {
  lines.count(line => line is :assumed(entry) and entry.status == status)
}

pub fn Summary.add(edit self, repair: Repair) {
  claim never panics except [count_one]
  claim every status: Text {
    @times_recorded(status)
      == (old self).times_recorded(status) + times_kept_or_swapped(repair.lines, status)
  }

  claim every status: Text {
    @times_unrecorded(status)
      == (old self).times_unrecorded(status) + times_assumed(repair.lines, status)
  }

  for line in repair.lines {
    match line {
      :kept(entry) | :swapped(entry) => count_one(edit @recorded, entry.status)
      :assumed(entry) => count_one(edit @unrecorded, entry.status)
      :dropped(_) => {}
    }
  }
}

// This panics if a count reaches 2^63.
fn count_one(edit counts: Map<Text, Int>, status: Str) { counts.get_or_insert(status, 0) += 1 }

// Lists each status that was ever assumed, the most often assumed first, and then by name.
pub fn Summary.most_unrecorded(self) -> List<StatusCount> {
  claim never panics
  claim every count in result { count.recorded == @times_recorded(count.status) }
  claim every count in result { count.unrecorded == @times_unrecorded(count.status) }

  // A status is listed once if it was ever assumed, and otherwise not at all.
  claim every count in result { count.unrecorded > 0 }
  claim result.all_distinct(count => count.status)
  claim every status: Text {
    if @times_unrecorded(status) > 0 {
      any count in result { count.status == status }
    }
  }

  claim every i in 1..result.size { result[i - 1].unrecorded >= result[i].unrecorded }
  claim every i in 1..result.size {
    if result[i - 1].unrecorded == result[i].unrecorded { result[i - 1].status < result[i].status }
  }

  var counts = @unrecorded.map((status, unrecorded) => {
    StatusCount { status, recorded: @recorded.get(status) else 0, unrecorded }
  })

  // An i128 is negated with no guard, so the proofs needn't look inside the sort.
  counts.sort_by(count => (-i128(count.unrecorded), count.status[..]))
  counts
}
