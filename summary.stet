// Adds up many repairs, to show which steps most often go unrecorded.
import ./repair { Line, Repair }

// How often a status appears in the legal versions, as a recorded entry and as an assumed one.
pub data StatusCount { status: Text, recorded: Int, unrecorded: Int }

pub type Summary { recorded: Map<Text, Int>, unrecorded: Map<Text, Int> }

pub fn Summary.new() -> Summary {
  claim every status: Text { result.times_unrecorded(status) == 0 }

  Summary { recorded: Map(), unrecorded: Map() }
}

pub spec fn Summary.times_unrecorded(self, status: Text) -> Int { @unrecorded.get(status) else 0 }

spec fn times_assumed(lines: [Line], status: Text) -> Int {
  lines.count(line => line is :assumed(entry) and entry.status == status)
}

pub fn Summary.add(edit self, repair: Repair) {
  claim every status: Text {
    @times_unrecorded(status)
      == (old self).times_unrecorded(status) + times_assumed(repair.lines, status)
  }

  for line in repair.lines {
    match line {
      :kept(entry) | :swapped(entry) => @recorded.get_or_insert(entry.status, 0) += 1
      :assumed(entry) => @unrecorded.get_or_insert(entry.status, 0) += 1
      :dropped(_) => {}
    }
  }
}

// Lists each status that was ever assumed, the most often assumed first, and then by name.
pub fn Summary.most_unrecorded(self) -> List<StatusCount> {
  claim every count in result { count.unrecorded == @times_unrecorded(count.status) }
  claim every status: Text {
    if @times_unrecorded(status) > 0 {
      any count in result { count.status == status }
    }
  }

  claim every i in 1..result.size { result[i - 1].unrecorded >= result[i].unrecorded }

  var counts = @unrecorded.map((status, unrecorded) => {
    StatusCount { status, recorded: @recorded.get(status) else 0, unrecorded }
  })

  counts.sort_by(count => (-count.unrecorded, count.status[..]))
  counts
}
