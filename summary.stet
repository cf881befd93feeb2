// Adds up many repairs, to show which steps most often go unrecorded.
import ./repair { Repair }

// How often a status appears in the legal versions, as a recorded entry and as an assumed one.
pub data StatusCount { status: Text, recorded: Int, unrecorded: Int }

pub type Summary { recorded: Map<Text, Int>, unrecorded: Map<Text, Int> }

pub fn Summary.new() -> Summary { Summary { recorded: Map(), unrecorded: Map() } }

pub fn Summary.add(edit self, repair: Repair) {
  for line in repair.lines {
    match line {
      :kept(entry) | :swapped(entry) => @recorded.increment(entry.status)
      :assumed(entry) => @unrecorded.increment(entry.status)
      :dropped(_) => {}
    }
  }
}

// Lists each status that was ever assumed, the most often assumed first, and then by name.
pub fn Summary.most_unrecorded(self) -> List<StatusCount> {
  var counts = @unrecorded.map((status, unrecorded) => {
    StatusCount { status, recorded: @recorded.get(status) else 0, unrecorded }
  })

  counts.sort_by(count => (-count.unrecorded, count.status[..]))
  counts
}
