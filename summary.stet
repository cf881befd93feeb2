// Adds up many repairs, to show which steps most often go unrecorded.
import ./repair { Line, Repair }

// How often a status appears in the legal versions. A kept or swapped entry is recorded. An assumed
// one is misrecorded if its repair dropped an entry to match it, and is otherwise unrecorded.
pub data StatusCount { status: Text, recorded: Int, unrecorded: Int, misrecorded: Int }

pub type Summary { recorded: Map<Text, Int>, assumed: Map<Text, Int>, misrecorded: Map<Text, Int> }
  claim every _, times in @assumed { times > 0 }
  claim every status: Text {
    0 <= (@misrecorded.get(status) else 0) <= (@assumed.get(status) else 0)
  }

pub fn Summary.new() -> Summary {
  claim never panics
  claim every status: Text { result.times_recorded(status) == 0 }
  claim every status: Text { result.times_unrecorded(status) == 0 }
  claim every status: Text { result.times_misrecorded(status) == 0 }

  Summary { recorded: Map(), assumed: Map(), misrecorded: Map() }
}

pub spec fn Summary.times_recorded(self, status: Text) -> Int { @recorded.get(status) else 0 }

pub spec fn Summary.times_unrecorded(self, status: Text) -> Int {
  (@assumed.get(status) else 0) - @times_misrecorded(status)
}

pub spec fn Summary.times_misrecorded(self, status: Text) -> Int { @misrecorded.get(status) else 0 }

spec fn times_kept_or_swapped(lines: [Line], status: Text) -> Int {
  lines.count(line => line is :kept(entry) | :swapped(entry) and entry.status == status)
}

internal spec fn times_assumed(lines: [Line], status: Text) -> Int {
  lines.count(line => line is :assumed(entry) and entry.status == status)
}

internal spec fn times_dropped(lines: [Line], status: Text) -> Int {
  lines.count(line => line is :dropped(entry) and entry.status == status)
}

// How often one repair leaves a status unrecorded.
internal spec fn times_missing(lines: [Line], status: Text) -> Int {
  max(0, times_assumed(lines, status) - times_dropped(lines, status))
}

pub fn Summary.add(edit self, repair: Repair) {
  claim never panics except [count_one]
  claim every status: Text {
    @times_recorded(status)
      == (old self).times_recorded(status) + times_kept_or_swapped(repair.lines, status)
  }

  claim every status: Text {
    @times_misrecorded(status) - (old self).times_misrecorded(status)
      == min(times_assumed(repair.lines, status), times_dropped(repair.lines, status))
  }

  // Each assumed entry is counted once, as one or the other.
  claim every status: Text {
    @times_unrecorded(status) + @times_misrecorded(status)
      == (old self).times_unrecorded(status)
        + (old self).times_misrecorded(status)
        + times_assumed(repair.lines, status)
  }

  // These are counted first, since a drop may come before or after the entry that it matches.
  var unmatched_drops = Map<Text, Int>()
  for done, line in repair.lines {
    invariant every status: Text {
      (unmatched_drops.get(status) else 0) == times_dropped(repair.lines[..done], status)
    }

    if line is :dropped(entry) { count_one(edit unmatched_drops, entry.status) }
  }

  for done, line in repair.lines {
    invariant every status: Text {
      (@assumed.get(status) else 0)
        == ((old @assumed).get(status) else 0) + times_assumed(repair.lines[..done], status)
    }

    invariant every status: Text {
      matched =
        min(times_assumed(repair.lines[..done], status), times_dropped(repair.lines, status))
      @times_misrecorded(status) == (old self).times_misrecorded(status) + matched
        and (unmatched_drops.get(status) else 0) == times_dropped(repair.lines, status) - matched
    }

    match line {
      :kept(entry) | :swapped(entry) => count_one(edit @recorded, entry.status)
      :assumed(entry) => {
        count_one(edit @assumed, entry.status)
        if edit unmatched_drops.get(entry.status) is some(left) and left > 0 {
          left -= 1
          count_one(edit @misrecorded, entry.status)
        }
      }
      :dropped(_) => {}
    }
  }
}

// This panics if a count reaches 2^63.
fn count_one(edit counts: Map<Text, Int>, status: Str) { counts.get_or_insert(status, 0) += 1 }

// Lists each status that was ever assumed, the most often unrecorded first, and then by name.
pub fn Summary.most_unrecorded(self) -> List<StatusCount> {
  claim never panics
  claim every count in result { count.recorded == @times_recorded(count.status) }
  claim every count in result { count.unrecorded == @times_unrecorded(count.status) }
  claim every count in result { count.misrecorded == @times_misrecorded(count.status) }

  // A status is listed once if it was ever assumed, and otherwise not at all.
  claim every count in result { count.unrecorded + count.misrecorded > 0 }
  claim result.all_distinct(count => count.status)
  claim every status: Text {
    if @times_unrecorded(status) + @times_misrecorded(status) > 0 {
      any count in result { count.status == status }
    }
  }

  claim every i in 1..result.size { result[i - 1].unrecorded >= result[i].unrecorded }
  claim every i in 1..result.size {
    if result[i - 1].unrecorded == result[i].unrecorded { result[i - 1].status < result[i].status }
  }

  var counts = @assumed.map((status, assumed) => {
    recorded = @recorded.get(status) else 0
    misrecorded = @misrecorded.get(status) else 0
    StatusCount { status, recorded, unrecorded: assumed - misrecorded, misrecorded }
  })

  // An i128 is negated with no guard, so the proofs needn't look inside the sort.
  counts.sort_by(count => (-i128(count.unrecorded), count.status[..]))
  counts
}
