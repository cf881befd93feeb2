// What must never happen to a user's history, stated without the definitions in allowed.stet, so
// that a mistake there can't hide. This file is only here for its proofs.
import ./allowed { Progress, replay }
import ./costs { Costs }
import ./histories { Checker }
import ./lifecycle { Entry, Lifecycle, beginning, point_before }
import ./repair { Line, Recorded, Repair }

part proofs/replay

// The legal version begins with a start, and goes on by permitted transitions, after their waits.
pub proof fn repair_follows_the_lifecycle(checker: Checker, history: [Entry]) {
  claim if checker.repair(history) returns repair {
    is_a_legal_path(checker.lifecycle(), repair.legal_version())
  }

  if checker.repair(history) returns repair {
    replay_is_legal(checker.lifecycle(), checker.costs(), history, repair.lines)
  }
}

// A legal history is never refused, and comes back as it was.
pub fn legal_history_is_untouched(checker: Checker, history: [Entry]) -> Repair {
  proved require checker.lifecycle().is_legal(history)

  claim succeeds and result.cost == 0 and result.lines.size == history.size
  claim succeeds and every i, line in result.lines { is_kept_as_it_was(history, i, line) }

  proof keeping_all_is_free(checker.lifecycle(), checker.costs(), history, history.size)
  repair = checker.repair(history)
  proof free_replay_keeps_all(checker.lifecycle(), checker.costs(), history, repair.lines)
  repair
}

// A line that isn't labeled as assumed shows an entry that really was recorded, and each entry that
// was recorded has exactly one line.
pub proof fn nothing_is_made_up_or_lost(checker: Checker, history: [Entry]) {
  claim if checker.repair(history) returns repair {
    (every line in repair.lines { line is :assumed(_) or was_recorded(history, line) })
      and every position in 0..history.size { lines_about(repair.lines, position) == 1 }
  }

  if checker.repair(history) returns repair {
    replay_is_faithful(checker.lifecycle(), checker.costs(), history, repair.lines)
  }
}

// Each entry has one line, so it's enough to say what a verified entry's line is, and where.
pub proof fn verified_entries_stay(checker: Checker, history: [Entry]) {
  claim if checker.repair(history) returns repair { leaves_verified_alone(history, repair.lines) }

  if checker.repair(history) returns repair {
    replay_keeps_verified(checker.lifecycle(), checker.costs(), history, repair.lines)
  }
}

spec fn is_a_legal_path(lifecycle: Lifecycle, version: [Line]) -> Bool {
  every i, line in version {
    lifecycle.permits(if i == 0 { beginning() } else { version[i - 1].point() }, line.point())
  }
}

spec fn position_of(line: Line) -> Int? {
  match line {
    :kept(shown) | :dropped(shown) | :swapped(shown) => shown.position
    :assumed(_) => none
  }
}

spec fn lines_about(lines: [Line], position: Int) -> Int {
  lines.count(line => position_of(line) == position)
}

spec fn is_kept_as_it_was(history: [Entry], position: Int, line: Line) -> Bool {
  line is :kept(shown) and shown.position == position and was_recorded(history, line)
}

// Only a swap can change an entry's time, and then only to a neighbor's.
spec fn was_recorded(history: [Entry], line: Line) -> Bool {
  position = position_of(line) else return false
  entry = history.get(position) else return false
  at = line.point().at
  line.point().status == entry.status
    and (at == entry.at
      or (line is :swapped(_)
        and (history.get(position - 1)?.at == at or history.get(position + 1)?.at == at)))
}

// A verified entry is kept, and no recorded entry has crossed from one side of it to the other.
spec fn leaves_verified_alone(history: [Entry], lines: [Line]) -> Bool {
  every i, line in lines {
    if position_of(line) is some(position)
        and history.get(position) is some(entry)
        and entry.is_verified {
      is_kept_as_it_was(history, position, line) and every j, other in lines {
        if position_of(other) is some(other_position) { (j < i) == (other_position < position) }
      }
    }
  }
}
