// All that can be said about a history whose cheapest repair may not be the only one.
import ./ranges { StatusRange }
import ./repair { Line, Repair }
import ./stories { stories_tell_explanations_apart, story_of, tells }

// How many repairs to list at most.
pub type Limit = Int where it >= 1

// An explanation is the legal version of a cheapest repair. `repairs` has one repair for each, up
// to the limit, and is_cut_short says whether any were left out. A history is tied if it has more
// than one explanation, whatever the limit, and the ranges cover all of them.
pub data Explanations {
  repairs: List<Repair>,
  is_cut_short: Bool,
  is_tied: Bool,
  ranges: List<StatusRange>,
}

// Whether the list keeps to the limit, is only cut short there, and agrees with is_tied.
pub spec fn Explanations.fits(self, limit: Int) -> Bool {
  1 <= @repairs.size <= limit
    and (not @is_cut_short or @repairs.size == limit)
    and @is_tied == (@is_cut_short or @repairs.size > 1)
}

// Puts the usual repair first, in place of the other one that's the same explanation. `others` has
// to go one past the limit if it can.
internal fn list_repairs(
  take usual: Repair,
  take others: List<Repair>,
  take ranges: List<StatusRange>,
  limit: Limit,
) -> Explanations {
  proved require others.all_distinct(repair => story_of(repair.lines))

  claim result.repairs.first() == old usual
  claim every repair in result.repairs { repair == old usual or (old others).has(repair) }
  claim result.repairs.all_distinct(repair => story_of(repair.lines)) and result.fits(limit)
  claim result.is_cut_short or (old others).size <= limit
  claim result.is_cut_short == any other in old others { not tells(result.repairs, other.lines) }
  claim result.ranges == old ranges

  var repairs = others
  if repairs.find_where(other => is_same(usual, other)) is some(i) { _ = repairs.remove(i) }
  repairs.insert(0, usual)
  spec all = repairs
  prove every other in old others { tells(all, other.lines) }

  found = repairs.size
  repairs.truncate(limit)
  prove if found > limit {
    (old others).has(all[limit]) and not tells(repairs, all[limit].lines)
  }

  Explanations { repairs, is_cut_short: found > limit, is_tied: found > 1, ranges }
}

fn is_same(a: Repair, b: Repair) -> Bool {
  claim result == (story_of(a.lines) == story_of(b.lines))

  proof stories_tell_explanations_apart(a.lines, b.lines)
  a.legal_version().map(essence) == b.legal_version().map(essence)
}

// A line's status, and its time unless it's assumed. Nothing else sets two explanations apart.
fn essence(line: Line) -> (Text, Moment?) {
  match line {
    :kept(entry) | :dropped(entry) | :swapped(entry) => (entry.status, entry.at)
    :assumed(entry) => (entry.status, none)
  }
}
