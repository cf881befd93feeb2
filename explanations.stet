// All that can be said about a history whose cheapest repair may not be the only one.
import ./ranges { StatusRange }
import ./repair { Line, Repair }

// How many repairs to list at most.
pub type Limit = Int where it >= 1

// An explanation is the legal version of a cheapest repair. `repairs` has one repair for each, up
// to the limit, and is_cut_short says whether any were left out. A history is tied if it has more
// than one explanation, whatever the limit, and the ranges cover all of them.
pub data Explanations {
  repairs: List<Repair>,
  is_cut_short: Bool,
  is_tied: Bool,
  ranges: List<StatusRange>,
}

// Puts the usual repair first, and leaves out the other one that's the same explanation. `others`
// has to go one past the limit if it can.
internal fn list_repairs(
  take usual: Repair,
  take others: List<Repair>,
  take ranges: List<StatusRange>,
  limit: Limit,
) -> Explanations {
  var repairs = List<Repair>(), seen = Set<List<Essence>>()
  for repair in take [usual] + others {
    if seen.add(repair.legal_version().map(essence)) { repairs.push(repair) }
  }

  found = repairs.size
  repairs.truncate(limit)
  Explanations { repairs, is_cut_short: found > limit, is_tied: found > 1, ranges }
}

// A line's status, and its time unless it's assumed. Nothing else sets two explanations apart.
type Essence = (Text, Moment?)

fn essence(line: Line) -> Essence {
  match line {
    :kept(entry) | :dropped(entry) | :swapped(entry) => (entry.status, entry.at)
    :assumed(entry) => (entry.status, none)
  }
}
