// All that can be said about a history whose cheapest repair may not be the only one.
import ./ranges { StatusRange }
import ./repair { Line, Repair }

// How many repairs to list at most.
pub type Limit = Int where it >= 1

// An explanation is the legal version of a cheapest repair. `repairs` has one repair for each, up
// to the limit, and is_cut_short says whether any were left out. A history is tied if it has more
// than one explanation, whatever the limit, and the ranges cover all of them.
pub data Explanations {
  repairs: List<Repair>,
  is_cut_short: Bool,
  is_tied: Bool,
  ranges: List<StatusRange>,
}

// Whether the list keeps to the limit, is only cut short there, and agrees with is_tied.
pub spec fn Explanations.fits(self, limit: Int) -> Bool {
  1 <= @repairs.size <= limit
    and (not @is_cut_short or @repairs.size == limit)
    and @is_tied == (@is_cut_short or @repairs.size > 1)
}

// Whether two legal versions have the same statuses in the same order, the same ones are assumed,
// and the others have the same times.
pub spec fn is_same_explanation(a: [Line], b: [Line]) -> Bool {
  a.size == b.size and every i in 0..a.size {
    a[i].status() == b[i].status()
      and (a[i] is :assumed(_)) == (b[i] is :assumed(_))
      and (a[i] is :assumed(_) or a[i].point().at == b[i].point().at)
  }
}

pub spec fn are_all_different(repairs: [Repair]) -> Bool {
  every i, repair in repairs {
    every earlier in repairs[..i] {
      not is_same_explanation(earlier.legal_version(), repair.legal_version())
    }
  }
}

// Puts the usual repair first, and leaves out the other one that's the same explanation. `others`
// has to go one past the limit if it can.
internal fn list_repairs(
  take usual: Repair,
  take others: List<Repair>,
  take ranges: List<StatusRange>,
  limit: Limit,
) -> Explanations {
  claim result.repairs.first() == old usual
  claim every repair in result.repairs { repair == old usual or (old others).has(repair) }
  claim are_all_different(result.repairs) and result.fits(limit)
  claim result.ranges == old ranges

  var seen = Set<List<Essence>>()
  _ = seen.add(essence_of(usual))
  var repairs: List<Repair> = [usual]
  for repair in take others {
    invariant repairs.first() == old usual and are_all_different(repairs)
    invariant every listed in repairs { listed == old usual or (old others).has(listed) }
    invariant every listed in repairs { seen.has(essence_of(listed)) }

    prove every listed in repairs {
      if is_same_explanation(listed.legal_version(), repair.legal_version()) {
        essence_of(listed) == essence_of(repair)
      }
    }

    if seen.add(essence_of(repair)) { repairs.push(repair) }
  }

  found = repairs.size
  repairs.truncate(limit)
  Explanations { repairs, is_cut_short: found > limit, is_tied: found > 1, ranges }
}

// A line's status, and its time unless it's assumed. Nothing else sets two explanations apart.
type Essence = (Text, Moment?)

fn essence_of(repair: Repair) -> List<Essence> { repair.legal_version().map(essence) }

fn essence(line: Line) -> Essence {
  match line {
    :kept(entry) | :dropped(entry) | :swapped(entry) => (entry.status, entry.at)
    :assumed(entry) => (entry.status, none)
  }
}
