// Defines when two repairs are the same explanation. The proofs find it easier to compare their
// stories, which split the lines at each entry that's put in place. Nothing here is compiled.
import ./lifecycle { Point }
import ./repair { Line, Repair, without_drops }

// Whether two repairs' legal versions have the same statuses in the same order, the same ones are
// assumed, and the others have the same times.
pub spec fn is_same_explanation(a: [Line], b: [Line]) -> Bool {
  opaque

  is_same_version(without_drops(a), without_drops(b))
}

spec fn is_same_version(a: [Line], b: [Line]) -> Bool {
  a.size == b.size and every i in 0..a.size {
    a[i].status() == b[i].status()
      and (a[i] is :assumed(_)) == (b[i] is :assumed(_))
      and (a[i] is :assumed(_) or a[i].point().at == b[i].point().at)
  }
}

// A kept or swapped entry, and the statuses that are assumed just before it.
pub spec data Leg { assumed: List<Text?>, to: Point }

// `pending` is the statuses that were assumed since the last leg.
pub spec data Story { legs: List<Leg>, pending: List<Text?> }

pub spec fn story_of(lines: [Line]) -> Story {
  line = lines.last() else return Story { legs: [], pending: [] }
  before = story_of(lines[..lines.size - 1])
  match line {
    :dropped(_) => before
    :assumed(entry) => Story { ..before, pending: before.pending + [some(entry.status)] }
    :kept(_) | :swapped(_) => Story {
      legs: before.legs + [Leg { assumed: before.pending, to: line.point() }],
      pending: [],
    }
  }
}

pub spec fn outline_in(legs: [Leg]) -> [Point] { legs.map(leg => leg.to) }

pub spec fn tells(repairs: [Repair], lines: [Line]) -> Bool {
  any repair in repairs { story_of(repair.lines) == story_of(lines) }
}

pub spec fn are_all_different(repairs: [Repair]) -> Bool {
  every i, repair in repairs {
    every earlier in repairs[..i] { not is_same_explanation(earlier.lines, repair.lines) }
  }
}

pub spec fn lists(repairs: [Repair], lines: [Line]) -> Bool {
  any repair in repairs { is_same_explanation(repair.lines, lines) }
}

pub proof fn stories_decide(repairs: [Repair]) {
  claim if repairs.all_distinct(repair => story_of(repair.lines)) { are_all_different(repairs) }
  claim every lines: List<Line> { lists(repairs, lines) == tells(repairs, lines) }

  prove every lines: List<Line> {
    every repair in repairs {
      is_same_explanation(repair.lines, lines) == (story_of(repair.lines) == story_of(lines))
    }
  } by {
    stories_tell_explanations_apart(repair.lines, lines)
  }
}

pub proof fn stories_tell_explanations_apart(a: [Line], b: [Line]) {
  spec version_a = without_drops(a)
  spec version_b = without_drops(b)

  claim is_same_explanation(a, b) == (story_of(a) == story_of(b))
  claim is_same_explanation(a, b) == is_same_version(version_a, version_b)

  drops_tell_nothing(a)

  // The same for the other repair.
  drops_tell_nothing(b)
  versions_are_told_apart(version_a, version_b)
}

proof fn drops_tell_nothing(lines: [Line]) {
  claim story_of(without_drops(lines)) == story_of(lines)

  if lines.size > 0 { drops_tell_nothing(lines[..lines.size - 1]) }
}

proof fn versions_are_told_apart(a: [Line], b: [Line]) {
  require every line in a { line is not :dropped(_) }
  require every line in b { line is not :dropped(_) }

  claim is_same_version(a, b) == (story_of(a) == story_of(b))

  if a.size > 0 and b.size > 0 { versions_are_told_apart(a[..a.size - 1], b[..b.size - 1]) }
}
