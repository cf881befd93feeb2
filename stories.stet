// Splits a repair's lines at each entry that's put in place. Two repairs tell the same story just
// when they're the same explanation. Nothing here is compiled.
import ./explanations { is_same_explanation }
import ./lifecycle { Point }
import ./repair { Line }

// A kept or swapped entry, and the statuses that are assumed just before it.
pub spec data Leg { assumed: List<Text?>, to: Point }

// `pending` is the statuses that were assumed since the last leg.
pub spec data Story { legs: List<Leg>, pending: List<Text?> }

pub spec fn story_of(lines: [Line]) -> Story {
  line = lines.last() else return Story { legs: [], pending: [] }
  before = story_of(lines[..lines.size - 1])
  match line {
    :dropped(_) => before
    :assumed(entry) => Story { ..before, pending: before.pending + [some(entry.status)] }
    :kept(_) | :swapped(_) => Story {
      legs: before.legs + [Leg { assumed: before.pending, to: line.point() }],
      pending: [],
    }
  }
}

pub spec fn outline_in(legs: [Leg]) -> [Point] { legs.map(leg => leg.to) }

pub proof fn stories_tell_explanations_apart(a: [Line], b: [Line]) {
  spec version_a = a.filter(line => line is not :dropped(_))
  spec version_b = b.filter(line => line is not :dropped(_))

  claim is_same_explanation(version_a, version_b) == (story_of(a) == story_of(b))

  drops_tell_nothing(a)
  drops_tell_nothing(b)
  versions_are_told_apart(version_a, version_b)
}

proof fn drops_tell_nothing(lines: [Line]) {
  claim story_of(lines.filter(line => line is not :dropped(_))) == story_of(lines)

  if lines.size > 0 { drops_tell_nothing(lines[..lines.size - 1]) }
}

proof fn versions_are_told_apart(a: [Line], b: [Line]) {
  require every line in a { line is not :dropped(_) }
  require every line in b { line is not :dropped(_) }

  claim is_same_explanation(a, b) == (story_of(a) == story_of(b))

  if a.size > 0 and b.size > 0 { versions_are_told_apart(a[..a.size - 1], b[..b.size - 1]) }
}
