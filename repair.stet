// What a repair looks like: the recorded history and its legal version, lined up as in a diff.
import ./lifecycle { Point }

// An entry of the history that was given, and its position there.
pub data Recorded { position: Size, status: Text, at: Moment }

// An entry that was never recorded, and the window that it has to fall in, ends included. There's
// no earliest time if no recorded entry comes before it.
pub data Assumed { status: Text, earliest: Moment?, latest: Moment }

// Swapped entries come in pairs, in their new order. The first has the earlier of the pair's two
// times, and the second has the later.
pub type Line = kept(Recorded) | dropped(Recorded) | swapped(Recorded) | assumed(Assumed)

// The lines that aren't dropped are the legal version, in order.
pub data Repair { lines: List<Line>, cost: Int }

pub fn Line.status(self) -> Str {
  claim never panics

  match self {
    :kept(entry) | :dropped(entry) | :swapped(entry) => entry.status
    :assumed(entry) => entry.status
  }
}

pub fn Repair.legal_version(self) -> List<Line> {
  claim never panics
  claim result == without_drops(@lines)

  @lines.filter(line => line is not :dropped(_))
}

// The legal version, for the claims and proofs, whose lines needn't be a whole repair.
internal spec fn without_drops(lines: [Line]) -> [Line] {
  lines.filter(line => line is not :dropped(_))
}

// The claims take an assumed entry to be at the end of its window.
internal spec fn Line.point(self) -> Point {
  match self {
    :kept(entry) | :dropped(entry) | :swapped(entry) => Point { status: entry.status, at: entry.at }
    :assumed(entry) => Point { status: entry.status, at: entry.latest }
  }
}
