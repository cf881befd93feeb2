// What a repair looks like: the recorded history and its legal version, lined up as in a diff.

// An entry of the history that was given, and its position there.
pub data Recorded { position: Size, status: Text, at: Moment }

// An entry that was never recorded, and the window that it has to fall in, ends included. There's
// no earliest time if no recorded entry comes before it.
pub data Assumed { status: Text, earliest: Moment?, latest: Moment }

// Swapped entries come in pairs, in their new order. The first has the earlier of the pair's two
// times, and the second has the later.
pub type Line = kept(Recorded) | dropped(Recorded) | swapped(Recorded) | assumed(Assumed)

// The lines that aren't dropped are the legal version, in order.
pub data Repair { lines: List<Line>, cost: Int }

pub fn Line.status(self) -> Str {
  match self {
    :kept(entry) | :dropped(entry) | :swapped(entry) => entry.status
    :assumed(entry) => entry.status
  }
}

pub fn Repair.legal_version(self) -> List<Line> { @lines.filter(line => line is not :dropped(_)) }
