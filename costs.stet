// Which edits a repair may make, and what each one costs.
import ./allowed { drop_cost, lost_cost, spurious_cost, swapped_cost }
import ./lifecycle { Entry }

// No edit is free, since a legal history has to be cheaper than any edited copy of it.
pub type Cost = u32 where it >= 1

// A cost of none forbids that edit. The maps override `lost` and `spurious` for one status.
// `repeat` is for dropping an entry that has the same status and time as the one just before it.
pub data Costs {
  lost: Cost?,
  spurious: Cost?,
  swapped: Cost?,
  lost_by_status: Map<Text, Cost?> = Map(),
  spurious_by_status: Map<Text, Cost?> = Map(),
  repeat: Cost? = none,
}

pub fn Costs.to_assume(self, status: Str) -> Cost? {
  claim result == lost_cost(self, status)

  if @lost_by_status.get(status) is some(cost) { cost } else { @lost }
}

// What it costs to drop an entry as spurious. A repeat may cost less, which to_drop_at allows for.
pub fn Costs.to_drop_as_spurious(self, entry: Entry) -> Cost? {
  claim result == spurious_cost(self, entry)

  if entry.is_verified { return none }
  if @spurious_by_status.get(entry.status) is some(cost) { cost } else { @spurious }
}

// The older name of to_drop_as_spurious, which importers may still call.
pub fn Costs.to_drop(self, entry: Entry) -> Cost? {
  claim result == spurious_cost(self, entry)

  @to_drop_as_spurious(entry)
}

// What it costs to drop one of a history's entries, as spurious or as a repeat.
internal fn Costs.to_drop_at(self, history: [Entry], position: Size) -> Cost? {
  proved require position < history.size

  claim result == drop_cost(self, history, position)

  entry = history[position]
  as_spurious = @to_drop_as_spurious(entry)
  as_repeat = @repeat else return as_spurious
  if entry.is_verified or position == 0 { return as_spurious }
  before = history[position - 1]
  if entry.at != before.at or entry.status != before.status { return as_spurious }
  min(as_repeat, as_spurious else as_repeat)
}

pub fn Costs.to_swap(self, first: Entry, second: Entry) -> Cost? {
  claim result == swapped_cost(self, first, second)

  if first.is_verified or second.is_verified { none } else { @swapped }
}
