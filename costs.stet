// Which edits a repair may make, and what each one costs.
import ./allowed { lost_cost, spurious_cost, swapped_cost }
import ./lifecycle { Entry }

// No edit is free, since a legal history has to be cheaper than any edited copy of it.
pub type Cost = u32 where it >= 1

// A cost of none forbids that edit. The maps override `lost` and `spurious` for one status.
pub data Costs {
  lost: Cost?,
  spurious: Cost?,
  swapped: Cost?,
  lost_by_status: Map<Text, Cost?> = Map(),
  spurious_by_status: Map<Text, Cost?> = Map(),
}

pub fn Costs.to_assume(self, status: Str) -> Cost? {
  claim result == lost_cost(self, status)

  if @lost_by_status.get(status) is some(cost) { cost } else { @lost }
}

pub fn Costs.to_drop(self, entry: Entry) -> Cost? {
  claim result == spurious_cost(self, entry)

  if entry.is_verified { return none }
  if @spurious_by_status.get(entry.status) is some(cost) { cost } else { @spurious }
}

pub fn Costs.to_swap(self, first: Entry, second: Entry) -> Cost? {
  claim result == swapped_cost(self, first, second)

  if first.is_verified or second.is_verified { none } else { @swapped }
}
