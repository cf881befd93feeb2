// Why the sweep misses no outline: a bundle has a plan for the outline of each repair that it
// stands for, or else it's full, and then so is each bundle that it goes into.
part of ties

spec fn Sweep.is_numbered(self, front: Front?) -> Bool {
  known = front else return true
  @outlines.are_for(@history, known.bundle.plans) and known.bundle.tally.goes_by(@counter.numbers)
}

spec fn has_numbers(after: Plans, before: Plans, limit: Int) -> Bool {
  after.size > limit or (before.size <= limit and every number, _ in before { after.has(number) })
}

// Whether some plans have the outline of each earlier one, with `placed` added, or else are full.
spec fn takes_in(
  history: [Entry],
  limit: Int,
  after: Plans,
  before: Plans,
  placed: [Point],
) -> Bool {
  after.size > limit
    or (before.size <= limit and every _, plan in before {
      has_outline(history, after, outline_of(history, plan) + placed)
    })
}

// Whether a front is at `last` with so much left, and takes in some plans.
spec fn Sweep.takes(
  self,
  front: Front?,
  last: Point,
  left: Int?,
  plans: Plans,
  placed: [Point],
) -> Bool {
  front is some(top)
    and top.last == last
    and left == top.left
    and takes_in(@history, @limit, top.bundle.plans, plans, placed)
}

spec fn Sweep.one_takes(
  self,
  fronts: [Front],
  last: Point,
  left: Int?,
  plans: Plans,
  placed: [Point],
) -> Bool {
  any front in fronts { @takes(front, last, left, plans, placed) }
}

// Whether `after` takes the plans of each front that can keep, or swap, the entry at `position`.
spec fn Sweep.hands_on(self, position: Int, action: Action, after: [Front]) -> Bool {
  placed = placed_by(@history, position, action)
  last = placed.last() else return true
  left = least(@routes, @history, last, position + placed.size)
  every front in @fronts {
    if least_with(@routes, @history, front.last, position, action) == front.left {
      @one_takes(after, last, left, front.bundle.plans, placed)
    }
  }
}

spec fn Sweep.hands_on_drops(self, position: Int, after: [Front]) -> Bool {
  cost = drop_cost(@routes.costs, @history, position) else return true
  floor = floor_at(@routes, @history, position + 1) else return true
  every front in @fronts {
    if front.left >= cost + floor {
      @one_takes(after, front.last, front.left - cost, front.bundle.plans, [])
    }
  }
}

spec fn Sweep.absorbs(self, after: [Front], before: [Front]) -> Bool {
  every front in before {
    @one_takes(after, front.last, front.left, front.bundle.plans, [])
  }
}

spec fn as_list(front: Front?) -> [Front] {
  if front is some(only) { [only] } else { [] }
}

// Whether passing an entry loses no outline.
spec fn Sweep.hands_all_on(self, position: Int, after: Sweep) -> Bool {
  opaque

  @hands_on(position, :keep, after.fronts)
    and @hands_on(position, :swap, as_list(after.mid_swap))
    and @hands_on_drops(position, after.fronts)
    and @absorbs(after.fronts, as_list(@mid_swap))
}

proof fn taking_carries_on(
  sweep: Sweep,
  before: [Front],
  after: [Front],
  last: Point,
  left: Int?,
  plans: Plans,
  placed: [Point],
) {
  require sweep.absorbs(after, before)

  claim if sweep.one_takes(before, last, left, plans, placed) {
    sweep.one_takes(after, last, left, plans, placed)
  }
}

proof fn outlines_are_passed(
  before: Sweep,
  position: Int,
  kept: Front?,
  dropped: [Front],
  joined: [Front],
  after: Sweep,
) {
  require before.hands_on(position, :keep, as_list(kept))
    and before.hands_on(position, :swap, as_list(after.mid_swap))
  require before.hands_on_drops(position, dropped)
  require if kept is none {
    identical(joined, dropped)
  } else {
    before.absorbs(joined, dropped) and before.absorbs(joined, as_list(kept))
  }

  require if before.mid_swap is none {
    identical(after.fronts[..], joined)
  } else {
    before.absorbs(after.fronts, joined) and before.absorbs(after.fronts, as_list(before.mid_swap))
  }

  claim before.hands_all_on(position, after)

  placed = placed_by(before.history, position, :keep)
  last = placed.last() else return
  left = least(before.routes, before.history, last, position + 1)
  prove every front in before.fronts {
    if before.one_takes(as_list(kept), last, left, front.bundle.plans, placed) {
      before.one_takes(after.fronts, last, left, front.bundle.plans, placed)
    }
  } by {
    taking_carries_on(before, as_list(kept), after.fronts, last, left, front.bundle.plans, placed)
  }

  cost = drop_cost(before.routes.costs, before.history, position) else return
  prove every front in before.fronts {
    if before.one_takes(dropped, front.last, front.left - cost, front.bundle.plans, []) {
      before.one_takes(after.fronts, front.last, front.left - cost, front.bundle.plans, [])
    }
  } by {
    taking_carries_on(
      before,
      dropped,
      after.fronts,
      front.last,
      front.left - cost,
      front.bundle.plans,
      [],
    )
  }
}
