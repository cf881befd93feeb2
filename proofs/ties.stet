// What the sweep knows of its fronts.
part of ties

// Whether a plan placed `last`, and has spent this much once it has dropped up to `position`.
spec fn is_at(
  routes: Routes,
  history: [Entry],
  plan: Plan,
  last: Point,
  position: Int,
  spent: Int,
) -> Bool {
  follow(routes, history, plan) is some(now)
    and now.last == last
    and now.next <= position
    and cost_to_drop(routes, history, now.next, position) == spent - now.cost
}

// Whether a plan can drop up to `position`, go on to a point, and have spent this much in all.
spec fn arrives(
  routes: Routes,
  history: [Entry],
  plan: Plan,
  to: Point,
  position: Int,
  spent: Int,
) -> Bool {
  follow(routes, history, plan) is some(now)
    and now.next <= position
    and both(cost_to_drop(routes, history, now.next, position), routes.bridge(now.last, to))
      == spent - now.cost
}

// Whether a front's plans are where it says, at `position`, on the way to a repair of this cost.
spec fn is_right(routes: Routes, history: [Entry], cost: Int, front: Front, position: Int) -> Bool {
  0 <= front.left
    and is_at_most(front.left, least(routes, history, front.last, position))
    and front.bundle.tally.is_within(position)
    and every _, plan in front.bundle.plans {
      is_at(routes, history, plan, front.last, position, cost - front.left)
    }
}

// Whether a front has a way on that costs what it has left.
spec fn is_live(routes: Routes, history: [Entry], front: Front, position: Int) -> Bool {
  least(routes, history, front.last, position) == front.left
}

spec fn Sweep.has_right_fronts(self, position: Int) -> Bool {
  every front in @fronts {
    is_right(@routes, @history, @cost, front, position) and @is_numbered(front)
  }
}

spec fn Sweep.has_live_front(self, position: Int) -> Bool {
  any front in @fronts { is_live(@routes, @history, front, position) }
}

spec fn Sweep.is_at(self, position: Int) -> Bool {
  are_right(@routes, @history, @outlooks, 0)
    and identical(@counter.routes, @routes)
    and 0 <= position <= @history.size
    and @has_right_fronts(position)
    and @is_numbered(@mid_swap)
    and match @mid_swap {
      none => @has_live_front(position)
      some(front) => position < @history.size
        and is_right(@routes, @history, @cost, front, position + 1)
        and is_live(@routes, @history, front, position + 1)
    }
}

// Whether the counter is the same but for what it has numbered and traced since.
spec fn Sweep.counts_on_from(self, earlier: Sweep) -> Bool {
  identical(@counter.routes, earlier.counter.routes)
    and @counter.numbers.go_on_from(earlier.counter.numbers)
}

spec fn Sweep.all_arrive(self, bundle: Bundle, to: Point, position: Int, rest: Int) -> Bool {
  @outlines.are_for(@history, bundle.plans)
    and bundle.tally.goes_by(@counter.numbers)
    and bundle.tally.is_within(position + 1)
    and every _, plan in bundle.plans {
      arrives(@routes, @history, plan, to, position, @cost - rest)
    }
}

// Whether a front is what another became, when it paid `cost` to drop the entry at `position`.
spec fn has_dropped(before: Front, after: Front, cost: Int, position: Int) -> Bool {
  after.last == before.last
    and 0 <= after.left == before.left - cost
    and identical(after.bundle.plans, before.bundle.plans)
    and after.bundle.tally.is_within(position + 1)
}

proof fn stays_right(
  routes: Routes,
  history: [Entry],
  cost: Int,
  before: Front,
  after: Front,
  position: Int,
) {
  require 0 <= position < history.size and is_right(routes, history, cost, before, position)
  require drop_cost(routes.costs, history, position) is some(paid)
    and has_dropped(before, after, paid, position)

  claim is_right(routes, history, cost, after, position + 1)

  prove every _, plan in before.bundle.plans {
    is_at(routes, history, plan, after.last, position + 1, cost - after.left)
  } by {
    if follow(routes, history, plan) is some(now) {
      drop_one_more(routes, history, now.next, position)
    }
  }
}

// Whether dropping what's left makes each plan a repair of this cost.
spec fn are_complete(routes: Routes, history: [Entry], plans: Plans, cost: Int) -> Bool {
  every _, plan in plans { cost_with(routes, history, plan, history.size, none) == cost }
}
