// What a plan costs, and what the sweep knows of its fronts.
part of search

// How many entries an action puts in place.
spec fn Action.size(self) -> Int {
  if self is :swap { 2 } else { 1 }
}

// Where a plan has got to, if it takes a cheapest route across each gap, or none if it can't.
spec fn follow(routes: Routes, history: [Entry], plan: Plan) -> Progress? {
  claim if result is some(now) { 0 <= now.next <= history.size }

  step = plan else return Progress { last: beginning(), next: 0, is_mid_swap: false, cost: 0 }
  advance(routes, history, try follow(routes, history, step.before), step.position, step.action)
}

spec fn advance(
  routes: Routes,
  history: [Entry],
  now: Progress,
  position: Int,
  action: Action?,
) -> Progress? {
  if position < now.next { return none }
  spent = now.cost + (try cost_to_drop(routes, history, now.next, position))
  taken = action else {
    return if position == history.size {
      Progress { ..now, next: position, cost: spent }
    } else {
      none
    }
  }

  match taken {
    :keep => {
      last = (try history.get(position)).point()
      Progress {
        ..now,
        last,
        next: position + 1,
        cost: spent + (try routes.bridge(now.last, last)),
      }
    }
    :swap => {
      a = try history.get(position)
      b = try history.get(position + 1)
      (first, last) = swapped_pair(a, b)
      pair = try both(routes.costs.to_swap(a, b), routes.bridge(first, last))
      Progress {
        ..now,
        last,
        next: position + 2,
        cost: spent + (try routes.bridge(now.last, first)) + pair,
      }
    }
  }
}

// What a plan has cost once it has dropped the entries up to `position`, and taken the action.
spec fn cost_with(
  routes: Routes,
  history: [Entry],
  plan: Plan,
  position: Int,
  action: Action?,
) -> Int? {
  advance(routes, history, try follow(routes, history, plan), position, action)?.cost
}

// Whether a plan placed `last`, and has spent this much once it has dropped up to `position`.
spec fn is_at(
  routes: Routes,
  history: [Entry],
  plan: Plan,
  last: Point,
  position: Int,
  spent: Int,
) -> Bool {
  follow(routes, history, plan) is some(now)
    and now.last == last
    and now.next <= position
    and cost_to_drop(routes, history, now.next, position) == spent - now.cost
}

// Whether a plan can drop up to `position`, go on to a point, and have spent this much in all.
spec fn arrives(
  routes: Routes,
  history: [Entry],
  plan: Plan,
  to: Point,
  position: Int,
  spent: Int,
) -> Bool {
  follow(routes, history, plan) is some(now)
    and now.next <= position
    and both(cost_to_drop(routes, history, now.next, position), routes.bridge(now.last, to))
      == spent - now.cost
}

// Whether a front's plans are where it says, at `position`, on the way to a repair of this cost.
spec fn is_right(routes: Routes, history: [Entry], cost: Int, front: Front, position: Int) -> Bool {
  0 <= front.left
    and is_at_most(front.left, least(routes, history, front.last, position))
    and front.bundle.tally.is_within(position)
    and every _, plan in front.bundle.plans {
      is_at(routes, history, plan, front.last, position, cost - front.left)
    }
}

// Whether a front has a way on that costs what it has left.
spec fn is_live(routes: Routes, history: [Entry], front: Front, position: Int) -> Bool {
  least(routes, history, front.last, position) == front.left
}

spec fn Sweep.has_right_fronts(self, position: Int) -> Bool {
  every front in @fronts {
    is_right(@routes, @history, @cost, front, position) and @is_numbered(front)
  }
}

spec fn Sweep.has_live_front(self, position: Int) -> Bool {
  any front in @fronts { is_live(@routes, @history, front, position) }
}

spec fn Sweep.is_at(self, position: Int) -> Bool {
  are_right(@routes, @history, @outlooks, 0)
    and identical(@counter.routes, @routes)
    and 0 <= position <= @history.size
    and @has_right_fronts(position)
    and @is_numbered(@mid_swap)
    and match @mid_swap {
      none => @has_live_front(position)
      some(front) => position < @history.size
        and is_right(@routes, @history, @cost, front, position + 1)
        and is_live(@routes, @history, front, position + 1)
    }
}

// Whether the counter is the same but for what it has numbered and traced since.
spec fn Sweep.counts_on_from(self, earlier: Sweep) -> Bool {
  identical(@counter.routes, earlier.counter.routes)
    and @counter.numbers.go_on_from(earlier.counter.numbers)
}

spec fn Sweep.all_arrive(self, bundle: Bundle, to: Point, position: Int, rest: Int) -> Bool {
  @outlines.are_for(@history, bundle.plans)
    and bundle.tally.goes_by(@counter.numbers)
    and bundle.tally.is_within(position + 1)
    and every _, plan in bundle.plans {
      arrives(@routes, @history, plan, to, position, @cost - rest)
    }
}

// Whether a front is what another became, when it paid `cost` to drop the entry at `position`.
spec fn has_dropped(before: Front, after: Front, cost: Int, position: Int) -> Bool {
  after.last == before.last
    and 0 <= after.left == before.left - cost
    and identical(after.bundle.plans, before.bundle.plans)
    and after.bundle.tally.is_within(position + 1)
}

proof fn stays_right(
  routes: Routes,
  history: [Entry],
  cost: Int,
  before: Front,
  after: Front,
  position: Int,
) {
  require 0 <= position < history.size and is_right(routes, history, cost, before, position)
  require drop_cost(routes.costs, history, position) is some(paid)
    and has_dropped(before, after, paid, position)

  claim is_right(routes, history, cost, after, position + 1)

  prove every _, plan in before.bundle.plans {
    is_at(routes, history, plan, after.last, position + 1, cost - after.left)
  } by {
    if follow(routes, history, plan) is some(now) {
      drop_one_more(routes, history, now.next, position)
    }
  }
}

// Whether dropping what's left makes each plan a repair of this cost.
spec fn are_complete(routes: Routes, history: [Entry], plans: Plans, cost: Int) -> Bool {
  every _, plan in plans { cost_with(routes, history, plan, history.size, none) == cost }
}

// The entries that a step puts in place.
spec fn placed_by(history: [Entry], position: Int, action: Action) -> [Point] {
  entry = history.get(position) else return []
  if action is :keep { return [entry.point()] }
  neighbor = history.get(position + 1) else return []
  (first, second) = swapped_pair(entry, neighbor)
  [first, second]
}

spec fn outline_of(history: [Entry], plan: Plan) -> [Point] {
  step = plan else return []
  outline_of(history, step.before) + placed_by(history, step.position, step.action)
}
