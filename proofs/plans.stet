// What a plan costs, and what its outline is.
part of plans

// Where a plan has got to, if it takes a cheapest route across each gap, or none if it can't.
internal spec fn follow(routes: Routes, history: [Entry], plan: Plan) -> Progress? {
  claim if result is some(now) { 0 <= now.next <= history.size }

  step = plan else return Progress { last: beginning(), next: 0, is_mid_swap: false, cost: 0 }
  advance(routes, history, try follow(routes, history, step.before), step.position, step.action)
}

spec fn advance(
  routes: Routes,
  history: [Entry],
  now: Progress,
  position: Int,
  action: Action?,
) -> Progress? {
  if position < now.next { return none }
  spent = now.cost + (try cost_to_drop(routes, history, now.next, position))
  taken = action else {
    return if position == history.size {
      Progress { ..now, next: position, cost: spent }
    } else {
      none
    }
  }

  match taken {
    :keep => {
      last = (try history.get(position)).point()
      Progress {
        ..now,
        last,
        next: position + 1,
        cost: spent + (try routes.bridge(now.last, last)),
      }
    }
    :swap => {
      a = try history.get(position)
      b = try history.get(position + 1)
      (first, last) = swapped_pair(a, b)
      pair = try both(routes.costs.to_swap(a, b), routes.bridge(first, last))
      Progress {
        ..now,
        last,
        next: position + 2,
        cost: spent + (try routes.bridge(now.last, first)) + pair,
      }
    }
  }
}

// What a plan has cost once it has dropped the entries up to `position`, and taken the action.
internal spec fn cost_with(
  routes: Routes,
  history: [Entry],
  plan: Plan,
  position: Int,
  action: Action?,
) -> Int? {
  advance(routes, history, try follow(routes, history, plan), position, action)?.cost
}

// The entries that a step puts in place.
internal spec fn placed_by(history: [Entry], position: Int, action: Action) -> [Point] {
  entry = history.get(position) else return []
  if action is :keep { return [entry.point()] }
  neighbor = history.get(position + 1) else return []
  (first, second) = swapped_pair(entry, neighbor)
  [first, second]
}

internal spec fn outline_of(history: [Entry], plan: Plan) -> [Point] {
  step = plan else return []
  outline_of(history, step.before) + placed_by(history, step.position, step.action)
}

internal spec data Outline { points: List<Point> }

// Whether each plan is under the number of its outline.
internal spec fn Outlines.are_for(self, history: [Entry], plans: Plans) -> Bool {
  every number, plan in plans {
    number < @all.size and @all[number].points == outline_of(history, plan)
  }
}

internal spec fn has_outline(history: [Entry], plans: Plans, outline: [Point]) -> Bool {
  any _, plan in plans { outline_of(history, plan) == outline }
}

proof fn same_before_the_same(a: [Point], b: [Point], end: [Point]) {
  claim if a + end == b + end { a == b }
}

spec fn all_steps(plan: Plan) -> [Step] {
  step = plan else return []
  [step.value] + all_steps(step.before)
}

// The cost of a repair that has got this far and goes on by some steps, or none if it can't. Here
// and below, the steps are last first.
internal spec fn run(routes: Routes, history: [Entry], so_far: Progress?, steps: [Step]) -> Int? {
  now = try so_far
  step = steps.last() else return advance(routes, history, now, history.size, none)?.cost
  after = advance(routes, history, now, step.position, step.action)
  run(routes, history, after, steps[..steps.size - 1])
}

internal spec fn placed_in(history: [Entry], steps: [Step]) -> [Point] {
  step = steps.last() else return []
  placed_by(history, step.position, step.action) + placed_in(history, steps[..steps.size - 1])
}

internal proof fn steps_follow_the_plan(
  routes: Routes,
  history: [Entry],
  plan: Plan,
  later: [Step],
) {
  claim run(routes, history, follow(routes, history, none), later + all_steps(plan))
    == run(routes, history, follow(routes, history, plan), later)
  claim placed_in(history, later + all_steps(plan))
    == outline_of(history, plan) + placed_in(history, later)

  if plan is some(step) {
    steps_follow_the_plan(routes, history, step.before, later + [step.value])
  }
}
