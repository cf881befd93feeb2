// What a script costs.
part of search

spec fn Move.action(self) -> Action {
  if self is :keep(_) { :keep } else { :swap }
}

// Whether a move takes a cheapest route to each entry that it puts in place.
spec fn can_make(routes: Routes, history: [Entry], from: Point, position: Int, move: Move) -> Bool {
  entry = history.get(position) else return false
  match move {
    :keep(route) => routes.is_cheapest(from, entry.point(), route)
    :swap(to_first, to_second) => {
      neighbor = history.get(position + 1) else return false
      (first, second) = swapped_pair(entry, neighbor)
      routes.is_cheapest(from, first, to_first) and routes.is_cheapest(first, second, to_second)
    }
  }
}

spec fn is_move_for(routes: Routes, history: [Entry], step: Step, move: Move) -> Bool {
  move.action() == step.action()
    and follow(routes, history, step.before) is some(now)
    and can_make(routes, history, now.last, step.position, move)
}

// The cost of a repair that has got this far and goes on by a script, or none if it can't.
spec fn run(routes: Routes, history: [Entry], now: Progress, script: Script) -> Int? {
  cue = script else return advance(routes, history, now, history.size, :finish)?.cost
  if not can_make(routes, history, now.last, cue.position, cue.move) { return none }
  run(routes, history, try advance(routes, history, now, cue.position, cue.move.action()), cue.rest)
}

spec fn cost_after(routes: Routes, history: [Entry], plan: Plan, script: Script) -> Int? {
  run(routes, history, try follow(routes, history, plan), script)
}
