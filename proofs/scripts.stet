// What a script costs, and why the scripts for a plan tell each of its stories just once.
part of search

spec fn Move.action(self) -> Action {
  if self is :keep(_) { :keep } else { :swap }
}

// Whether a move takes a cheapest route to each entry that it puts in place.
spec fn can_make(routes: Routes, history: [Entry], from: Point, position: Int, move: Move) -> Bool {
  entry = history.get(position) else return false
  match move {
    :keep(route) => routes.is_cheapest(from, entry.point(), route)
    :swap(to_first, to_second) => {
      neighbor = history.get(position + 1) else return false
      (first, second) = swapped_pair(entry, neighbor)
      routes.is_cheapest(from, first, to_first) and routes.is_cheapest(first, second, to_second)
    }
  }
}

spec fn is_move_for(routes: Routes, history: [Entry], step: Step, move: Move) -> Bool {
  move.action() == step.action
    and follow(routes, history, step.before) is some(now)
    and can_make(routes, history, now.last, step.position, move)
}

// The cost of a repair that has got this far and goes on by a script, or none if it can't.
spec fn run(routes: Routes, history: [Entry], now: Progress, script: Script) -> Int? {
  cue = script else return advance(routes, history, now, history.size, none)?.cost
  if not can_make(routes, history, now.last, cue.position, cue.move) { return none }
  run(routes, history, try advance(routes, history, now, cue.position, cue.move.action()), cue.rest)
}

spec fn cost_after(routes: Routes, history: [Entry], plan: Plan, script: Script) -> Int? {
  run(routes, history, try follow(routes, history, plan), script)
}

spec fn Move.legs(self, history: [Entry], position: Int) -> [Leg] {
  placed = placed_by(history, position, @action())
  match self {
    :keep(route) if placed.size == 1 => [Leg { assumed: statuses_from(route.rest), to: placed[0] }]
    :swap(to_first, to_second) if placed.size == 2 => [
      Leg { assumed: statuses_from(to_first.rest), to: placed[0] },
      Leg { assumed: statuses_from(to_second.rest), to: placed[1] },
    ]
    else => []
  }
}

spec fn legs_of(history: [Entry], script: Script) -> [Leg] {
  cue = script else return []
  cue.move.legs(history, cue.position) + legs_of(history, cue.rest)
}

// Whether some legs have this outline, and each takes a cheapest way from the one before.
spec fn fills(routes: Routes, from: Point, outline: [Point], legs: [Leg]) -> Bool {
  outline_in(legs) == outline and every i, leg in legs {
    is_a_cheapest_way(routes, outline.get(i - 1) else from, leg.assumed, leg.to)
  }
}

// A claim's `every` would limit the size of a plain list.
spec data Legs { all: List<Leg> }

// Whether these are the moves that make a step, with no repeat, and none missing below the limit.
spec fn are_moves_for(
  routes: Routes,
  history: [Entry],
  step: Step,
  limit: Int,
  moves: [Move],
) -> Bool {
  placed = placed_by(history, step.position, step.action)
  from = outline_of(history, step.before).last() else beginning()
  moves.all_distinct(move => move.legs(history, step.position))
    and (every move in moves { outline_in(move.legs(history, step.position)) == placed })
    and every legs: Legs {
      if moves.size <= limit and fills(routes, from, placed, legs.all) {
        any move in moves { move.legs(history, step.position) == legs.all }
      }
    }
}

// The same, of the scripts that go on from the beginning of an outline to its end.
spec fn are_scripts_for(
  routes: Routes,
  history: [Entry],
  begun: [Point],
  outline: [Point],
  limit: Int,
  scripts: [Script],
) -> Bool {
  opaque

  not scripts.is_empty()
    and scripts.all_distinct(script => legs_of(history, script))
    and (every script in scripts { begun + outline_in(legs_of(history, script)) == outline })
    and every legs: Legs {
      if scripts.size <= limit and fills(routes, beginning(), outline, legs.all) {
        any script in scripts {
          legs_of(history, script) == legs.all[min(begun.size, legs.all.size)..]
        }
      }
    }
}

spec fn are_first_pairs(pairs: [(Size, Size)], rows: Int, columns: Int, limit: Int) -> Bool {
  not pairs.is_empty()
    and pairs.all_distinct(pair => pair)
    and (every pair in pairs { pair.0 < rows and pair.1 < columns })
    and (pairs.size > limit
      or (rows <= limit and columns <= limit and every i in 0..rows {
        every j in 0..columns {
          any pair in pairs { pair.0 == i and pair.1 == j }
        }
      }))
}

proof fn scripts_go_back(
  routes: Routes,
  history: [Entry],
  step: Step,
  outline: [Point],
  limit: Int,
  moves: [Move],
  later: [Script],
  pairs: [(Size, Size)],
  scripts: [Script],
) {
  spec begun = outline_of(history, step.before)
  spec placed = placed_by(history, step.position, step.action)

  require are_moves_for(routes, history, step, limit, moves)
    and are_first_pairs(pairs, moves.size, later.size, limit)
  require are_scripts_for(routes, history, begun + placed, outline, limit, later)
  require scripts.size == pairs.size and every k, pair in pairs {
    legs_of(history, scripts[k])
      == moves[pair.0].legs(history, step.position) + legs_of(history, later[pair.1])
  }

  claim are_scripts_for(routes, history, begun, outline, limit, scripts)

  prove every k, pair in pairs {
    legs_of(history, scripts[k])[..placed.size] == moves[pair.0].legs(history, step.position)
      and legs_of(history, scripts[k])[placed.size..] == legs_of(history, later[pair.1])
  }

  prove every legs: Legs {
    if scripts.size <= limit and fills(routes, beginning(), outline, legs.all) {
      any script in scripts { legs_of(history, script) == legs.all[begun.size..] }
    }
  } by {
    part_is_filled(routes, begun, placed, outline, legs.all)
  }
}

proof fn part_is_filled(
  routes: Routes,
  begun: [Point],
  placed: [Point],
  outline: [Point],
  legs: [Leg],
) {
  require fills(routes, beginning(), outline, legs)
  require begun.size + placed.size <= outline.size
    and outline[..begun.size + placed.size] == begun + placed

  claim fills(
    routes,
    begun.last() else beginning(),
    placed,
    legs[begun.size..begun.size + placed.size],
  )
}

// Whether the repairs tell every story that has this outline.
spec fn tell_all(routes: Routes, outline: [Point], repairs: [Repair]) -> Bool {
  every legs: Legs {
    if fills(routes, beginning(), outline, legs.all) {
      any repair in repairs {
        story_of(repair.lines) == Story { legs: legs.all, pending: [] }
      }
    }
  }
}

// Whether these are the pairs that come before a row and a column, each once.
spec fn are_pairs_before(pairs: [(Size, Size)], row: Int, column: Int, columns: Int) -> Bool {
  pairs.all_distinct(pair => pair)
    and (every pair in pairs {
      (pair.0 < row and pair.1 < columns) or (pair.0 == row and pair.1 < column)
    })
    and every i in 0..=row {
      every j in 0..columns {
        if i < row or j < column {
          any pair in pairs { pair.0 == i and pair.1 == j }
        }
      }
    }
}

proof fn keeps_are_listed(
  routes: Routes,
  history: [Entry],
  step: Step,
  limit: Int,
  from: Point,
  to_entry: [Route],
  moves: [Move],
) {
  spec placed = placed_by(history, step.position, step.action)

  require placed.size == 1 and from == (outline_of(history, step.before).last() else beginning())
  require are_routes_for(routes, from, placed[0], limit, to_entry)
  require moves.size == to_entry.size and every i, route in to_entry { moves[i] == :keep(route) }

  claim are_moves_for(routes, history, step, limit, moves)
}

proof fn swaps_are_listed(
  routes: Routes,
  history: [Entry],
  step: Step,
  limit: Int,
  from: Point,
  to_first: [Route],
  to_second: [Route],
  pairs: [(Size, Size)],
  moves: [Move],
) {
  spec placed = placed_by(history, step.position, step.action)

  require placed.size == 2 and from == (outline_of(history, step.before).last() else beginning())
  require are_routes_for(routes, from, placed[0], limit, to_first)
  require are_routes_for(routes, placed[0], placed[1], limit, to_second)
  require are_first_pairs(pairs, to_first.size, to_second.size, limit)
  require moves.size == pairs.size
    and every k, pair in pairs { moves[k] == :swap(to_first[pair.0], to_second[pair.1]) }

  claim are_moves_for(routes, history, step, limit, moves)

  prove every k, pair in pairs {
    moves[k].legs(history, step.position) == [
      Leg { assumed: statuses_from(to_first[pair.0].rest), to: placed[0] },
      Leg { assumed: statuses_from(to_second[pair.1].rest), to: placed[1] },
    ]
  }

  prove every legs: Legs {
    if moves.size <= limit and fills(routes, from, placed, legs.all) {
      any move in moves { move.legs(history, step.position) == legs.all }
    }
  } by {
    a = Way { statuses: legs.all[0].assumed }
    b = Way { statuses: legs.all[1].assumed }
    prove any route in to_first { statuses_from(route.rest) == a.statuses }
    prove any route in to_second { statuses_from(route.rest) == b.statuses }
    if to_first.find_where(route => statuses_from(route.rest) == a.statuses) is some(i)
        and to_second.find_where(route => statuses_from(route.rest) == b.statuses) is some(j) {
      prove any pair in pairs { pair.0 == i and pair.1 == j }
      if pairs.find_where(pair => pair.0 == i and pair.1 == j) is some(k) {
        prove moves[k].legs(history, step.position) == legs.all
      }
    }
  }
}

// Whether the repairs all tell different stories, each with the outline of one of the plans.
spec fn are_told_apart(history: [Entry], plans: [Plan], repairs: [Repair]) -> Bool {
  repairs.all_distinct(repair => story_of(repair.lines)) and every repair in repairs {
    any plan in plans {
      outline_in(story_of(repair.lines).legs) == outline_of(history, plan)
    }
  }
}

// Whether the repairs are those from before, and then one for each script.
spec fn have_been_written(
  history: [Entry],
  before: [Repair],
  scripts: [Script],
  repairs: [Repair],
) -> Bool {
  repairs.size == before.size + scripts.size
    and repairs[..before.size] == before
    and every i in before.size..repairs.size {
      story_of(repairs[i].lines)
        == Story { legs: legs_of(history, scripts[i - before.size]), pending: [] }
    }
}

proof fn plan_is_written(
  routes: Routes,
  history: [Entry],
  plans: [Plan],
  done: Int,
  limit: Int,
  scripts: [Script],
  before: [Repair],
  repairs: [Repair],
) {
  spec written = repairs.size - before.size

  require 0 <= done < plans.size and plans.all_distinct(plan => outline_of(history, plan))
  require are_scripts_for(routes, history, [], outline_of(history, plans[done]), limit, scripts)
  require 0 <= written <= scripts.size and (written == scripts.size or repairs.size > limit)
  require have_been_written(history, before, scripts[..written], repairs)
  require are_told_apart(history, plans[..done], before) and before.size <= limit
  require every earlier in plans[..done] { tell_all(routes, outline_of(history, earlier), before) }

  claim are_told_apart(history, plans[..done + 1], repairs) and written > 0
  claim repairs.size > limit
    or every plan in plans[..done + 1] { tell_all(routes, outline_of(history, plan), repairs) }
}
