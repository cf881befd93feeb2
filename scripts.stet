// Turns plans into repairs, one for each way of choosing a cheapest route across every gap.
part of search

// What's left to do to write a repair. If it's none, that's to drop any entries that remain.
type Script = Frozen<Cue>?

// Drop the entries up to `position`, make the move, and go on with the rest.
data Cue { position: Size, move: Move, rest: Script }

// A move has a route to each entry that it puts in place.
type Move = keep(Route) | swap(Route, Route)

// It stops at one more than the limit, and a higher limit only adds to the end.
fn write_repairs(
  routes: Routes,
  history: [Entry],
  plans: Plans,
  cost: Int,
  limit: Limit,
) -> List<Repair> {
  proved require are_complete(routes, history, plans, cost)

  claim every repair in result { repair.cost == cost and is_allowed(routes, history, repair) }

  var repairs = List<Repair>()
  for _, plan in plans {
    for script in scripts_for(routes, history, plan, limit) {
      if repairs.size > limit { return repairs }
      repairs.push(Repair { lines: write_lines(routes, history, script), cost })
    }
  }

  repairs
}

fn scripts_for(routes: Routes, history: [Entry], plan: Plan, limit: Limit) -> List<Script> {
  spec cost = cost_with(routes, history, plan, history.size, :finish)

  proved require cost is not none

  claim every script in result { cost_after(routes, history, none, script) == cost }

  var scripts: List<Script> = [none], left = plan
  while left is some(step) {
    invariant not scripts.is_empty()
      and every script in scripts { cost_after(routes, history, left, script) == cost }

    moves = moves_for(routes, history, step.value, limit)
    scripts = first_pairs(moves.size, scripts.size, limit).map(((i, j)) => {
      some(Frozen.of(Cue { position: step.position, move: moves[i], rest: scripts[j] }))
    })

    left = step.before
  }

  scripts
}

fn moves_for(routes: Routes, history: [Entry], step: Step, limit: Limit) -> List<Move> {
  proved require after_step(routes, history, step) is not none

  claim not result.is_empty()
  claim every move in result { is_move_for(routes, history, step, move) }

  from = last_point(history, step.before)
  if not step.is_swap {
    return cheapest_routes(routes, from, history[step.position].point(), limit)
      .map(route => Move.keep(route))
  }

  (first, second) = swapped_pair(history[step.position], history[step.position + 1])
  to_first = cheapest_routes(routes, from, first, limit)
  to_second = cheapest_routes(routes, first, second, limit)
  first_pairs(to_first.size, to_second.size, limit)
    .map(((i, j)) => Move.swap(to_first[i], to_second[j]))
}

// Pairs each index below `rows` with each below `columns`, and stops at one more than the limit.
fn first_pairs(rows: Size, columns: Size, limit: Limit) -> List<(Size, Size)> {
  proved require rows > 0 and columns > 0

  claim not result.is_empty() and every pair in result { pair.0 < rows and pair.1 < columns }

  var pairs = List<(Size, Size)>()
  for i in 0..rows {
    for j in 0..columns {
      if pairs.size > limit { return pairs }
      pairs.push((i, j))
    }
  }

  pairs
}

fn write_lines(routes: Routes, history: [Entry], script: Script) -> List<Line> {
  spec cost = cost_after(routes, history, none, script)

  proved require cost is not none

  claim cost_of(routes.graph.lifecycle, routes.costs, history, result) == cost
  claim has_right_windows(routes.graph.lifecycle, result)

  var draft = Draft { routes, history }, left = script
  while left is some(cue) {
    invariant draft.is_settled() and draft.next <= history.size
    invariant draft.spent() is some(spent)
      and run(
        routes,
        history,
        Progress { last: draft.last, next: draft.next, is_mid_swap: false, cost: spent },
        left,
      ) == cost

    drop_up_to(edit draft, cue.position)
    match cue.move {
      :keep(route) => draft.keep_next(route)
      :swap(to_first, to_second) => draft.swap_next(to_first, to_second)
    }

    left = cue.rest
  }

  drop_up_to(edit draft, history.size)
  draft.lines
}

fn drop_up_to(edit draft: Draft, position: Size) {
  proved require draft.next <= position <= draft.history.size

  spec dropped = both(
    old draft.spent(),
    cost_to_drop(old draft.routes, old draft.history, old draft.next, position),
  )

  claim draft.next == position and draft.last == old draft.last
  claim if (old draft).is_settled() { draft.is_settled() }
  claim if dropped is not none { draft.spent() == dropped }

  while draft.next < position {
    invariant draft.next <= position and draft.last == old draft.last
    invariant if (old draft).is_settled() { draft.is_settled() }
    invariant if dropped is not none {
      both(draft.spent(), cost_to_drop(draft.routes, draft.history, draft.next, position))
        == dropped
    }

    draft.drop_next()
  }
}
