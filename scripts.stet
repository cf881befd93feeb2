// Turns plans into repairs, one for each way of choosing a cheapest route across every gap.
part of search

// What's left to do to write a repair. If it's none, that's to drop any entries that remain.
type Script = Frozen<Cue>?

// Drop the entries up to `position`, make the move, and go on with the rest.
data Cue { position: Size, move: Move, rest: Script }

// A move has a route to each entry that it puts in place.
type Move = keep(Route) | swap(Route, Route)

// Writes each plan in each way. It stops at one more than the limit, and a higher limit only adds
// to the end.
fn write_repairs(
  routes: Routes,
  history: [Entry],
  plans: [Plan],
  cost: Int,
  limit: Limit,
) -> List<Repair> {
  proved require every plan in plans {
    cost_with(routes, history, plan, history.size, none) == cost
  }

  proved require plans.all_distinct(plan => outline_of(history, plan))

  claim every repair in result { repair.cost == cost and is_allowed(routes, history, repair) }
  claim result.all_distinct(repair => story_of(repair.lines))
  claim if result.size <= limit {
    plans.size <= limit
      and every plan in plans { tell_all(routes, outline_of(history, plan), result) }
  }

  var repairs = List<Repair>()
  for done, plan in plans {
    invariant every repair in repairs {
      repair.cost == cost and is_allowed(routes, history, repair)
    }

    invariant are_told_apart(history, plans[..done], repairs) and repairs.size >= done
    invariant repairs.size > limit
      or every earlier in plans[..done] { tell_all(routes, outline_of(history, earlier), repairs) }

    if repairs.size > limit { break }
    scripts = scripts_for(routes, history, plan, limit)
    spec before = repairs
    for written, script in scripts {
      // Each script adds one repair, which tells that script's story.
      invariant have_been_written(history, before, scripts[..written], repairs)

      if repairs.size > limit { break }
      repairs.push(Repair { lines: write_lines(routes, history, script), cost })
    }

    proof plan_is_written(routes, history, plans, done, limit, scripts, before, repairs)
  }

  repairs
}

// Goes back through a plan, and puts each way to make a step in front of each script for the rest.
fn scripts_for(routes: Routes, history: [Entry], plan: Plan, limit: Limit) -> List<Script> {
  spec cost = cost_with(routes, history, plan, history.size, none)
  spec outline = outline_of(history, plan)

  proved require cost is not none

  claim every script in result { cost_after(routes, history, none, script) == cost }
  claim are_scripts_for(routes, history, [], outline, limit, result)

  var scripts: List<Script> = [none], left = plan
  while left is some(step) {
    invariant not scripts.is_empty()
      and every script in scripts { cost_after(routes, history, left, script) == cost }
    invariant are_scripts_for(routes, history, outline_of(history, left), outline, limit, scripts)

    spec later = scripts
    moves = moves_for(routes, history, step.value, limit)
    pairs = first_pairs(moves.size, scripts.size, limit)
    scripts = pairs.map(((i, j)) => {
      some(Frozen.of(Cue { position: step.position, move: moves[i], rest: scripts[j] }))
    })

    proof scripts_go_back(routes, history, step.value, outline, limit, moves, later, pairs, scripts)
    left = step.before
  }

  scripts
}

// The ways to make a step, which differ only in their routes.
fn moves_for(routes: Routes, history: [Entry], step: Step, limit: Limit) -> List<Move> {
  proved require after_step(routes, history, step) is not none

  claim not result.is_empty() and are_moves_for(routes, history, step, limit, result)
  claim every move in result { is_move_for(routes, history, step, move) }

  from = last_point(history, step.before)
  if step.action is :keep {
    to_entry = cheapest_routes(routes, from, history[step.position].point(), limit)
    moves = to_entry.map(route => Move.keep(route))
    proof keeps_are_listed(routes, history, step, limit, from, to_entry, moves)
    return moves
  }

  (first, second) = swapped_pair(history[step.position], history[step.position + 1])
  to_first = cheapest_routes(routes, from, first, limit)
  to_second = cheapest_routes(routes, first, second, limit)
  pairs = first_pairs(to_first.size, to_second.size, limit)
  moves = pairs.map(((i, j)) => Move.swap(to_first[i], to_second[j]))
  proof swaps_are_listed(routes, history, step, limit, from, to_first, to_second, pairs, moves)
  moves
}

// Pairs each index below `rows` with each below `columns`, and stops at one more than the limit.
fn first_pairs(rows: Size, columns: Size, limit: Limit) -> List<(Size, Size)> {
  proved require rows > 0 and columns > 0

  claim are_first_pairs(result, rows, columns, limit)

  var pairs = List<(Size, Size)>()
  for i in 0..rows {
    invariant are_pairs_before(pairs, i, 0, columns)
      and pairs.size >= i
      and (i == 0 or pairs.size >= columns)

    for j in 0..columns {
      invariant are_pairs_before(pairs, i, j, columns) and pairs.size >= i + j

      if pairs.size > limit { return pairs }
      pairs.push((i, j))
    }
  }

  pairs
}

fn write_lines(routes: Routes, history: [Entry], script: Script) -> List<Line> {
  spec cost = cost_after(routes, history, none, script)

  proved require cost is not none

  claim cost_of(routes.graph.lifecycle, routes.costs, history, result) == cost
  claim has_right_windows(routes.graph.lifecycle, result)
  claim story_of(result) == Story { legs: legs_of(history, script), pending: [] }

  var draft = Draft { routes, history }, left = script
  while left is some(cue) {
    invariant draft.is_settled() and draft.next <= history.size
    invariant draft.legs() is some(legs)
      and legs + legs_of(history, left) == legs_of(history, script)
    invariant draft.spent() is some(spent)
      and run(
        routes,
        history,
        Progress { last: draft.last, next: draft.next, is_mid_swap: false, cost: spent },
        left,
      ) == cost

    drop_up_to(edit draft, cue.position)
    match cue.move {
      :keep(route) => draft.keep_next(route)
      :swap(to_first, to_second) => draft.swap_next(to_first, to_second)
    }

    left = cue.rest
  }

  drop_up_to(edit draft, history.size)
  draft.lines
}
