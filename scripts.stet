// Turns plans into repairs, one for each way of choosing a cheapest route across every gap.
import ./allowed { Progress, cost_of }
import ./draft { Draft, swapped_pair }
import ./explanations { Limit }
import ./gaps { Way, are_routes_for, cheapest_routes, is_a_cheapest_way }
import ./lifecycle { Entry, Point, beginning }
import ./plans {
  Outline, Plan, Step, cost_with, follow, last_point, outline_of, placed_by, placed_in, run,
  steps_follow_the_plan, steps_of,
}
import ./repair { Line, Repair }
import ./routes { Route, Routes, statuses_from }
import ./search { drop_up_to, is_allowed }
import ./stories { Leg, Story, outline_in, story_of }
import ./windows { has_right_windows }

part proofs/scripts

// What a plan leaves open: a route across each of its gaps, in order. Scripts share the routes that
// they end with.
type Script = Frozen<Cue>?

data Cue { route: Route, rest: Script }

// Writes each plan in each way. It stops at one more than the limit, and a higher limit only adds
// to the end.
internal fn write_repairs(
  routes: Routes,
  history: [Entry],
  plans: [Plan],
  cost: Int,
  limit: Limit,
) -> List<Repair> {
  proved require every plan in plans {
    cost_with(routes, history, plan, history.size, none) == cost
  }

  proved require plans.all_distinct(plan => outline_of(history, plan))

  claim every repair in result { repair.cost == cost and is_allowed(routes, history, repair) }
  claim result.all_distinct(repair => story_of(repair.lines))
  claim if result.size <= limit {
    plans.size <= limit
      and every plan in plans { tell_all(routes, outline_of(history, plan), result) }
  }

  var repairs = List<Repair>()
  for done, plan in plans {
    invariant every repair in repairs {
      repair.cost == cost and is_allowed(routes, history, repair)
    }

    invariant are_told_apart(history, plans[..done], repairs) and repairs.size >= done
    invariant repairs.size > limit
      or every earlier in plans[..done] { tell_all(routes, outline_of(history, earlier), repairs) }

    if repairs.size > limit { break }
    steps = steps_of(plan)
    scripts = scripts_for(routes, history, plan, limit)
    proof steps_follow_the_plan(routes, history, plan, [])
    spec before = repairs
    for written, script in scripts {
      // Each script adds one repair, which tells that script's story.
      invariant have_been_written(outline_of(history, plan), before, scripts[..written], repairs)

      if repairs.size > limit { break }
      repairs.push(Repair { lines: write_lines(routes, history, steps, script), cost })
    }

    proof plan_is_written(routes, history, plans, done, limit, scripts, before, repairs)
  }

  repairs
}

// Goes back through a plan's gaps, of which a keep has one and a swap has two.
fn scripts_for(routes: Routes, history: [Entry], plan: Plan, limit: Limit) -> List<Script> {
  proved require follow(routes, history, plan) is not none

  claim are_scripts_for(routes, beginning(), outline_of(history, plan), limit, result)

  var scripts: List<Script> = [none], left = plan
  spec var later = Outline { points: [] }
  while left is some(step) {
    invariant outline_of(history, left) + later.points == outline_of(history, plan)
    invariant follow(routes, history, left) is some(now)
      and are_scripts_for(routes, now.last, later.points, limit, scripts)

    from = last_point(history, step.before)
    match step.action {
      :keep => scripts = with_gap(routes, from, history[step.position].point(), scripts, limit)
      :swap => {
        (first, second) = swapped_pair(history[step.position], history[step.position + 1])
        scripts = with_gap(routes, first, second, scripts, limit)
        spec midway = Outline { points: [second] + later.points }
        prove are_scripts_for(routes, first, midway.points, limit, scripts)
        scripts = with_gap(routes, from, first, scripts, limit)
      }
    }

    spec later = Outline { points: placed_by(history, step.position, step.action) + later.points }
    left = step.before
  }

  scripts
}

// Puts each cheapest route across a gap in front of each script for the gaps after it.
fn with_gap(routes: Routes, from: Point, to: Point, later: [Script], limit: Limit) -> List<Script> {
  proved require routes.bridge(from, to) is not none and not later.is_empty()

  claim not result.is_empty()
  claim every outline: Outline {
    if are_scripts_for(routes, to, outline.points, limit, later) {
      are_scripts_for(routes, from, [to] + outline.points, limit, result)
    }
  }

  ways = cheapest_routes(routes, from, to, limit)
  pairs = first_pairs(ways.size, later.size, limit)
  scripts = pairs.map(((i, j)) => some(Frozen.of(Cue { route: ways[i], rest: later[j] })))
  prove every outline: Outline {
    if are_scripts_for(routes, to, outline.points, limit, later) {
      are_scripts_for(routes, from, [to] + outline.points, limit, scripts)
    }
  } by {
    scripts_go_back(routes, from, to, outline.points, limit, ways, later, pairs, scripts)
  }

  scripts
}

// Pairs each index below `rows` with each below `columns`, and stops at one more than the limit.
fn first_pairs(rows: Size, columns: Size, limit: Limit) -> List<(Size, Size)> {
  proved require rows > 0 and columns > 0

  claim are_first_pairs(result, rows, columns, limit)

  var pairs = List<(Size, Size)>()
  for i in 0..rows {
    invariant are_pairs_before(pairs, i, 0, columns)
      and pairs.size >= i
      and (i == 0 or pairs.size >= columns)

    for j in 0..columns {
      invariant are_pairs_before(pairs, i, j, columns) and pairs.size >= i + j

      if pairs.size > limit { return pairs }
      pairs.push((i, j))
    }
  }

  pairs
}

// Takes a plan's steps, which are listed last first, by a script's routes.
fn write_lines(routes: Routes, history: [Entry], steps: [Step], script: Script) -> List<Line> {
  spec cost = run(routes, history, follow(routes, history, none), steps)
  spec outline = placed_in(history, steps)

  proved require cost is not none and crosses(routes, beginning(), outline, script)

  claim cost_of(routes.graph.lifecycle, routes.costs, history, result) == cost
  claim has_right_windows(routes.graph.lifecycle, result)
  claim story_of(result) == Story { legs: legs_of(outline, script), pending: [] }

  var draft = Draft { routes, history }, left = script
  for count, step in reverse steps {
    invariant draft.is_settled() and draft.next <= history.size
    invariant crosses(routes, draft.last, placed_in(history, steps[..count]), left)
    invariant draft.legs() is some(legs)
      and legs + legs_of(placed_in(history, steps[..count]), left) == legs_of(outline, script)
    invariant draft.spent() is some(spent)
      and run(
        routes,
        history,
        Progress { last: draft.last, next: draft.next, is_mid_swap: false, cost: spent },
        steps[..count],
      ) == cost

    drop_up_to(edit draft, step.position)
    first = left else panic("a script has a route for each gap")
    match step.action {
      :keep => {
        draft.keep_next(first.route)
        left = first.rest
      }
      :swap => {
        second = first.rest else panic("a script has a route for each gap")
        draft.swap_next(first.route, second.route)
        left = second.rest
      }
    }
  }

  drop_up_to(edit draft, history.size)
  draft.lines
}
