// Finds the cheapest repair of one history.
//
// Once an entry is in place, what came before it no longer matters. So one pass from the end works
// out what the rest costs after each entry, and one from the start follows the cheapest choices.
// ties.stet builds on the first of those passes, but nothing here depends on explaining.
import ./allowed { Progress, account_for, cost_of, drop_cost, replay }
import ./draft { Draft, swapped_pair }
import ./lifecycle { Entry, Point, beginning }
import ./repair { Line, Repair }
import ./routes { Route, Routes, detour_is_no_cheaper, transition_is_free }
import ./windows { has_right_windows }

part openings, proofs/search, proofs/cheapest, proofs/openings

// The search also prices repairs that it won't return, and those may cost more than an Int holds.
internal type Total = i128

// What it costs to repair a history from one position on. A cost of none means that it can't be.
// `floor` is no more than any way of going on from here, which tells a search when to stop looking.
internal data Outlook { if_kept: Total?, if_swapped: Total?, floor: Total? }

// How an entry is put in place: it's kept, or it's swapped with the next.
internal type Action = keep | swap

// Drop everything before `position`, and then take the action, which is none at the history's end.
// The cost runs to that end.
data Choice { position: Size, action: Action?, cost: Total }

fn plus(a: Total?, b: Total?) -> Total? {
  proved require if both(a, b) is some(sum) { 0 <= sum <= Total.max_value() }

  (try a) + (try b)
}

fn is_cheaper(a: Total?, b: Total?) -> Bool {
  a is some(x) and (b is none or b is some(y) and x < y)
}

fn cheaper(a: Total?, b: Total?) -> Total? {
  if is_cheaper(b, a) { b } else { a }
}

// Chooses how to go on from a point, when the entries from `start` on are left.
fn best_choice(
  routes: Routes,
  history: [Entry],
  outlooks: [Outlook],
  from: Point,
  start: Size,
) -> Choice? {
  proved require start <= history.size and are_right(routes, history, outlooks, start)

  claim result?.cost == least(routes, history, from, start)
  claim if result is some(choice) { is_priced_right(routes, history, from, start, choice) }

  var best: Choice? = none, dropped: Total = 0
  for position in start..history.size {
    invariant cost_to_drop(routes, history, start, position) == dropped
    invariant least(routes, history, from, start)
      == either(best?.cost, both(dropped, least(routes, history, from, position)))

    // The best choice so far really costs what it says.
    invariant if best is some(choice) { is_priced_right(routes, history, from, start, choice) }

    proof floor_is_a_floor(routes, history, from, position)
    proof drop_one_more(routes, history, start, position)
    outlook = outlooks[position]
    if not is_cheaper(plus(dropped, outlook.floor), best?.cost) { return best }

    bridge = routes.cheapest(from, history[position].point())?.cost
    consider(edit best, position, :keep, plus(dropped, plus(bridge, outlook.if_kept)))
    if outlook.if_swapped is some(rest) {
      (first, _) = swapped_pair(history[position], history[position + 1])
      consider(edit best, position, :swap, plus(dropped + rest, routes.cheapest(from, first)?.cost))
    }

    dropped += routes.costs.to_drop_at(history, position) else return best
  }

  consider(edit best, history.size, none, dropped)
  best
}

// A tie goes to the choice that was considered first.
fn consider(edit best: Choice?, position: Size, action: Action?, offer: Total?) {
  if offer is some(cost) and is_cheaper(cost, best?.cost) {
    best = Choice { position, action, cost }
  }
}

// Returns the outlook for each position, and for the end.
fn look_ahead(routes: Routes, history: [Entry]) -> List<Outlook> {
  claim are_right(routes, history, result, 0)

  var outlooks =
    List.filled(history.size + 1, Outlook { if_kept: none, if_swapped: none, floor: 0 })
  for position, entry in reverse history {
    invariant are_right(routes, history, outlooks, position)

    if_kept = best_choice(routes, history, outlooks, entry.point(), position + 1)?.cost
    if_swapped = cost_if_swapped(routes, history, outlooks, position)
    if_dropped = plus(routes.costs.to_drop_at(history, position), outlooks[position + 1].floor)
    floor = cheaper(cheaper(if_kept, if_swapped), if_dropped)
    outlooks[position] = Outlook { if_kept, if_swapped, floor }
  }

  outlooks
}

fn cost_if_swapped(
  routes: Routes,
  history: [Entry],
  outlooks: [Outlook],
  position: Size,
) -> Total? {
  proved require position < history.size and are_right(routes, history, outlooks, position + 1)

  claim result == after_swapping(routes, history, position)

  swap_cost = try routes.costs.to_swap(history[position], try history.get(position + 1))
  (first, second) = swapped_pair(history[position], history[position + 1])
  between = try routes.cheapest(first, second)
  rest = try best_choice(routes, history, outlooks, second, position + 2)
  rest.cost + swap_cost + between.cost
}

// What the pass from the end finds: the outlooks, and the cost of the cheapest repair.
internal data Survey { outlooks: List<Outlook>, cost: Int }

internal fn survey(routes: Routes, history: [Entry]) -> Survey {
  proved require is_repairable(routes, history)

  claim are_right(routes, history, result.outlooks, 0)
    and least_cost(routes, history) == result.cost

  outlooks = look_ahead(routes, history)
  first = best_choice(routes, history, outlooks, beginning(), 0)
    else panic("only a history that has a repair is searched")
  Survey { outlooks, cost: stated_cost(first.cost) }
}

internal fn cheapest_repair(routes: Routes, history: [Entry]) -> Repair {
  proved require is_repairable(routes, history)

  claim every rival: List<Line> {
    if cost_of(routes.graph.lifecycle, routes.costs, history, rival) is some(cost) {
      result.cost <= cost
    }
  } by {
    no_rival_is_cheaper(routes, history, rival)
  }

  claim is_allowed(routes, history, result)
  claim result.cost == least_cost(routes, history)

  Survey { outlooks, cost } = survey(routes, history)
  var draft = Draft { routes, history }
  while draft.next < history.size {
    invariant draft.next <= history.size and draft.is_settled()
    invariant both(draft.spent(), least(routes, history, draft.last, draft.next)) == cost
    decreases history.size - draft.next

    choice = best_choice(routes, history, outlooks, draft.last, draft.next)
      else panic("a choice is only made if the rest can be repaired")

    drop_up_to(edit draft, choice.position)
    action = choice.action else break
    match action {
      :keep => draft.keep_next(usual_route(routes, draft.last, history[draft.next].point()))
      :swap => {
        (earlier, later) = swapped_pair(history[draft.next], history[draft.next + 1])
        draft.swap_next(
          usual_route(routes, draft.last, earlier),
          usual_route(routes, earlier, later),
        )
      }
    }
  }

  Repair { lines: draft.lines, cost }
}

internal fn drop_up_to(edit draft: Draft, position: Size) {
  proved require draft.next <= position <= draft.history.size

  spec dropped = both(
    old draft.spent(),
    cost_to_drop(old draft.routes, old draft.history, old draft.next, position),
  )

  claim draft.next == position and draft.last == old draft.last
  claim draft.legs() == (old draft).legs()
  claim if (old draft).is_settled() { draft.is_settled() }
  claim if dropped is not none { draft.spent() == dropped }

  while draft.next < position {
    invariant if dropped is not none {
      both(draft.spent(), cost_to_drop(draft.routes, draft.history, draft.next, position))
        == dropped
    }

    draft.drop_next()
  }
}

// The quickest of the cheapest routes, which is the one that `cheapest_repair` takes.
internal fn usual_route(routes: Routes, from: Point, to: Point) -> read Route {
  proved require routes.bridge(from, to) is not none

  routes.cheapest(from, to) else panic("an entry is only placed if a route fits")
}

// A repair that costs this much has over two billion lines, and would take over 100 GB.
pub fn stated_cost(total: Total) -> Int {
  Int.of(total) else panic("the cheapest repair costs more than an Int holds")
}

pub spec fn least_cost(routes: Routes, history: [Entry]) -> Int? {
  least(routes, history, beginning(), 0)
}

pub spec fn is_repairable(routes: Routes, history: [Entry]) -> Bool {
  least_cost(routes, history) is not none
}

// Whether a repair is an allowed one, with the cost that it states and the right windows.
pub spec fn is_allowed(routes: Routes, history: [Entry], repair: Repair) -> Bool {
  cost_of(routes.graph.lifecycle, routes.costs, history, repair.lines) == repair.cost
    and has_right_windows(routes.graph.lifecycle, repair.lines)
}
