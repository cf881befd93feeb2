// Follows all of a history's cheapest repairs at once, in one pass from the start.
//
// There may be astronomically many. But those that have placed the same entry last, and spent the
// same, can go on in the same ways. So they're bundled, and only a few of them are remembered.
import ./allowed { Progress, cost_of, drop_cost, replay }
import ./draft { swapped_pair }
import ./explanations { Limit }
import ./gap_counter { GapCounter, gap_value }
import ./gaps {
  Path, has_a_path, is_cheapest_path, may_assume, may_skip, no_path_is_cheaper, path_cost,
  path_is_within_bounds, statuses_on, times_on,
}
import ./lifecycle { Entry, Point, beginning }
import ./plans {
  Outlines, Plan, Plans, cost_with, follow, has_outline, outline_of, placed_by, with_step,
}
import ./ranges { StatusRange, fewest_of, is_ranked, most_of }
import ./repair { Assumed, Line, Recorded, Repair }
import ./routes { Routes }
import ./scripts { fills, tell_all, write_repairs }
import ./search {
  Action, Outlook, Survey, Total, are_right, both, cost_to_drop, drop_one_more, floor_at,
  floor_is_a_floor, is_allowed, is_at_most, is_bounded, is_repairable, least, least_cost,
  least_to_finish, least_with, no_line_gains, no_rival_is_cheaper, survey, usual_route,
}
import ./stories { Leg, outline_in, story_of }
import ./summary { times_assumed, times_dropped, times_missing }
import ./tally { Measure, Numbers, Tally }

part proofs/ties, proofs/outlines, proofs/listed
part proofs/marks, proofs/covered, proofs/met, proofs/exact

// The beginnings of some cheapest repairs. The tally covers all of them, and the plans only a few.
data Bundle { plans: Plans, tally: Tally }

// The repairs that placed `last` and have dropped every entry since. The rest has to cost `left`.
data Front { last: Point, left: Total, bundle: Bundle }

// `mid_swap` holds the repairs that swap the last entry that was passed with the next one.
data Sweep {
  routes: read Routes,
  history: [Entry],
  outlooks: [Outlook],
  cost: Int,
  limit: Limit,
  counter: GapCounter,
  fronts: List<Front>,
  mid_swap: Front? = none,
  outlines: Outlines = Outlines(),
}

// A cheapest repair for each explanation, and the ranges of them all.
internal data Ties { repairs: List<Repair>, ranges: List<StatusRange> }

// The repairs stop at one more than the limit, and a higher limit only adds to the end.
internal fn find_ties(routes: Routes, history: [Entry], limit: Limit) -> Ties {
  proved require is_repairable(routes, history)

  claim every repair in result.repairs {
    repair.cost == least_cost(routes, history) and is_allowed(routes, history, repair)
  }

  claim result.repairs.all_distinct(repair => story_of(repair.lines))
  claim result.repairs.size > limit or miss_none(routes, history, result.repairs)
  claim is_ranked(result.ranges)
  claim has_all_within(routes, history, result.ranges)
    and has_ends_met(routes, history, result.ranges)

  Survey { outlooks, cost } = survey(routes, history)
  Findings { plans, ranges } = sweep_history(routes, history, outlooks, cost, limit)
  repairs = write_repairs(routes, history, plans.values(), cost, limit)

  // Below the limit, each outline has a plan, and each plan was written in every way.
  proof none_is_missed(routes, history, plans, limit, repairs)
  Ties { repairs, ranges }
}

// A plan for each outline, up to one more than the limit, and the ranges of every explanation.
data Findings { plans: Plans, ranges: List<StatusRange> }

// Sweeps the whole history, whose cheapest repairs have this cost.
fn sweep_history(
  routes: Routes,
  history: [Entry],
  outlooks: [Outlook],
  cost: Int,
  limit: Limit,
) -> Findings {
  proved require are_right(routes, history, outlooks, 0) and least_cost(routes, history) == cost

  claim are_complete(routes, history, result.plans, cost)
  claim are_all_planned(routes, history, result.plans, limit)
  claim result.plans.values().all_distinct(plan => outline_of(history, plan))
  claim is_ranked(result.ranges)
  claim has_all_within(routes, history, result.ranges)
    and has_ends_met(routes, history, result.ranges)

  empty = Bundle { plans: Map.of_pairs([(0, none)]), tally: Tally() }
  start = Front { last: beginning(), left: cost, bundle: empty }
  var sweep = Sweep {
    routes,
    history,
    outlooks,
    cost,
    limit,
    counter: GapCounter(routes),
    fronts: [start],
  }

  spec at_first = sweep
  proof starts_exact(sweep)
  for position in 0..history.size {
    invariant sweep.has_the_job_of(at_first) and sweep.is_at(position) and sweep.is_exact(position)

    spec before = sweep
    sweep.pass_entry(position)
    proof stays_exact(before, position, sweep)
  }

  var all: Bundle? = none
  for done, front in sweep.fronts {
    invariant (all is none) == (done == 0)
    invariant if all is some(so_far) {
      are_complete(routes, history, so_far.plans, cost)
        and sweep.outlines.are_for(history, so_far.plans)
        and so_far.tally.goes_by(sweep.counter.numbers)
        and is_top_of(sweep.fronts[..done], so_far.tally)
        and every earlier in sweep.fronts[..done] {
          has_numbers(so_far.plans, earlier.bundle.plans, limit)
        }
    }

    merge(edit all, front.bundle.plans, front.bundle.tally, limit)
  }

  bundle = all else panic("a cheapest repair gets to the end")
  proof all_are_planned(sweep, bundle.plans)
  proof ends_exact(sweep, bundle.tally)
  ranges = sweep.counter.ranges(bundle.tally)
  proof ranges_are_right(routes, history, bundle.tally, ranges)
  Findings { plans: bundle.plans, ranges }
}

// Moves on by one entry, which may be dropped, kept, or swapped with either neighbor.
fn Sweep.pass_entry(edit self, position: Size) {
  proved require @is_at(position) and position < @history.size

  claim @is_at(position + 1)
  claim @has_the_job_of(old self) and (old self).hands_all_on(position, self)
  claim every measure: Measure { (old self).carries_on(position, self, measure) }
  claim every measure: Measure { (old self).accounts_for(position, self, measure) }

  kept = @keep(position)
  next_swap = @swap(position)
  @drop(position)
  spec dropped = @fronts
  if kept is some(front) { @add(position + 1, front) }
  spec joined = @fronts
  if replace(edit @mid_swap, next_swap) is some(front) { @add(position + 1, front) }

  proof outlines_are_passed(old self, position, kept, dropped, joined, self)
  prove every measure: Measure {
    (old self).carries_on(position, self, measure)
      and (old self).accounts_for(position, self, measure)
  } by {
    marks_are_passed(old self, position, kept, dropped, joined, self, measure)
  }
}

// The front that keeps the entry at `position`, if any cheapest repair does.
fn Sweep.keep(edit self, position: Size) -> Front? {
  proved require @is_at(position) and position < @history.size

  claim if result is some(front) {
    is_right(@routes, @history, @cost, front, position + 1)
      and is_live(@routes, @history, front, position + 1)
  }

  claim (result is not none) == any front in @fronts {
    least_with(@routes, @history, front.last, position, :keep) == front.left
  }

  claim every measure: Measure { @is_top_keep(position, result, measure) }
  claim @hands_on(position, :keep, as_list(result))
  claim (old @outlines.all).is_prefix_of(@outlines.all) and @is_numbered(result)
  claim @counts_on_from(old self)

  left = try @outlooks[position].if_kept
  last = @history[position].point()
  var bundle = try @arrivals(position, last, left)
  bundle.plans = with_step(@history, bundle.plans, edit @outlines, position, :keep)
  Front { last, left, bundle }
}

// The front that swaps the entry at `position` with the next, if any cheapest repair does.
fn Sweep.swap(edit self, position: Size) -> Front? {
  proved require @is_at(position) and position < @history.size

  claim if result is some(front) {
    position + 1 < @history.size
      and is_right(@routes, @history, @cost, front, position + 2)
      and is_live(@routes, @history, front, position + 2)
  }

  claim (result is not none) == any front in @fronts {
    least_with(@routes, @history, front.last, position, :swap) == front.left
  }

  claim every measure: Measure { @is_top_swap(position, result, measure) }
  claim @hands_on(position, :swap, as_list(result))
  claim (old @outlines.all).is_prefix_of(@outlines.all) and @is_numbered(result)
  claim @counts_on_from(old self)

  rest = try @outlooks[position].if_swapped
  (first, last) = swapped_pair(@history[position], @history[position + 1])
  var bundle = try @arrivals(position, first, rest)
  bundle.plans = with_step(@history, bundle.plans, edit @outlines, position, :swap)
  between = usual_route(@routes, first, last).cost
  @counter.count_gap(edit bundle.tally, first, last, between)

  swap_cost = try @routes.costs.to_swap(@history[position], @history[position + 1])
  left = rest - swap_cost - between
  prove left == least(@routes, @history, last, position + 2)
  prove every front in @fronts {
    if both(@routes.bridge(front.last, first), rest) == front.left {
      takes_in(
        @history,
        @limit,
        bundle.plans,
        front.bundle.plans,
        placed_by(@history, position, :swap),
      )
    }
  }

  Front { last, left, bundle }
}

// The repairs that are still cheapest if they go on to a point, after which they'll spend `rest`.
fn Sweep.arrivals(edit self, position: Size, to: Point, rest: Total) -> Bundle? {
  proved require @has_right_fronts(position) and is_bounded(rest, @history.size)
  proved require identical(@counter.routes, @routes)

  claim @counts_on_from(old self)
  claim if result is some(bundle) { @all_arrive(bundle, to, position, rest) }
  claim (result is not none)
    == any front in @fronts { both(@routes.bridge(front.last, to), rest) == front.left }

  claim if result is some(bundle) {
    every measure: Measure { @is_top_arrival(bundle, to, rest, @fronts.size, measure) }
  }

  claim if result is some(bundle) {
    every front in @fronts {
      if both(@routes.bridge(front.last, to), rest) == front.left {
        takes_in(@history, @limit, bundle.plans, front.bundle.plans, [])
      }
    }
  }

  var arrived: Bundle? = none
  for done, front in @fronts {
    invariant @counts_on_from(old self)
    invariant if arrived is some(bundle) { @all_arrive(bundle, to, position, rest) }
    invariant (arrived is not none) == any earlier in @fronts[..done] {
      both(@routes.bridge(earlier.last, to), rest) == earlier.left
    }

    invariant if arrived is some(bundle) {
      every measure: Measure { @is_top_arrival(bundle, to, rest, done, measure) }
    }

    invariant if arrived is some(bundle) {
      every earlier in @fronts[..done] {
        if both(@routes.bridge(earlier.last, to), rest) == earlier.left {
          has_numbers(bundle.plans, earlier.bundle.plans, @limit)
        }
      }
    }

    if @routes.cheapest(front.last, to)?.cost is some(cost) and rest + cost == front.left {
      var tally = copy front.bundle.tally
      @counter.count_gap(edit tally, front.last, to, cost)
      merge(edit arrived, front.bundle.plans, tally, @limit)
    }
  }

  arrived
}

// A front that's left may still have no way on, but then nothing arrives from it.
fn Sweep.drop(edit self, position: Size) {
  proved require @is_at(position) and position < @history.size

  claim @counts_on_from(old self)
  claim @has_right_fronts(position + 1) and (old self).hands_on_drops(position, @fronts)
  claim every measure: Measure { (old self).are_top_drops(position, @fronts, measure) }
  claim every front in old @fronts {
    if both(
      drop_cost(@routes.costs, @history, position),
      least(@routes, @history, front.last, position + 1),
    ) == front.left {
      @has_live_front(position + 1)
    }
  }

  prove every front in @fronts {
    is_at_most(@outlooks[position + 1].floor, least(@routes, @history, front.last, position + 1))
  } by {
    floor_is_a_floor(@routes, @history, front.last, position + 1)
  }

  entry = @history[position]
  cost = @routes.costs.to_drop_at(@history, position) else return @fronts.clear()
  floor = @outlooks[position + 1].floor else return @fronts.clear()
  @fronts.retain(front => front.left >= cost + floor)

  // Noise is never assumed, and there may be so many kinds that tallying it would be slow.
  is_noise = not @routes.graph.arrivals.has(entry.status)
  number = if is_noise or @fronts.is_empty() { none } else { some(@counter.number(entry.status)) }
  spec kept = @fronts
  for done, edit front in @fronts {
    invariant @fronts.size == kept.size
    invariant every i in done..kept.size { identical(@fronts[i], kept[i]) }
    invariant every i in 0..done { @fronts[i].bundle.tally.goes_by(@counter.numbers) }
    invariant every i in 0..done { has_dropped(kept[i], @fronts[i], cost, position) }
    invariant every i in 0..done {
      every measure: Measure {
        @fronts[i].mark(measure).value
          == kept[i].mark(measure).value + drop_value(@routes, entry.status, measure)
      }
    }

    front.left -= cost
    if number is some(n) { @counter.count_drop(edit front.bundle.tally, n) }
  }

  prove every i in 0..kept.size {
    is_right(@routes, @history, @cost, @fronts[i], position + 1)
  } by {
    stays_right(@routes, @history, @cost, kept[i], @fronts[i], position)
  }
}

// Copies of an entry share one front, which keeps a long run of them from being quadratic.
fn Sweep.add(edit self, position: Size, take front: Front) {
  proved require @has_right_fronts(position) and is_right(@routes, @history, @cost, front, position)
  proved require is_live(@routes, @history, front, position) and @is_numbered(front)

  claim @has_right_fronts(position) and @has_live_front(position)
  claim @absorbs(@fronts, old @fronts) and @absorbs(@fronts, as_list(old front))
  claim every measure: Measure { is_top_union(old @fronts, old front, @fronts, measure) }

  if @fronts.find_where(other => other.last == front.last and other.left == front.left) is some(i) {
    @fronts[i].bundle.add(front.bundle.plans, front.bundle.tally, @limit)
  } else {
    @fronts.push(front)
  }
}

// Adds some repairs to a bundle, or starts it with them.
fn merge(edit into: Bundle?, plans: Plans, tally: Tally, limit: Limit) {
  proved require if into is some(bundle) { bundle.tally.is_numbered_like(tally) }

  if edit into is some(bundle) {
    bundle.add(plans, tally, limit)
  } else {
    into = Bundle { plans, tally }
  }
}

// Of two plans with the same outline, the first is kept.
//
// This and `merge` take the other bundle in two pieces, since crossing a gap changes its tally but
// not its plans. Making a Bundle of them would copy the plans for each of millions of gaps.
fn Bundle.add(edit self, plans: Plans, tally: Tally, limit: Limit) {
  proved require @tally.is_numbered_like(tally)

  claim every numbers: Numbers {
    if (old @tally).goes_by(numbers) and tally.goes_by(numbers) { @tally.goes_by(numbers) }
  }

  claim every outline, plan in @plans {
    (old @plans).get(outline) == some(plan) or plans.get(outline) == some(plan)
  }

  claim has_numbers(@plans, old @plans, limit) and has_numbers(@plans, plans, limit)
  claim every entries: Int {
    if (old @tally).is_within(entries) and tally.is_within(entries) { @tally.is_within(entries) }
  }

  claim every measure: Measure {
    @tally.value(measure) == max((old @tally).value(measure), tally.value(measure))
  }

  @tally.widen(tally)
  for outline, plan in plans {
    if @plans.size > limit { break }
    if not @plans.has(outline) { @plans[outline] = plan }
  }

  proof if @plans.size <= limit { pigeonhole(plans.keys(), number => number, @plans.keys()) }
}
