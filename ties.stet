// Follows all of a history's cheapest repairs at once, in one pass from the start.
//
// There may be astronomically many. But those that have placed the same entry last, and spent the
// same, can go on in the same ways. So they're bundled, and only a few of them are remembered.
part of search

// The beginnings of some cheapest repairs. The tally covers all of them, and the plans only a few.
data Bundle { plans: Plans, tally: Tally }

// The repairs that placed `last` and have dropped every entry since. The rest has to cost `left`.
data Front { last: Point, left: Total, bundle: Bundle }

// `mid_swap` holds the repairs that swap the last entry that was passed with the next one.
data Sweep {
  routes: read Routes,
  history: [Entry],
  outlooks: [Outlook],
  limit: Int,
  fronts: List<Front>,
  mid_swap: Front? = none,
  outlines: Outlines = Map(),
}

// Returns a cheapest repair for each explanation, and the ranges of them all. The repairs stop at
// one more than the limit, and a higher limit only adds to the end.
internal fn cheapest_repairs(
  routes: Routes,
  history: [Entry],
  limit: Int,
) -> (List<Repair>, List<StatusRange>) {
  outlooks = look_ahead(routes, history)
  first = best_choice(routes, history, outlooks, beginning(), 0)
    else panic("only a history that has a repair is searched")
  cost = stated_cost(first.cost)

  start = Front {
    last: beginning(),
    left: cost,
    bundle: Bundle { plans: Map.of_pairs([(0, none)]), tally: Tally() },
  }

  var sweep = Sweep { routes, history, outlooks, limit, fronts: [start] }
  for position in 0..history.size { sweep.pass_entry(position) }

  var all: Bundle? = none
  for front in sweep.fronts { merge(edit all, front.bundle, limit) }
  bundle = all else panic("a cheapest repair gets to the end")
  (write_repairs(routes, history, bundle.plans, cost, limit), bundle.tally.ranges())
}

// Moves on by one entry, which may be dropped, kept, or swapped with either neighbor.
fn Sweep.pass_entry(edit self, position: Size) {
  kept = @keep(position)
  next_swap = @swap(position)
  @drop(position)
  if kept is some(front) { @add(front) }
  if replace(edit @mid_swap, next_swap) is some(front) { @add(front) }
}

fn Sweep.keep(edit self, position: Size) -> Front? {
  left = try @outlooks[position].if_kept
  last = @history[position].point()
  var bundle = try @arrivals(last, left)
  bundle.plans = with_step(bundle.plans, position, :keep, [last], edit @outlines)
  Front { last, left, bundle }
}

fn Sweep.swap(edit self, position: Size) -> Front? {
  rest = try @outlooks[position].if_swapped
  (first, last) = swapped_pair(@history[position], @history[position + 1])
  var bundle = try @arrivals(first, rest)
  bundle.plans = with_step(bundle.plans, position, :swap, [first, last], edit @outlines)
  bundle.cross(@routes, first, last)
  swap_cost = try @routes.costs.to_swap(@history[position], @history[position + 1])
  Front { last, left: rest - swap_cost - usual_route(@routes, first, last).cost, bundle }
}

// The repairs that are still cheapest if they go on to a point, after which they'll spend `rest`.
fn Sweep.arrivals(self, to: Point, rest: Total) -> Bundle? {
  var arrived: Bundle? = none
  for front in @fronts {
    if plus(@routes.cheapest(front.last, to)?.cost, rest) == front.left {
      var bundle = copy front.bundle
      bundle.cross(@routes, front.last, to)
      merge(edit arrived, bundle, @limit)
    }
  }

  arrived
}

// A front that's left may still have no way on, but then nothing arrives from it.
fn Sweep.drop(edit self, position: Size) {
  entry = @history[position]
  cost = @routes.costs.to_drop(entry) else return @fronts.clear()
  floor = @outlooks[position + 1].floor else return @fronts.clear()
  @fronts.retain(front => front.left >= cost + floor)

  // Noise is never assumed, and there may be so many kinds that tallying it would be slow.
  is_noise = not @routes.graph.arrivals.has(entry.status)
  for edit front in @fronts {
    front.left -= cost
    if not is_noise { front.bundle.tally.drop(entry.status) }
  }
}

// Copies of an entry share one front, which keeps a long run of them from being quadratic.
fn Sweep.add(edit self, take front: Front) {
  if @fronts.find_where(other => other.last == front.last and other.left == front.left) is some(i) {
    @fronts[i].bundle.add(front.bundle, @limit)
  } else {
    @fronts.push(front)
  }
}

fn merge(edit into: Bundle?, more: Bundle, limit: Int) {
  if edit into is some(bundle) { bundle.add(more, limit) } else { into = more }
}

fn Bundle.cross(edit self, routes: Routes, from: Point, to: Point) {
  for status, is_certain in assumed_statuses(routes, from, to) { @tally.assume(status, is_certain) }
}

// Of two plans with the same outline, the first is kept.
fn Bundle.add(edit self, more: Bundle, limit: Int) {
  @tally.widen(more.tally)
  for outline, plan in more.plans {
    if @plans.size > limit { break }
    if not @plans.has(outline) { @plans[outline] = plan }
  }
}
