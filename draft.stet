// Writes a repair's lines from the start of a history, assuming entries wherever they're needed.
import ./allowed { Progress, drop_cost, replay }
import ./lifecycle { Entry, Point, beginning }
import ./repair { Assumed, Line, Recorded }
import ./routes { Route, Routes, is_real, statuses_from }
import ./stories { Leg, Story, story_of }
import ./windows { closes_on_time, first_chance, has_tight_windows, last_placed }

// `last` is the latest recorded entry that was put in place, and `next` is the first position that
// no line accounts for yet.
pub data Draft {
  routes: read Routes,
  history: [Entry],
  lines: List<Line> = [],
  last: Point = beginning(),
  next: Size = 0,
}

spec fn Draft.progress(self) -> Progress? {
  replay(@routes.graph.lifecycle, @routes.costs, @history, @lines)
}

// What the lines have cost so far, or none if they aren't the start of an allowed repair.
pub spec fn Draft.spent(self) -> Int? {
  now = try @progress()
  if now.last == @last and now.next == @next and not now.is_mid_swap { now.cost } else { none }
}

spec fn Draft.last_placed(self) -> Line? { last_placed(@lines) }

// The legs so far, or none if an entry has been assumed since the last of them.
pub spec fn Draft.legs(self) -> List<Leg>? {
  story = story_of(@lines)
  if story.pending.is_empty() { story.legs } else { none }
}

spec fn Draft.is_tight(self) -> Bool { has_tight_windows(@routes.graph.lifecycle, @lines) }

// Whether the windows so far are right, and no later line can change that.
pub spec fn Draft.is_settled(self) -> Bool {
  line = @last_placed() else return @is_tight() and @last == beginning()
  @is_tight() and line is not :assumed(_) and line.point() == @last
}

spec fn Draft.can_swap_next(self, to_first: Route, to_second: Route) -> Bool {
  a = @history.get(@next) else return false
  b = @history.get(@next + 1) else return false
  (first, second) = swapped_pair(a, b)
  @routes.is_cheapest(@last, first, to_first) and @routes.is_cheapest(first, second, to_second)
}

// Two neighbors, once they have changed places.
pub fn swapped_pair(a: Entry, b: Entry) -> (Point, Point) {
  (Point { status: b.status, at: min(a.at, b.at) }, Point { status: a.status, at: max(a.at, b.at) })
}

internal fn Draft.drop_next(edit self) {
  proved require @next < @history.size

  claim @next == old @next + 1 and @last == old @last and @legs() == (old self).legs()
  claim if (old self).is_settled() { @is_settled() }
  claim if (old self).spent() is some(spent)
      and drop_cost(@routes.costs, @history, old @next) is some(cost) {
    @spent() == spent + cost
  }

  entry = @history[@next]
  @lines.push(:dropped(Recorded { position: @next, status: entry.status, at: entry.at }))
  @next += 1
}

internal fn Draft.keep_next(edit self, route: Route) {
  proved require @history.get(@next) is some(kept)
    and @routes.is_cheapest(@last, kept.point(), route)

  claim @next == old @next + 1 and @last == @history[old @next].point()
  claim if (old self).is_settled() { @is_settled() }
  claim if (old self).spent() is some(spent) and @routes.bridge(old @last, @last) is some(cost) {
    @spent() == spent + cost
  }

  claim if (old self).legs() is some(legs) {
    @legs() == legs + [Leg { assumed: statuses_from(route.rest), to: @last }]
  }

  entry = @history[@next]
  @assume_up_to(entry.point(), route)
  @lines.push(:kept(Recorded { position: @next, status: entry.status, at: entry.at }))
  @next += 1
}

internal fn Draft.swap_next(edit self, to_first: Route, to_second: Route) {
  proved require @can_swap_next(to_first, to_second)

  spec pair = swapped_pair(old @history[@next], old @history[@next + 1])

  claim @next == old @next + 2 and @last == pair.1
  claim if (old self).is_settled() { @is_settled() }
  claim if (old self).spent() is some(spent)
      and @routes.costs.to_swap(@history[old @next], @history[old @next + 1]) is some(cost)
      and @routes.bridge(old @last, pair.0) is some(before)
      and @routes.bridge(pair.0, pair.1) is some(between) {
    @spent() == spent + cost + before + between
  }

  claim if (old self).legs() is some(legs) {
    @legs()
      == legs + [
        Leg { assumed: statuses_from(to_first.rest), to: pair.0 },
        Leg { assumed: statuses_from(to_second.rest), to: pair.1 },
      ]
  }

  a = @history[@next]
  b = @history[@next + 1]
  (first, second) = swapped_pair(a, b)
  @assume_up_to(first, to_first)
  @lines.push(:swapped(Recorded { position: @next + 1, status: b.status, at: first.at }))
  @assume_up_to(second, to_second)
  @lines.push(:swapped(Recorded { position: @next, status: a.status, at: second.at }))
  @next += 2
}

// Adds the entries that a cheapest route to a point assumes. Each has to leave room for the waits
// before it, and for those after it.
fn Draft.assume_up_to(edit self, to: Point, route: Route) {
  proved require @routes.is_cheapest(@last, to, route)

  spec start = (old self).progress()
  spec told = story_of(old @lines)

  claim @last == to
  claim story_of(@lines) == Story { ..told, pending: told.pending + statuses_from(route.rest) }
  claim if (old self).is_settled() {
    @is_tight() and closes_on_time(@routes.graph.lifecycle, @last_placed(), to)
  }

  claim if start is some(then) and then.last == old @last {
    @progress() is some(now)
      and now.next == then.next
      and now.is_mid_swap == then.is_mid_swap
      and @routes.bridge(old @last, to) == now.cost - then.cost
      and @routes.graph.lifecycle.permits(now.last, to)
  }

  var rest = route.rest
  spec var left = route
  while rest is some(onward) {
    invariant rest == left.rest and left.wait <= route.wait

    // Assumed entries add no leg, and only lengthen what's pending.
    invariant story_of(@lines).legs == told.legs
    invariant story_of(@lines).pending + statuses_from(rest)
      == told.pending + statuses_from(route.rest)
    invariant if (old self).is_settled() {
      @is_tight()
        and @last_placed()?.point().status == left.from
        and (first_chance(@last_placed()) is none) == (@last.status is none)
        and (if first_chance(@last_placed()) is some(earliest) {
          earliest - @last.at == route.wait - left.wait
        })
        and (if @last_placed() is some(:assumed(entry)) { to.at - entry.latest == left.wait })
    }

    invariant to.status is some(destination)
      and is_real(@routes.graph, @routes.costs, destination, left)
    invariant if start is some(then) and then.last == @last {
      @progress() is some(now)
        and now.next == then.next
        and now.is_mid_swap == then.is_mid_swap
        and now.cost + left.cost == then.cost + route.cost
        and now.last.status == left.from
        and left.wait <= to.at - now.last.at
    }

    status = onward.from else panic("only a route's first step can be from the beginning")
    earliest = if @last.status is none { none } else { some(@last.at + (route.wait - onward.wait)) }
    @lines.push(:assumed(Assumed { status, earliest, latest: to.at - onward.wait }))
    spec left = onward.value
    rest = onward.rest
  }

  @last = to
}
