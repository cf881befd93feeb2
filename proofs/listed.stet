// Why no explanation is missing: as far as any cheapest rival has got, some front has its outline
// or is full, and the rival has taken a cheapest way across each gap.
part of ties

// Only the places of the marks matter here, so any measure will do.
spec fn place_reading(routes: Routes, history: [Entry], total: Int, lines: [Line]) -> Reading {
  reading(routes, history, total, any_measure(), lines)
}

spec fn any_measure() -> Measure { Measure { status: "", is_most: true } }

// The legs of some lines, without the first half of a swap that isn't complete.
spec fn settled_legs(routes: Routes, history: [Entry], lines: [Line]) -> [Leg] {
  legs = story_of(lines).legs
  if progress_of(routes, history, lines)?.is_mid_swap == true and legs.size > 0 {
    legs[..legs.size - 1]
  } else {
    legs
  }
}

proof fn story_is_read(routes: Routes, history: [Entry], total: Int, lines: [Line]) {
  spec seen = place_reading(routes, history, total, lines)
  spec settled = settled_legs(routes, history, lines)

  claim if progress_of(routes, history, lines) is some(now) {
    story_of(lines).pending == statuses_on(seen.gap)
      and seen.mark.last == (settled.last()?.to else beginning())
      and if now.is_mid_swap {
        first = swapped_pair(history[now.next], history[now.next + 1]).0
        story_of(lines).legs == settled + [Leg { assumed: statuses_on(seen.first_gap), to: first }]
      }
  }

  if lines.size > 0 {
    story_is_read(routes, history, total, lines[..lines.size - 1])
  }
}

spec fn are_cheapest(routes: Routes, legs: [Leg]) -> Bool {
  fills(routes, beginning(), outline_in(legs), legs)
}

proof fn one_more_leg(routes: Routes, legs: [Leg], from: Point, path: [Point], to: Point) {
  require are_cheapest(routes, legs) and from == (legs.last()?.to else beginning())
  require is_cheapest_path(routes, from, path, to)

  claim are_cheapest(routes, legs + [Leg { assumed: statuses_on(path), to }])
}

spec fn Sweep.stands_for(self, front: Front, mark: Mark, outline: [Point]) -> Bool {
  front.last == mark.last
    and front.left == mark.left
    and (front.bundle.plans.size > @limit or has_outline(@history, front.bundle.plans, outline))
}

spec fn Sweep.have_kept_up(self, fronts: [Front], lines: [Line]) -> Bool {
  legs = settled_legs(@routes, @history, lines)
  mark = place_reading(@routes, @history, @cost, lines).mark
  are_cheapest(@routes, legs) and any front in fronts { @stands_for(front, mark, outline_in(legs)) }
}

// Whether the sweep, at `position`, has the outline of some lines that have got as far.
spec fn Sweep.lists(self, position: Int, lines: [Line]) -> Bool {
  opaque

  now = progress_of(@routes, @history, lines) else return true
  if not is_on_course(@routes, @history, lines) { return true }
  if now.next == position { return @have_kept_up(@fronts, lines) }
  if now.next == position + 1 and not now.is_mid_swap and lines.last() is some(:swapped(_)) {
    @have_kept_up(as_list(@mid_swap), lines)
  } else {
    true
  }
}

spec fn Sweep.lists_all(self, position: Int) -> Bool {
  every lines: Lines { @lists(position, lines.all) }
}

proof fn start_is_listed(sweep: Sweep, lines: [Line]) {
  spec start = Mark { last: beginning(), left: sweep.cost, value: 0 }

  require any front in sweep.fronts { sweep.stands_for(front, start, []) }

  claim sweep.lists(0, lines)
  claim if progress_of(sweep.routes, sweep.history, lines) is some(now) and now.next == 0 {
    place_reading(sweep.routes, sweep.history, sweep.cost, lines).mark == start
      and story_of(lines).legs.size == Int(now.is_mid_swap)
  }

  if lines.size > 0 { start_is_listed(sweep, lines[..lines.size - 1]) }
}

proof fn goes_with_its_plans(
  sweep: Sweep,
  front: Front,
  was: Mark,
  outline: [Point],
  placed: [Point],
  after: [Front],
  mark: Mark,
) {
  require sweep.stands_for(front, was, outline)
  require sweep.one_takes(after, mark.last, mark.left, front.bundle.plans, placed)

  claim any top in after { sweep.stands_for(top, mark, outline + placed) }
}

// Whether a front stood for some lines that are on course, before the last of them.
spec fn Sweep.stood_for(self, position: Int, front: Front, lines: [Line]) -> Bool {
  if lines.is_empty() { return false }
  earlier = lines[..lines.size - 1]
  legs = settled_legs(@routes, @history, earlier)
  is_on_course(@routes, @history, lines)
    and least_cost(@routes, @history) == @cost
    and progress_of(@routes, @history, earlier)?.next == position
    and (any other in @fronts { identical(other, front) })
    and is_at_most(front.left, least(@routes, @history, front.last, position))
    and are_cheapest(@routes, legs)
    and @stands_for(front, place_reading(@routes, @history, @cost, earlier).mark, outline_in(legs))
}

proof fn drop_is_listed(sweep: Sweep, position: Int, front: Front, lines: [Line], after: [Front]) {
  require sweep.stood_for(position, front, lines) and lines.last() is some(:dropped(_))
  require sweep.hands_on_drops(position, after)

  claim sweep.have_kept_up(after, lines)

  earlier = lines[..lines.size - 1]
  was = place_reading(sweep.routes, sweep.history, sweep.cost, earlier).mark
  drop_is_marked(sweep.routes, sweep.history, sweep.cost, any_measure(), lines, was)
}

proof fn keep_is_listed(sweep: Sweep, position: Int, front: Front, lines: [Line], after: [Front]) {
  require sweep.stood_for(position, front, lines) and lines.last() is some(:kept(_))
  require sweep.hands_on(position, :keep, after)

  claim sweep.have_kept_up(after, lines)

  earlier = lines[..lines.size - 1]
  seen = place_reading(sweep.routes, sweep.history, sweep.cost, earlier)
  mark = place_reading(sweep.routes, sweep.history, sweep.cost, lines).mark
  keep_is_marked(sweep.routes, sweep.history, sweep.cost, any_measure(), lines, seen.mark)
  story_is_read(sweep.routes, sweep.history, sweep.cost, earlier)
  legs = settled_legs(sweep.routes, sweep.history, earlier)
  longer = legs + [Leg { assumed: statuses_on(seen.gap), to: mark.last }]
  placed = placed_by(sweep.history, position, :keep)
  one_more_leg(sweep.routes, legs, seen.mark.last, seen.gap, mark.last)
  prove settled_legs(sweep.routes, sweep.history, lines) == longer
  prove outline_in(longer) == outline_in(legs) + placed
  goes_with_its_plans(sweep, front, seen.mark, outline_in(legs), placed, after, mark)
}

proof fn swap_is_listed(sweep: Sweep, position: Int, front: Front, lines: [Line], after: [Front]) {
  require sweep.stood_for(position, front, lines) and lines.last() is some(:swapped(_))
  require progress_of(sweep.routes, sweep.history, lines)?.is_mid_swap == false
  require sweep.hands_on(position, :swap, after)

  claim sweep.have_kept_up(after, lines)

  earlier = lines[..lines.size - 1]
  seen = place_reading(sweep.routes, sweep.history, sweep.cost, earlier)
  mark = place_reading(sweep.routes, sweep.history, sweep.cost, lines).mark
  swap_is_marked(sweep.routes, sweep.history, sweep.cost, any_measure(), lines, seen.mark)
  story_is_read(sweep.routes, sweep.history, sweep.cost, earlier)
  legs = settled_legs(sweep.routes, sweep.history, earlier)
  (first, last) = swapped_pair(sweep.history[position], sweep.history[position + 1])
  half = legs + [Leg { assumed: statuses_on(seen.first_gap), to: first }]
  longer = half + [Leg { assumed: statuses_on(seen.gap), to: last }]
  placed = placed_by(sweep.history, position, :swap)
  one_more_leg(sweep.routes, legs, seen.mark.last, seen.first_gap, first)
  prove placed == [first, last] and mark.last == last
  prove least_with(sweep.routes, sweep.history, front.last, position, :swap) == front.left
  prove least(sweep.routes, sweep.history, last, position + 2) == mark.left
  prove sweep.one_takes(after, last, mark.left, front.bundle.plans, placed)
  one_more_leg(sweep.routes, half, first, seen.gap, last)
  prove settled_legs(sweep.routes, sweep.history, lines) == longer
  prove outline_in(longer) == outline_in(legs) + placed
  goes_with_its_plans(sweep, front, seen.mark, outline_in(legs), placed, after, mark)
}

proof fn stays_listed(before: Sweep, position: Int, after: Sweep, lines: [Line]) {
  require after.has_the_job_of(before) and least_cost(before.routes, before.history) == before.cost
  require before.has_right_fronts(position) and before.lists_all(position)
  require before.hands_all_on(position, after) and position >= 0

  claim after.lists(position + 1, lines)

  routes = before.routes
  history = before.history
  line = lines.last() else return
  if not is_on_course(routes, history, lines) { return }
  earlier = lines[..lines.size - 1]
  was_on_course(routes, history, lines)
  then = progress_of(routes, history, earlier) else return
  now = progress_of(routes, history, lines) else return
  was = place_reading(routes, history, before.cost, earlier).mark
  mark = place_reading(routes, history, before.cost, lines).mark
  legs = settled_legs(routes, history, earlier)
  if now.next == then.next {
    stays_listed(before, position, after, earlier)
  } else if then.next == position {
    prove before.lists(position, Lines { all: earlier }.all)
    prove before.have_kept_up(before.fronts, earlier)
    front = before.fronts.first_where(front => before.stands_for(front, was, outline_in(legs)))
      else return
    match line {
      :dropped(_) => drop_is_listed(before, position, front, lines, after.fronts)
      :kept(_) => keep_is_listed(before, position, front, lines, after.fronts)
      else => swap_is_listed(before, position, front, lines, as_list(after.mid_swap))
    }
  } else if now.next == position + 1 {
    prove before.lists(position, Lines { all: lines }.all)
    prove before.have_kept_up(as_list(before.mid_swap), lines)
    front = before.mid_swap else return
    goes_with_its_plans(
      before,
      front,
      mark,
      outline_in(settled_legs(routes, history, lines)),
      [],
      after.fronts,
      mark,
    )
  }
}

// Whether a rival's story takes a cheapest way across each gap, and the plans have its outline.
spec fn is_planned(
  routes: Routes,
  history: [Entry],
  plans: Plans,
  limit: Int,
  lines: [Line],
) -> Bool {
  story = story_of(lines)
  story.pending.is_empty()
    and are_cheapest(routes, story.legs)
    and (plans.size > limit or has_outline(history, plans, outline_in(story.legs)))
}

spec fn are_all_planned(routes: Routes, history: [Entry], plans: Plans, limit: Int) -> Bool {
  every lines: Lines {
    if is_cheapest(routes, history, lines.all) {
      is_planned(routes, history, plans, limit, lines.all)
    }
  }
}

proof fn all_are_planned(sweep: Sweep, plans: Plans) {
  require sweep.has_right_fronts(sweep.history.size) and sweep.lists_all(sweep.history.size)
  require least_cost(sweep.routes, sweep.history) == sweep.cost
    and sweep.outlines.are_for(sweep.history, plans)
  require every front in sweep.fronts { has_numbers(plans, front.bundle.plans, sweep.limit) }

  claim are_all_planned(sweep.routes, sweep.history, plans, sweep.limit)

  prove every lines: Lines {
    if is_cheapest(sweep.routes, sweep.history, lines.all) {
      is_planned(sweep.routes, sweep.history, plans, sweep.limit, lines.all)
    }
  } by {
    prove sweep.have_kept_up(sweep.fronts, lines.all)
    reading_is_right(sweep.routes, sweep.history, sweep.cost, any_measure(), lines.all)
    story_is_read(sweep.routes, sweep.history, sweep.cost, lines.all)
  }
}

// Whether the repairs tell the story of every cheapest repair.
pub spec fn miss_none(routes: Routes, history: [Entry], repairs: [Repair]) -> Bool {
  every rival: List<Line> {
    if is_cheapest(routes, history, rival) {
      any repair in repairs { story_of(repair.lines) == story_of(rival) }
    }
  }
}

proof fn none_is_missed(
  routes: Routes,
  history: [Entry],
  plans: Plans,
  limit: Int,
  repairs: [Repair],
) {
  require are_all_planned(routes, history, plans, limit)

  claim if plans.size <= limit
      and every plan in plans.values() { tell_all(routes, outline_of(history, plan), repairs) } {
    miss_none(routes, history, repairs)
  }
}
