// A plan says which entries a repair keeps and swaps, and leaves open how it fills the gaps.
//
// Its outline is the statuses and times of those entries, in their new order. Two repairs are the
// same explanation just when they have the same outline and take the same route across each gap.
part of search

// A plan's last step, or none if it has none yet. Plans share the steps that they begin with.
type Plan = Frozen<Step>?

// After the steps before, drop the entries up to `position`, and then take the action.
data Step { before: Plan, position: Size, action: Action }

// Plans by the numbers of their outlines.
type Plans = Map<Size, Plan>

// Numbers each outline by the one that's an entry shorter, and that entry. The empty one is 0.
type Outlines = Map<(Size, Point), Size>

// Adds a step to each plan. `placed` is the entries that it puts in place.
fn with_step(
  plans: Plans,
  position: Size,
  action: Action,
  placed: [Point],
  edit outlines: Outlines,
) -> Plans {
  claim every _, plan in result {
    plan is some(step)
      and step.position == position
      and step.action == action
      and any _, before in plans { before == step.before }
  }

  var longer = Plans()
  for shorter, before in plans {
    var outline = shorter
    for point in placed {
      unused = outlines.size + 1
      outline = outlines.get_or_insert((outline, point), unused)
    }

    longer[outline] = Frozen.of(Step { before, position, action })
  }

  longer
}

// Writes each plan with each choice of routes, and stops at one more than the limit.
fn write_repairs(
  routes: Routes,
  history: [Entry],
  plans: Plans,
  cost: Int,
  limit: Limit,
) -> List<Repair> {
  proved require are_complete(routes, history, plans, cost)

  claim every repair in result { repair.cost == cost and is_allowed(routes, history, repair) }

  var repairs = List<Repair>(), picker = Picker(limit)
  for _, before in plans {
    last = Step { before, position: history.size, action: :finish }
    for number in 0..=limit - repairs.size {
      picker.start(number)
      repairs.push(Repair { lines: write_lines(routes, history, last, edit picker), cost })
      if not picker.has_more { break }
    }
  }

  repairs
}

fn steps_backward(last: Step) -> List<Step> {
  claim result.first() == last and is_a_chain(result) and result[result.size - 1].before is none

  var steps: List<Step> = [last], plan = last.before
  while plan is some(step) {
    invariant steps.first() == last and is_a_chain(steps) and steps[steps.size - 1].before == plan

    steps.push(step.value)
    plan = step.before
  }

  steps
}

fn write_lines(routes: Routes, history: [Entry], last: Step, edit picker: Picker) -> List<Line> {
  proved require picker.is_for(routes)
  proved require last.action == :finish and after_step(routes, history, last) is not none

  claim cost_of(routes.graph.lifecycle, routes.costs, history, result)
    == after_step(routes, history, last)?.cost
  claim has_right_windows(routes.graph.lifecycle, result)
  claim picker.is_for(routes)

  steps = steps_backward(last)
  proof steps_can_be_followed(routes, history, steps)
  var draft = Draft { routes, history }
  for i, step in reverse steps {
    invariant draft.is_settled() and picker.is_for(routes)
    invariant progress_by(routes, history, steps, i) is some(now)
      and now.last == draft.last
      and now.next == draft.next
      and now.cost == draft.spent()

    spec then = follow(routes, history, step.before)
    spec dropped = both(draft.spent(), cost_to_drop(routes, history, draft.next, step.position))
    while draft.next < step.position {
      invariant draft.next <= step.position and draft.is_settled() and draft.last == then?.last
      invariant both(draft.spent(), cost_to_drop(routes, history, draft.next, step.position))
        == dropped

      draft.drop_next()
    }

    match step.action {
      :keep => draft.keep_next(picker.pick(routes, draft.last, history[draft.next].point()))
      :swap => {
        (earlier, later) = swapped_pair(history[draft.next], history[draft.next + 1])
        to_earlier = picker.pick(routes, draft.last, earlier)
        draft.swap_next(to_earlier, picker.pick(routes, earlier, later))
      }
      :finish => {}
    }
  }

  draft.lines
}
