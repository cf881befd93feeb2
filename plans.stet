// A plan says which entries a repair keeps and swaps, and leaves open how it fills the gaps.
//
// Its outline is the statuses and times of those entries, in their new order. Two repairs are the
// same explanation just when they have the same outline and take the same route across each gap.
part of search

// A plan's last step, or none if it has none yet. Plans share the steps that they begin with.
type Plan = Frozen<Step>?

// After the steps before, drop the entries up to `position`, and then keep or swap that one.
data Step { before: Plan, position: Size, is_swap: Bool }

// Plans by the numbers of their outlines.
type Plans = Map<Size, Plan>

// Numbers each outline by the one that's an entry shorter, and that entry. The empty one is 0.
type Outlines = Map<(Size, Point), Size>

// Adds a step to each plan. `placed` is the entries that it puts in place.
fn with_step(
  plans: Plans,
  position: Size,
  is_swap: Bool,
  placed: [Point],
  edit outlines: Outlines,
) -> Plans {
  claim every _, plan in result {
    plan is some(step)
      and step.position == position
      and step.is_swap == is_swap
      and any _, before in plans { before == step.before }
  }

  var longer = Plans()
  for shorter, before in plans {
    var outline = shorter
    for point in placed {
      unused = outlines.size + 1
      outline = outlines.get_or_insert((outline, point), unused)
    }

    longer[outline] = Frozen.of(Step { before, position, is_swap })
  }

  longer
}

// The entry that a plan put in place last.
fn last_point(history: [Entry], plan: Plan) -> Point {
  proved require if plan is some(last) { last.position + Int(last.is_swap) < history.size }

  step = plan else return beginning()
  entry = history[step.position]
  if step.is_swap { swapped_pair(entry, history[step.position + 1]).1 } else { entry.point() }
}
