// A plan says which entries a repair keeps and swaps, and leaves open how it fills the gaps.
//
// Its outline is the statuses and times of those entries, in their new order. Two repairs are the
// same explanation just when they have the same outline and take the same route across each gap.
import ./allowed { Progress }
import ./draft { swapped_pair }
import ./lifecycle { Entry, Point, beginning }
import ./routes { Routes }
import ./search { Action, both, cost_to_drop }

part proofs/plans

// A plan's last step, or none if it has none yet. Plans share the steps that they begin with.
internal type Plan = Frozen<Step>?

// After the steps before, drop the entries up to `position`, and then keep or swap that one.
internal data Step { before: Plan, position: Size, action: Action }

// Plans by the numbers of their outlines.
internal type Plans = Map<Size, Plan>

// Numbers each outline by the one that's an entry shorter, and that entry. The empty one is 0.
internal type Outlines {
  numbers: Map<(Size, Point), Size> = Map(),
  pub readonly all: ProofOnly<List<Outline>> = proof_only([Outline { points: [] }]),
}
  claim @all.size == @numbers.size + 1 and @all.all_distinct(outline => outline.points)
  claim every key, number in @numbers {
    key.0 < number < @all.size and @all[number].points == @all[key.0].points + [key.1]
  }
  claim every number, outline in @all {
    outline.points.is_empty() or any _, known in @numbers { known == number }
  }

internal fn Outlines.new() -> Outlines { Outlines {} }

fn Outlines.extend(edit self, shorter: Size, point: Point) -> Size {
  proved require shorter < @all.size

  claim (old @all).is_prefix_of(@all) and result < @all.size
  claim @all[result].points == @all[shorter].points + [point]

  if @numbers.get((shorter, point)) is some(number) { return number }
  @numbers[(shorter, point)] = @numbers.size + 1
  @all = proof_only(@all + [Outline { points: @all[shorter].points + [point] }])
  @numbers.size
}

// Adds a step to each plan.
internal fn with_step(
  history: [Entry],
  plans: Plans,
  edit outlines: Outlines,
  position: Size,
  action: Action,
) -> Plans {
  spec placed = placed_by(history, position, action)

  proved require position + action.size() <= history.size and outlines.are_for(history, plans)

  claim (old outlines.all).is_prefix_of(outlines.all) and outlines.are_for(history, result)
  claim result.size == plans.size
  claim every _, before in plans {
    has_outline(history, result, outline_of(history, before) + placed)
  }

  claim every _, plan in result {
    plan is some(step)
      and step.position == position
      and step.action == action
      and any _, before in plans { before == step.before }
  }

  var longer = Plans()
  entries = plans.entry_list()
  for done, entry in entries {
    invariant (old outlines.all).is_prefix_of(outlines.all) and outlines.are_for(history, longer)
    invariant longer.size == done and every i, added in longer.entry_list() {
      added.value is some(step)
        and step.value == Step { before: entries[i].value, position, action }
    }

    number = match action {
      :keep => outlines.extend(entry.key, history[position].point())
      :swap => {
        (first, second) = swapped_pair(history[position], history[position + 1])
        outlines.extend(outlines.extend(entry.key, first), second)
      }
    }

    prove outlines.all[number].points == outline_of(history, entry.value) + placed
    prove every earlier in entries[..done] {
      outline_of(history, earlier.value) != outline_of(history, entry.value)
    }

    prove every earlier in entries[..done] {
      outline_of(history, earlier.value) + placed != outline_of(history, entry.value) + placed
    } by {
      same_before_the_same(
        outline_of(history, earlier.value),
        outline_of(history, entry.value),
        placed,
      )
    }

    prove not longer.has(number)
    longer[number] = Frozen.of(Step { before: entry.value, position, action })
  }

  longer
}

// The entry that a plan put in place last.
internal fn last_point(history: [Entry], plan: Plan) -> Point {
  proved require if plan is some(last) { last.position + last.action.size() <= history.size }

  step = plan else return beginning()
  entry = history[step.position]
  match step.action {
    :keep => entry.point()
    :swap => swapped_pair(entry, history[step.position + 1]).1
  }
}

// A plan's steps, last first.
internal fn steps_of(plan: Plan) -> List<Step> {
  claim result == all_steps(plan)

  var steps = List<Step>(), left = plan
  while left is some(step) {
    steps.push(step.value)
    left = step.before
  }

  steps
}
