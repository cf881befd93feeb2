// Compares what Checker refuses with a slow model, on every lifecycle of three statuses.
import histories { Checker, Costs, Lifecycle, LifecycleError, Transition }

const statuses: List<Text> = ["a", "b", "c"]

// The items whose bits are set.
fn subset<T: Copy>(items: [T], bits: Int) -> List<T> {
  var chosen = List<T>()
  for i, item in items {
    if ((bits >> i) & 1) == 1 { chosen.push(item) }
  }

  chosen
}

fn is_reached(lifecycle: Lifecycle, status: Str, steps: Int = statuses.size) -> Bool {
  lifecycle.starts.has(status)
    or (steps > 0
      and lifecycle.transitions.any(
        t => t.to == status and is_reached(lifecycle, t.from, steps - 1)
      ))
}

fn first_mistake(lifecycle: Lifecycle, costs: Costs) -> LifecycleError? {
  if lifecycle.starts.is_empty() { return :no_start }
  known = lifecycle.starts + lifecycle.transitions.map(t => t.to)
  froms = lifecycle.transitions.map(t => t.from)
  for status in froms + costs.lost_by_status.keys() {
    if not known.has(status) { return :never_reached(status) }
  }

  for status in froms {
    if not is_reached(lifecycle, status) { return :unreachable(status) }
  }

  for status, cost in costs.spurious_by_status {
    if cost is none and not known.has(status) { return :never_reached(status) }
  }

  none
}

fn refusal(lifecycle: Lifecycle, costs: Costs) -> LifecycleError? {
  _ = Checker(lifecycle, costs) catch error { return error }
  none
}

test "a lifecycle is refused for its first mistake, and only if it has one" {
  set_time_limit(120s)
  var possible = statuses.flat_map(from => statuses.map(to => Transition { from, to }))
  if each(false, true) { possible.reverse() }
  var costs = Costs { lost: none, spurious: 1, swapped: 1 }
  if each(false, true) { costs.lost_by_status["b"] = 1 }
  costs.spurious_by_status["c"] = each(1, none)

  for starts in 0..(1 << statuses.size) {
    for listed in 0..(1 << possible.size) {
      lifecycle = Lifecycle {
        starts: subset(statuses, starts),
        transitions: subset(possible, listed),
      }

      expect refusal(lifecycle, costs) == first_mistake(lifecycle, costs)
    }
  }
}
