import ./histories { Checker }
import ./tests/samples { deliveries, orders, parcels, usual_costs }

fn lifecycle_of(starts: [Text], pairs: [(Str, Str)]) -> Lifecycle {
  Lifecycle { starts, transitions: pairs.map(((from, to)) => Transition { from, to }) }
}

test "a lifecycle with a mistake in it is refused" {
  expect Checker(Lifecycle { ..orders(), starts: [] }, usual_costs()) fails :no_start
  expect Checker(Lifecycle { ..orders(), starts: ["plcaed"] }, usual_costs()) fails :never_reached(
    "placed"
  )

  var repeated = orders()
  repeated.transitions.push(Transition { from: "paid", to: "shipped", min_wait: 2h })
  expect Checker(repeated, usual_costs()) fails :repeated_transition(_)
}

test "a cost for losing a status that doesn't exist is refused" {
  costs = Costs { ..usual_costs(), lost_by_status: Map.of_pairs([("shiped", 1)]) }
  expect Checker(orders(), costs) fails :never_reached("shiped")
}

test "a misspelled start is refused, even if the real one is on a loop" {
  door = lifecycle_of(["opne"], [("open", "closed"), ("closed", "open")])
  expect Checker(door, usual_costs()) fails :unreachable("open")
}

test "a retired loop is refused, unless one of its statuses is a start" {
  retired = lifecycle_of([], [("held", "checked"), ("checked", "held"), ("checked", "shipped")])
  var lifecycle = deliveries()
  lifecycle.transitions.extend(retired.transitions)
  costs = Costs { ..usual_costs(), lost: each(2, none) }
  expect Checker(lifecycle, costs) fails :unreachable("held")

  lifecycle.starts.push("checked")
  expect Checker(lifecycle, costs) succeeds
}

test "a status is reached even if no history has time to get there" {
  var lifecycle = parcels()
  for edit transition in lifecycle.transitions { transition.min_wait = (1 << 60) * 1us }
  expect Checker(lifecycle, usual_costs()) succeeds
}

test "a status that nothing leads to is named before one that no start reaches" {
  chain = lifecycle_of(["paid"], [("y", "z"), ("x", "y")])
  expect Checker(chain, usual_costs()) fails :never_reached("x")

  costs = Costs { ..usual_costs(), lost_by_status: Map.of_pairs([("shiped", 1)]) }
  expect Checker(lifecycle_of(["paid"], [("x", "x")]), costs) fails :never_reached("shiped")
}

test "each mistake is only reported once the ones before it are mended" {
  var lifecycle = lifecycle_of([], [("held", "held"), ("piad", "shipped"), ("held", "held")])
  var costs = usual_costs()
  costs.lost_by_status["shiped"] = none
  costs.spurious_by_status["payed"] = none

  expect Checker(lifecycle, costs) fails :no_start
  lifecycle.starts.push("paid")
  expect Checker(lifecycle, costs) fails :repeated_transition(_)
  lifecycle.transitions.truncate(2)
  expect Checker(lifecycle, costs) fails :never_reached("piad")
  lifecycle.transitions[1].from = "paid"
  expect Checker(lifecycle, costs) fails :never_reached("shiped")
  costs.lost_by_status.clear()
  expect Checker(lifecycle, costs) fails :unreachable("held")
  lifecycle.starts.push("held")
  expect Checker(lifecycle, costs) fails :never_reached("payed")
  costs.spurious_by_status.clear()
  expect Checker(lifecycle, costs) succeeds
}

test "forbidding the drop of a status that doesn't exist is refused" {
  costs = Costs { ..usual_costs(), spurious_by_status: Map.of_pairs([("payed", none)]) }
  expect Checker(deliveries(), costs) fails :never_reached("payed")
}

test "a refusal says what to mend" {
  transition = Transition { from: "paid", to: "shipped" }
  expect "{LifecycleError.no_start}" == "the lifecycle has no starting status"
  expect "{LifecycleError.repeated_transition(transition)}"
    == "the transition from paid to shipped is listed twice"
  expect "{LifecycleError.never_reached("paid")}"
    == "paid isn't a start, and no transition leads to it"
  expect "{LifecycleError.unreachable("open")}" == "open can't be reached from a start"
}

// The rest compares what Checker refuses with a slow model, on every lifecycle of three statuses.

const statuses: List<Text> = ["a", "b", "c"]

// The items whose bits are set.
fn subset<T: Copy>(items: [T], bits: Int) -> List<T> {
  var chosen = List<T>()
  for i, item in items {
    if ((bits >> i) & 1) == 1 { chosen.push(item) }
  }

  chosen
}

fn is_reached(lifecycle: Lifecycle, status: Str, steps: Int = statuses.size) -> Bool {
  lifecycle.starts.has(status)
    or (steps > 0
      and lifecycle.transitions.any(
        t => t.to == status and is_reached(lifecycle, t.from, steps - 1)
      ))
}

fn model_refusal(lifecycle: Lifecycle, costs: Costs) -> LifecycleError? {
  if lifecycle.starts.is_empty() { return :no_start }
  known = lifecycle.starts + lifecycle.transitions.map(t => t.to)
  froms = lifecycle.transitions.map(t => t.from)
  for status in froms + costs.lost_by_status.keys() {
    if not known.has(status) { return :never_reached(status) }
  }

  for status in froms {
    if not is_reached(lifecycle, status) { return :unreachable(status) }
  }

  for status, cost in costs.spurious_by_status {
    if cost is none and not known.has(status) { return :never_reached(status) }
  }

  none
}

fn refusal(lifecycle: Lifecycle, costs: Costs) -> LifecycleError? {
  _ = Checker(lifecycle, costs) catch error { return error }
  none
}

test "a lifecycle is refused for its first mistake, and only if it has one" {
  set_time_limit(120s)
  var possible = statuses.flat_map(from => statuses.map(to => Transition { from, to }))
  if each(false, true) { possible.reverse() }
  var costs = Costs { lost: none, spurious: 1, swapped: 1 }
  if each(false, true) { costs.lost_by_status["b"] = 1 }
  costs.spurious_by_status["c"] = each(1, none)

  for starts in 0..(1 << statuses.size) {
    for listed in 0..(1 << possible.size) {
      lifecycle = Lifecycle {
        starts: subset(statuses, starts),
        transitions: subset(possible, listed),
      }

      expect refusal(lifecycle, costs) == model_refusal(lifecycle, costs)
    }
  }
}
