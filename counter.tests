import random
import ./lifecycle { Graph, Lifecycle, Transition }
import ./tests/samples { each_costs_one, hour }

// Four steps of two statuses each, with drawn waits and costs, so that routes tie and trade off.
fn drawn_routes(edit rng: random.Rng) -> Routes {
  var transitions = List<Transition>(), before: List<Text> = ["first"]
  var costs = each_costs_one()
  for n in 1..=5 {
    step: List<Text> = if n == 5 { ["last"] } else { ["a{n}", "b{n}"] }
    for from in before {
      for to in step {
        transitions.push(Transition { from, to, min_wait: rng.below(4) * 1h })
      }
    }

    if rng.chance(0.3) { costs.lost_by_status[step[0]] = 2 }
    before = step
  }

  Routes(Graph(Lifecycle { starts: ["first"], transitions }), costs)
}

test "a gap is counted the same whatever gaps came before it" (seed: u64) {
  var rng = random.new(seed)
  routes = drawn_routes(edit rng)
  var counter = Counter(routes)
  for _ in 0..40 {
    from = if rng.chance(0.1) {
      beginning()
    } else {
      Point { status: "first", at: hour(rng.below(3)) }
    }

    status: Text = if rng.chance(0.2) { "a4" } else { "last" }
    to = Point { status, at: hour(rng.below(16)) - rng.below(2) * 1us }
    cost = routes.cheapest(from, to)?.cost else continue

    var tally = Tally(), alone = Tally(), fresh = Counter(routes)
    counter.cross(edit tally, from, to, cost)
    fresh.cross(edit alone, from, to, cost)
    expect tally.ranges(counter.numbers) == alone.ranges(fresh.numbers)
  }
}
