import random
import ./lifecycle { Graph }
import ./tests/samples { each_costs_one, hour, stages }

// Four stages with drawn waits and costs, so that routes tie and trade off.
fn drawn_routes(edit rng: random.Rng) -> Routes {
  var lifecycle = stages(4), costs = each_costs_one()
  for edit transition in lifecycle.transitions { transition.min_wait = rng.below(4) * 1h }
  for status in ["s0_0", "s1_0", "s2_0", "s3_0", "last"] {
    if rng.chance(0.3) { costs.lost_by_status[status] = 2 }
  }

  Routes(Graph(lifecycle), costs)
}

test "a gap is counted the same whatever gaps came before it" (seed: u64) {
  var rng = random.new(seed)
  routes = drawn_routes(edit rng)
  var counter = GapCounter(routes)
  for _ in 0..40 {
    from = if rng.chance(0.1) {
      beginning()
    } else {
      Point { status: "first", at: hour(rng.below(3)) }
    }

    status: Text = if rng.chance(0.2) { "s3_0" } else { "last" }
    to = Point { status, at: hour(rng.below(16)) - rng.below(2) * 1us }
    cost = routes.cheapest(from, to)?.cost else continue

    var tally = Tally(), alone = Tally(), fresh = GapCounter(routes)
    counter.count_gap(edit tally, from, to, cost)
    fresh.count_gap(edit alone, from, to, cost)
    expect counter.ranges(tally) == fresh.ranges(alone)
  }
}
