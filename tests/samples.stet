// The lifecycles and costs that more than one test uses. This isn't a .tests file, since the
// scripts in test/ use them too.
import histories { Checker, Cost, Costs, Lifecycle, Transition, Wait }

// A swap is cheaper here than README.md advises, so that plenty of repairs have one.
pub fn usual_costs() -> Costs { Costs { lost: 2, spurious: 5, swapped: 1 } }

pub fn retry_costs() -> Costs { Costs { ..usual_costs(), repeat: 1 } }

pub fn each_costs_one() -> Costs { Costs { lost: 1, spurious: 1, swapped: 1 } }

pub fn hour(n: Int) -> Moment { Moment.epoch() + n * 1h }

pub fn orders() -> Lifecycle {
  Lifecycle {
    starts: ["placed"],
    transitions: [
      Transition { from: "placed", to: "paid" },
      Transition { from: "placed", to: "canceled" },
      Transition { from: "paid", to: "shipped", min_wait: 1h },
      Transition { from: "shipped", to: "delivered", min_wait: 4h },
    ],
  }
}

// The last three steps of an order.
pub fn deliveries() -> Lifecycle {
  Lifecycle {
    starts: ["paid"],
    transitions: [
      Transition { from: "paid", to: "shipped", min_wait: 1h },
      Transition { from: "shipped", to: "delivered", min_wait: 4h },
    ],
  }
}

// A parcel goes by a slow barge, or by a quick van and plane, and may be sent back to go again.
pub fn parcels() -> Lifecycle {
  Lifecycle {
    starts: ["sent"],
    transitions: [
      Transition { from: "sent", to: "barge", min_wait: 1h },
      Transition { from: "barge", to: "arrived", min_wait: 9h },
      Transition { from: "sent", to: "van" },
      Transition { from: "van", to: "plane", min_wait: 1h },
      Transition { from: "plane", to: "arrived", min_wait: 2h },
      Transition { from: "arrived", to: "sent", min_wait: 1h },
    ],
  }
}

// An order is delivered by a slow shipment or a quick courier, and either is one entry.
pub fn couriers() -> Lifecycle {
  var lifecycle = deliveries()
  lifecycle.transitions.extend([
    Transition { from: "paid", to: "courier", min_wait: 1h },
    Transition { from: "courier", to: "delivered", min_wait: 1h },
  ])

  lifecycle
}

// A ticket may go back and forth between open and pending, and takes an hour to solve.
pub fn help_desk() -> Lifecycle {
  Lifecycle {
    starts: ["open"],
    transitions: [
      Transition { from: "open", to: "pending" },
      Transition { from: "open", to: "solved", min_wait: 1h },
      Transition { from: "pending", to: "open" },
    ],
  }
}

// From "first" to "last" through stages of several statuses each, where "s3_0" is status 0 of
// stage 3. Each status leads to all of the next stage, and `waits` says how long it takes to leave.
pub fn stages(count: Size, width: Size = 2, waits: Map<Text, Wait> = Map()) -> Lifecycle {
  var transitions = List<Transition>(), before: List<Text> = ["first"]
  for n in 0..=count {
    stage: List<Text> = if n == count { ["last"] } else { List.filled_by(width, i => "s{n}_{i}") }
    for from in before {
      min_wait = waits.get(from) else 0s
      transitions.extend(stage.map(to => Transition { from, to, min_wait }))
    }

    before = stage
  }

  Lifecycle { starts: ["first"], transitions }
}

// Stages whose costs trade off against their waits, so that nearly every route is worth keeping.
// Stage n is passed either for 1 in hours[n] hours, or at once for 1 + hours[n].
pub fn trade_offs(hours: [Int], take costs: Costs) -> Checker {
  var waits = Map<Text, Wait>(), priced = Costs { ..costs, lost: 1 }
  for n, saved in hours {
    waits["s{n}_0"] = saved * 1h
    priced.lost_by_status["s{n}_1"] = Cost(1 + saved)
  }

  Checker(stages(hours.size, 2, waits), priced)
}
