import ./lifecycle { Lifecycle, Transition, beginning }
import ./tests/notation { point }
import ./tests/samples { each_costs_one, parcels }

fn parcel_cost(from: Str, to: Str, hours: Int) -> u64? {
  Routes(Graph(parcels()), each_costs_one()).cheapest(point(from, 0), point(to, hours))?.cost
}

test parcel_cost {
  "sent", "van", 0      => 0
  "sent", "van", -1     => none
  "sent", "arrived", 10 => 1
  "sent", "arrived", 9  => 2
  "sent", "arrived", 3  => 2
  "sent", "arrived", 2  => none
  "sent", "sent", 11    => 2
  "sent", "sunk", 99    => none
  "sunk", "sent", 99    => none
}

fn parcel_hours(from: Text, to: Text, cost: Int) -> Int? {
  Routes(Graph(parcels()), each_costs_one()).shortest_gap(from, to, cost).map(gap => gap / 1h)
}

test parcel_hours {
  "sent", "van", 0     => 0
  "sent", "van", -1    => none
  "sent", "arrived", 0 => none
  "sent", "arrived", 1 => 10
  "sent", "arrived", 2 => 3
  "sent", "arrived", 9 => 3
  "sent", "sunk", 9    => none
}

test "a route goes around a status that's never lost" {
  costs = Costs { ..each_costs_one(), lost_by_status: Map.of_pairs([("barge", none)]) }
  routes = Routes(Graph(parcels()), costs)
  expect routes.cheapest(point("sent", 0), point("arrived", 99))?.rest?.from == "van"
}

test "a route from the beginning has to assume a start" {
  routes = Routes(Graph(parcels()), each_costs_one())
  expect routes.cheapest(beginning(), point("sent", 0))?.cost == 0
  expect routes.cheapest(beginning(), point("arrived", 0))?.cost == 2
}

test "waits that add up to more than all of time never fit" {
  transitions: List<Transition> = [
    Transition { from: "a", to: "b", min_wait: longest_gap },
    Transition { from: "b", to: "c", min_wait: 1us },
  ]

  routes = Routes(Graph(Lifecycle { starts: ["a"], transitions }), each_costs_one())
  dusk = beginning().at + longest_gap
  expect routes.cheapest(beginning(), Point { status: "b", at: dusk })?.cost == 1
  expect routes.cheapest(beginning(), Point { status: "c", at: dusk }) is none
}
