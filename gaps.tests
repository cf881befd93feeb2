import ./lifecycle { Graph, Lifecycle, beginning }
import ./tests/notation { point }
import ./tests/samples { couriers, each_costs_one, parcels, stages }

// Writes "van plane 3h" for a route that assumes those two, and whose waits add up to 3 hours.
fn sketch(route: Route) -> Text {
  var text = "", rest = route.rest
  while rest is some(onward) {
    text.add("{onward.from else "?"} ")
    rest = onward.rest
  }

  "{text}{route.wait / 1h}h"
}

fn ways(lifecycle: Lifecycle, from: Point, to: Point, limit: Limit = 9) -> List<Text> {
  routes = Routes(Graph(lifecycle), each_costs_one())
  cheapest_routes(routes, from, to, limit).map(sketch)
}

test "a slower route that's as cheap is listed, if its waits fit" {
  paid = point("paid", 0)
  expect ways(couriers(), paid, point("delivered", 5)) == ["courier 2h", "shipped 5h"]
  expect ways(couriers(), paid, point("delivered", 4)) == ["courier 2h"]
  expect ways(couriers(), paid, point("delivered", 1)) == []
  expect ways(couriers(), paid, point("shipped", 1)) == ["1h"]
}

test "a dearer route is only listed if the cheap one doesn't fit" {
  expect ways(parcels(), point("sent", 0), point("arrived", 10)) == ["barge 10h"]
  expect ways(parcels(), point("sent", 0), point("arrived", 9)) == ["van plane 3h"]
}

test "a start that's listed twice makes no second route" {
  lifecycle = Lifecycle { ..couriers(), starts: ["paid", "paid"] }
  expect ways(lifecycle, beginning(), point("shipped", 0)) == ["paid 1h"]
}

test "listing stops at one more than the limit, however many routes there are" {
  few = ways(stages(60), point("first", 0), point("last", 0), 3)
  more = ways(stages(60), point("first", 0), point("last", 0), 99)
  expect few == more[..4]
  expect Set.of(more).size == 100
}
