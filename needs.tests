import ./lifecycle { Graph, Lifecycle, beginning }
import ./tests/notation { point }
import ./tests/samples { couriers, each_costs_one }

// Writes "van 3h/10h" for a status that may be assumed in 3 hours, and skipped in 10.
fn needs_in(lifecycle: Lifecycle, from: Point, to: Point) -> List<Text> {
  routes = Routes(Graph(lifecycle), each_costs_one())
  all = assumed_statuses(routes, from, to).map((status, needs) => {
    "{status} {needs.to_assume / 1h}h/{needs.to_skip.map(gap => "{gap / 1h}h") else "never"}"
  })

  all.sorted()
}

test "a gap says how long it has to be for each status to be assumed, and to be skipped" {
  paid = point("paid", 0)
  expect needs_in(couriers(), paid, point("delivered", each(5, 99)))
    == ["courier 2h/5h", "shipped 5h/2h"]
  expect needs_in(couriers(), paid, point("delivered", 4)) == ["courier 2h/never"]
  expect needs_in(couriers(), paid, point("shipped", 1)) == []
  expect needs_in(couriers(), beginning(), point("delivered", 0))
    == ["courier 2h/5h", "paid 2h/never", "shipped 5h/2h"]
}
