// Pins down whole answers, including the order of the listed repairs, which no claim decides.
import histories {
  Checker, Costs, Explanations, Lifecycle, NoRepair, StatusCount, Summary, Transition, Violation,
}
import ./notation { history, sketch, spans }
import ./samples { couriers, deliveries }

fn advised_costs() -> Costs { Costs { lost: 2, spurious: 5, swapped: 3 } }

fn explain(lifecycle: Lifecycle, text: Str, costs: Costs = advised_costs()) -> Explanations {
  Checker(lifecycle, costs).explain(history(text), 10)
}

test "the routes across a later gap change before those across an earlier one" {
  var lifecycle = couriers()
  lifecycle.transitions.push(Transition { from: "delivered", to: "paid" })
  answer = explain(
    lifecycle,
    "paid@0 delivered@2 paid@3 delivered@8 paid@9 delivered@13 paid@14 delivered@23",
  )

  first = "paid@0 +courier@1..1 delivered@2 paid@3"
  third = "delivered@8 paid@9 +courier@10..12 delivered@13 paid@14"
  expect answer.repairs.map(sketch) == [
    "{first} +courier@4..7 {third} +courier@15..22 delivered@23 = 8",
    "{first} +courier@4..7 {third} +shipped@15..19 delivered@23 = 8",
    "{first} +shipped@4..4 {third} +courier@15..22 delivered@23 = 8",
    "{first} +shipped@4..4 {third} +shipped@15..19 delivered@23 = 8",
  ]
  expect spans(answer.ranges) == "courier 2..4, shipped 0..2"
}

test "a tie can fall between two swapped entries" {
  answer = explain(couriers(), "delivered@9 paid@17", Costs { ..advised_costs(), spurious: 9 })
  expect answer.repairs.map(sketch)
    == ["~paid@9 +courier@10..16 ~delivered@17 = 5", "~paid@9 +shipped@10..13 ~delivered@17 = 5"]
  expect spans(answer.ranges) == "courier 0..1, shipped 0..1"
}

test "either of two starts may have been lost" {
  lifecycle = Lifecycle {
    starts: ["web", "phone"],
    transitions: [
      Transition { from: "web", to: "paid" },
      Transition { from: "phone", to: "paid", min_wait: 1h },
    ],
  }

  answer = explain(lifecycle, "paid@9")
  expect answer.repairs.map(sketch) == ["+web@..9 paid@9 = 2", "+phone@..8 paid@9 = 2"]
  expect spans(answer.ranges) == "phone 0..1, web 0..1"
}

test "a status with a capital is unknown, so the real one is unrecorded" {
  checker = Checker(deliveries(), advised_costs())
  entries = history("paid@9 Shipped@11 delivered@17")
  expect checker.violations(entries)[0] == Violation { position: 1, fault: :unknown_status }
  expect checker.explain(entries, 10).repairs.map(sketch)
    == ["paid@9 -Shipped@11 +shipped@10..13 delivered@17 = 7"]

  var summary = Summary()
  summary.add(checker.repair(entries))
  expect summary.most_unrecorded()
    == [StatusCount { status: "shipped", recorded: 0, unrecorded: 1, misrecorded: 0 }]
}

test "a swap hands a time that's a year late to the neighbor" {
  late = 9 + 365 * 24
  expect explain(deliveries(), "paid@9 delivered@17 shipped@{late}").repairs.map(sketch)
    == ["paid@9 ~shipped@17 ~delivered@{late} = 3"]
}

test "a pair can't be swapped across a dropped repeat" {
  costs = Costs { ..advised_costs(), spurious: none, repeat: 1 }
  expect explain(deliveries(), "shipped@11 paid@9", costs).repairs.map(sketch)
    == ["~paid@9 ~shipped@11 = 3"]
  expect explain(deliveries(), "shipped@11 shipped@11 paid@9", costs) fails NoRepair { position: 2 }
}

test "a status that leads to itself has to wait each time" {
  lifecycle = Lifecycle {
    starts: ["up"],
    transitions: [Transition { from: "up", to: "up", min_wait: 1h }],
  }

  checker = Checker(lifecycle, advised_costs())
  second = Violation { position: 1, fault: :too_soon(30m) }
  tight = history("up@9 up@9:30 up@10")
  expect checker.violations(tight) == [second, Violation { ..second, position: 2 }]
  expect checker.explain(tight, 10).repairs.map(sketch) == ["up@9 -up@9:30 up@10 = 5"]

  roomy = history("up@9 up@9:30 up@10:30")
  expect checker.violations(roomy) == [second]
  expect checker.explain(roomy, 10).repairs.map(sketch)
    == ["up@9 -up@9:30 up@10:30 = 5", "-up@9 up@9:30 up@10:30 = 5"]
}
