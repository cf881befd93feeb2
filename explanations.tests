import ./histories { Checker, Costs, Entry, Lifecycle, NoRepair, Transition }
import ./tests/notation { history, sketch, spans }
import ./tests/samples { couriers, stages, usual_costs }

fn explain(text: Str, limit: Limit = 10, costs: Costs = usual_costs()) -> Explanations {
  Checker(couriers(), costs).explain(history(text), limit)
}

// Expects these repairs, and that none was left out.
fn expect_all(answer: Explanations, repairs: [Text]) {
  expect answer.repairs.map(sketch) == repairs
  expect not answer.is_cut_short
  expect answer.is_tied == (repairs.size > 1)
}

test "an order went by courier or was shipped" {
  answer = explain("paid@9 delivered@17", each(2, 10, Int.max_value()))
  expect_all(answer, [
    "paid@9 +courier@10..16 delivered@17 = 2",
    "paid@9 +shipped@10..13 delivered@17 = 2",
  ])
  expect spans(answer.ranges) == "courier 0..1, shipped 0..1"
}

test "a limit of 1 leaves some out, and still shows the tie" {
  answer = explain("paid@9 delivered@17", 1)
  expect answer.repairs.map(sketch) == ["paid@9 +courier@10..16 delivered@17 = 2"]
  expect answer.is_cut_short and answer.is_tied
  expect spans(answer.ranges) == "courier 0..1, shipped 0..1"
}

test "a slower route counts if its waits just fit" {
  answer = explain("paid@9 delivered@14")
  expect_all(answer, [
    "paid@9 +courier@10..13 delivered@14 = 2",
    "paid@9 +shipped@10..10 delivered@14 = 2",
  ])
  expect spans(answer.ranges) == "courier 0..1, shipped 0..1"
}

test "a slower route doesn't count if it's a minute too slow" {
  answer = explain("paid@9 delivered@13:59")
  expect_all(answer, ["paid@9 +courier@10..12:59 delivered@13:59 = 2"])
  expect spans(answer.ranges) == "courier 1..1"
}

test "a lost shipment that's cheaper breaks the tie" {
  costs = Costs { ..usual_costs(), lost_by_status: Map.of_pairs([("shipped", 1)]) }
  answer = explain("paid@9 delivered@17", 10, costs)
  expect_all(answer, ["paid@9 +shipped@10..13 delivered@17 = 1"])
  expect spans(answer.ranges) == "shipped 1..1"
}

test "a courier that's never lost breaks the tie" {
  costs = Costs { ..usual_costs(), lost_by_status: Map.of_pairs([("courier", none)]) }
  answer = explain("paid@9 delivered@17", 10, costs)
  expect_all(answer, ["paid@9 +shipped@10..13 delivered@17 = 2"])
  expect spans(answer.ranges) == "shipped 1..1"
}

test "it's no tie when either of two identical copies could be dropped" {
  answer = explain("paid@9 shipped@11 shipped@11 delivered@17", each(1, 10))
  expect_all(answer, ["paid@9 shipped@11 -shipped@11 delivered@17 = 5"])
  expect answer.repairs[0].lines[2] is :dropped(entry) and entry.position == 2
  expect spans(answer.ranges) == ""
}

test "copies with different times are a tie" {
  answer = explain("paid@9 shipped@11 shipped@11:30 delivered@17")
  expect_all(answer, [
    "paid@9 shipped@11 -shipped@11:30 delivered@17 = 5",
    "paid@9 -shipped@11 shipped@11:30 delivered@17 = 5",
  ])
  expect spans(answer.ranges) == ""
}

test "a verified copy breaks a tie" {
  answer = explain("paid@9 shipped@11 shipped@11:30! delivered@17")
  expect_all(answer, ["paid@9 -shipped@11 shipped@11:30 delivered@17 = 5"])
  expect spans(answer.ranges) == ""
}

test "an entry that's too soon may be assumed again, or another in its place" {
  answer = explain("paid@9! shipped@9:30 delivered@17!")
  expect_all(answer, [
    "paid@9 -shipped@9:30 +courier@10..16 delivered@17 = 7",
    "paid@9 -shipped@9:30 +shipped@10..13 delivered@17 = 7",
  ])
  expect spans(answer.ranges) == "courier 0..1"
}

test "a swap can tie with a drop" {
  answer = explain("paid@9 delivered@11 shipped@17", 10, Costs { ..usual_costs(), swapped: 5 })
  expect_all(answer, [
    "paid@9 ~shipped@11 ~delivered@17 = 5",
    "paid@9 -delivered@11 shipped@17 = 5",
  ])
  expect spans(answer.ranges) == ""
}

test "an empty history can be one of the explanations" {
  answer = explain("shipped@11", 10, Costs { ..usual_costs(), spurious: 2 })
  expect_all(answer, ["+paid@..10 shipped@11 = 2", "-shipped@11 = 2"])
  expect spans(answer.ranges) == "paid 0..1"
}

test "a tie can come before the first entry" {
  answer = explain("delivered@17")
  expect_all(answer, [
    "+paid@..15 +courier@..16 delivered@17 = 4",
    "+paid@..12 +shipped@..13 delivered@17 = 4",
  ])
  expect spans(answer.ranges) == "paid 1..1, courier 0..1, shipped 0..1"
}

test "a legal history has one explanation" {
  text = each("", "paid@9 shipped@11")
  answer = explain(text)
  expect_all(answer, ["{text} = 0"])
  expect spans(answer.ranges) == ""
}

test "a history with no repair is refused" {
  expect explain("paid@9 ping@10!") fails NoRepair { position: 1 }
}

test "two gaps between the same statuses may have different routes" {
  lifecycle = Lifecycle {
    starts: ["a"],
    transitions: [
      Transition { from: "a", to: "slow" },
      Transition { from: "a", to: "fast" },
      Transition { from: "slow", to: "z", min_wait: 2h },
      Transition { from: "fast", to: "z" },
    ],
  }

  checker = Checker(lifecycle, Costs { lost: 1, spurious: 10, swapped: 1 })
  roomy = checker.explain(history("a@9 a@9:30 z@11"), 10)
  expect_all(roomy, [
    "a@9 -a@9:30 +fast@9..11 z@11 = 11",
    "a@9 -a@9:30 +slow@9..9 z@11 = 11",
    "-a@9 a@9:30 +fast@9:30..11 z@11 = 11",
  ])
  expect spans(roomy.ranges) == "fast 0..1, slow 0..1"

  tight = checker.explain(history("a@9 a@9:30 z@10:30"), 10)
  expect_all(tight, [
    "a@9 -a@9:30 +fast@9..10:30 z@10:30 = 11",
    "-a@9 a@9:30 +fast@9:30..10:30 z@10:30 = 11",
  ])
  expect spans(tight.ranges) == "fast 1..1"
}

// Explains 100 days in a row that each have the same entries.
fn explain_days(day: Str, limit: Limit) -> Explanations {
  var lifecycle = couriers(), days = List<Entry>()
  lifecycle.transitions.push(Transition { from: "delivered", to: "paid" })
  for n in 0..100 {
    days.extend(history(day).map(entry => Entry { ..entry, at: entry.at + n * 24h }))
  }

  Checker(lifecycle, usual_costs()).explain(days, limit)
}

fn expect_three_of_many(answer: Explanations, cost: Int) {
  expect answer.repairs.map(repair => repair.cost) == [cost, cost, cost]
  expect Set.of(answer.repairs.map(sketch)).size == 3
  expect answer.is_cut_short and answer.is_tied
}

test "100 gaps each have two routes" {
  answer = explain_days("paid@9 delivered@17", 3)
  expect_three_of_many(answer, 200)
  expect spans(answer.ranges) == "courier 0..100, shipped 0..100"
}

test "100 pairs of copies leave one explanation" {
  answer = explain_days("paid@9 shipped@11 shipped@11 delivered@17", 3)
  expect answer.repairs.map(repair => repair.cost) == [500]
  expect not answer.is_cut_short and not answer.is_tied
  expect spans(answer.ranges) == ""
}

test "one gap has 2^40 routes" {
  answer = Checker(stages(40), usual_costs()).explain(history("first@9! last@10!"), 3)
  expect_three_of_many(answer, 80)
  expect answer.ranges.size == 80
  expect answer.ranges.all(range => range.fewest == 0 and range.most == 1)
}
