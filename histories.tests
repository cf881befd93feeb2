import ./tests/notation { history, sketch }
import ./tests/samples { deliveries, each_costs_one, hour, orders, parcels, usual_costs }

fn order(text: Str, costs: Costs = usual_costs()) -> Text {
  sketch(Checker(orders(), costs).repair(history(text)))
}

fn parcel(text: Str) -> Text {
  sketch(Checker(parcels(), usual_costs()).repair(history(text)))
}

test "a legal history comes back untouched" {
  text = each("", "placed@0", "placed@0 canceled@0", "placed@0 paid@0 shipped@1 delivered@5")
  expect order(text) == "{text} = 0"
}

test "an order that was delivered must have been shipped" {
  repair = Checker(orders(), usual_costs()).repair(history("placed@0 paid@1 delivered@9"))
  expect sketch(repair) == "placed@0 paid@1 +shipped@2..5 delivered@9 = 2"
}

test "windows leave room for every wait around them" {
  expect order("placed@0 delivered@9") == "placed@0 +paid@0..4 +shipped@1..5 delivered@9 = 4"
  expect order("placed@0 delivered@5") == "placed@0 +paid@0..0 +shipped@1..1 delivered@5 = 4"
  expect order("shipped@9") == "+placed@..8 +paid@..8 shipped@9 = 4"
}

test "nothing is assumed where there wasn't time for it" {
  expect order("placed@0 delivered@4") == "placed@0 -delivered@4 = 5"
}

test "a dearer route is taken when the cheap one is too slow" {
  expect parcel("sent@0 arrived@10") == "sent@0 +barge@1..1 arrived@10 = 2"
  expect parcel("sent@0 arrived@9") == "sent@0 +van@0..6 +plane@1..7 arrived@9 = 4"
}

test "the second of two copies is dropped, and so is a status that the lifecycle lacks" {
  expect order("placed@0 placed@1 paid@2") == "placed@0 -placed@1 paid@2 = 5"
  repair = Checker(orders(), usual_costs()).repair(history("placed@0 note@1 shipped@2"))
  expect sketch(repair) == "placed@0 -note@1 +paid@0..1 shipped@2 = 7"
  expect repair.legal_version().map(line => line.status()) == ["placed", "paid", "shipped"]
}

test "the costs decide between explanations" {
  text = "placed@0 paid@1 delivered@9"
  expect order(text, Costs { ..usual_costs(), lost: each(6, none) })
    == "placed@0 paid@1 -delivered@9 = 5"
}

test "a swap mends rows that came out of order, and statuses that got each other's times" {
  expect order(each("placed@0 shipped@3 paid@1", "placed@0 shipped@1 paid@3"))
    == "placed@0 ~paid@1 ~shipped@3 = 1"
}

test "a swapped entry says where it was recorded" {
  repair = Checker(orders(), usual_costs()).repair(history("paid@0 placed@1"))
  expect repair.lines == [
    :swapped(Recorded { position: 1, status: "placed", at: hour(0) }),
    :swapped(Recorded { position: 0, status: "paid", at: hour(1) }),
  ]
}

test "an entry can be lost between two that were swapped" {
  expect order("shipped@0 placed@3") == "~placed@0 +paid@0..2 ~shipped@3 = 3"
}

test "a swap has to respect the waits too" {
  expect order("placed@0 shipped@1 paid@1") == "placed@0 -shipped@1 paid@1 = 5"
}

test "nothing is swapped with a verified entry, or when swaps are forbidden" {
  mended = "placed@0 -shipped@1 paid@3 = 5"
  expect order("placed@0 shipped@1 paid@3!") == mended
  expect order("placed@0 shipped@1 paid@3", Costs { ..usual_costs(), swapped: none }) == mended
  expect order("placed@0 shipped@1! paid@3") == "placed@0 +paid@0..0 shipped@1 -paid@3 = 7"
}

test "a verified entry stays, even if that costs more" {
  expect order("placed@0 canceled@1 paid@2 shipped@3")
    == "placed@0 -canceled@1 paid@2 shipped@3 = 5"
  expect order("placed@0 canceled@1! paid@2 shipped@3")
    == "placed@0 canceled@1 -paid@2 -shipped@3 = 10"
}

test "verified entries that contradict the lifecycle have no repair" {
  expect order("note@0!") fails NoRepair { position: 0 }
  expect order("paid@0! shipped@0! delivered@9") fails NoRepair { position: 1 }
  expect order("placed@0 canceled@1! note@1 paid@2!") fails NoRepair { position: 3 }
}

test "a refusal doesn't blame an entry that a swap explains" {
  only_swaps = Costs { lost: none, spurious: none, swapped: 1 }
  expect order("placed@0 shipped@1 paid@2 canceled@3", only_swaps) fails NoRepair { position: 3 }
}

test "a refusal finds its entry anywhere in a long run of swapped pairs" {
  lap: List<Text> = ["sent", "van", "plane", "arrived"]
  var entries = List.filled_by(41, i => Entry { status: lap[i % 4], at: hour(2 * i) })

  // Every other cut goes through a pair, and leaves an opening that can't be repaired.
  first_pair = each(0, 1)
  for i in first_pair..40 by 2 { entries.swap(i, i + 1) }
  checker = Checker(parcels(), Costs { lost: none, spurious: none, swapped: 1 })
  expect checker.repair(entries).cost == 20

  // With either of its entries spoiled, a pair can't be swapped back, so its first is to blame.
  pair = first_pair + 2 * each(0..20)
  entries[pair + each(0, 1)].status = "sunk"
  expect checker.repair(entries) fails NoRepair { position } and position == pair
}

test "ties go to keeping an entry, then to swapping it, and only then to dropping it" {
  even = each_costs_one()
  expect order("placed@0 shipped@2", even) == "placed@0 +paid@0..1 shipped@2 = 1"
  expect order("paid@0 placed@1", even) == "~placed@0 ~paid@1 = 1"
}

test "of two equally cheap ways to fill a gap, the quicker is assumed" {
  var lifecycle = parcels()
  if each(false, true) { lifecycle.transitions.reverse() }
  costs = Costs { ..usual_costs(), lost_by_status: Map.of_pairs([("barge", 4)]) }
  repair = Checker(lifecycle, costs).repair(history("sent@0 arrived@10"))
  expect sketch(repair) == "sent@0 +van@0..7 +plane@1..8 arrived@10 = 4"
}

test "an entry is kept if swapping it would cost the same" {
  lifecycle = Lifecycle {
    starts: ["a"],
    transitions: [Transition { from: "a", to: "b" }, Transition { from: "b", to: "a" }],
  }

  checker = Checker(lifecycle, each_costs_one())
  expect sketch(checker.repair(history("b@0 a@1"))) == "+a@..0 b@0 a@1 = 1"
}

test "a repair that assumes entries before the first Moment isn't offered" {
  dawn = Moment.epoch() - (1 << 59) * 1us
  checker = Checker(orders(), usual_costs())
  expect checker.repair([Entry { status: "shipped", at: dawn + 1h }]).cost == 4
  expect checker.repair([Entry { status: "shipped", at: dawn + 1h - 1us }]).lines is [:dropped(_)]
}

test "a history can be dropped whole, if that's cheapest" {
  expect order("delivered@9") == "-delivered@9 = 5"
}

test "a time that's far off is dropped and assumed again" {
  expect order("placed@0 paid@999999 shipped@5 delivered@9", Costs {
    ..usual_costs(),
    swapped: none,
  }) == "placed@0 -paid@999999 +paid@0..4 shipped@5 delivered@9 = 7"
}

type Name = a | b | c

test "any times, waits and costs give a legal version or a refusal" (
  waits: [Wait; 4],
  prices: [Cost?; 3],
  events: List<(Name, Moment, Bool)>,
) {
  pairs = [("a", "b"), ("b", "c"), ("c", "a"), ("b", "b")]
  transitions = List.filled_by(4, i => {
    Transition { from: pairs[i].0, to: pairs[i].1, min_wait: waits[i] }
  })

  costs = Costs { lost: prices[0], spurious: prices[1], swapped: prices[2] }
  checker = Checker(Lifecycle { starts: ["a"], transitions }, costs)
  entries = events.map(((name, at, is_verified)) => Entry { status: name.name, at, is_verified })
  repair = checker.repair(entries) catch refusal {
    expect costs.spurious is none or entries.any(entry => entry.is_verified)
    expect checker.repair(entries[..refusal.position]) succeeds
    return
  }

  version = repair.legal_version().map(line => match line {
    :kept(entry) | :dropped(entry) | :swapped(entry) => Entry { status: entry.status, at: entry.at }
    :assumed(entry) => Entry { status: entry.status, at: entry.latest }
  })

  expect checker.violations(version) == []
}

test "a status that the lifecycle lacks can have its own cost to drop" {
  costs = Costs { ..usual_costs(), spurious_by_status: Map.of_pairs([("note", 1)]) }
  expect order("placed@0 note@1", costs) == "placed@0 -note@1 = 1"
}

test "a status that exists can be protected from being dropped" {
  costs = Costs { ..usual_costs(), spurious_by_status: Map.of_pairs([("paid", none)]) }
  checker = Checker(deliveries(), costs)
  expect checker.repair(history("paid@9 paid@9:30 shipped@11")) fails NoRepair { position: 1 }
}

test "known noise can be dropped when nothing else can, and isn't in the summary" {
  costs = Costs { ..usual_costs(), spurious: none, spurious_by_status: Map.of_pairs([("ping", 1)]) }
  repair = Checker(deliveries(), costs).repair(history("paid@9 ping@10 shipped@11"))
  expect sketch(repair) == "paid@9 -ping@10 shipped@11 = 1"

  var summary = Summary()
  summary.add(repair)
  expect summary.most_unrecorded() == []
}
