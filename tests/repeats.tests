// A help desk whose senders retry, so that an entry may be recorded twice in a row.
import ./notation { history, sketch, spans }
import ./samples { help_desk, retry_costs, usual_costs }
import histories {
  Checker, Cost, Costs, Lifecycle, NoRepair, RangeSummary, Repair, StatusCount, Summary, Transition,
  Violation,
}

fn desk(costs: Costs = retry_costs()) -> Checker { Checker(help_desk(), costs) }

fn repaired(text: Str, costs: Costs = retry_costs()) -> Text {
  sketch(desk(costs).repair(history(text)))
}

fn dropped_positions(repair: Repair) -> List<Int> {
  repair.lines.filter_map(line => if line is :dropped(entry) { some(entry.position) } else { none })
}

fn with_own_spurious(status: Str, cost: Cost?) -> Costs {
  Costs { ..retry_costs(), spurious_by_status: Map.of_pairs([(status, cost)]) }
}

test "a retry is dropped, and leaves no tie, range or count" {
  retried = history("open@9 open@9 solved@11")
  answer = desk().explain(retried, 10)
  expect answer.repairs.map(sketch) == ["open@9 -open@9 solved@11 = 1"]
  expect dropped_positions(answer.repairs[0]) == [1]
  expect not answer.is_tied and answer.ranges.is_empty()
  expect desk().violations(retried) == [Violation { position: 1, fault: :not_permitted }]

  var summary = Summary(), sums = RangeSummary()
  summary.add(desk().repair(retried))
  sums.add(answer)
  expect summary.most_unrecorded().is_empty() and sums.ranges().is_empty()
}

test "a round trip is assumed if there's no repeat cost, or it's dearer" {
  costs = each(usual_costs(), Costs { ..retry_costs(), repeat: 3 })
  expect repaired("open@9 open@9 solved@11", costs) == "open@9 +pending@9..9 open@9 solved@11 = 2"
}

test "dropping a repeat can tie with a round trip" {
  checker = desk(Costs { ..retry_costs(), repeat: 2 })
  answer = checker.explain(history("open@9 open@9 solved@11"), 10)
  expect answer.repairs.map(sketch)
    == ["open@9 +pending@9..9 open@9 solved@11 = 2", "open@9 -open@9 solved@11 = 2"]
  expect answer.is_tied and not answer.is_cut_short
  expect spans(answer.ranges) == "pending 0..1"
}

test "a retry that got a new time, or came after another entry, isn't a repeat" {
  expect repaired("open@9 open@9:01 solved@11") == "open@9 +pending@9..9:01 open@9:01 solved@11 = 2"
  expect repaired("open@9 solved@11 ping@11 solved@11")
    == "open@9 solved@11 -ping@11 -solved@11 = 10"
}

test "a repeat may be dropped even if spurious entries are forbidden" {
  costs = each(Costs { ..retry_costs(), spurious: none }, with_own_spurious("solved", none))
  text = "open@9 solved@11 solved@11"
  expect repaired(text, Costs { ..costs, repeat: none }) fails NoRepair { position: 2 }

  repair = desk(costs).repair(history(text))
  expect sketch(repair) == "open@9 solved@11 -solved@11 = 1"
  expect dropped_positions(repair) == [2]
}

test "a refusal's position is past the repeats that can be dropped" {
  checker = desk(Costs { ..retry_costs(), spurious: none })
  entries = history("open@9 solved@11 solved@11 ping@12")
  expect checker.repair(entries) fails NoRepair { position: 3 }
  expect checker.explain(entries, 1) fails NoRepair { position: 3 }
}

test "noise can be a repeat too, and is dropped at the lower of its costs" {
  text = "open@9 ping@10 ping@10"
  expect repaired(text) == "open@9 -ping@10 -ping@10 = 6"
  expect repaired(text, Costs { ..with_own_spurious("ping", 1), repeat: 3 })
    == "open@9 -ping@10 -ping@10 = 2"
  expect repaired(text, Costs { ..retry_costs(), spurious: none }) fails NoRepair { position: 1 }
}

test "the first of a run costs as much as any spurious entry" {
  expect repaired("open@9 solved@9:30 solved@9:30") == "open@9 -solved@9:30 -solved@9:30 = 6"
}

test "an entry is still a repeat once the one before it is swapped away" {
  repair = desk().repair(history("solved@9 open@11 open@11"))
  expect sketch(repair) == "~open@9 ~solved@11 -open@11 = 2"
  expect dropped_positions(repair) == [2]
}

test "a verified repeat is never dropped" {
  expect repaired(each("open@9 open@9!", "open@9! open@9!")) == "open@9 +pending@9..9 open@9 = 2"
  expect repaired("open@9 solved@11 solved@11!") == "open@9 -solved@11 solved@11 = 5"
  expect repaired("open@9 solved@11! solved@11!") fails NoRepair { position: 2 }
}

test "a copy of a verified entry is a repeat" {
  expect repaired("open@9 solved@11! solved@11") == "open@9 solved@11 -solved@11 = 1"
}

test "an unverified copy only gets the repeat cost if it comes after a copy" {
  costs = Costs { ..retry_costs(), swapped: 3 }
  repair = desk(costs).repair(history("open@9! open@9 solved@11"))
  expect repair.cost == 1 and dropped_positions(repair) == [1]
  expect repaired("open@9 open@9! solved@11", costs) == "open@9 +pending@9..9 open@9 solved@11 = 2"
  expect repaired("open@9 solved@11! solved@11!", costs) fails NoRepair { position: 2 }
}

// The history's one explanation.
fn explained(text: Str, swapped: Cost) -> Repair {
  answer = desk(Costs { ..retry_costs(), swapped }).explain(history(text), 10)
  expect not answer.is_tied
  answer.repairs[0]
}

test "two retries in a row are dropped, unless a swap is cheaper" {
  text = "open@9 open@9 pending@10 pending@10"
  expect explained(text, 3).cost == 2 and dropped_positions(explained(text, 3)) == [1, 3]
  expect sketch(explained(text, 1)) == "open@9 ~pending@9 ~open@10 pending@10 = 1"
}

test "a loss is found, unless a swap is cheaper" {
  text = "open@9 open@11 pending@12"
  expect sketch(explained(text, 3)) == "open@9 +pending@9..11 open@11 pending@12 = 2"
  expect sketch(explained(text, 1)) == "open@9 ~pending@11 ~open@12 = 1"
}

test "a repeat that the lifecycle permits is left alone" {
  lifecycle = Lifecycle { starts: ["open"], transitions: [Transition { from: "open", to: "open" }] }
  answer = Checker(lifecycle, retry_costs()).explain(history("open@9 open@9"), 10)
  expect answer.repairs.map(sketch) == ["open@9 open@9 = 0"]
}

test "a dropped repeat offsets an assumed entry in the summaries, like any other drop" {
  checker = desk(Costs { ..retry_costs(), swapped: none })
  answer = checker.explain(history("open@9 open@9 pending@10 solved@12"), 10)
  expect answer.repairs.map(sketch) == ["open@9 -open@9 pending@10 +open@10..11 solved@12 = 3"]
  expect answer.ranges.is_empty()

  var summary = Summary()
  summary.add(answer.repairs[0])
  expect summary.most_unrecorded()
    == [StatusCount { status: "open", recorded: 1, unrecorded: 0, misrecorded: 1 }]
}
