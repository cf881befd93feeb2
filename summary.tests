import ./histories { Checker, Costs }
import ./repair { Assumed, Line, Recorded }
import ./samples { deliveries, history, hour, orders }

fn usual_costs() -> Costs { Costs { lost: 2, spurious: 5, swapped: 1 } }

fn ranking(texts: [Str]) -> List<StatusCount> {
  checker = Checker(orders(), usual_costs())
  var summary = Summary()
  for text in texts { summary.add(checker.repair(history(text))) }
  summary.most_unrecorded()
}

test "legal histories leave nothing unrecorded" {
  expect ranking([]) == []
  expect ranking(["placed@0 paid@1"]) == []
}

test "the status that's most often unrecorded comes first, and ties go by name" {
  texts = ["placed@0 paid@1 delivered@9", "placed@0 delivered@9", "paid@1 shipped@2 shipped@3"]
  expect ranking(texts) == [
    StatusCount { status: "shipped", recorded: 1, unrecorded: 2 },
    StatusCount { status: "paid", recorded: 2, unrecorded: 1 },
    StatusCount { status: "placed", recorded: 2, unrecorded: 1 },
  ]
}

test "a step that was recorded too soon isn't unrecorded" {
  repair =
    Checker(deliveries(), usual_costs()).repair(history("paid@9! shipped@9:30 delivered@17!"))
  expect repair.cost == 7
  expect repair.lines[1..3] == [
    :dropped(Recorded { position: 1, status: "shipped", at: hour(9) + 30m }),
    :assumed(Assumed { status: "shipped", earliest: hour(10), latest: hour(13) }),
  ]

  var summary = Summary()
  summary.add(repair)
  expect summary.most_unrecorded().map(count => (count.status, count.unrecorded))
    == [("shipped", 0)]
}

type Kind = kept | dropped | swapped | assumed
type Name = red | green | blue

fn line_of(kind: Kind, name: Name) -> Line {
  entry = Recorded { position: 0, status: name.name, at: hour(0) }
  match kind {
    :kept => :kept(entry)
    :dropped => :dropped(entry)
    :swapped => :swapped(entry)
    :assumed => :assumed(Assumed { status: name.name, earliest: none, latest: hour(0) })
  }
}

test "the summary agrees with counting by hand" (repairs: List<List<(Kind, Name)>>) {
  var summary = Summary()
  for lines in repairs {
    summary.add(Repair { lines: lines.map(((kind, name)) => line_of(kind, name)), cost: 0 })
  }

  all = repairs.flat_map(lines => lines)
  expected = Name.all.map(name => StatusCount {
    status: name.name,
    recorded: all.count(line => line == (:kept, name) or line == (:swapped, name)),
    unrecorded: all.count(line => line == (:assumed, name)),
  })

  counts = summary.most_unrecorded()
  expect Set.of(counts) == Set.of(expected.filter(count => count.unrecorded > 0))
  expect counts.map(count => -count.unrecorded).is_sorted()
}
