import ./histories { Checker, Costs }
import ./lifecycle { Lifecycle, Transition }
import ./repair { Assumed, Line, Recorded }
import ./tests/notation { history, sketch }
import ./tests/samples { deliveries, hour, orders, parcels, usual_costs }

fn ranking(texts: [Str], lifecycle: Lifecycle = orders()) -> List<StatusCount> {
  checker = Checker(lifecycle, usual_costs())
  var summary = Summary()
  for text in texts { summary.add(checker.repair(history(text))) }
  summary.most_unrecorded()
}

fn row(status: Str, recorded: Int, unrecorded: Int, misrecorded: Int) -> StatusCount {
  StatusCount { status, recorded, unrecorded, misrecorded }
}

test "legal histories leave nothing unrecorded" {
  expect ranking([]) == []
  expect ranking(["placed@0 paid@1"]) == []
}

test "the status that's most often unrecorded comes first, and ties go by name" {
  texts = ["placed@0 paid@1 delivered@9", "placed@0 delivered@9", "paid@1 shipped@2 shipped@3"]
  expect ranking(texts) == [
    StatusCount { status: "shipped", recorded: 1, unrecorded: 2, misrecorded: 0 },
    StatusCount { status: "paid", recorded: 2, unrecorded: 1, misrecorded: 0 },
    StatusCount { status: "placed", recorded: 2, unrecorded: 1, misrecorded: 0 },
  ]
}

test "a step that was recorded too soon isn't unrecorded" {
  repair =
    Checker(deliveries(), usual_costs()).repair(history("paid@9! shipped@9:30 delivered@17!"))
  expect repair.cost == 7
  expect repair.lines[1..3] == [
    :dropped(Recorded { position: 1, status: "shipped", at: hour(9) + 30m }),
    :assumed(Assumed { status: "shipped", earliest: hour(10), latest: hour(13) }),
  ]

  var summary = Summary()
  summary.add(repair)
  expect summary.most_unrecorded() == [row("shipped", 0, 0, 1)]
}

test "a status that's only misrecorded is listed, after those that are unrecorded" {
  too_soon = "paid@9! shipped@9:30 delivered@17!"
  expect ranking([too_soon, too_soon, "shipped@11 delivered@17"], deliveries())
    == [row("paid", 2, 1, 0), row("shipped", 1, 0, 2)]
}

test "a drop in one repair doesn't offset a loss in another" {
  var texts = ["paid@9 shipped@11 shipped@11 delivered@17", "paid@9 delivered@17"]
  if each(false, true) { texts.reverse() }
  expect ranking(texts, deliveries()) == [row("shipped", 1, 1, 0)]
}

test "an assumed entry is misrecorded once, however many drops match it and wherever they are" {
  (text, cost) = each(
    ("paid@9! delivered@17! shipped@11", 7),
    ("paid@9! shipped@9:15 shipped@9:30 delivered@17!", 12),
  )

  expect Checker(deliveries(), usual_costs()).repair(history(text)).cost == cost
  expect ranking([text], deliveries()) == [row("shipped", 0, 0, 1)]
}

test "a drop matches only one assumed entry" {
  door = Lifecycle {
    starts: ["open"],
    transitions: [
      Transition { from: "open", to: "closed", min_wait: 1h },
      Transition { from: "closed", to: "open", min_wait: 1h },
    ],
  }

  text = "open@9! closed@9:30 open@12! open@15!"
  expect Checker(door, usual_costs()).repair(history(text)).cost == 9
  expect ranking([text], door) == [row("closed", 0, 1, 1)]
}

test "a stray copy and a real loss in one history look like one misrecorded entry" {
  expect ranking(["sent@0 van@0 van@0 plane@1 arrived@3 sent@4 plane@5"], parcels())
    == [row("van", 1, 0, 1)]
}

type Kind = kept | dropped | swapped | assumed
type Name = red | green | blue

fn line_of(kind: Kind, name: Name) -> Line {
  entry = Recorded { position: 0, status: name.name, at: hour(0) }
  match kind {
    :kept => :kept(entry)
    :dropped => :dropped(entry)
    :swapped => :swapped(entry)
    :assumed => :assumed(Assumed { status: name.name, earliest: none, latest: hour(0) })
  }
}

test "the summary agrees with counting by hand" (repairs: List<List<(Kind, Name)>>) {
  var summary = Summary()
  for lines in repairs {
    summary.add(Repair { lines: lines.map(((kind, name)) => line_of(kind, name)), cost: 0 })
  }

  all = repairs.flat_map(lines => lines)
  expected = Name.all.map(name => {
    misrecorded = repairs.sum(lines => {
      min(
        lines.count(line => line == (:assumed, name)),
        lines.count(line => line == (:dropped, name)),
      )
    })

    StatusCount {
      status: name.name,
      recorded: all.count(line => line == (:kept, name) or line == (:swapped, name)),
      unrecorded: all.count(line => line == (:assumed, name)) - misrecorded,
      misrecorded,
    }
  })

  counts = summary.most_unrecorded()
  expect Set.of(counts)
    == Set.of(expected.filter(count => count.unrecorded + count.misrecorded > 0))
  expect counts.map(count => -count.unrecorded).is_sorted()
}

test "a long gap before the last entry is only counted if dropping that entry is dearer" {
  steps = ["placed", "paid", "packed", "shipped", "delivered"]
  transitions = List.filled_by(4, i => Transition { from: steps[i], to: steps[i + 1] })
  lifecycle = Lifecycle { starts: ["placed"], transitions }
  entries = history("placed@9 delivered@17")
  var summary = Summary()

  dropped = Checker(lifecycle, usual_costs()).repair(entries)
  summary.add(dropped)
  expect sketch(dropped) == "placed@9 -delivered@17 = 5"
  expect summary.most_unrecorded().is_empty()

  kept = Checker(lifecycle, Costs { ..usual_costs(), spurious: 7 }).repair(entries)
  summary.add(kept)
  expect kept.cost == 6
  expect summary.most_unrecorded().map(count => "{count.status} {count.unrecorded}")
    == ["packed 1", "paid 1", "shipped 1"]
}
