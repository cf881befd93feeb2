import ./histories { Checker }
import ./tests/notation { history, spans }
import ./tests/samples { couriers, usual_costs }

test "a new summary has nothing in it" {
  summary = RangeSummary()
  expect summary.answers == 0 and summary.tied == 0 and summary.ranges() == []
}

test "a summary adds up the ranges, in any order and at any limit" {
  checker = Checker(couriers(), usual_costs())
  var texts: List<Text> = [
    "delivered@17",
    "paid@9 delivered@17",
    "paid@9 delivered@13:59",
    "paid@9 shipped@11",
  ]
  limit = each(1, 10)
  var summary = RangeSummary()
  while not texts.is_empty() {
    summary.add(checker.explain(history(texts.remove(each(0..texts.size))), limit))
  }

  expect summary.answers == 4 and summary.tied == 2
  expect spans(summary.ranges()) == "courier 1..3, shipped 0..2, paid 1..1"
}

type Name = red | green | blue

test "the summary agrees with adding by hand" (answers: List<(Bool, List<(Name, Bool, Bool)>)>) {
  var summary = RangeSummary(), all = List<StatusRange>()
  for (is_tied, rows) in answers {
    ranges = rows.map(((name, a, b)) => StatusRange {
      status: name.name,
      fewest: Int(a),
      most: Int(a) + Int(b),
    })

    summary.add(Explanations { repairs: [], is_cut_short: false, is_tied, ranges })
    all.extend(ranges)
  }

  sums = Name.all.map(name => {
    own = all.filter(range => range.status == name.name)
    StatusRange {
      status: name.name,
      fewest: own.sum(range => range.fewest),
      most: own.sum(range => range.most),
    }
  })

  expect summary.answers == answers.size
  expect summary.tied == answers.count(answer => answer.0)
  expect summary.ranges()
    == sums.filter(sum => sum.most > 0).sorted_by(sum => (-sum.most, -sum.fewest, sum.status[..]))
}
