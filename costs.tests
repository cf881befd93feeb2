import ./tests/notation { history }

test "a status can have its own cost, or be forbidden" {
  own = Map<Text, Cost?>.of_pairs([("paid", none), ("shipped", 7)])
  costs = Costs { lost: 1, spurious: 2, swapped: 3, lost_by_status: own, spurious_by_status: own }
  entries = history("placed@0 paid@1 shipped@2")
  expect entries.map(entry => costs.to_assume(entry.status)) == [1, none, 7]
  expect entries.map(entry => costs.to_drop_as_spurious(entry)) == [2, none, 7]
}

test "a verified entry can't be dropped or swapped at any price" (costs: Costs) {
  entries = history("placed@0! paid@1")
  expect costs.to_drop_as_spurious(entries[0]) is none
  expect costs.to_swap(entries[0], entries[1]) is none
  expect costs.to_swap(entries[1], entries[0]) is none
}

test "to_drop still gives the spurious cost, whatever the repeat cost" (costs: Costs) {
  for entry in history("placed@0 placed@0 paid@1!") {
    expect costs.to_drop(entry) == costs.to_drop_as_spurious(entry)
  }
}
