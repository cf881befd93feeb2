test "a script fails if its work gives the wrong answer" {
  expect timed("a sum", 2, () => 1 + 1) succeeds
  expect timed("a sum", 3, () => 1 + 1) fails WrongAnswer {
    title: "a sum",
    expected: "3",
    found: "2",
  }
}
