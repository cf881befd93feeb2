import system { FakeLog, FakeStdout }

test "the demo explains each order, and ranks the unrecorded steps" {
  var stdout = FakeStdout.new()
  code = with Console = edit stdout, Log = FakeLog.new() { main() }
  expect code == 0
  expect stdout.out.utf8_lossy() == """
    Order 1: cost 0
      placed     08:00
      paid       08:05
      shipped    11:00
    Order 2: cost 2
      placed     08:00
      paid       09:00
      shipped    assumed, between 10:00 and 13:30
      delivered  17:30
    Order 3: cost 6
      placed     09:00, swapped with its neighbor
      paid       09:01, swapped with its neighbor
      placed     09:02, dropped as spurious
    Order 4: cost 9
      placed     assumed, no later than 10:00
      paid       10:00
      canceled   10:30, dropped as spurious
      shipped    assumed, between 11:00 and 15:00
      delivered  19:00
    Order 5: no allowed edit explains the entry at position 1
    Order 6: cost 9
      placed     assumed, no later than 09:00
      paid       09:00
      shipped    09:30, dropped as spurious
      shipped    assumed, between 10:00 and 13:00
      delivered  17:00
    Most often unrecorded:
      placed     2 of 5, and 0 misrecorded
      shipped    2 of 4, and 1 misrecorded

    """
}
