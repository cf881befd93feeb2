import ./tests/notation { history }
import ./tests/samples { orders }

fn faults(text: Str) -> List<(Int, Fault)> {
  Graph(orders()).violations(history(text)).map(found => (Int(found.position), found.fault))
}

test "a legal history has no violations, wherever it stops" {
  expect faults(each("", "placed@0", "placed@0 paid@0 shipped@1 delivered@5")) == []
}

test faults {
  "paid@0"                      => [(0, :not_a_start)]
  "placed@0 paid@1 delivered@9" => [(2, :not_permitted)]
  "placed@0 placed@1"           => [(1, :not_permitted)]
  "placed@0 paid@1 shipped@1"   => [(2, :too_soon(1h))]
  "placed@5 paid@3"             => [(1, :too_soon(2h))]
  "placed@0 lost@1 paid@2"      => [(1, :unknown_status), (2, :not_permitted)]
}

test "a history may begin at the first Moment that there is" {
  expect dawn - 1us == dawn and dawn + 1us > dawn
  expect Graph(orders()).violations([Entry { status: "placed", at: dawn }]) == []
}

test "a lifecycle with a mistake in it is refused" {
  expect Graph(Lifecycle { ..orders(), starts: [] }) fails :no_start
  expect Graph(Lifecycle { ..orders(), starts: ["plcaed"] }) fails :never_reached("placed")

  var repeated = orders()
  repeated.transitions.push(Transition { from: "paid", to: "shipped", min_wait: 2h })
  expect Graph(repeated) fails :repeated_transition(_)
}

test "a refusal says what to mend" {
  transition = Transition { from: "paid", to: "shipped" }
  expect "{LifecycleError.no_start}" == "the lifecycle has no starting status"
  expect "{LifecycleError.repeated_transition(transition)}"
    == "the transition from paid to shipped is listed twice"
  expect "{LifecycleError.never_reached("paid")}"
    == "paid isn't a start, and no transition leads to it"
  expect "{LifecycleError.unreachable("open")}" == "open can't be reached from a start"
}
