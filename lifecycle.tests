import ./tests/notation { history }
import ./tests/samples { orders }

fn faults(text: Str) -> List<(Int, Fault)> {
  Graph(orders()).violations(history(text)).map(found => (Int(found.position), found.fault))
}

test "a legal history has no violations, wherever it stops" {
  expect faults(each("", "placed@0", "placed@0 paid@0 shipped@1 delivered@5")) == []
}

test faults {
  "paid@0"                      => [(0, :not_a_start)]
  "placed@0 paid@1 delivered@9" => [(2, :not_permitted)]
  "placed@0 placed@1"           => [(1, :not_permitted)]
  "placed@0 paid@1 shipped@1"   => [(2, :too_soon(1h))]
  "placed@5 paid@3"             => [(1, :too_soon(2h))]
  "placed@0 lost@1 paid@2"      => [(1, :unknown_status), (2, :not_permitted)]
}

test "a history may begin at the first Moment that there is" {
  expect dawn - 1us == dawn and dawn + 1us > dawn
  expect Graph(orders()).violations([Entry { status: "placed", at: dawn }]) == []
}
