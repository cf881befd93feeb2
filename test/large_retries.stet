// Repairs and explains long runs of retries. The limits on time are far above what each needs.
import histories { Checker, Costs, Entry }
import ../tests/timing { in_time, timed }
import ../tests/samples { help_desk, hour, retry_costs }

fn copies(count: Size, status: Str, n: Int) -> List<Entry> {
  List.filled(count, Entry { status, at: hour(n) })
}

// Explains a history at the largest limit, and describes the answer.
fn explained(checker: Checker, history: [Entry]) -> Text {
  answer = in_time(10s, () => checker.explain(history, Int.max_value()))
  var found = "{answer.repairs.size} at {answer.repairs[0].cost}"
  for range in answer.ranges { found.add(", {range.status} {range.fewest}..{range.most}") }
  if answer.is_tied { return found }

  found.add(", keeps")
  for line in answer.repairs[0].lines {
    if line is :kept(entry) { found.add(" {entry.position}") }
  }

  found
}

fn main() {
  costs = retry_costs()
  timed("1,000 copies of each of two entries", "1 at 1998, keeps 0 1000", () => {
    explained(Checker(help_desk(), costs), copies(1_000, "open", 9) + copies(1_000, "solved", 11))
  })

  // Each repeat is dropped or follows a round trip, so 2^299 repairs share 300 explanations.
  timed("300 copies that tie with round trips", "300 at 598, pending 0..299", () => {
    explained(Checker(help_desk(), Costs { ..costs, repeat: 2 }), copies(300, "open", 9))
  })

  // This would take minutes if its work were quadratic.
  timed("a refusal after 200,000 repeats", "200002", () => in_time(10s, () => {
    history = copies(1, "open", 9) + copies(200_001, "solved", 11) + copies(1, "ping", 12)
    checker = Checker(help_desk(), Costs { ..costs, spurious: none })
    _ = checker.repair(history) catch refusal { return "{refusal.position}" }

    "repaired"
  }))
}
