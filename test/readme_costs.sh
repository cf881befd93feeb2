#!/bin/sh
# Tries the README's advice on costs. Whatever costs it shows, a swap mustn't hide a loss or turn
# two retries into a round trip.
set -eu

package=$PWD
work=$(mktemp -d)
trap 'rm -rf "$work"' EXIT

cd "$work"
stet new advised tool empty
cd advised
stet add "$package" acme/histories
rm -f src/main.tests

grep -o 'Costs { lost: [0-9][^}]*}' "$package/README.md" | sort -u > costs.txt
grep -q repeat costs.txt
cat > src/main.stet <<STET
import acme/histories { Checker, Costs, Entry, Lifecycle, Transition }

data Misled { advice: Int, history: Text }

fn entry(status: Str, hour: Int) -> Entry { Entry { status, at: Moment.epoch() + hour * 1h } }

fn main() {
  lifecycle = Lifecycle {
    starts: ["open"],
    transitions: [
      Transition { from: "open", to: "pending" },
      Transition { from: "pending", to: "open" },
    ],
  }

  for advice, costs in [$(paste -s -d , costs.txt)] {
    checker = Checker(lifecycle, costs)
    loss = checker.explain([entry("open", 9), entry("open", 11), entry("pending", 12)], 1)
    if loss.is_tied or loss.ranges.map(range => range.status) != ["pending"] {
      fail Misled { advice, history: "a loss" }
    }

    if costs.repeat is none { continue }
    twice = List.filled(2, entry("open", 9)) + List.filled(2, entry("pending", 10))
    retries = checker.explain(twice, 1)
    if retries.is_tied or retries.repairs[0].legal_version().size != 2 {
      fail Misled { advice, history: "two retries" }
    }
  }
}
STET
stet run src/main.stet
