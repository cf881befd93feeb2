// Repairs a few orders' histories, and reports the steps that went unrecorded.
import histories { Checker, Costs, Entry, Lifecycle, Line, Summary, Transition }
import time

fn order_checker() -> Checker {
  lifecycle = Lifecycle {
    starts: ["placed"],
    transitions: [
      Transition { from: "placed", to: "paid" },
      Transition { from: "placed", to: "canceled" },
      Transition { from: "paid", to: "shipped", min_wait: 1h },
      Transition { from: "shipped", to: "delivered", min_wait: 4h },
    ],
  }

  // README.md advises a swap that costs more than a loss, since a cheap swap can hide a loss or
  // invent a round trip. Both need a loop in the lifecycle, and this one has none, so 1 is safe.
  Checker(lifecycle, Costs { lost: 2, spurious: 5, swapped: 1 })
}

// All of these orders are from one day, so their times are just hours and minutes.
fn entry(status: Str, clock_time: Str, is_verified: Bool = false) -> Entry {
  at = time.parse("2027-01-04T{clock_time}:00Z") else panic("{clock_time} isn't a time of day")
  Entry { status, at, is_verified }
}

fn clock(at: Moment) -> Text { time.format(at)[11..16] }

fn orders() -> List<List<Entry>> {
  [
    [entry("placed", "08:00"), entry("paid", "08:05"), entry("shipped", "11:00")],
    [entry("placed", "08:00"), entry("paid", "09:00"), entry("delivered", "17:30")],
    [entry("paid", "09:00"), entry("placed", "09:01"), entry("placed", "09:02")],
    [entry("paid", "10:00"), entry("canceled", "10:30"), entry("delivered", "19:00", true)],
    [entry("canceled", "09:00", true), entry("delivered", "18:00", true)],
    [entry("paid", "09:00", true), entry("shipped", "09:30"), entry("delivered", "17:00", true)],
  ]
}

fn describe(line: Line) -> Text {
  match line {
    :kept(entry) => clock(entry.at)
    :swapped(entry) => "{clock(entry.at)}, swapped with its neighbor"
    :dropped(entry) => "{clock(entry.at)}, dropped as spurious"
    :assumed(entry) => match entry.earliest {
      some(earliest) => "assumed, between {clock(earliest)} and {clock(entry.latest)}"
      none => "assumed, no later than {clock(entry.latest)}"
    }
  }
}

fn main() {
  checker = order_checker()
  var summary = Summary()
  for index, history in orders() {
    repair = checker.repair(history) catch refusal {
      Console.print("Order {index + 1}: {refusal}")
      continue
    }

    Console.print("Order {index + 1}: cost {repair.cost}")
    for line in repair.lines {
      Console.print("  {line.status().pad_end(10)} {describe(line)}")
    }

    summary.add(repair)
  }

  Console.print("Most often unrecorded:")
  for count in summary.most_unrecorded() {
    total = count.recorded + count.unrecorded + count.misrecorded
    status = count.status.pad_end(10)
    Console.print("  {status} {count.unrecorded} of {total}, and {count.misrecorded} misrecorded")
  }
}
