// An order's lifecycle, and a short way to write its histories, for the other tests.
import ./lifecycle { Entry, Lifecycle, Transition }
import ./ranges { StatusRange }
import ./repair { Repair }

pub fn orders() -> Lifecycle {
  Lifecycle {
    starts: ["placed"],
    transitions: [
      Transition { from: "placed", to: "paid" },
      Transition { from: "placed", to: "canceled" },
      Transition { from: "paid", to: "shipped", min_wait: 1h },
      Transition { from: "shipped", to: "delivered", min_wait: 4h },
    ],
  }
}

// The last three steps of an order.
pub fn deliveries() -> Lifecycle {
  Lifecycle {
    starts: ["paid"],
    transitions: [
      Transition { from: "paid", to: "shipped", min_wait: 1h },
      Transition { from: "shipped", to: "delivered", min_wait: 4h },
    ],
  }
}

// A parcel goes by a slow barge, or by a quick van and plane, and may be sent back to go again.
pub fn parcels() -> Lifecycle {
  Lifecycle {
    starts: ["sent"],
    transitions: [
      Transition { from: "sent", to: "barge", min_wait: 1h },
      Transition { from: "barge", to: "arrived", min_wait: 9h },
      Transition { from: "sent", to: "van" },
      Transition { from: "van", to: "plane", min_wait: 1h },
      Transition { from: "plane", to: "arrived", min_wait: 2h },
      Transition { from: "arrived", to: "sent", min_wait: 1h },
    ],
  }
}

// An order is delivered by a slow shipment or a quick courier, and either is one entry.
pub fn couriers() -> Lifecycle {
  var lifecycle = deliveries()
  lifecycle.transitions.extend([
    Transition { from: "paid", to: "courier", min_wait: 1h },
    Transition { from: "courier", to: "delivered", min_wait: 1h },
  ])

  lifecycle
}

// From "first" to "last" by either "a1" or "b1", then either "a2" or "b2", and so on.
pub fn stages(count: Size) -> Lifecycle {
  var transitions = List<Transition>(), before: List<Text> = ["first"]
  for n in 1..=count + 1 {
    stage: List<Text> = if n > count { ["last"] } else { ["a{n}", "b{n}"] }
    for from in before { transitions.extend(stage.map(to => Transition { from, to })) }
    before = stage
  }

  Lifecycle { starts: ["first"], transitions }
}

pub fn hour(n: Int) -> Moment { Moment.epoch() + n * 1h }

// Reads "placed@0 paid@2:30!" as placed at hour 0, and then paid at 2:30, which is verified.
pub fn history(text: Str) -> List<Entry> {
  text.words().map(word => {
    (status, rest) = word.trim_suffix("!").cut('@')
    (hours, minutes) = (rest else panic("an entry needs a time")).cut(':')
    n = hours.to_int() else panic("an hour is a number")
    past = (minutes else "0").to_int() else panic("a minute is a number")
    Entry { status, at: hour(n) + past * 1m, is_verified: word.ends_with("!") }
  })
}

fn clock(at: Moment) -> Text {
  minutes = (at - hour(0)) / 1m
  if minutes % 60 == 0 { "{minutes / 60}" } else { "{minutes / 60}:{(minutes % 60).zero_pad(2)}" }
}

// Writes "-paid@1" for a dropped entry, "~paid@1" for a swapped one, and "+paid@1..3" for an
// assumed one and its window.
pub fn sketch(repair: Repair) -> Text {
  words = repair.lines.map(line => match line {
    :kept(entry) => "{entry.status}@{clock(entry.at)}"
    :dropped(entry) => "-{entry.status}@{clock(entry.at)}"
    :swapped(entry) => "~{entry.status}@{clock(entry.at)}"
    :assumed(entry) => "+{entry.status}@{entry.earliest.map(clock) else ""}..{clock(entry.latest)}"
  })

  "{words.join(" ")} = {repair.cost}"
}

pub fn spans(ranges: [StatusRange]) -> Text {
  ranges.map(range => "{range.status} {range.fewest}..{range.most}").join(", ")
}
