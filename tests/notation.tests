// A short way to write histories, repairs and ranges, for the other tests.
import ../lifecycle { Entry, Point }
import ../ranges { StatusRange }
import ../repair { Repair }
import ./samples { hour }

pub fn point(status: Str, n: Int) -> Point { Point { status, at: hour(n) } }

// Reads "placed@0 paid@2:30!" as placed at hour 0, and then paid at 2:30, which is verified.
pub fn history(text: Str) -> List<Entry> {
  text.words().map(word => {
    (status, rest) = word.trim_suffix("!").cut('@')
    (hours, minutes) = (rest else panic("an entry needs a time")).cut(':')
    n = hours.to_int() else panic("an hour is a number")
    past = (minutes else "0").to_int() else panic("a minute is a number")
    Entry { status, at: hour(n) + past * 1m, is_verified: word.ends_with("!") }
  })
}

fn clock(at: Moment) -> Text {
  minutes = (at - hour(0)) / 1m
  if minutes % 60 == 0 { "{minutes / 60}" } else { "{minutes / 60}:{(minutes % 60).zero_pad(2)}" }
}

// Writes "-paid@1" for a dropped entry, "~paid@1" for a swapped one, and "+paid@1..3" for an
// assumed one and its window.
pub fn sketch(repair: Repair) -> Text {
  words = repair.lines.map(line => match line {
    :kept(entry) => "{entry.status}@{clock(entry.at)}"
    :dropped(entry) => "-{entry.status}@{clock(entry.at)}"
    :swapped(entry) => "~{entry.status}@{clock(entry.at)}"
    :assumed(entry) => "+{entry.status}@{entry.earliest.map(clock) else ""}..{clock(entry.latest)}"
  })

  "{words.join(" ")} = {repair.cost}"
}

pub fn spans(ranges: [StatusRange]) -> Text {
  ranges.map(range => "{range.status} {range.fewest}..{range.most}").join(", ")
}
