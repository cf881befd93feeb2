// Writes a repair's lines from the start of a history, assuming entries wherever they're needed.
import ./lifecycle { Entry, Point, beginning }
import ./repair { Assumed, Line, Recorded }
import ./routes { Routes }

// `last` is the latest recorded entry that was put in place, and `next` is the first position that
// no line accounts for yet.
pub data Draft {
  routes: read Routes,
  history: [Entry],
  lines: List<Line> = [],
  last: Point = beginning(),
  next: Size = 0,
}

// Two neighbors, once they have changed places.
pub fn swapped_pair(a: Entry, b: Entry) -> (Point, Point) {
  (Point { status: b.status, at: min(a.at, b.at) }, Point { status: a.status, at: max(a.at, b.at) })
}

pub fn Draft.drop_next(edit self) {
  entry = @history[@next]
  @lines.push(:dropped(Recorded { position: @next, status: entry.status, at: entry.at }))
  @next += 1
}

pub fn Draft.keep_next(edit self) {
  entry = @history[@next]
  @assume_up_to(entry.point())
  @lines.push(:kept(Recorded { position: @next, status: entry.status, at: entry.at }))
  @next += 1
}

pub fn Draft.swap_next(edit self) {
  a = @history[@next]
  b = @history[@next + 1]
  (first, second) = swapped_pair(a, b)
  @assume_up_to(first)
  @lines.push(:swapped(Recorded { position: @next + 1, status: b.status, at: first.at }))
  @assume_up_to(second)
  @lines.push(:swapped(Recorded { position: @next, status: a.status, at: second.at }))
  @next += 2
}

// Adds the entries that the cheapest route to a point assumes. Each has to leave room for the waits
// before it, and for those after it.
fn Draft.assume_up_to(edit self, to: Point) {
  route = @routes.cheapest(@last, to) else panic("an entry is only placed if a route fits")
  var rest = route.rest
  while rest is some(onward) {
    status = onward.from else panic("only a route's first step can be from the beginning")
    earliest = if @last.status is none { none } else { some(@last.at + (route.wait - onward.wait)) }
    @lines.push(:assumed(Assumed { status, earliest, latest: to.at - onward.wait }))
    rest = onward.rest
  }

  @last = to
}
