// Defines when the windows of assumed entries are right. Nothing here is compiled.
import ./lifecycle { Lifecycle, Point }
import ./repair { Line }

// A window needs a recorded entry after it, or nothing would close it.
pub spec fn has_right_windows(lifecycle: Lifecycle, lines: [Line]) -> Bool {
  has_tight_windows(lifecycle, lines) and last_placed(lines) is not some(:assumed(_))
}

// Each window opens one wait after the line before it can first happen, and closes one wait before
// the line after it has to.
pub spec fn has_tight_windows(lifecycle: Lifecycle, lines: [Line]) -> Bool {
  line = lines.last() else return true
  earlier = lines[..lines.size - 1]
  before = last_placed(earlier)
  has_tight_windows(lifecycle, earlier)
    and (line is :dropped(_)
      or (opens_on_time(lifecycle, before, line)
        and closes_on_time(lifecycle, before, line.point())))
}

pub spec fn last_placed(lines: [Line]) -> Line? {
  line = try lines.last()
  if line is :dropped(_) { last_placed(lines[..lines.size - 1]) } else { line }
}

// The first time that a line can happen, or none if nothing limits that.
pub spec fn first_chance(line: Line?) -> Moment? {
  match try line {
    :kept(entry) | :dropped(entry) | :swapped(entry) => entry.at
    :assumed(entry) => entry.earliest
  }
}

pub spec fn opens_on_time(lifecycle: Lifecycle, before: Line?, line: Line) -> Bool {
  :assumed(entry) = line else return true
  start = first_chance(before) else return entry.earliest is none
  entry.earliest is some(earliest)
    and lifecycle.waits(before?.point().status, entry.status, earliest - start)
}

pub spec fn closes_on_time(lifecycle: Lifecycle, line: Line?, after: Point) -> Bool {
  some(:assumed(entry)) = line else return true
  after.status is some(status) and lifecycle.waits(entry.status, status, after.at - entry.latest)
}
