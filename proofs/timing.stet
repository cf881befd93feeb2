// Why tight windows hold every legal timing: the earliest times push forward from a recorded entry,
// and the latest times push back from one.
part of proved

spec fn is_tight(lifecycle: Lifecycle, version: [Line]) -> Bool {
  every i, line in version {
    opens_on_time(lifecycle, version.get(i - 1), line)
      and closes_on_time(lifecycle, version.get(i - 1), line.point())
  }
}

proof fn version_is_tight(lifecycle: Lifecycle, lines: [Line]) {
  spec version = without_drops(lines)

  claim last_placed(lines) == version.last()
  claim if has_tight_windows(lifecycle, lines) { is_tight(lifecycle, version) }

  if lines.size > 0 { version_is_tight(lifecycle, lines[..lines.size - 1]) }
}

proof fn windows_hold(lifecycle: Lifecycle, version: [Line], times: [Int]) {
  require is_tight(lifecycle, version) and version.last() is not some(:assumed(_))

  claim every i, line in version {
    if is_a_legal_timing(lifecycle, version, times) {
      (first_chance(line)?.micros() else times[i]) <= times[i] <= line.point().at.micros()
    }
  } by {
    // Each line is at least one wait after the earliest time of the line before it.
    is_not_too_early(lifecycle, version, times, i)

    // The same argument, from the other end.
    is_not_too_late(lifecycle, version, times, i)
  }
}

proof fn is_not_too_early(lifecycle: Lifecycle, version: [Line], times: [Int], i: Int) {
  require is_tight(lifecycle, version) and is_a_legal_timing(lifecycle, version, times)
  require 0 <= i < version.size

  claim if first_chance(version[i]) is some(earliest) { earliest.micros() <= times[i] }
  decreases i

  if i > 0 { is_not_too_early(lifecycle, version, times, i - 1) }
}

proof fn is_not_too_late(lifecycle: Lifecycle, version: [Line], times: [Int], i: Int) {
  require is_tight(lifecycle, version) and is_a_legal_timing(lifecycle, version, times)
  require 0 <= i < version.size and version.last() is not some(:assumed(_))

  claim times[i] <= version[i].point().at.micros()
  decreases version.size - i

  if i + 1 < version.size { is_not_too_late(lifecycle, version, times, i + 1) }
}

// A timing that puts one line at a chosen time. The lines before it are as early as they can be,
// and those after it as late. One that has no earliest time moves back as far as the chosen line
// did.
spec fn timing_through(version: [Line], chosen: Int, time: Int) -> [Int] {
  range_list(0, version.size).map(i => time_of(version, chosen, time, i) else time)
}

spec fn time_of(version: [Line], chosen: Int, time: Int, i: Int) -> Int? {
  latest = (try version.get(i)).point().at.micros()
  if i > chosen { return latest }
  if i == chosen { return time }
  moved_back = (try version.get(chosen)).point().at.micros() - time
  first_chance(version[i])?.micros() else (latest - moved_back)
}

proof fn windows_are_possible(lifecycle: Lifecycle, version: [Line], time: Int) {
  require is_tight(lifecycle, version) and is_a_legal_path(lifecycle, version)

  claim every i, line in version {
    if line is :assumed(entry) and is_in_window(entry, time) {
      can_happen_at(lifecycle, version, i, time)
    }
  } by {
    timing_is_legal(lifecycle, version, i, time)
  }
}

proof fn timing_is_legal(lifecycle: Lifecycle, version: [Line], chosen: Int, time: Int) {
  require is_tight(lifecycle, version) and is_a_legal_path(lifecycle, version)
  require version.get(chosen) is some(:assumed(entry)) and is_in_window(entry, time)

  claim can_happen_at(lifecycle, version, chosen, time)

  times = timing_through(version, chosen, time)
  prove every i in 1..version.size {
    may_follow(lifecycle, version[i - 1], version[i], times[i] - times[i - 1])
  } by {
    window_is_not_empty(lifecycle, version, i - 1)
    prove lifecycle.permits(version[i - 1].point(), version[i].point())
    prove opens_on_time(lifecycle, version[i - 1], version[i])
  }
}

proof fn window_is_not_empty(lifecycle: Lifecycle, version: [Line], i: Int) {
  require is_tight(lifecycle, version) and is_a_legal_path(lifecycle, version)
  require 0 <= i < version.size

  claim if first_chance(version[i]) is some(earliest) { earliest <= version[i].point().at }
  decreases i

  if i > 0 { window_is_not_empty(lifecycle, version, i - 1) }
}
