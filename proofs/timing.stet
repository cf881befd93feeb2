// Why tight windows hold every legal timing: the earliest times push forward from a recorded entry,
// and the latest times push back from one.
part of proved

spec fn is_tight(lifecycle: Lifecycle, version: [Line]) -> Bool {
  every i, line in version {
    opens_on_time(lifecycle, version.get(i - 1), line)
      and closes_on_time(lifecycle, version.get(i - 1), line.point())
  }
}

proof fn version_is_tight(lifecycle: Lifecycle, lines: [Line]) {
  spec version = lines.filter(line => line is not :dropped(_))

  claim last_placed(lines) == version.last()
  claim if has_tight_windows(lifecycle, lines) { is_tight(lifecycle, version) }

  if lines.size > 0 { version_is_tight(lifecycle, lines[..lines.size - 1]) }
}

proof fn windows_hold(lifecycle: Lifecycle, version: [Line], times: [Moment]) {
  require is_tight(lifecycle, version) and version.last() is not some(:assumed(_))

  claim every i, line in version {
    if is_a_legal_timing(lifecycle, version, times) {
      (first_chance(line) else times[i]) <= times[i] <= line.point().at
    }
  } by {
    is_not_too_early(lifecycle, version, times, i)

    // The same argument, from the other end.
    is_not_too_late(lifecycle, version, times, i)
  }
}

proof fn is_not_too_early(lifecycle: Lifecycle, version: [Line], times: [Moment], i: Int) {
  require is_tight(lifecycle, version) and is_a_legal_timing(lifecycle, version, times)
  require 0 <= i < version.size

  claim if first_chance(version[i]) is some(earliest) { earliest <= times[i] }
  decreases i

  if i > 0 { is_not_too_early(lifecycle, version, times, i - 1) }
}

proof fn is_not_too_late(lifecycle: Lifecycle, version: [Line], times: [Moment], i: Int) {
  require is_tight(lifecycle, version) and is_a_legal_timing(lifecycle, version, times)
  require 0 <= i < version.size and version.last() is not some(:assumed(_))

  claim times[i] <= version[i].point().at
  decreases version.size - i

  if i + 1 < version.size { is_not_too_late(lifecycle, version, times, i + 1) }
}
