// Facts about any lines that can be replayed, each by induction on the last line.
part of proved

proof fn replay_is_legal(lifecycle: Lifecycle, costs: Costs, history: [Entry], lines: [Line]) {
  spec version = without_drops(lines)

  claim if replay(lifecycle, costs, history, lines) is some(now) {
    is_a_legal_path(lifecycle, version)
      and now.last == if version.last() is some(line) { line.point() } else { beginning() }
  }

  if lines.size > 0 {
    replay_is_legal(lifecycle, costs, history, lines[..lines.size - 1])
  }
}

spec fn all_kept(history: [Entry], count: Size) -> [Line] {
  decreases count

  entry = history.get(count - 1) else return []
  all_kept(history, count - 1)
    + [:kept(Recorded { position: count - 1, status: entry.status, at: entry.at })]
}

proof fn keeping_all_is_free(lifecycle: Lifecycle, costs: Costs, history: [Entry], count: Size) {
  require lifecycle.is_legal(history) and 0 <= count <= history.size

  claim all_kept(history, count).size == count
  claim replay(lifecycle, costs, history, all_kept(history, count)) is some(now)
    and now.next == count
    and now.cost == 0
    and not now.is_mid_swap
    and now.last == point_before(history, count)
  decreases count

  if count > 0 { keeping_all_is_free(lifecycle, costs, history, count - 1) }
}

proof fn free_replay_keeps_all(
  lifecycle: Lifecycle,
  costs: Costs,
  history: [Entry],
  lines: [Line],
) {
  claim if replay(lifecycle, costs, history, lines) is some(now) {
    now.cost > 0
      or (now.cost == 0
        and now.next == lines.size
        and not now.is_mid_swap
        and every i, line in lines { is_kept_as_it_was(history, i, line) })
  }

  if lines.size > 0 {
    free_replay_keeps_all(lifecycle, costs, history, lines[..lines.size - 1])
  }
}

spec fn has_passed(now: Progress, position: Int) -> Bool {
  0 <= position < now.next or (now.is_mid_swap and position == now.next + 1)
}

proof fn replay_is_faithful(lifecycle: Lifecycle, costs: Costs, history: [Entry], lines: [Line]) {
  claim if replay(lifecycle, costs, history, lines) is some(now) {
    (every line in lines { line is :assumed(_) or was_recorded(history, line) })
      and every position in 0..history.size {
        lines_about(lines, position) == if has_passed(now, position) { 1 } else { 0 }
      }
  }

  if lines.size > 0 {
    replay_is_faithful(lifecycle, costs, history, lines[..lines.size - 1])
  }
}

proof fn replay_keeps_verified(
  lifecycle: Lifecycle,
  costs: Costs,
  history: [Entry],
  lines: [Line],
) {
  claim if replay(lifecycle, costs, history, lines) is some(now) {
    leaves_verified_alone(history, lines)
      and (not now.is_mid_swap or not history[now.next + 1].is_verified)
      and every line in lines {
        if position_of(line) is some(position) { has_passed(now, position) }
      }
  }

  if lines.size > 0 {
    replay_keeps_verified(lifecycle, costs, history, lines[..lines.size - 1])
  }
}

proof fn replay_keeps_counts(lifecycle: Lifecycle, costs: Costs, history: [Entry], lines: [Line]) {
  spec version = without_drops(lines)

  claim if replay(lifecycle, costs, history, lines) is some(now) {
    every status: Text {
      lines_with(version, status) - times_assumed(lines, status) + times_dropped(lines, status)
        == entries_with(history[..now.next], status)
          + Int(now.is_mid_swap and history[now.next + 1].status == status)
    }
  }

  if lines.size > 0 {
    replay_keeps_counts(lifecycle, costs, history, lines[..lines.size - 1])
  }
}

proof fn allowed_repair_keeps_the_rules(
  checker: Checker,
  history: [Entry],
  repair: Repair,
  times: [Int],
  time: Int,
) {
  require checker.cost_of(history, repair.lines) is not none
    and has_right_windows(checker.lifecycle(), repair.lines)

  claim keeps_the_rules(checker.lifecycle(), history, repair, times, time)

  version = repair.legal_version()
  replay_is_legal(checker.lifecycle(), checker.costs(), history, repair.lines)
  replay_is_faithful(checker.lifecycle(), checker.costs(), history, repair.lines)
  replay_keeps_verified(checker.lifecycle(), checker.costs(), history, repair.lines)
  version_is_tight(checker.lifecycle(), repair.lines)
  windows_hold(checker.lifecycle(), version, times)
  windows_are_possible(checker.lifecycle(), version, time)
}
