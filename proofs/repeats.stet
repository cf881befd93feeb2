// How the same lines replay under two repeat costs, each by induction on the last line.
part of proved

proof fn replay_is_no_dearer(
  lifecycle: Lifecycle,
  unset: Costs,
  set: Costs,
  history: [Entry],
  lines: [Line],
) {
  require are_alike(unset, set) and unset.repeat is none

  claim if replay(lifecycle, unset, history, lines) is some(without) {
    replay(lifecycle, set, history, lines) is some(now)
      and now == Progress { ..without, cost: now.cost }
      and now.cost <= without.cost
  }

  if lines.size > 0 {
    replay_is_no_dearer(lifecycle, unset, set, history, lines[..lines.size - 1])
  }
}

proof fn replay_is_the_same(
  lifecycle: Lifecycle,
  a: Costs,
  b: Costs,
  history: [Entry],
  lines: [Line],
) {
  require are_alike(a, b) and has_no_repeat(history)

  claim replay(lifecycle, a, history, lines) == replay(lifecycle, b, history, lines)

  if lines.size > 0 {
    replay_is_the_same(lifecycle, a, b, history, lines[..lines.size - 1])
  }
}
