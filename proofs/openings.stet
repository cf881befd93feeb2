// Why a bisection finds the longest opening that can be repaired: a repair takes one entry or two
// at a time, so it can be stopped at one of any two cuts in a row.
part of search

proof fn two_bad_cuts_are_final(routes: Routes, history: [Entry], cut: Int) {
  require 0 <= cut < history.size
  require not is_repairable(routes, history[..cut]), not is_repairable(routes, history[..cut + 1])

  claim every size in cut..=history.size { not is_repairable(routes, history[..size]) } by {
    stops_at_a_cut(routes, history, beginning(), 0, cut, size)
  }
}

proof fn stops_at_a_cut(
  routes: Routes,
  history: [Entry],
  from: Point,
  position: Int,
  cut: Int,
  size: Int,
) {
  require 0 <= position <= cut <= size <= history.size and cut < history.size

  claim if least(routes, history[..size], from, position) is not none {
    least(routes, history[..cut], from, position) is not none
      or least(routes, history[..cut + 1], from, position) is not none
  }

  decreases cut - position

  if position == cut { return }
  stops_at_a_cut(routes, history, from, position + 1, cut, size)
  stops_at_a_cut(routes, history, history[position].point(), position + 1, cut, size)
  if position + 1 == cut { return }
  (_, second) = swapped_pair(history[position], history[position + 1])
  stops_at_a_cut(routes, history, second, position + 2, cut, size)
}
