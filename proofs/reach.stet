// Why the search visits each status that a start reaches, and no other.
part of reach

spec fn holds_only_transitions(lifecycle: Lifecycle, unvisited: Unvisited) -> Bool {
  every from, next in unvisited {
    every to in next {
      any t in lifecycle.transitions { t.from == from and t.to == to }
    }
  }
}

// Whether each start, and each status that a visited one leads to, is visited or pending.
spec fn misses_nothing(lifecycle: Lifecycle, unvisited: Unvisited, pending: [Text]) -> Bool {
  (every start in lifecycle.starts { not unvisited.has(start) or pending.has(start) })
    and every t in lifecycle.transitions {
      match unvisited.get(t.from) {
        some(next) => next.has(t.to)
        none => not unvisited.has(t.to) or pending.has(t.to)
      }
    }
}

proof fn reached_in(lifecycle: Lifecycle, status: Text, steps: Steps) {
  claim if lifecycle.reaches_in(status, steps.count) { lifecycle.reaches(status) }
}

pub proof fn starts_are_reached(lifecycle: Lifecycle) {
  claim every start in lifecycle.starts { lifecycle.reaches(start) }
}

pub proof fn reaches_onward(lifecycle: Lifecycle) {
  claim every t in lifecycle.transitions {
    if lifecycle.reaches(t.from) { lifecycle.reaches(t.to) }
  }

  prove every t in lifecycle.transitions {
    every steps: Steps {
      if lifecycle.reaches_in(t.from, steps.count) { lifecycle.reaches(t.to) }
    }
  } by {
    reached_in(lifecycle, t.to, Steps { count: max(steps.count, 0) + 1 })
  }
}

proof fn the_rest_is_unreachable(lifecycle: Lifecycle, unvisited: Unvisited) {
  require misses_nothing(lifecycle, unvisited, [])

  claim every status, _ in unvisited { not lifecycle.reaches(status) }

  prove every steps: Steps {
    every status, _ in unvisited { not lifecycle.reaches_in(status, steps.count) }
  } by {
    the_rest_is_further(lifecycle, unvisited, steps.count)
  }
}

proof fn the_rest_is_further(lifecycle: Lifecycle, unvisited: Unvisited, steps: Int) {
  require misses_nothing(lifecycle, unvisited, [])

  claim every status, _ in unvisited { not lifecycle.reaches_in(status, steps) }
  decreases steps

  if steps > 0 { the_rest_is_further(lifecycle, unvisited, steps - 1) }
}
