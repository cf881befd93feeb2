// Finds the part of a lifecycle that no start leads to.
import ./lifecycle { Lifecycle, Steps }

part proofs/reach

// The statuses that haven't been visited, each with those that it leads to.
type Unvisited = Map<Text, List<Text>>

// Returns the `from` of the first listed transition that no start reaches.
pub fn first_unreachable(lifecycle: Lifecycle) -> Text? {
  claim (result is none) == every t in lifecycle.transitions { lifecycle.reaches(t.from) }
  claim if result is some(status) { lifecycle.is_first_unreachable(status) }

  var unvisited = Unvisited()
  for done, t in lifecycle.transitions {
    invariant holds_only_transitions(lifecycle, unvisited)
    invariant every earlier in lifecycle.transitions[..done] {
      unvisited.get(earlier.from) is some(next) and next.has(earlier.to)
    }

    unvisited.get_or_insert(t.from, []).push(t.to)
  }

  var pending = copy lifecycle.starts
  proof starts_are_reached(lifecycle)
  while pending.pop() is some(status) {
    invariant holds_only_transitions(lifecycle, unvisited)
    invariant every reached in pending { lifecycle.reaches(reached) }
    invariant every t in lifecycle.transitions {
      unvisited.has(t.from) or lifecycle.reaches(t.from)
    }

    invariant misses_nothing(lifecycle, unvisited, pending)
    decreases (unvisited.size, pending.size)

    proof reaches_onward(lifecycle)
    if unvisited.swap_remove(status) is some(next) { pending.append(next) }
  }

  proof the_rest_is_unreachable(lifecycle, unvisited)
  lifecycle.transitions.first_where(t => unvisited.has(t.from))?.from
}
