// The mistakes that get a lifecycle and its costs refused, in the order of README.md's table.
import ./costs { Costs }
import ./lifecycle { Graph, Lifecycle, ListedTwice, Transition }
import ./reach

pub type LifecycleError =
  | no_start
  | repeated_transition(Transition)
  | never_reached(Text)
  | unreachable(Text)

LifecycleError is Shown {
  fn text(self) -> Text {
    match self {
      :no_start => "the lifecycle has no starting status"
      :repeated_transition(t) => "the transition from {t.from} to {t.to} is listed twice"
      :never_reached(status) => "{status} isn't a start, and no transition leads to it"
      :unreachable(status) => "{status} can't be reached from a start"
    }
  }
}

// Indexes a lifecycle, or fails with the first mistake that it or its costs have.
internal fn checked_graph(lifecycle: Lifecycle, costs: Costs) -> Graph fails LifecycleError {
  claim succeeds == (first_mistake(lifecycle, costs) is none)
  claim if fails LifecycleError(error) { first_mistake(lifecycle, costs) == error }
  claim if succeeds { result.lifecycle == lifecycle }

  if lifecycle.starts.is_empty() { fail :no_start }

  // With two waits for one transition, we'd have to guess which was meant.
  graph = Graph(lifecycle) catch ListedTwice { transition } {
    fail :repeated_transition(transition)
  }

  // This is a misspelling or a missing start, which would make good histories look broken.
  for t in lifecycle.transitions {
    if not graph.arrivals.has(t.from) { fail :never_reached(t.from) }
  }

  // A misspelled status would otherwise get the usual cost, and nobody would notice.
  for status, _ in costs.lost_by_status {
    if not graph.arrivals.has(status) { fail :never_reached(status) }
  }

  // The statuses of a loop lead to each other, even if the start that should lead in is misspelled.
  if reach.first_unreachable(lifecycle) is some(status) { fail :unreachable(status) }

  // An unknown status with a number is taken for noise, but a misspelled `none` protects nothing.
  for status, cost in costs.spurious_by_status {
    if cost is none and not graph.arrivals.has(status) { fail :never_reached(status) }
  }

  graph
}

// The claims are written in terms of these definitions, which are never compiled.

// The error that README.md's table gives, or none if there's no mistake.
pub spec fn first_mistake(lifecycle: Lifecycle, costs: Costs) -> LifecycleError? {
  if lifecycle.starts.is_empty() { return :no_start }
  if lifecycle.first_listed_twice() is some(t) { return :repeated_transition(t) }
  if lifecycle.transitions.first_where(t => not lifecycle.leads_to(t.from)) is some(t) {
    return :never_reached(t.from)
  }

  lost = costs.lost_by_status.entry_list()
  if lost.first_where(own => not lifecycle.leads_to(own.key)) is some(own) {
    return :never_reached(own.key)
  }

  if lifecycle.transitions.first_where(t => not lifecycle.reaches(t.from)) is some(t) {
    return :unreachable(t.from)
  }

  spurious = costs.spurious_by_status.entry_list()
  own = try spurious.first_where(own => own.value is none and not lifecycle.leads_to(own.key))
  :never_reached(own.key)
}

// Whether an error names a mistake that's really there, whether or not it's the first.
pub spec fn is_real_mistake(lifecycle: Lifecycle, costs: Costs, error: LifecycleError) -> Bool {
  match error {
    :no_start => lifecycle.starts.is_empty()
    :repeated_transition(again) => any i, t in lifecycle.transitions {
      t == again and lifecycle.was_listed_before(i)
    }
    :never_reached(status) => not lifecycle.leads_to(status)
      and ((any t in lifecycle.transitions { t.from == status })
        or costs.lost_by_status.has(status)
        or costs.spurious_by_status.get(status) is some(none))
    :unreachable(status) => lifecycle.is_first_unreachable(status)
  }
}
