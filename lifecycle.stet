// What a history is, and when it's legal.
import ./costs { Costs }
import ./mistakes { LifecycleError, is_real_mistake }

// One recorded status change. An entry that's verified is never dropped or moved by a repair.
pub data Entry { status: Text, at: Moment, is_verified: Bool = false }

pub type Wait = Duration where it >= 0s

// Permits `to` to directly follow `from`, once min_wait has passed.
pub data Transition { from: Text, to: Text, min_wait: Wait = 0s }

// A history has to begin with one of the starts, and may stop at any status.
pub data Lifecycle { starts: List<Text>, transitions: List<Transition> }

// A status and the time that it was reached. The point before a history has no status.
pub data Point { status: Text?, at: Moment } where status is not none or at == dawn

// The first Moment that there is.
const dawn = Moment.epoch() - (1 << 59) * 1us

internal fn Entry.point(self) -> Point {
  claim result.status == @status and result.at == @at

  Point { status: @status, at: @at }
}

pub fn beginning() -> Point {
  claim result.status is none and every at: Moment { result.at <= at }

  Point { status: none, at: dawn }
}

// One way to reach a status. It's from none if a history may begin with that status.
pub data Arrival { from: Text?, min_wait: Wait }

// Whether one point may directly follow another.
internal spec fn Lifecycle.permits(self, from: Point, to: Point) -> Bool {
  status = to.status else return false
  if from.status is none { return @starts.has(status) }
  any t in @transitions {
    t.from == from.status and t.to == status and t.min_wait <= to.at - from.at
  }
}

pub spec fn Lifecycle.is_legal(self, history: [Entry]) -> Bool {
  every i, entry in history { @permits(point_before(history, i), entry.point()) }
}

pub spec fn point_before(history: [Entry], position: Int) -> Point {
  if history.get(position - 1) is some(entry) { entry.point() } else { beginning() }
}

internal spec fn Lifecycle.lists(self, way: Arrival, status: Text) -> Bool {
  if way.from is none { return way.min_wait == 0s and @starts.has(status) }
  any t in @transitions {
    t.from == way.from and t.to == status and t.min_wait == way.min_wait
  }
}

// Whether this is the only wait that the lifecycle has between two statuses.
internal spec fn Lifecycle.waits(self, from: Text?, to: Text, wait: Duration) -> Bool {
  opaque

  every t in @transitions {
    if t.from == from and t.to == to { t.min_wait == wait }
  }
}

// Whether a status is a start, or some transition leads to it.
pub spec fn Lifecycle.leads_to(self, status: Text) -> Bool {
  @starts.has(status) or any t in @transitions { t.to == status }
}

// Whether some run of transitions leads from a start to a status, whatever its waits.
pub spec fn Lifecycle.reaches(self, status: Text) -> Bool {
  any steps: Steps { @reaches_in(status, steps.count) }
}

// Whether a status is the `from` of the first listed transition that no start reaches.
internal spec fn Lifecycle.is_first_unreachable(self, status: Text) -> Bool {
  not @reaches(status) and any i, t in @transitions {
    t.from == status and every earlier in @transitions[..i] { @reaches(earlier.from) }
  }
}

// `any steps: Int` would stop at 64 bits, but this Int has no limit.
internal spec data Steps { count: Int }

internal spec fn Lifecycle.reaches_in(self, status: Text, steps: Int) -> Bool {
  decreases steps

  if steps <= 0 { return @starts.has(status) }
  any t in @transitions { t.to == status and @reaches_in(t.from, steps - 1) }
}

// Whether a transition is between the same two statuses as an earlier one.
internal spec fn Lifecycle.was_listed_before(self, i: Int) -> Bool {
  @transitions.get(i) is some(t)
    and any earlier in @transitions[..i] { earlier.from == t.from and earlier.to == t.to }
}

internal spec fn Lifecycle.first_listed_twice(self) -> Transition? {
  @transitions.get(try range_list(0, @transitions.size).find_where(i => @was_listed_before(i)))
}

// The next two are only here for importers' claims. mistakes.stet says what's refused.

// Whether an error names a mistake in the lifecycle itself, whatever the costs.
pub spec fn Lifecycle.has_mistake(self, error: LifecycleError) -> Bool {
  is_real_mistake(self, Costs { lost: none, spurious: none, swapped: none }, error)
}

pub spec fn Lifecycle.is_well_formed(self) -> Bool {
  not @starts.is_empty()
    and @first_listed_twice() is none
    and every t in @transitions { @leads_to(t.from) }
}

// A lifecycle, indexed by where its transitions lead.
pub type Graph {
  pub readonly lifecycle: Lifecycle,
  pub readonly arrivals: Map<Text, List<Arrival>>,
}
  claim every status, ways in @arrivals {
    every way in ways { @lifecycle.lists(way, status) }
  }
  claim every status, _ in @arrivals { @lifecycle.leads_to(status) }
  claim every _, ways in @arrivals { has_one_wait_each(ways) and has_each_transition_once(ways) }
  claim every status in @lifecycle.starts { has_way(@arrivals, none, status, 0s) }
  claim every t in @lifecycle.transitions { has_way(@arrivals, t.from, t.to, t.min_wait) }

spec fn has_one_wait_each(ways: [Arrival]) -> Bool {
  every a in ways {
    every b in ways { a.from != b.from or a.min_wait == b.min_wait }
  }
}

// A start may be listed twice.
spec fn has_each_transition_once(ways: [Arrival]) -> Bool {
  every i, way in ways {
    every earlier in ways[..i] { way.from is none or earlier.from != way.from }
  }
}

spec fn has_way(arrivals: Map<Text, List<Arrival>>, from: Text?, to: Text, wait: Wait) -> Bool {
  arrivals.get(to) is some(ways) and any way in ways { way.from == from and way.min_wait == wait }
}

// A graph only has room for one wait between two statuses.
pub data ListedTwice { transition: Transition }

pub fn Graph.new(lifecycle: Lifecycle) -> Graph fails ListedTwice {
  claim succeeds == (lifecycle.first_listed_twice() is none)
  claim if succeeds { result.lifecycle == lifecycle }
  claim if fails ListedTwice { transition } { lifecycle.first_listed_twice() == transition }

  var arrivals = Map<Text, List<Arrival>>()
  for done, status in lifecycle.starts {
    invariant every to, ways in arrivals {
      every way in ways { lifecycle.lists(way, to) }
    }

    invariant every _, ways in arrivals {
      every way in ways { way.from is none }
    }

    invariant every to, _ in arrivals { lifecycle.leads_to(to) }
    invariant every start in lifecycle.starts[..done] { has_way(arrivals, none, start, 0s) }

    arrivals.get_or_insert(status, []).push(Arrival { from: none, min_wait: 0s })
  }

  for done, transition in lifecycle.transitions {
    invariant every to, ways in arrivals {
      every way in ways { lifecycle.lists(way, to) }
    }

    invariant every to, ways in arrivals {
      every way in ways {
        way.from is none
          or any t in lifecycle.transitions[..done] { t.from == way.from and t.to == to }
      }
    }

    invariant every i in 0..done { not lifecycle.was_listed_before(i) }
    invariant every to, _ in arrivals { lifecycle.leads_to(to) }
    invariant every _, ways in arrivals { has_one_wait_each(ways) }
    invariant every _, ways in arrivals { has_each_transition_once(ways) }
    invariant every start in lifecycle.starts { has_way(arrivals, none, start, 0s) }
    invariant every t in lifecycle.transitions[..done] {
      has_way(arrivals, t.from, t.to, t.min_wait)
    }

    edit ways = arrivals.get_or_insert(transition.to, [])
    if ways.any(way => way.from == transition.from) { fail ListedTwice { transition } }
    ways.push(Arrival { from: transition.from, min_wait: transition.min_wait })
  }

  Graph { lifecycle, arrivals }
}

pub fn Graph.ways_to(self, status: Str) -> [Arrival] {
  claim result == @arrivals_at(status)

  if @arrivals.get(status) is some(ways) { ways } else { [] }
}

// Claims call this and not ways_to, which an importer's proofs can't pass a text of any size.
pub spec fn Graph.arrivals_at(self, status: Str) -> [Arrival] {
  claim has_each_transition_once(result)
  claim every way in result { @lifecycle.lists(way, status) }
  claim every way in result { @lifecycle.waits(way.from, status, way.min_wait) }
  claim every way: Arrival {
    if @lifecycle.lists(way, status) { result.has(way) }
  }

  if @arrivals.get(status) is some(ways) { ways } else { [] }
}

// Why an entry can't follow the one before it. too_soon holds how much longer it had to wait.
pub type Fault = unknown_status | not_a_start | not_permitted | too_soon(Duration)

pub data Violation { position: Size, fault: Fault }

// Whether a violation gives the true reason why its entry can't follow the one before it.
spec fn Lifecycle.confirms(self, history: [Entry], violation: Violation) -> Bool {
  history.get(violation.position) is some(entry)
    and @is_at_fault(point_before(history, violation.position), entry, violation.fault)
}

spec fn Lifecycle.is_at_fault(self, from: Point, entry: Entry, fault: Fault) -> Bool {
  if not @leads_to(entry.status) { return fault is :unknown_status }
  if from.status is none {
    return fault is :not_a_start and not @starts.has(entry.status)
  }

  match fault {
    :unknown_status | :not_a_start => false
    :not_permitted => every t in @transitions { t.from != from.status or t.to != entry.status }
    :too_soon(lack) => lack > 0s and any t in @transitions {
      t.from == from.status and t.to == entry.status and lack == t.min_wait - (entry.at - from.at)
    }
  }
}

// Whether these are all of the violations before `end`, each once and in order.
pub spec fn Lifecycle.has_violations(self, history: [Entry], end: Int, found: [Violation]) -> Bool {
  (every violation in found { violation.position < end and @confirms(history, violation) })
    and (every i in 1..found.size { found[i - 1].position < found[i].position })
    and every position, entry in history {
      if position < end and not @permits(point_before(history, position), entry.point()) {
        any violation in found { violation.position == position }
      }
    }
}

fn Graph.fault(self, from: Point, entry: Entry) -> Fault? {
  claim (result is none) == @lifecycle.permits(from, entry.point())
  claim if result is some(fault) { @lifecycle.is_at_fault(from, entry, fault) }

  ways = @arrivals.get(entry.status) else return :unknown_status
  way = ways.first_where(way => way.from == from.status) else {
    return if from.status is none { :not_a_start } else { :not_permitted }
  }

  waited = entry.at - from.at
  if waited < way.min_wait { :too_soon(way.min_wait - waited) } else { none }
}

// Compares each entry with the one that was recorded before it.
pub fn Graph.violations(self, history: [Entry]) -> List<Violation> {
  claim result.is_empty() == @lifecycle.is_legal(history)
  claim @lifecycle.has_violations(history, history.size, result)

  var found = List<Violation>(), last = beginning()
  for position, entry in history {
    invariant last == point_before(history, position)

    if @fault(last, entry) is some(fault) { found.push(Violation { position, fault }) }
    last = entry.point()
  }

  found
}
