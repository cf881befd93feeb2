// What a history is, and when it's legal.

// One recorded status change. An entry that's verified is never dropped or moved by a repair.
pub data Entry { status: Text, at: Moment, is_verified: Bool = false }

pub type Wait = Duration where it >= 0s

// Permits `to` to directly follow `from`, once min_wait has passed.
pub data Transition { from: Text, to: Text, min_wait: Wait = 0s }

// A history has to begin with one of the starts, and may stop at any status.
pub data Lifecycle { starts: List<Text>, transitions: List<Transition> }

// A status and the time that it was reached. The point before a history has no status.
pub data Point { status: Text?, at: Moment }

// The first Moment that there is.
const dawn = Moment.epoch() - (1 << 59) * 1us

pub fn beginning() -> Point { Point { status: none, at: dawn } }

// One way to reach a status. It's from none if a history may begin with that status.
pub data Arrival { from: Text?, min_wait: Wait }

// A lifecycle, indexed by where its transitions lead.
pub type Graph { pub readonly arrivals: Map<Text, List<Arrival>> }

pub type LifecycleError = no_start | repeated_transition(Transition) | never_reached(Text)

LifecycleError is Shown {
  fn text(self) -> Text {
    match self {
      :no_start => "the lifecycle has no starting status"
      :repeated_transition(t) => "the transition from {t.from} to {t.to} is listed twice"
      :never_reached(status) => "{status} isn't a start, and no transition leads to it"
    }
  }
}

pub fn Graph.new(lifecycle: Lifecycle) -> Graph fails LifecycleError {
  if lifecycle.starts.is_empty() { fail :no_start }

  var arrivals = Map<Text, List<Arrival>>()
  for status in lifecycle.starts {
    arrivals.get_or_insert(status, []).push(Arrival { from: none, min_wait: 0s })
  }

  for transition in lifecycle.transitions {
    edit ways = arrivals.get_or_insert(transition.to, [])

    // With two waits for one transition, we'd have to guess which was meant.
    if ways.any(way => way.from == transition.from) { fail :repeated_transition(transition) }
    ways.push(Arrival { from: transition.from, min_wait: transition.min_wait })
  }

  // This is a misspelling or a missing start, which would make good histories look broken.
  for transition in lifecycle.transitions {
    if not arrivals.has(transition.from) { fail :never_reached(transition.from) }
  }

  Graph { arrivals }
}

pub fn Graph.ways_to(self, status: Str) -> [Arrival] {
  if @arrivals.get(status) is some(ways) { ways } else { [] }
}

// Why an entry can't follow the one before it. too_soon holds how much longer it had to wait.
pub type Fault = unknown_status | not_a_start | not_permitted | too_soon(Duration)

pub data Violation { position: Size, fault: Fault }

fn Graph.fault(self, from: Point, entry: Entry) -> Fault? {
  ways = @arrivals.get(entry.status) else return :unknown_status
  way = ways.first_where(way => way.from == from.status) else {
    return if from.status is none { :not_a_start } else { :not_permitted }
  }

  waited = entry.at - from.at
  if waited < way.min_wait { :too_soon(way.min_wait - waited) } else { none }
}

// Compares each entry with the one that was recorded before it.
pub fn Graph.violations(self, history: [Entry]) -> List<Violation> {
  var found = List<Violation>(), last = beginning()
  for position, entry in history {
    if @fault(last, entry) is some(fault) { found.push(Violation { position, fault }) }
    last = Point { status: entry.status, at: entry.at }
  }

  found
}
