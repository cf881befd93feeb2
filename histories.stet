// Checks recorded status changes against a permitted lifecycle, and finds the cheapest explanation
// in lost, spurious or swapped entries.

pub module

import ./allowed
import ./costs
import ./explanations
import ./lifecycle
import ./mistakes { checked_graph, first_mistake, is_real_mistake }
import ./ranges { fewest_of, is_ranked, most_of }
import ./reach
import ./repair
import ./routes { Routes }
import ./search
import ./stories { are_all_different, lists }
import ./summary { times_missing }
import ./ties
import ./windows { has_right_windows }

pub type Entry = lifecycle.Entry
pub type Wait = lifecycle.Wait
pub type Transition = lifecycle.Transition
pub type Lifecycle = lifecycle.Lifecycle
pub type LifecycleError = mistakes.LifecycleError
pub type Violation = lifecycle.Violation
pub type Fault = lifecycle.Fault
pub type Cost = costs.Cost
pub type Costs = costs.Costs
pub type Repair = repair.Repair
pub type Line = repair.Line
pub type Recorded = repair.Recorded
pub type Assumed = repair.Assumed
pub type Limit = explanations.Limit
pub type Explanations = explanations.Explanations
pub type StatusRange = ranges.StatusRange
pub type Summary = summary.Summary
pub type StatusCount = summary.StatusCount
pub type RangeSummary = ranges.RangeSummary

// A lifecycle and its costs. Make one and use it for every history, since it works out the routes
// between all of the statuses ahead of time.
pub type Checker { routes: Routes }

pub fn Checker.new(lifecycle: Lifecycle, costs: Costs) -> Checker fails LifecycleError {
  claim never panics
  claim terminates

  // It refuses just those that have a mistake, and names the first, which is really there.
  claim succeeds == (first_mistake(lifecycle, costs) is none)
  claim if fails LifecycleError(error) {
    first_mistake(lifecycle, costs) == error and is_real_mistake(lifecycle, costs, error)
  }

  claim if succeeds {
    result.lifecycle() == lifecycle and identical(result.costs(), costs)
  }

  // Every status of an accepted lifecycle can be reached from a start.
  claim if succeeds {
    every t in lifecycle.transitions { lifecycle.reaches(t.from) and lifecycle.reaches(t.to) }
  }

  // No protection is wasted on a status that the lifecycle never reaches.
  claim if succeeds {
    every status: Text {
      if costs.lost_by_status.get(status) is some(none)
          or costs.spurious_by_status.get(status) is some(none) {
        lifecycle.reaches(status)
      }
    }
  }

  graph = checked_graph(lifecycle, costs)
  proof reach.reaches_onward(lifecycle)
  Checker { routes: Routes(graph, costs) }
}

// Lists the entries that can't follow the one recorded before them. A legal history has none.
pub fn Checker.violations(self, history: [Entry]) -> List<Violation> {
  claim never panics
  claim terminates
  claim result.is_empty() == @lifecycle().is_legal(history)
  claim @lifecycle().has_violations(history, history.size, result)

  @routes.graph.violations(history)
}

// The allowed edits can't make the history legal. The entries before `position` could be repaired
// by themselves, but no longer run from the start could.
pub data NoRepair { position: Size }

NoRepair is Shown {
  fn text(self) -> Text { "no allowed edit explains the entry at position {@position}" }
}

// Returns the cheapest legal version of a history, whose entries are in the order recorded.
pub fn Checker.repair(self, history: [Entry]) -> Repair fails NoRepair {
  claim never panics except [search.stated_cost]
  claim before search.stated_cost(total) { total == search.least_cost(@routes, history) }
  claim terminates
  claim if succeeds { @is_cheapest(history, result) }
  claim if fails NoRepair { position } { @is_refused_at(history, position) }

  // The call only fails if there's no allowed repair.
  claim succeeds == @can_repair(history)
  claim every rival: List<Line> {
    if @cost_of(history, rival) is not none { succeeds }
  }

  // This is much quicker than the search can be, so it comes first.
  position = search.longest_repairable(@routes, history)
  if position < history.size { fail NoRepair { position } }
  search.cheapest_repair(@routes, history)
}

// Lists a repair for each equally cheap explanation, up to a limit. The first is what `repair`
// returns, and a higher limit only adds to the end.
pub fn Checker.explain(self, history: [Entry], limit: Limit) -> Explanations fails NoRepair {
  claim never panics except [search.stated_cost]
  claim before search.stated_cost(total) { total == search.least_cost(@routes, history) }
  claim terminates
  claim if succeeds {
    every listed in result.repairs { @is_cheapest(history, listed) }
  }

  claim if succeeds { result.repairs.first() == @repair(history) }
  claim if succeeds { are_all_different(result.repairs) }
  claim if succeeds { result.fits(limit) and is_ranked(result.ranges) }

  // The answer says that it's cut short just when some explanation isn't listed.
  claim if succeeds {
    result.is_cut_short == any rival: List<Line> {
      @cost_of(history, rival) == result.repairs[0].cost and not lists(result.repairs, rival)
    }
  }

  // No explanation, listed or not, falls outside a status's range.
  claim if succeeds {
    every rival: List<Line> {
      every status: Text {
        if @cost_of(history, rival) == result.repairs[0].cost {
          fewest_of(result.ranges, status)
            <= times_missing(rival, status)
            <= most_of(result.ranges, status)
        }
      }
    }
  }

  // Each end of a range is met by some explanation.
  claim if succeeds {
    every range in result.ranges {
      @has_repair_missing(history, result.repairs[0].cost, range.status, range.fewest)
        and @has_repair_missing(history, result.repairs[0].cost, range.status, range.most)
    }
  }

  // A refusal is the same as that of `repair`.
  claim succeeds == @can_repair(history)
  claim if fails NoRepair { position } { @is_refused_at(history, position) }

  usual = @repair(history)
  found = ties.find_ties(@routes, history, limit)
  answer = explanations.list_repairs(usual, found.repairs, found.ranges, limit)
  proof stories.stories_decide(answer.repairs)
  answer
}

// The claims above are written in terms of these definitions, which are never compiled.

pub spec fn Checker.lifecycle(self) -> Lifecycle { @routes.graph.lifecycle }

pub spec fn Checker.costs(self) -> Costs { @routes.costs }

pub spec fn Checker.can_repair(self, history: [Entry]) -> Bool {
  search.is_repairable(@routes, history)
}

// The cost of some lines, or none if they aren't an allowed repair of the history.
pub spec fn Checker.cost_of(self, history: [Entry], lines: [Line]) -> Int? {
  allowed.cost_of(@lifecycle(), @costs(), history, lines)
}

// Whether a repair is an allowed one, with the cost that it states and the right windows, and no
// allowed repair is cheaper.
spec fn Checker.is_cheapest(self, history: [Entry], repair: Repair) -> Bool {
  @cost_of(history, repair.lines) == repair.cost
    and has_right_windows(@lifecycle(), repair.lines)
    and every rival: List<Line> {
      if @cost_of(history, rival) is some(cost) { repair.cost <= cost }
    }
}

// Whether a position is the size of the longest opening that can be repaired, short of the whole.
spec fn Checker.is_refused_at(self, history: [Entry], position: Size) -> Bool {
  position < history.size
    and every size in position..=history.size { @can_repair(history[..size]) == (size == position) }
}

// Whether an allowed repair of this cost leaves a status unrecorded just so many times.
spec fn Checker.has_repair_missing(
  self,
  history: [Entry],
  cost: Int,
  status: Text,
  times: Int,
) -> Bool {
  any lines: ties.Lines {
    @cost_of(history, lines.all) == cost and times_missing(lines.all, status) == times
  }
}
