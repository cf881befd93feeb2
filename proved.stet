// What must never happen to a user's history, stated without the definitions in allowed.stet, so
// that a mistake there can't hide. This file is only here for its proofs.

// These cover the whole package. In histories.stet, the first would make each importer's release
// prove the package's claims again. So would a `proved require` on a function that's `pub`.
must only panic explicitly
must terminate

import ./allowed { Progress, replay }
import ./costs { Costs }
import ./explanations { Explanations, Limit }
import ./histories { Checker }
import ./lifecycle { Entry, Lifecycle, beginning, point_before }
import ./ranges { RangeSummary, comes_before }
import ./repair { Assumed, Line, Recorded, Repair, without_drops }
import ./stories { is_same_explanation, stories_tell_explanations_apart }
import ./summary { StatusCount, Summary, times_assumed, times_dropped }
import ./windows {
  closes_on_time, first_chance, has_right_windows, has_tight_windows, last_placed, opens_on_time,
}

part proofs/replay, proofs/timing, proofs/repeats

// The rules of a repair. The lemmas after them are proved for any `times` and any `time`.
spec fn keeps_the_rules(
  lifecycle: Lifecycle,
  history: [Entry],
  repair: Repair,
  times: [Int],
  time: Int,
) -> Bool {
  is_a_legal_path(lifecycle, repair.legal_version())
    and nothing_is_made_up_or_lost(history, repair.lines)
    and leaves_verified_alone(history, repair.lines)
    and no_time_is_outside_its_window(lifecycle, repair.legal_version(), times)
    and any_time_in_a_window_is_possible(lifecycle, repair.legal_version(), time)
}

// The legal version begins with a start, and goes on by permitted transitions, after their waits.
spec fn is_a_legal_path(lifecycle: Lifecycle, version: [Line]) -> Bool {
  every i, line in version {
    lifecycle.permits(if i == 0 { beginning() } else { version[i - 1].point() }, line.point())
  }
}

// A line that isn't labeled as assumed shows an entry that really was recorded, and each entry that
// was recorded has exactly one line.
spec fn nothing_is_made_up_or_lost(history: [Entry], lines: [Line]) -> Bool {
  (every line in lines { line is :assumed(_) or was_recorded(history, line) })
    and every position in 0..history.size { lines_about(lines, position) == 1 }
}

// A verified entry is kept, and no recorded entry has crossed from one side of it to the other.
// Each entry has one line, so it's enough to say what a verified entry's line is, and where.
spec fn leaves_verified_alone(history: [Entry], lines: [Line]) -> Bool {
  every i, line in lines {
    if position_of(line) is some(position)
        and history.get(position) is some(entry)
        and entry.is_verified {
      is_kept_as_it_was(history, position, line) and every j, other in lines {
        if position_of(other) is some(other_position) { (j < i) == (other_position < position) }
      }
    }
  }
}

// However the assumed entries are timed, the legal version is only legal if each is in its window.
spec fn no_time_is_outside_its_window(lifecycle: Lifecycle, version: [Line], times: [Int]) -> Bool {
  not is_a_legal_timing(lifecycle, version, times) or every i, line in version {
    if line is :assumed(entry) { is_in_window(entry, times[i]) }
  }
}

// Wherever in its window one assumed entry is put, the others can be timed to make that legal.
spec fn any_time_in_a_window_is_possible(lifecycle: Lifecycle, version: [Line], time: Int) -> Bool {
  every i, line in version {
    if line is :assumed(entry) and is_in_window(entry, time) {
      can_happen_at(lifecycle, version, i, time)
    }
  }
}

pub proof fn repair_keeps_the_rules(checker: Checker, history: [Entry], times: [Int], time: Int) {
  claim if checker.repair(history) returns repair {
    keeps_the_rules(checker.lifecycle(), history, repair, times, time)
  }

  if checker.repair(history) returns repair {
    allowed_repair_keeps_the_rules(checker, history, repair, times, time)
  }
}

pub proof fn listed_repairs_keep_the_rules(
  checker: Checker,
  history: [Entry],
  limit: Limit,
  times: [Int],
  time: Int,
) {
  claim if checker.explain(history, limit) returns answer {
    every repair in answer.repairs {
      keeps_the_rules(checker.lifecycle(), history, repair, times, time)
    }
  }

  if checker.explain(history, limit) returns answer {
    prove every repair in answer.repairs {
      keeps_the_rules(checker.lifecycle(), history, repair, times, time)
    } by {
      allowed_repair_keeps_the_rules(checker, history, repair, times, time)
    }
  }
}

// The legal version leaves out the dropped lines and no others. Without this, an empty one would
// meet every other claim about it.
pub proof fn legal_version_loses_nothing(repair: Repair) {
  claim repair.legal_version().size == repair.lines.count(line => line is not :dropped(_))
  claim every line in repair.lines {
    repair.legal_version().has(line) == (line is not :dropped(_))
  }
}

// Whether a repair gives a history back as it was, at no cost.
spec fn is_untouched(history: [Entry], repair: Repair) -> Bool {
  repair.cost == 0
    and repair.lines.size == history.size
    and (every i, line in repair.lines { is_kept_as_it_was(history, i, line) })
    and repair.legal_version() == repair.lines
}

// A legal history is never refused, and comes back as it was.
pub fn legal_history_is_untouched(checker: Checker, history: [Entry]) -> Repair {
  proved require checker.lifecycle().is_legal(history)

  claim succeeds and is_untouched(history, result)

  proof keeping_all_is_free(checker.lifecycle(), checker.costs(), history, history.size)
  repair = checker.repair(history)
  proof free_replay_keeps_all(checker.lifecycle(), checker.costs(), history, repair.lines)
  repair
}

// A status only goes unrecorded as often as the history has too few entries for its legal version.
pub fn only_missing_entries_are_unrecorded(
  checker: Checker,
  history: [Entry],
  edit summary: Summary,
) -> Repair {
  claim if succeeds {
    every status: Text {
      summary.times_unrecorded(status) - (old summary).times_unrecorded(status)
        == max(0, lines_with(result.legal_version(), status) - entries_with(history, status))
    }
  }

  repair = checker.repair(history)
  proof replay_keeps_counts(checker.lifecycle(), checker.costs(), history, repair.lines)
  summary.add(repair)
  repair
}

spec fn lines_with(lines: [Line], status: Text) -> Int {
  lines.count(line => line.status() == status)
}

spec fn entries_with(history: [Entry], status: Text) -> Int {
  history.count(entry => entry.status == status)
}

// Any order of repairs can be reached by exchanging neighbors. That changes no count, and by the
// next lemma, the counts are all that the ranking depends on.
pub fn order_of_repairs_is_ignored(start: Summary, a: Repair, b: Repair) -> (Summary, Summary) {
  claim have_same_counts(result.0, result.1)

  var forward = copy start, backward = copy start
  forward.add(a)
  forward.add(b)
  backward.add(b)
  backward.add(a)
  (forward, backward)
}

pub proof fn counts_decide_the_ranking(a: Summary, b: Summary) {
  require have_same_counts(a, b)

  claim a.most_unrecorded() == b.most_unrecorded()

  same_members_sorted(a.most_unrecorded(), b.most_unrecorded(), ranks_before)
}

spec fn have_same_counts(a: Summary, b: Summary) -> Bool {
  every status: Text {
    a.times_recorded(status) == b.times_recorded(status)
      and a.times_unrecorded(status) == b.times_unrecorded(status)
      and a.times_misrecorded(status) == b.times_misrecorded(status)
  }
}

spec fn ranks_before(a: StatusCount, b: StatusCount) -> Bool {
  a.unrecorded > b.unrecorded or (a.unrecorded == b.unrecorded and a.status < b.status)
}

// A history that isn't tied is safe to write back: each cheapest repair is the same explanation.
pub proof fn untied_history_has_one_explanation(checker: Checker, history: [Entry], limit: Limit) {
  claim if checker.explain(history, limit) returns answer {
    usual = answer.repairs[0]
    answer.is_tied == any rival: List<Line> {
      checker.cost_of(history, rival) == usual.cost and not is_same_explanation(usual.lines, rival)
    }
  }

  if checker.explain(history, limit) returns answer and answer.repairs.size > 1 {
    prove not is_same_explanation(answer.repairs[0].lines, answer.repairs[1].lines)
  }
}

// A legal history is never refused or tied, and its one repair leaves it as it was.
pub fn legal_history_has_one_explanation(
  checker: Checker,
  history: [Entry],
  limit: Limit,
) -> Explanations {
  proved require checker.lifecycle().is_legal(history)

  claim succeeds and not result.is_tied and is_untouched(history, result.repairs[0])

  proof keeping_all_is_free(checker.lifecycle(), checker.costs(), history, history.size)
  answer = checker.explain(history, limit)
  spec usual = answer.repairs[0].lines
  proof free_replay_keeps_all(checker.lifecycle(), checker.costs(), history, usual)
  proof untied_history_has_one_explanation(checker, history, limit)
  prove every rival: List<Line> {
    if checker.cost_of(history, rival) == 0 { is_same_explanation(usual, rival) }
  } by {
    free_replay_keeps_all(checker.lifecycle(), checker.costs(), history, rival)
    prove rival == usual
  }

  answer
}

// As for repairs, exchanging two answers changes no sum, and the sums decide the list.
pub fn order_of_answers_is_ignored(
  start: RangeSummary,
  a: Explanations,
  b: Explanations,
) -> (RangeSummary, RangeSummary) {
  claim have_same_sums(result.0, result.1)
  claim result.0.answers == result.1.answers and result.0.tied == result.1.tied

  var forward = copy start, backward = copy start
  forward.add(a)
  forward.add(b)
  backward.add(b)
  backward.add(a)
  (forward, backward)
}

pub proof fn sums_decide_the_ranges(a: RangeSummary, b: RangeSummary) {
  require have_same_sums(a, b)

  claim a.ranges() == b.ranges()

  same_members_sorted(a.ranges(), b.ranges(), comes_before)
}

spec fn have_same_sums(a: RangeSummary, b: RangeSummary) -> Bool {
  every status: Text {
    a.fewest(status) == b.fewest(status) and a.most(status) == b.most(status)
  }
}

// Setting a repeat cost never makes a repair dearer, or gets a history refused that had one.
pub fn repeat_cost_never_hurts(unset: Checker, set: Checker, history: [Entry]) -> (Repair, Repair) {
  proved require differ_only_in_repeat_cost(unset, set) and unset.costs().repeat is none

  claim succeeds == unset.can_repair(history)
  claim if succeeds { result.1.cost <= result.0.cost }

  without = unset.repair(history)
  proof replay_is_no_dearer(unset.lifecycle(), unset.costs(), set.costs(), history, without.lines)
  (without, set.repair(history))
}

// If a history has no repeat, the repeat cost changes neither which repairs it has nor their costs.
pub proof fn only_repeats_are_repriced(a: Checker, b: Checker, history: [Entry], lines: [Line]) {
  require differ_only_in_repeat_cost(a, b) and has_no_repeat(history)

  claim a.cost_of(history, lines) == b.cost_of(history, lines)

  replay_is_the_same(a.lifecycle(), a.costs(), b.costs(), history, lines)
}

// So if either checker repairs it, the other does too, and at the same cost. That goes for each of
// its openings as well, which is all that a refusal's position depends on.
pub fn cost_without_repeats_stays(a: Checker, b: Checker, history: [Entry]) -> (Repair, Repair) {
  proved require differ_only_in_repeat_cost(a, b) and has_no_repeat(history)

  claim succeeds == a.can_repair(history)
  claim if succeeds { result.0.cost == result.1.cost }

  first = a.repair(history)
  proof only_repeats_are_repriced(a, b, history, first.lines)
  second = b.repair(history)
  proof only_repeats_are_repriced(a, b, history, second.lines)
  (first, second)
}

spec fn differ_only_in_repeat_cost(a: Checker, b: Checker) -> Bool {
  a.lifecycle() == b.lifecycle() and are_alike(a.costs(), b.costs())
}

spec fn are_alike(a: Costs, b: Costs) -> Bool { identical(Costs { ..a, repeat: b.repeat }, b) }

spec fn has_no_repeat(history: [Entry]) -> Bool {
  every i in 1..history.size { history[i].point() != history[i - 1].point() }
}

// Times are in microseconds here, and have no limit. A window with no earliest time includes the
// first Moment that there is, and an entry that's assumed before it has to be earlier still.
spec fn is_in_window(entry: Assumed, time: Int) -> Bool {
  (entry.earliest?.micros() else time) <= time <= entry.latest.micros()
}

// Whether there's a time for each line, its own unless it's assumed, that respects all the waits.
spec fn is_a_legal_timing(lifecycle: Lifecycle, version: [Line], times: [Int]) -> Bool {
  times.size == version.size
    and (every i, line in version { line is :assumed(_) or times[i] == line.point().at.micros() })
    and every i in 1..version.size {
      may_follow(lifecycle, version[i - 1], version[i], times[i] - times[i - 1])
    }
}

spec fn may_follow(lifecycle: Lifecycle, before: Line, after: Line, waited: Int) -> Bool {
  any t in lifecycle.transitions {
    t.from == before.status() and t.to == after.status() and t.min_wait.micros() <= waited
  }
}

// It doesn't matter how timing_through chooses its times, since they're judged here.
spec fn can_happen_at(lifecycle: Lifecycle, version: [Line], i: Int, time: Int) -> Bool {
  times = timing_through(version, i, time)
  times.get(i) == time and is_a_legal_timing(lifecycle, version, times)
}

spec fn position_of(line: Line) -> Int? {
  match line {
    :kept(shown) | :dropped(shown) | :swapped(shown) => shown.position
    :assumed(_) => none
  }
}

spec fn lines_about(lines: [Line], position: Int) -> Int {
  lines.count(line => position_of(line) == position)
}

spec fn is_kept_as_it_was(history: [Entry], position: Int, line: Line) -> Bool {
  line is :kept(shown) and shown.position == position and was_recorded(history, line)
}

// Only a swap can change an entry's time, and then only to a neighbor's.
spec fn was_recorded(history: [Entry], line: Line) -> Bool {
  position = position_of(line) else return false
  entry = history.get(position) else return false
  at = line.point().at
  line.point().status == entry.status
    and (at == entry.at
      or (line is :swapped(_)
        and (history.get(position - 1)?.at == at or history.get(position + 1)?.at == at)))
}
