// Puts covered.stet, met.stet and listed.stet together, in the lemmas that the code calls.
part of ties

spec fn Sweep.is_exact(self, position: Int) -> Bool {
  @lists_all(position) and every measure: Measure {
    @covers_all(position, measure) and @is_met(position, measure)
  }
}

proof fn starts_exact(sweep: Sweep) {
  require sweep.fronts.size == 1 and sweep.mid_swap is none
  require every measure: Measure {
    sweep.fronts[0].mark(measure) == Mark { last: beginning(), left: sweep.cost, value: 0 }
  }

  require has_outline(sweep.history, sweep.fronts[0].bundle.plans, [])

  claim sweep.is_exact(0)

  prove every lines: Lines { sweep.lists(0, lines.all) } by { start_is_listed(sweep, lines.all) }
  prove every measure: Measure { sweep.is_met(0, measure) } by {
    start_is_met(sweep.routes, sweep.history, sweep.cost, measure)
  }

  prove every measure: Measure { sweep.covers_all(0, measure) } by {
    prove every lines: Lines { sweep.covers(0, measure, lines.all) } by {
      start_is_covered(sweep, measure, lines.all)
    }
  }
}

proof fn stays_exact(before: Sweep, position: Int, after: Sweep) {
  require after.has_the_job_of(before) and least_cost(before.routes, before.history) == before.cost
  require before.has_right_fronts(position) and before.is_exact(position) and position >= 0
  require every measure: Measure { before.carries_on(position, after, measure) }
  require every measure: Measure { before.accounts_for(position, after, measure) }
  require before.hands_all_on(position, after) and before.history.size <= 1 << 56

  claim after.is_exact(position + 1)

  prove every lines: Lines { after.lists(position + 1, lines.all) } by {
    stays_listed(before, position, after, lines.all)
  }

  prove every measure: Measure { after.is_met(position + 1, measure) } by {
    stays_met(before, position, after, measure)
  }

  prove every measure: Measure { after.covers_all(position + 1, measure) } by {
    prove every lines: Lines { after.covers(position + 1, measure, lines.all) } by {
      stays_covered(before, position, after, measure, lines.all)
    }
  }
}

spec fn is_top_of(fronts: [Front], tally: Tally) -> Bool {
  every measure: Measure {
    (every front in fronts { front.mark(measure).value <= tally.value(measure) })
      and any front in fronts { front.mark(measure).value == tally.value(measure) }
  }
}

proof fn ends_exact(sweep: Sweep, tally: Tally) {
  require sweep.has_right_fronts(sweep.history.size) and sweep.is_exact(sweep.history.size)
  require least_cost(sweep.routes, sweep.history) == sweep.cost and is_top_of(sweep.fronts, tally)

  claim bounds_all(sweep.routes, sweep.history, tally)
    and is_all_met(sweep.routes, sweep.history, tally)

  prove every measure: Measure {
    every lines: Lines {
      if is_cheapest(sweep.routes, sweep.history, lines.all) {
        value_of(sweep.routes, lines.all, measure) <= tally.value(measure)
      }
    }
  } by {
    end_is_covered(sweep, measure, lines.all)
  }
}

// Whether no cheapest repair falls outside a status's range.
pub spec fn has_all_within(routes: Routes, history: [Entry], ranges: [StatusRange]) -> Bool {
  every rival: List<Line> {
    every status: Text {
      if is_cheapest(routes, history, rival) {
        fewest_of(ranges, status) <= times_missing(rival, status) <= most_of(ranges, status)
      }
    }
  }
}

spec fn has_ends_met(routes: Routes, history: [Entry], ranges: [StatusRange]) -> Bool {
  every status: Text {
    is_missed(routes, history, status, fewest_of(ranges, status))
      and is_missed(routes, history, status, most_of(ranges, status))
  }
}

proof fn ranges_are_right(routes: Routes, history: [Entry], tally: Tally, ranges: [StatusRange]) {
  require bounds_all(routes, history, tally) and is_all_met(routes, history, tally)
  require tally.has_ranges(ranges)

  claim has_all_within(routes, history, ranges) and has_ends_met(routes, history, ranges)

  prove every status: Text {
    is_missed(routes, history, status, fewest_of(ranges, status))
  } by {
    value_is_missed(routes, history, Measure { status, is_most: false }, tally)
  }

  prove every status: Text { is_missed(routes, history, status, most_of(ranges, status)) } by {
    value_is_missed(routes, history, Measure { status, is_most: true }, tally)
  }

  prove every rival: List<Line> {
    every status: Text {
      if is_cheapest(routes, history, rival) {
        fewest_of(ranges, status) <= times_missing(rival, status) <= most_of(ranges, status)
      }
    }
  } by {
    is_within_ranges(routes, history, tally, ranges, rival, status)
  }
}
