// Why a plan's scripts tell each of its stories just once.
part of scripts

// Whether a script has a cheapest route to each point of an outline.
spec fn crosses(routes: Routes, from: Point, outline: [Point], script: Script) -> Bool {
  cue = script else return outline.is_empty()
  outline.first() is some(to)
    and routes.is_cheapest(from, to, cue.route)
    and crosses(routes, to, outline[1..], cue.rest)
}

spec fn legs_of(outline: [Point], script: Script) -> [Leg] {
  cue = script else return []
  to = outline.first() else return []
  [Leg { assumed: statuses_from(cue.route.rest), to }] + legs_of(outline[1..], cue.rest)
}

// Whether some legs have this outline, and each takes a cheapest way from the one before.
internal spec fn fills(routes: Routes, from: Point, outline: [Point], legs: [Leg]) -> Bool {
  outline_in(legs) == outline and every i, leg in legs {
    is_a_cheapest_way(routes, outline.get(i - 1) else from, leg.assumed, leg.to)
  }
}

// A claim's `every` would limit the size of a plain list.
spec data Legs { all: List<Leg> }

// Whether these are the scripts for an outline, with no repeat, and none missing below the limit.
spec fn are_scripts_for(
  routes: Routes,
  from: Point,
  outline: [Point],
  limit: Int,
  scripts: [Script],
) -> Bool {
  opaque

  not scripts.is_empty()
    and scripts.all_distinct(script => legs_of(outline, script))
    and (every script in scripts {
      crosses(routes, from, outline, script) and outline_in(legs_of(outline, script)) == outline
    })
    and every legs: Legs {
      if scripts.size <= limit and fills(routes, from, outline, legs.all) {
        any script in scripts { legs_of(outline, script) == legs.all }
      }
    }
}

spec fn are_first_pairs(pairs: [(Size, Size)], rows: Int, columns: Int, limit: Int) -> Bool {
  not pairs.is_empty()
    and pairs.all_distinct(pair => pair)
    and (every pair in pairs { pair.0 < rows and pair.1 < columns })
    and (pairs.size > limit
      or (rows <= limit and columns <= limit and every i in 0..rows {
        every j in 0..columns {
          any pair in pairs { pair.0 == i and pair.1 == j }
        }
      }))
}

proof fn scripts_go_back(
  routes: Routes,
  from: Point,
  to: Point,
  outline: [Point],
  limit: Int,
  ways: [Route],
  later: [Script],
  pairs: [(Size, Size)],
  scripts: [Script],
) {
  spec longer = [to] + outline

  require are_routes_for(routes, from, to, limit, ways)
    and every route in ways { routes.is_cheapest(from, to, route) }
  require are_scripts_for(routes, to, outline, limit, later)
  require are_first_pairs(pairs, ways.size, later.size, limit)
  require scripts.size == pairs.size and every k, pair in pairs {
    scripts[k] is some(cue) and cue.route == ways[pair.0] and cue.rest == later[pair.1]
  }

  claim are_scripts_for(routes, from, longer, limit, scripts)

  prove every legs: Legs {
    if scripts.size <= limit and fills(routes, from, longer, legs.all) {
      any script in scripts { legs_of(longer, script) == legs.all }
    }
  } by {
    way = Way { statuses: legs.all[0].assumed }
    rest = Legs { all: legs.all[1..] }
    prove fills(routes, to, outline, rest.all)
    if ways.find_where(route => statuses_from(route.rest) == way.statuses) is some(i)
        and later.find_where(script => legs_of(outline, script) == rest.all) is some(j) {
      prove any pair in pairs { pair.0 == i and pair.1 == j }
    }
  }
}

// Whether the repairs tell every story that has this outline.
internal spec fn tell_all(routes: Routes, outline: [Point], repairs: [Repair]) -> Bool {
  every legs: Legs {
    if fills(routes, beginning(), outline, legs.all) {
      any repair in repairs {
        story_of(repair.lines) == Story { legs: legs.all, pending: [] }
      }
    }
  }
}

// Whether these are the pairs that come before a row and a column, each once.
spec fn are_pairs_before(pairs: [(Size, Size)], row: Int, column: Int, columns: Int) -> Bool {
  pairs.all_distinct(pair => pair)
    and (every pair in pairs {
      (pair.0 < row and pair.1 < columns) or (pair.0 == row and pair.1 < column)
    })
    and every i in 0..=row {
      every j in 0..columns {
        if i < row or j < column {
          any pair in pairs { pair.0 == i and pair.1 == j }
        }
      }
    }
}

// Whether the repairs all tell different stories, each with the outline of one of the plans.
spec fn are_told_apart(history: [Entry], plans: [Plan], repairs: [Repair]) -> Bool {
  repairs.all_distinct(repair => story_of(repair.lines)) and every repair in repairs {
    any plan in plans {
      outline_in(story_of(repair.lines).legs) == outline_of(history, plan)
    }
  }
}

// Whether the repairs are those from before, and then one for each script.
spec fn have_been_written(
  outline: [Point],
  before: [Repair],
  scripts: [Script],
  repairs: [Repair],
) -> Bool {
  repairs.size == before.size + scripts.size
    and repairs[..before.size] == before
    and every i in before.size..repairs.size {
      story_of(repairs[i].lines)
        == Story { legs: legs_of(outline, scripts[i - before.size]), pending: [] }
    }
}

proof fn plan_is_written(
  routes: Routes,
  history: [Entry],
  plans: [Plan],
  done: Int,
  limit: Int,
  scripts: [Script],
  before: [Repair],
  repairs: [Repair],
) {
  spec written = repairs.size - before.size

  require 0 <= done < plans.size and plans.all_distinct(plan => outline_of(history, plan))
  require are_scripts_for(routes, beginning(), outline_of(history, plans[done]), limit, scripts)
  require 0 <= written <= scripts.size and (written == scripts.size or repairs.size > limit)
  require have_been_written(outline_of(history, plans[done]), before, scripts[..written], repairs)
  require are_told_apart(history, plans[..done], before) and before.size <= limit
  require every earlier in plans[..done] { tell_all(routes, outline_of(history, earlier), before) }

  claim are_told_apart(history, plans[..done + 1], repairs) and written > 0
  claim repairs.size > limit
    or every plan in plans[..done + 1] { tell_all(routes, outline_of(history, plan), repairs) }
}
