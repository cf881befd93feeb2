// Why the sweep misses no outline: a bundle has a plan for the outline of each repair that it
// stands for, or else it's full, and then so is each bundle that it goes into.
part of search

spec data Outline { points: List<Point> }

// Whether each plan is under the number of its outline.
spec fn Outlines.are_for(self, history: [Entry], plans: Plans) -> Bool {
  every number, plan in plans {
    number < @all.size and @all[number].points == outline_of(history, plan)
  }
}

spec fn Sweep.is_numbered(self, front: Front?) -> Bool {
  if front is some(known) { @outlines.are_for(@history, known.bundle.plans) } else { true }
}

spec fn has_outline(history: [Entry], plans: Plans, outline: [Point]) -> Bool {
  any _, plan in plans { outline_of(history, plan) == outline }
}

proof fn same_before_the_same(a: [Point], b: [Point], end: [Point]) {
  claim if a + end == b + end { a == b }

  prove (a + end)[..a.size] == a and (b + end)[..b.size] == b
}
