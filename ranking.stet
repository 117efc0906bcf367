// A solution that the search has visited, and how such solutions rank.

// A solution, its cost, and the step that first reached it. The start is step 0.
pub data Found<Solution: Copy + Owned> { solution: Solution, cost: Int, step: Size }

// Of solutions that cost the same, the one that was found first ranks higher.
internal spec fn Found.outranks(self, other: Found<Solution>) -> Bool {
  (@cost, @step) < (other.cost, other.step)
}

internal spec fn Found.is_past(self, margin: Int?, best: Found<Solution>) -> Bool {
  margin is some(extra) and @cost > best.cost + extra
}

internal spec fn is_among<Solution: Copy + Owned>(
  found: Found<Solution>,
  list: [Found<Solution>],
) -> Bool {
  any other in list { identical(found, other) }
}

// Whether these are in order of cost and then of step, so that none is there twice.
internal spec fn are_ranked<Solution: Copy + Owned>(
  best: Found<Solution>,
  runners_up: [Found<Solution>],
) -> Bool {
  (every found in runners_up { best.outranks(found) }) and every i in 0..runners_up.size {
    every j in 0..i { runners_up[j].outranks(runners_up[i]) }
  }
}

internal fn is_within(margin: Int?, best_cost: Int, cost: Int) -> Bool {
  if margin is some(extra) { cost <= i128(best_cost) + extra } else { true }
}
