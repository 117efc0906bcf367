// The cheapest solution that a search has visited, or the first of them if several tie.
//
// A new best is often beaten on the very next step. So it isn't copied when it's reached, but only
// when the search leaves it, and only if it will still be wanted then.

import ./ranking { Found }

internal type Best<Solution: Copy + Owned> {
  internal readonly cost: Int,
  internal readonly step: Size,
  // This is none while the search is still at the best solution.
  solution: Solution? = none,
}

// The best of a search that's at it.
internal fn Best.new(cost: Int, step: Size) -> Best<Solution> { Best { cost, step } }

internal fn Best.found(self, current: Solution) -> Found<Solution> {
  Found { solution: @solution else current, cost: @cost, step: @step }
}

// Follows a step, and has to be called before its move changes the current solution. If that step
// is a new best, and the one that it beats is wanted, this returns that one.
internal fn Best.leave(
  edit self,
  current: Solution,
  next_cost: Int,
  next_step: Size,
  wants_beaten: Bool,
) -> Found<Solution>? {
  spec before = (old self).found(current)
  spec is_beaten = next_cost < before.cost

  claim every next: Solution {
    identical(
      @found(next),
      if is_beaten { Found { solution: next, cost: next_cost, step: next_step } } else { before },
    )
  }

  claim identical(result, if is_beaten and wants_beaten { some(before) } else { none })

  if next_cost >= @cost {
    if @solution is none { @solution = some(current) }
    return none
  }

  Best { cost, step, solution } = replace(edit self, Best.new(next_cost, next_step))
  if not wants_beaten { return none }
  Found { solution: solution else current, cost, step }
}
