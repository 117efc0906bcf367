// The cheapest solutions that a search has visited.

// A solution, its cost, and the step that first reached it. The start is step 0.
pub data Found<Solution: Copy + Owned> { solution: Solution, cost: Int, step: Size }

// Of solutions that cost the same, the one that was found first ranks higher.
//
// A new best is often beaten on the very next step. So it isn't copied when it's reached, but only
// when the search leaves it, and only if it will still be wanted then.
internal type Pool<Solution: Copy + Owned> {
  internal readonly best_cost: Int,
  internal readonly best_step: Size,
  // This is none while the search is still at the best solution.
  internal readonly best_copy: Solution?,
  internal readonly runners_up: List<Found<Solution>>,
  internal readonly max_runners_up: Size,
  internal readonly margin: Int?,

  // For the claims: the best, and every solution that it was given, whether or not it kept them.
  internal readonly best: ProofOnly<Found<Solution>>,
  internal readonly given: ProofOnly<List<Found<Solution>>>,
}
  claim @best_cost == @best.cost and @best_step == @best.step
  claim if @best_copy is some(solution) { identical(solution, @best.solution) }
  claim @runners_up.size <= @max_runners_up
  claim are_in_order(@best, @runners_up)
  claim every found in @runners_up { not found.is_past(@margin, @best) }

  // It holds only what it was given, and nothing twice.
  claim is_among(@best, @given) and every found in @runners_up { is_among(found, @given) }
  claim are_ranked(@best, @runners_up)

  // A solution is only left out if it's past the margin, or the pool is full of better ones.
  claim every found in @given {
    identical(found, @best)
      or is_among(found, @runners_up)
      or found.is_past(@margin, @best)
      or (@runners_up.size == @max_runners_up
        and @best.outranks(found)
        and every kept in @runners_up { kept.outranks(found) })
  }

internal spec fn Found.outranks(self, other: Found<Solution>) -> Bool {
  (@cost, @step) < (other.cost, other.step)
}

internal spec fn Found.is_past(self, margin: Int?, best: Found<Solution>) -> Bool {
  margin is some(extra) and @cost > best.cost + extra
}

internal spec fn is_among<Solution: Copy + Owned>(
  found: Found<Solution>,
  list: [Found<Solution>],
) -> Bool {
  any other in list { identical(found, other) }
}

internal spec fn are_in_order<Solution: Copy + Owned>(
  best: Found<Solution>,
  runners_up: [Found<Solution>],
) -> Bool {
  (every found in runners_up { best.cost <= found.cost }) and every i in 0..runners_up.size {
    every j in 0..i { runners_up[j].cost <= runners_up[i].cost }
  }
}

// Whether these are in order of cost and then of step, so that none is there twice.
internal spec fn are_ranked<Solution: Copy + Owned>(
  best: Found<Solution>,
  runners_up: [Found<Solution>],
) -> Bool {
  (every found in runners_up { best.outranks(found) }) and every i in 0..runners_up.size {
    every j in 0..i { runners_up[j].outranks(runners_up[i]) }
  }
}

internal fn is_within(margin: Int?, best_cost: Int, cost: Int) -> Bool {
  if margin is some(extra) { cost <= i128(best_cost) + extra } else { true }
}

internal fn Pool.new(start: Found<Solution>, max_runners_up: Size, margin: Int?) -> Pool<Solution> {
  spec given = [start]
  Pool {
    best_cost: start.cost,
    best_step: start.step,
    best_copy: none,
    runners_up: [],
    max_runners_up,
    margin,
    best: proof_only(start),
    given: proof_only(given),
  }
}

// Whether the best solution is either one that the pool has copied, or this one.
internal spec fn Pool.has_best_with(self, current: Solution) -> Bool {
  @best_copy is not none or identical(current, @best.solution)
}

internal fn Pool.copy_best(self, current: Solution) -> Found<Solution> {
  proved require @has_best_with(current)
  claim identical(result, @best)

  Found { solution: @best_copy else current, cost: @best_cost, step: @best_step }
}

// Whether the best would still be the best, or be a runner-up, after a step to this cost.
fn Pool.keeps_best_after(self, cost: Int) -> Bool {
  @best_cost <= cost or (@max_runners_up > 0 and is_within(@margin, cost, @best_cost))
}

// This has to be called before each move changes the current solution.
internal fn Pool.leave(edit self, current: Solution, next_cost: Int) {
  proved require @has_best_with(current)
  claim identical(self, Pool { ..old self, best_copy: @best_copy })
  claim (@best_copy is not none) == (old @best_copy is not none or @keeps_best_after(next_cost))

  if @best_copy is none and @keeps_best_after(next_cost) { @best_copy = some(current) }
}

// Takes note of a solution that's being visited for the first time, and copies it if it's a
// runner-up.
internal fn Pool.add(edit self, solution: Solution, cost: Int, step: Size) {
  proved require every found in @given { found.step < step }
  proved require @best_copy is not none or not @keeps_best_after(cost)
  claim @has_best_with(solution)
  claim identical(@given, old @given + [Found { solution, cost, step }])
  claim identical(
    @best,
    if cost < old @best.cost { Found { solution, cost, step } } else { old @best },
  )
  claim @max_runners_up == old @max_runners_up and @margin == old @margin

  if cost < @best_cost {
    if @best_copy.take() is some(beaten) {
      @runners_up.insert(0, Found { solution: beaten, cost: @best_cost, step: @best_step })
    }

    @best_cost = cost
    @best_step = step
    @best = proof_only(Found { solution, cost, step })

    // The best only gets cheaper, so a solution that's past the margin never comes back within it.
    @runners_up.truncate(@runners_up.partition_point(found => is_within(@margin, cost, found.cost)))
  } else if is_within(@margin, @best_cost, cost) {
    at = @runners_up.partition_point(found => found.cost <= cost)
    if at < @max_runners_up { @runners_up.insert(at, Found { solution, cost, step }) }
  }

  @runners_up.truncate(@max_runners_up)
  @given = proof_only(@given + [Found { solution, cost, step }])
}
