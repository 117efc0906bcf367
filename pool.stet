// The cheapest solutions that a search has visited, other than the best.

import ./best { Best }
import ./ranking { Found, are_ranked, is_among, is_within }

internal type Pool<Solution: Copy + Owned> {
  internal readonly runners_up: List<Found<Solution>>,
  internal readonly max_runners_up: Size,
  internal readonly margin: Int?,

  // For the claims: every solution that it has been told of, whether or not it kept them.
  internal readonly given: ProofOnly<List<Found<Solution>>>,
}
  claim @runners_up.size <= @max_runners_up
  claim every found in @runners_up { is_among(found, @given) }

// Whether it holds the right runners-up to this best, and none twice.
internal spec fn Pool.is_behind(self, best: Found<Solution>) -> Bool {
  is_among(best, @given)
    and are_ranked(best, @runners_up)
    and (every found in @runners_up { not found.is_past(@margin, best) })
    // A solution is only left out if it's past the margin, or the pool is full of better ones.
    and every found in @given {
      identical(found, best)
        or is_among(found, @runners_up)
        or found.is_past(@margin, best)
        or (@runners_up.size == @max_runners_up
          and best.outranks(found)
          and every kept in @runners_up { kept.outranks(found) })
    }
}

internal fn Pool.new(start: Found<Solution>, max_runners_up: Size, margin: Int?) -> Pool<Solution> {
  spec given = [start]
  Pool { runners_up: [], max_runners_up, margin, given: proof_only(given) }
}

// Whether a best of this cost would be a runner-up, if the next step beat it.
internal fn Pool.wants_beaten(self, best_cost: Int, next_cost: Int) -> Bool {
  @max_runners_up > 0 and is_within(@margin, next_cost, best_cost)
}

// Takes note of a solution that's being visited for the first time, and copies it if it's a
// runner-up. If it's the new best, `beaten` is the best from `before`, if that's wanted.
internal fn Pool.add(
  edit self,
  solution: Solution,
  cost: Int,
  step: Size,
  best: Best<Solution>,
  take beaten: Found<Solution>?,
  before: ProofOnly<Found<Solution>>,
) {
  spec visit = Found { solution, cost, step }

  proved require @is_behind(before) and every found in @given { found.step < step }
  proved require identical(best.found(solution), if cost < before.cost { visit } else { before })
  proved require identical(
    beaten,
    if cost < before.cost and @wants_beaten(before.cost, cost) { some(before) } else { none },
  )
  claim @is_behind(best.found(solution)) and identical(@given, old @given + [visit])
  claim @max_runners_up == old @max_runners_up and @margin == old @margin

  if step == best.step {
    if take beaten is some(found) { @runners_up.insert(0, found) }

    // The best only gets cheaper, so a solution that's past the margin never comes back within it.
    @runners_up.truncate(@runners_up.partition_point(found => is_within(@margin, cost, found.cost)))
  } else if is_within(@margin, best.cost, cost) {
    at = @runners_up.partition_point(found => found.cost <= cost)
    if at < @max_runners_up { @runners_up.insert(at, Found { solution, cost, step }) }
  }

  @runners_up.truncate(@max_runners_up)
  @given = proof_only(@given + [visit])
}
