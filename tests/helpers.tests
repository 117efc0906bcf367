// What the tests share, other than problems.

import tabu { Alternative, Found }

// A small count, for a generated option.
pub type Few = Int where 0 <= it <= 8

// The same runners-up, without what each has and lacks.
pub fn as_found<Solution: Copy + Owned, Feature: Key + Copy + Owned>(
  others: [Alternative<Solution, Feature>],
) -> List<Found<Solution>> {
  others.map(other => Found { solution: other.solution, cost: other.cost, step: other.step })
}
