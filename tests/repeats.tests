// Which steps are called repeats, when a solution can have several copies of a feature.

import tabu { Moves, Options, Problem, improve }

// Offers these changes one at a time. A solution is how many of them have been made.
data Chain { start_cost: Int, changes: List<Change> }
data Change { delta: Int = 0, adds: List<Int>, removes: List<Int> = [] }

Chain is Problem {
  Solution = Int
  Move = Int
  Feature = Int

  fn cost(self, made: Int) -> Int { @start_cost + @changes[..made].sum(change => change.delta) }

  fn offer_moves(self, made: Int, edit moves: Moves<Int, Int>) {
    change = @changes.get(made) else return
    moves.offer(made + 1, change.delta, change.adds, change.removes)
  }

  fn apply(self, edit made: Int, to: Int) { made = to }
}

// Adds 1 to 2n, splits the 2n into two copies of n, and joins them again.
fn split_and_join(n: Int) -> Chain {
  Chain {
    start_cost: 20,
    changes: [
      Change { delta: -10, adds: List.filled_by(2 * n, at => at + 1) },
      Change { adds: [n, n], removes: [2 * n] },
      Change { adds: [2 * n], removes: [n, n] },
    ],
  }
}

test "splitting 134 into two copies of 67 is no repeat, and joining them again is" {
  outcome = improve(split_and_join(67), 0, 3)
  expect outcome.trace.map(step => step.repeats) == [none, none, 1]
  expect outcome.trace[1].bans_end == 10
  expect outcome.runners_up.map(found => Int(found.step)) == [2, 0]

  split = improve(split_and_join(67), 0, 2, Options { least_difference: 1 }).alternatives[0]
  expect split.step == 2 and split.has == [67, 67] and split.lacks == [134]
}

test "nor is splitting any other feature" {
  for n in 1..=500 {
    outcome = improve(split_and_join(n), 0, 2)
    expect outcome.trace[1].repeats is none
    expect outcome.runners_up.map(found => Int(found.step)) == [2, 0]
  }
}
