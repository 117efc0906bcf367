// Which steps are called repeats, when a solution can have several copies of a feature.

import random
import tabu { Options, improve }
import ./problems { Chain, Change }

// Adds 1 to 2n, splits the 2n into two copies of n, and joins them again.
fn split_and_join(n: Int) -> Chain<Int> {
  Chain {
    start_cost: 20,
    changes: [
      Change { cost: 10, adds: List.filled_by(2 * n, at => at + 1) },
      Change { cost: 10, adds: [n, n], removes: [2 * n] },
      Change { cost: 10, adds: [2 * n], removes: [n, n] },
    ],
  }
}

test "splitting 134 into two copies of 67 is no repeat, and joining them again is" {
  outcome = improve(split_and_join(67), 0, 3)
  expect outcome.trace.map(step => step.repeats) == [none, none, 1]
  expect outcome.trace[1].bans_end == 10
  expect outcome.runners_up.map(found => Int(found.step)) == [2, 0]

  split = improve(split_and_join(67), 0, 2, Options { least_difference: 1 }).alternatives[0]
  expect split.step == 2 and split.has == [67, 67] and split.lacks == [134]
}

test "nor is splitting any other feature" {
  for n in 1..=500 {
    outcome = improve(split_and_join(n), 0, 2)
    expect outcome.trace[1].repeats is none
    expect outcome.runners_up.map(found => Int(found.step)) == [2, 0]
  }
}

test "a step repeats just the last one that had the same copies of each feature" (seed: Int) {
  // The search meets 1,000 coins in order, and then each in turn is split into equal smaller ones.
  // Half of the splits are undone at once, so that some steps do repeat.
  var rng = random.new(seed)
  coins = List.filled_by(1000, at => at + 1)
  var changes: List<Change<Int>> = [Change { cost: 0, adds: coins }]
  for coin in coins {
    count = 2 + rng.below(3)
    parts = List.filled(count, max(coin / count, 1))
    changes.push(Change { cost: 0, adds: parts, removes: [coin] })
    if rng.chance(0.5) {
      changes.push(Change { cost: 0, adds: [coin], removes: parts })
    }
  }

  var copies = List.filled(coins.size + 1, 0)
  var last_visits: Map<List<Int>, Size> = Map.of_pairs([(copies, 0)])
  options = Options { checks_costs: false }
  for step in improve(Chain { start_cost: 0, changes }, 0, changes.size, options).trace {
    for coin in step.adds { copies[coin] += 1 }
    for coin in step.removes { copies[coin] -= 1 }
    expect step.repeats == last_visits.put(copies, step.number)
  }
}
