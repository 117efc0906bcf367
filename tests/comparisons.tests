// Compares two searches that should agree. These need no model, so they would still notice if the
// model shared a mistake.

import random
import tabu { Found, Options, Outcome, Search, improve }
import ./helpers { Few, as_found }
import ./landscapes { Flip, Margin, Start, Steps, bit_count, difference, feature_count, landscape }

test "offering moves that change nothing doesn't change the search" (
  seed: Int,
  start: Start,
  tenure: Few,
  patience: Few,
) {
  var rng = random.new(seed)
  var plain = landscape(seed, reaches_twins: true, keeps_features: true), padded = copy plain
  for bits in 0..1 << bit_count {
    plain.flips[bits].retain(flip => padded.state(bits ^ flip.mask) != padded.state(bits))
    idle = Flip { mask: 0, keeps: bits & rng.below(1 << feature_count) }
    padded.flips[bits].insert(rng.below(padded.flips[bits].size + 1), idle)
  }

  options = Options { tenure, patience }
  outcome = improve(plain, start, 60, options)
  expect improve(padded, start, outcome.steps, options).trace == outcome.trace
}

test "a paused search lists what a shorter one would, and no option or question changes a step" (
  seed: Int,
  start: Start,
  least_difference: Few,
  margin: Margin?,
  lists_start: Bool,
) {
  problem = landscape(seed, reaches_twins: true, keeps_features: true)
  options = Options {
    least_difference: least_difference % 4,
    margin: margin.map(extra => Int(extra)),
    lists_start,
  }

  var search = Search.new(problem, start, options), plain = Search.new(problem, start)
  for _ in 0..30 {
    runners_up = improve(problem, start, search.steps, options).runners_up
    expect search.runners_up() == runners_up
    expect as_found(search.alternatives()) == runners_up
    expect search.step() == plain.step() and search.best() == plain.best()
  }
}

test "listing the start adds at most the start, at the end, and changes nothing else" (
  seed: Int,
  start: Start,
  max_steps: Steps,
  max_runners_up: Few,
  least_difference: Few,
  margin: Margin?,
) {
  problem = landscape(seed, reaches_twins: true, keeps_features: true)
  options = Options {
    max_runners_up,
    least_difference: least_difference % 4,
    margin: margin.map(extra => Int(extra)),
  }

  without = improve(problem, start, max_steps, options)
  outcome = improve(problem, start, max_steps, Options { ..options, lists_start: true })
  count = without.runners_up.size
  expect without == Outcome {
    ..outcome,
    runners_up: outcome.runners_up.first_items(count),
    alternatives: outcome.alternatives.first_items(count),
  }

  first = Found<Int> { solution: start, cost: problem.costs[start], step: 0 }
  expect outcome.runners_up[count..].all(extra => extra == first)

  all = [outcome.best].list() + outcome.runners_up
  expect all.has(first) or options.least_difference > 0
  for at, found in all {
    for above in all[..at] {
      expect (above.cost, above.step) < (found.cost, found.step)
      expect difference(above.solution, found.solution) >= options.least_difference
    }
  }
}
