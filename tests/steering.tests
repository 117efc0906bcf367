// Steering toward doing without a feature.

import random
import tabu { Options, improve }
import ./helpers { Few }
import ./problems { Link, Network, Switches }

test "removing what has always been there ties with adding what never has, and cost settles it" {
  (with_y, without_x, chosen) = each((7, 6, 2), (6, 7, 1))
  links: List<Link> = [
    Link { from: 0, to: 1, adds: ['y'] },
    Link { from: 0, to: 2, removes: ['x'] },
  ]
  network = Network { costs: [5, with_y, without_x], links }
  first = improve(network, 0, 1, Options { patience: 0 }).trace[0]
  expect (first.move, first.cost, first.is_steering) == (chosen, 6, true)
}

test "steering finds that it's best to switch two things off, among 100 that cost nothing" {
  switches = Switches { count: 102, costs: [0, 11, 11, 10] }
  start = 0b11
  outcome = improve(switches, start, 2000, Options { target: 0 })
  expect (outcome.ending, outcome.steps) == (:reached_target, 1470)

  both = improve(Switches { ..switches, lists_off: true }, start, 2000, Options { target: 0 })
  expect outcome.trace.map(step => step.move) == both.trace.map(step => step.move)
}

// This needs no model, so it would still notice if the model shared a mistake.
test "the search is the same whether or not being off is a feature too" (
  seed: Int,
  tenure: Few,
  patience: Few,
  steering_steps: Few,
) {
  var rng = random.new(seed)
  priced = 1 + rng.below(4)
  costs = List.filled_by(1 << priced, _ => rng.below(10))
  switches = Switches { count: priced + rng.below(10), costs }
  start = rng.below(1 << switches.count)
  options = Options { tenure, patience, steering_steps }
  steps = improve(switches, start, 80, options).trace
  both = improve(Switches { ..switches, lists_off: true }, start, 80, options).trace
  expect steps.map(step => (step.move, step.reason)) == both.map(step => (step.move, step.reason))
}
