// Steering toward a feature that has rarely been had, or rarely been lacked.

import random
import tabu { Options, improve }
import ./helpers { Few }
import ./problems { Hills, Link, Network, Switches }

test "it steers in spells, and a new best starts the wait again" {
  hills = Hills { heights: [5, 6, 7, 8, 1] + List.filled(20, 9) }
  outcome = improve(hills, 0, 14, Options { patience: 3, steering_steps: 2 })
  expect outcome.best.step == 4
  expect outcome.trace.filter(step => step.is_steering).map(step => step.number)
    == [4, 8, 9, 13, 14]
}

test "steering finds what's behind a feature that's never worth adding" {
  // Switches 4 and 5 are dear alone, but best of all together. The others cost 1 each.
  costs = List.filled_by(64, bits => match bits >> 4 {
    0 => (bits & 1) + ((bits >> 1) & 1) + ((bits >> 2) & 1) + ((bits >> 3) & 1)
    3 => -10
    else => 100
  })

  switches = Switches { count: 6, costs }
  options = Options { tenure: 1, max_extra_tenure: 0 }
  expect improve(switches, 0, 300, options).best.cost == -10
  expect improve(switches, 0, 300, Options { ..options, steering_steps: 0 }).best.cost == 0
}

test "steering doesn't take a feature that stays in the solution for a rare one" {
  // Feature k is there from the start, or from step 1.
  first_adds: List<Char> = each(['a'], ['a', 'k'])
  links: List<Link> = [
    Link { from: 0, to: 1, adds: first_adds },
    Link { from: 1, to: 2, adds: ['k'], removes: ['k'] },
    Link { from: 1, to: 3, adds: ['b'] },
  ]

  options = Options { tenure: 0, patience: 0 }
  last = improve(Network { costs: [0, 1, 2, 3], links }, 0, 2, options).trace[1]
  expect (last.move, last.is_steering) == (3, true)
}

test "steering doesn't take a feature for gone when one of its two copies is removed" {
  // By step 5, four solutions have had a, and two have had b.
  links: List<Link> = [
    Link { from: 0, to: 1, adds: ['a', 'a'] },
    Link { from: 1, to: 2, adds: ['b'], removes: ['a'] },
    Link { from: 2, to: 3, adds: ['c'] },
    Link { from: 3, to: 4, removes: ['b'] },
    Link { from: 4, to: 5, adds: ['a'] },
    Link { from: 4, to: 6, adds: ['b'] },
  ]

  options = Options { tenure: 0, patience: 0 }
  last = improve(Network { costs: [0, 1, 2, 3, 4, 5, 6], links }, 0, 5, options).trace[4]
  expect (last.move, last.is_steering) == (6, true)
}

test "removing what has always been there ties with adding what never has, and cost settles it" {
  (with_y, without_x, chosen) = each((7, 6, 2), (6, 7, 1))
  links: List<Link> = [
    Link { from: 0, to: 1, adds: ['y'] },
    Link { from: 0, to: 2, removes: ['x'] },
  ]
  network = Network { costs: [5, with_y, without_x], links }
  first = improve(network, 0, 1, Options { patience: 0 }).trace[0]
  expect (first.move, first.cost, first.is_steering) == (chosen, 6, true)
}

test "steering finds that it's best to switch two things off, among 100 that cost nothing" {
  switches = Switches { count: 102, costs: [0, 11, 11, 10] }
  start = 0b11
  outcome = improve(switches, start, 2000, Options { target: 0 })
  expect (outcome.ending, outcome.steps) == (:reached_target, 1470)

  both = improve(Switches { ..switches, lists_off: true }, start, 2000, Options { target: 0 })
  expect outcome.trace.map(step => step.move) == both.trace.map(step => step.move)
}

// This needs no model, so it would still notice if the model shared a mistake.
test "the search is the same whether or not being off is a feature too" (
  seed: Int,
  tenure: Few,
  patience: Few,
  steering_steps: Few,
) {
  var rng = random.new(seed)
  priced = 1 + rng.below(4)
  costs = List.filled_by(1 << priced, _ => rng.below(10))
  switches = Switches { count: priced + rng.below(10), costs }
  start = rng.below(1 << switches.count)
  options = Options { tenure, patience, steering_steps }
  steps = improve(switches, start, 80, options).trace
  both = improve(Switches { ..switches, lists_off: true }, start, 80, options).trace
  expect steps.map(step => (step.move, step.reason)) == both.map(step => (step.move, step.reason))
}

test "while steering, a move without features comes last, unless it's a new best" {
  (without_features, cost) = each((6, 9), (4, 4))
  links: List<Link> = [Link { from: 0, to: 1 }, Link { from: 0, to: 2, adds: ['x'] }]
  network = Network { costs: [5, without_features, 9], links }
  first = improve(network, 0, 1, Options { patience: 0 }).trace[0]
  expect (first.cost, first.reason, first.is_steering) == (cost, :allowed, true)
}

test "while steering, an allowed move without features still comes before a forbidden one" {
  links: List<Link> = [
    Link { from: 0, to: 1, adds: ['x'] },
    Link { from: 1, to: 2, removes: ['x'] },
    Link { from: 1, to: 3 },
  ]

  last = improve(Network { costs: [5, 7, 6, 9], links }, 0, 2, Options { patience: 0 }).trace[1]
  expect (last.move, last.cost, last.reason, last.is_steering) == (3, 9, :allowed, true)
}
