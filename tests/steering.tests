// Steering toward doing without a feature.

import random
import tabu { Moves, Options, Problem, improve }
import ./problems { Link, Network }

test "removing what has always been there ties with adding what never has, and cost settles it" {
  (with_y, without_x, chosen) = each((7, 6, 2), (6, 7, 1))
  links: List<Link> = [
    Link { from: 0, to: 1, adds: ['y'] },
    Link { from: 0, to: 2, removes: ['x'] },
  ]
  network = Network { costs: [5, with_y, without_x], links }
  first = improve(network, 0, 1, Options { patience: 0 }).trace[0]
  expect (first.move, first.cost, first.is_steering) == (chosen, 6, true)
}

// The first few switches index the costs, and the rest cost nothing. A move flips one. A feature is
// a switch that's on, and with `lists_off` one that's off is a feature too.
data Panel { priced: Int, costs: List<Int>, lists_off: Bool = false }

fn Panel.bits(self, are_on: [Bool]) -> Int {
  List.filled_by(@priced, at => Int(are_on[at]) << at).sum()
}

fn Panel.features(self, switch: Int, is_on: Bool) -> List<(Int, Bool)> {
  if is_on or @lists_off { [(switch, is_on)] } else { [] }
}

Panel is Problem {
  Solution = List<Bool>
  Move = Int
  Feature = (Int, Bool)

  fn cost(self, are_on: List<Bool>) -> Int { @costs[@bits(are_on)] }

  fn offer_moves(self, are_on: List<Bool>, edit moves: Moves<Int, (Int, Bool)>) {
    bits = @bits(are_on)
    for switch, is_on in are_on {
      delta = if switch < @priced { @costs[bits ^ (1 << switch)] - @costs[bits] } else { 0 }
      moves.offer(switch, delta, @features(switch, not is_on), @features(switch, is_on))
    }
  }

  fn apply(self, edit are_on: List<Bool>, switch: Int) { are_on[switch] = not are_on[switch] }
}

test "steering finds that it's best to switch two things off, among 100 that cost nothing" {
  panel = Panel { priced: 2, costs: [0, 11, 11, 10] }
  start = List.filled_by(102, switch => switch < 2)
  outcome = improve(panel, start, 2000, Options { target: 0 })
  expect (outcome.ending, outcome.steps) == (:reached_target, 1470)

  both = improve(Panel { ..panel, lists_off: true }, start, 2000, Options { target: 0 })
  expect outcome.trace.map(step => step.move) == both.trace.map(step => step.move)
}

type Few = Int where 0 <= it <= 8

// This needs no model, so it would still notice if the model shared a mistake.
test "the search is the same whether or not being off is a feature too" (
  seed: Int,
  tenure: Few,
  patience: Few,
  steering_steps: Few,
) {
  var rng = random.new(seed)
  priced = 1 + rng.below(4)
  panel = Panel { priced, costs: List.filled_by(1 << priced, _ => rng.below(10)) }
  start = List.filled_by(priced + rng.below(10), _ => rng.chance(0.5))
  options = Options { tenure, patience, steering_steps }
  steps = improve(panel, start, 80, options).trace
  both = improve(Panel { ..panel, lists_off: true }, start, 80, options).trace
  expect steps.map(step => (step.move, step.reason)) == both.map(step => (step.move, step.reason))
}
