// Which moves are forbidden, for how long, and when one is taken anyway.

import tabu { Options, improve }
import ./problems { Link, Network, Switches }

test "a ban lasts for exactly its tenure" {
  // Step 1 turns switch 0 on. From then on, turning it off is the cheapest move but not a new best.
  tenure = each(0..=3)
  costs = [0, 1] + List.filled_by(30, at => if at % 2 == 0 { 2 } else { 3 })
  steps = improve(Switches { count: 5, costs }, 0, 5, Options { tenure }).trace
  expect steps[0].adds == [0] and steps[0].bans_end == tenure + 2
  expect steps.first_where(step => step.removes == [0])?.number == tenure + 2
}

test "a forbidden move is taken when it beats the best cost, and not when it ties" {
  last_cost = each(4, 5)
  switches = Switches { count: 4, costs: [10, 8, 20, 6, 20, 20, last_cost, 5] + List.filled(8, 30) }
  last = improve(switches, 0, 4).trace[3]
  expect (last.move, last.reason) == if last_cost == 4 { (0, :beats_best) } else { (3, :allowed) }
  expect "{last}".contains("forbidden but a new best") == (last_cost == 4)
}

test "when every move is forbidden, it goes on to a new state" {
  outcome = improve(Switches { count: 2, costs: [0, 1, 9, 5] }, 0, 3)
  expect outcome.trace.map(step => (step.move, step.reason))
    == [(0, :allowed), (1, :allowed), (0, :all_forbidden)]
}

test "when every move is forbidden, a feature that stays doesn't make the way back look new" {
  links: List<Link> = [
    Link { from: 0, to: 1, adds: ['a'] },
    Link { from: 1, to: 0, adds: ['k'], removes: ['a', 'k'] },
    Link { from: 1, to: 2, adds: ['b'], removes: ['a'] },
  ]

  last = improve(Network { costs: [0, 1, 2], links }, 0, 2).trace[1]
  expect (last.move, last.reason) == (2, :all_forbidden)
}

test "a move without features is forbidden once it leads to a state that's been visited" {
  links: List<Link> = [
    Link { from: 0, to: 1 },
    Link { from: 0, to: 3, adds: ['x'] },
    Link { from: 1, to: 2, adds: ['x'] },
    Link { from: 2, to: 0, removes: ['x'] },
    Link { from: 3, to: 4, adds: ['y'] },
  ]

  outcome = improve(Network { costs: [5, 6, 7, 8, 0], links }, 0, 9)
  expect outcome.trace.map(step => (step.cost, step.reason))
    == [(6, :allowed), (7, :allowed), (5, :all_forbidden), (8, :all_forbidden), (0, :allowed)]
  expect outcome.best.step == 5 and outcome.ending == :no_moves
}

test "a move that both adds and removes a feature bans removing it" {
  links: List<Link> = [
    Link { from: 0, to: 1, adds: ['k'], removes: ['k'] },
    Link { from: 1, to: 2, removes: ['k'] },
    Link { from: 1, to: 3, adds: ['y'] },
  ]

  network = Network { costs: [5, 6, 7, 9], links }
  expect improve(network, 0, 2).trace[1].cost == 9
  expect improve(network, 0, 2, Options { tenure: 0 }).trace[1].cost == 7
}
