// Running, pausing and stopping a search, and what it reports.

import tabu { Options, Search, improve }
import ./problems { Counter, Hills, Link, Network, Switches, walk }

test "the start stays the best until something is cheaper" {
  var search = Search.new(Hills { heights: [2, 7, 2, 8] }, 0)
  _ = search.run(3)
  expect (search.current, search.cost) == (3, 8)
  expect (search.best().solution, search.best().cost, search.best().step) == (0, 2, 0)
}

test "there's no step without a move" {
  var search = Search.new(Hills { heights: [4] }, 0)
  expect search.step() is none
  expect search.run(5) == :no_moves
  expect search.steps == 0 and search.best().cost == 4
}

test "it stops at the target, even on its last step or before its first" {
  (target, max_steps, steps) = each((7, 9, 3), (7, 3, 3), (10, 9, 0), (11, 0, 0))
  outcome = improve(Counter { change: -1, delta: -1 }, 10, max_steps, Options { target })
  expect outcome.ending == :reached_target and outcome.steps == steps
}

test "a run stays at the target, but single steps go past it" {
  problem = walk([("", 10), ("a", 7), ("ab", 9), ("abc", 3)])
  var search = Search.new(problem, 0, Options { target: 7 })
  expect search.run(9) == :reached_target and search.steps == 1
  expect search.run(9) == :reached_target and search.steps == 1
  expect search.step()?.cost == 9
  expect search.step()?.cost == 3
  expect search.best().step == 3
}

test "a search that's paused takes the same steps" {
  hills = Hills { heights: [5, 3, 6, 9, 1, 4] }
  pause = each(0..=20)
  var search = Search.new(hills, 1)
  expect search.run(pause) == :out_of_steps and search.run(20 - pause) == :out_of_steps
  expect search.trace == improve(hills, 1, 20).trace
}

test "a search without a trace finds the same solution" {
  hills = Hills { heights: [5, 3, 6, 9, 1, 4] }
  outcome = improve(hills, 1, 7, Options { keeps_trace: false })
  expect outcome.trace.is_empty() and outcome.steps == 7
  expect outcome.best == improve(hills, 1, 7).best
}

test "a step prints as a line that explains it" {
  options = Options { patience: 3 }
  trace = improve(Switches { count: 2, costs: [0, 1, 9, 5] }, 0, 4, options).trace
  expect "{trace[0]}" == "step 1: 0 makes the cost 1, its bans end on step 9"
  expect "{trace[3]}"
    == "step 4: 1 makes the cost 0, forbidden like every other move, "
      + "while steering, repeats step 0, its bans end on step 13"
}

test "a step's line speaks only of its own bans, which an earlier step's may outlast" {
  // Each odd step adds a. Repeats lengthen the tenure until step 5, and then it shrinks quickly.
  links = List.filled_by(7, from => if from % 2 == 0 {
    Link { from, to: from + 1, adds: ['a'] }
  } else {
    Link { from, to: from + 1, removes: ['a'] }
  })

  options = Options { tenure: 20, relax_after: 1 }
  trace = improve(Network { costs: [0, 1, 0, 1, 0, 1, 2, 3], links }, 0, 7, options).trace
  expect (trace[4].bans_end, trace[6].bans_end) == (30, 28)
  expect "{trace[6]}"
    == "step 7: 7 makes the cost 3, forbidden like every other move, its bans end on step 28"
}
