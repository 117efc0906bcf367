// Problems whose deltas are wrong, or overflow the cost.

import tabu { Error, Found, Options, Search, improve }
import ./problems { Counter, walk }

test "a cost that overflows is refused, and changes nothing" {
  (start, change) = each((Int.max_value() - 1, 1), (Int.min_value() + 1, -1))
  var search = Search.new(Counter { change, delta: change }, start)
  _ = search.step()
  expect search.step() fails :cost_overflow(2)
  expect search.steps == 1 and search.current == start + change
}

test "a run that fails partway keeps the steps that it took" {
  var search = Search.new(Counter { change: -1, delta: -1 }, Int.min_value() + 3)
  expect search.run(9) fails :cost_overflow(4)
  expect (search.steps, search.trace.size, search.runners_up().size) == (3, 3, 3)
  expect search.best().solution == Int.min_value()
}

test "a wrong delta is refused, and changes nothing" {
  var search = Search.new(Counter { change: 1, delta: -2 }, 10)
  expect search.run(5) fails :wrong_delta(1, 8, 11)
  expect (search.current, search.cost, search.best().cost, search.steps) == (10, 10, 10, 0)
  expect search.trace.is_empty()
}

test "a step that promises a new best and fails leaves the best as it was, each time" {
  var problem = walk([("", 5), ("a", 3), ("ab", 2)])
  problem.changes[1].surcharge = 7
  var search = Search.new(problem, 0, Options { least_difference: each(0, 1) })
  _ = search.step()
  for _ in 0..2 {
    expect search.step() fails :wrong_delta(2, 2, 9)
    expect search.best() == Found { solution: 1, cost: 3, step: 1 }
    expect search.runners_up() == [Found { solution: 0, cost: 5, step: 0 }]
  }
}

test "deltas are taken on trust if costs aren't checked" {
  outcome = improve(Counter { change: 1, delta: -2 }, 10, 3, Options { checks_costs: false })
  expect (outcome.best.solution, outcome.best.cost) == (13, 4)
}

expect "{Error.wrong_delta(1, 8, 11)}"
  == "the move at step 1 should make the cost 8 by its delta, but makes it 11"

expect "{Error.cost_overflow(2)}" == "the move at step 2 takes the cost outside an Int's range"
