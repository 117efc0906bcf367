import tabu { Options, Problem, Search, Step }
import ./problems { Counter, Hills, Switches }

fn take_steps<P: Problem>(edit search: Search<P>, count: Int) -> List<Step<P.Move, P.Feature>> {
  var steps = List<Step<P.Move, P.Feature>>()
  for _ in 0..count { steps.push(search.step() else panic("there's no move")) }
  steps
}

test "it climbs out of a dead end, where it would circle without bans" {
  hills = Hills { heights: [5, 3, 6, 9, 1, 4] }
  var search = Search.new(hills, 1)
  expect take_steps(edit search, 7).map(step => step.cost) == [5, 3, 6, 9, 1, 4, 1]
  expect (search.best.solution, search.best.cost, search.best.step) == (4, 1, 5)

  var forgetful = Search.new(hills, 1, Options { tenure: 0 })
  expect take_steps(edit forgetful, 4).map(step => step.cost) == [5, 3, 5, 3]
}

test "the start stays the best until something is cheaper" {
  var search = Search.new(Hills { heights: [2, 7, 2, 8] }, 0)
  _ = take_steps(edit search, 3)
  expect (search.current, search.cost) == (3, 8)
  expect (search.best.solution, search.best.cost, search.best.step) == (0, 2, 0)
}

test "a ban lasts for exactly its tenure" {
  // Step 1 turns switch 0 on. From then on, turning it off is the cheapest move but not a new best.
  tenure = each(0..=3)
  costs = [0, 1] + List.filled_by(30, at => if at % 2 == 0 { 2 } else { 3 })
  var search = Search.new(Switches { count: 5, costs }, 0, Options { tenure })
  steps = take_steps(edit search, 5)
  expect steps[0].adds == [0] and steps[0].bans_end == tenure + 2
  expect steps.first_where(step => step.removes == [0])?.number == tenure + 2
}

test "a forbidden move is taken when it beats the best cost, and not when it ties" {
  last_cost = each(4, 5)
  switches = Switches { count: 4, costs: [10, 8, 20, 6, 20, 20, last_cost, 5] + List.filled(8, 30) }
  var search = Search.new(switches, 0)
  last = take_steps(edit search, 4)[3]
  expect (last.move, last.reason) == if last_cost == 4 { (0, :beats_best) } else { (3, :allowed) }
}

test "when every move is forbidden, the oldest change is undone" {
  var search = Search.new(Switches { count: 2, costs: [0, 1, 9, 5] }, 0)
  expect take_steps(edit search, 3).map(step => (step.move, step.reason))
    == [(0, :allowed), (1, :allowed), (0, :all_forbidden)]
}

test "there's no step without a move" {
  var search = Search.new(Hills { heights: [4] }, 0)
  expect search.step() is none
  expect search.steps == 0 and search.best.cost == 4
}

test "a cost that overflows is refused, and changes nothing" {
  (start, change) = each((Int.max_value() - 1, 1), (Int.min_value() + 1, -1))
  var search = Search.new(Counter { change, delta: change }, start)
  _ = search.step()
  expect search.step() fails :cost_overflow(2)
  expect search.steps == 1 and search.current == start + change
}
