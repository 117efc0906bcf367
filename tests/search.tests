import random
import tabu { Error, Options, Search, improve }
import ./problems { Counter, Hills, Link, Network, Switches }

test "it climbs out of a dead end, where it would circle without bans" {
  hills = Hills { heights: [5, 3, 6, 9, 1, 4] }
  outcome = improve(hills, 1, 7)
  expect outcome.trace.map(step => step.cost) == [5, 3, 6, 9, 1, 4, 1]
  expect (outcome.best.solution, outcome.best.cost, outcome.best.step) == (4, 1, 5)
  expect outcome.ending == :out_of_steps

  forgetful = improve(hills, 1, 4, Options { tenure: 0, max_extra_tenure: 0 })
  expect forgetful.trace.map(step => step.cost) == [5, 3, 5, 3]
}

test "the start stays the best until something is cheaper" {
  var search = Search.new(Hills { heights: [2, 7, 2, 8] }, 0)
  _ = search.run(3)
  expect (search.current, search.cost) == (3, 8)
  expect (search.best().solution, search.best().cost, search.best().step) == (0, 2, 0)
}

test "a ban lasts for exactly its tenure" {
  // Step 1 turns switch 0 on. From then on, turning it off is the cheapest move but not a new best.
  tenure = each(0..=3)
  costs = [0, 1] + List.filled_by(30, at => if at % 2 == 0 { 2 } else { 3 })
  steps = improve(Switches { count: 5, costs }, 0, 5, Options { tenure }).trace
  expect steps[0].adds == [0] and steps[0].bans_end == tenure + 2
  expect steps.first_where(step => step.removes == [0])?.number == tenure + 2
}

test "a forbidden move is taken when it beats the best cost, and not when it ties" {
  last_cost = each(4, 5)
  switches = Switches { count: 4, costs: [10, 8, 20, 6, 20, 20, last_cost, 5] + List.filled(8, 30) }
  last = improve(switches, 0, 4).trace[3]
  expect (last.move, last.reason) == if last_cost == 4 { (0, :beats_best) } else { (3, :allowed) }
  expect "{last}".contains("forbidden but a new best") == (last_cost == 4)
}

test "when every move is forbidden, it goes on to a new state" {
  outcome = improve(Switches { count: 2, costs: [0, 1, 9, 5] }, 0, 3)
  expect outcome.trace.map(step => (step.move, step.reason))
    == [(0, :allowed), (1, :allowed), (0, :all_forbidden)]
}

test "there's no step without a move" {
  var search = Search.new(Hills { heights: [4] }, 0)
  expect search.step() is none
  expect search.run(5) == :no_moves
  expect search.steps == 0 and search.best().cost == 4
}

test "a cost that overflows is refused, and changes nothing" {
  (start, change) = each((Int.max_value() - 1, 1), (Int.min_value() + 1, -1))
  var search = Search.new(Counter { change, delta: change }, start)
  _ = search.step()
  expect search.step() fails :cost_overflow(2)
  expect search.steps == 1 and search.current == start + change
}

test "it stops at the target, even on its last step or before its first" {
  (target, max_steps, steps) = each((7, 9, 3), (7, 3, 3), (10, 9, 0), (11, 0, 0))
  outcome = improve(Counter { change: -1, delta: -1 }, 10, max_steps, Options { target })
  expect outcome.ending == :reached_target and outcome.steps == steps
}

test "a search that's paused takes the same steps" {
  hills = Hills { heights: [5, 3, 6, 9, 1, 4] }
  pause = each(0..=20)
  var search = Search.new(hills, 1)
  expect search.run(pause) == :out_of_steps and search.run(20 - pause) == :out_of_steps
  expect search.trace == improve(hills, 1, 20).trace
}

test "a search without a trace finds the same solution" {
  hills = Hills { heights: [5, 3, 6, 9, 1, 4] }
  outcome = improve(hills, 1, 7, Options { keeps_trace: false })
  expect outcome.trace.is_empty() and outcome.steps == 7
  expect outcome.best == improve(hills, 1, 7).best
}

test "a wrong delta is refused, and changes nothing" {
  var search = Search.new(Counter { change: 1, delta: -2 }, 10)
  expect search.run(5) fails :wrong_delta(1, 8, 11)
  expect (search.current, search.cost, search.best().cost, search.steps) == (10, 10, 10, 0)
  expect search.trace.is_empty()
}

test "deltas are taken on trust if costs aren't checked" {
  outcome = improve(Counter { change: 1, delta: -2 }, 10, 3, Options { checks_costs: false })
  expect (outcome.best.solution, outcome.best.cost) == (13, 4)
}

expect "{Error.wrong_delta(1, 8, 11)}"
  == "the move at step 1 should make the cost 8 by its delta, but makes it 11"

expect "{Error.cost_overflow(2)}" == "the move at step 2 takes the cost outside an Int's range"

test "repeats lengthen the bans until the search gets out" {
  outcome = improve(Hills { heights: [5, 3, 6, 9, 1, 4] }, 1, 5, Options { tenure: 0 })
  expect outcome.trace.map(step => step.cost) == [5, 3, 6, 9, 1]
  expect outcome.trace.map(step => step.repeats) == [none, 0, none, none, none]
  expect outcome.trace.map(step => step.bans_end) == [2, 4, 5, 6, 7]
}

test "the runners-up are the next cheapest, and one that's visited again is listed once" {
  hills = Hills { heights: [3, 5, 6, 3, 1, 4] }
  max_runners_up = each(0, 3, 10)
  places = [0, 3, 5, 1, 2].first_items(max_runners_up)
  outcome = improve(hills, 0, 40, Options { max_runners_up })
  expect outcome.best.solution == 4
  expect outcome.runners_up.map(found => found.solution) == places
  expect outcome.runners_up.all(found => found.step == found.solution)
}

test "it steers in spells, and a new best starts the wait again" {
  hills = Hills { heights: [5, 6, 7, 8, 1] + List.filled(20, 9) }
  outcome = improve(hills, 0, 14, Options { patience: 3, steering_steps: 2 })
  expect outcome.best.step == 4
  expect outcome.trace.filter(step => step.is_steering).map(step => step.number)
    == [4, 8, 9, 13, 14]
}

test "steering finds what's behind a feature that's never worth adding" {
  // Switches 4 and 5 are dear alone, but best of all together. The others cost 1 each.
  costs = List.filled_by(64, bits => match bits >> 4 {
    0 => (bits & 1) + ((bits >> 1) & 1) + ((bits >> 2) & 1) + ((bits >> 3) & 1)
    3 => -10
    else => 100
  })

  switches = Switches { count: 6, costs }
  options = Options { tenure: 1, max_extra_tenure: 0 }
  expect improve(switches, 0, 300, options).best.cost == -10
  expect improve(switches, 0, 300, Options { ..options, steering_steps: 0 }).best.cost == 0
}

test "a step prints as a line that explains it" {
  options = Options { patience: 3 }
  trace = improve(Switches { count: 2, costs: [0, 1, 9, 5] }, 0, 4, options).trace
  expect "{trace[0]}" == "step 1: 0 makes the cost 1, its bans end on step 9"
  expect "{trace[3]}"
    == "step 4: 1 makes the cost 0, forbidden like every other move, "
      + "while steering, repeats step 0, its bans end on step 13"
}

test "it doesn't circle when the bans outlast its features" {
  // These are the gaps between two people's hours, as in the README. Always undoing the oldest
  // change went round the same 12 states forever, and never found 0.
  hours = [10, 9, 8, 7, 6, 4]
  costs = List.filled_by(64, bits => {
    (2 * List.filled_by(6, job => hours[job] * ((bits >> job) & 1)).sum() - 44).abs()
  })

  expect improve(Switches { count: 6, costs }, 0, 100).best.cost == 0
}

test "it reaches every state of a small problem, whatever the costs" (seed: Int, tenure: u8) {
  var rng = random.new(seed)
  count = 1 + rng.below(6)
  costs = List.filled_by(1 << count, _ => rng.below(20))
  outcome = improve(Switches { count, costs }, 0, 1000, Options { tenure, max_runners_up: 64 })
  expect outcome.runners_up.size == costs.size - 1
}

test "when every move is forbidden, a feature that stays doesn't make the way back look new" {
  links: List<Link> = [
    Link { from: 0, to: 1, adds: ['a'] },
    Link { from: 1, to: 0, adds: ['k'], removes: ['a', 'k'] },
    Link { from: 1, to: 2, adds: ['b'], removes: ['a'] },
  ]

  last = improve(Network { costs: [0, 1, 2], links }, 0, 2).trace[1]
  expect (last.move, last.reason) == (2, :all_forbidden)
}

test "steering doesn't take a feature that stays in the solution for a rare one" {
  // Feature k is there from the start, or from step 1.
  first_adds: List<Char> = each(['a'], ['a', 'k'])
  links: List<Link> = [
    Link { from: 0, to: 1, adds: first_adds },
    Link { from: 1, to: 2, adds: ['k'], removes: ['k'] },
    Link { from: 1, to: 3, adds: ['b'] },
  ]

  options = Options { tenure: 0, patience: 0 }
  last = improve(Network { costs: [0, 1, 2, 3], links }, 0, 2, options).trace[1]
  expect (last.move, last.is_steering) == (3, true)
}

test "a run that fails partway keeps the steps that it took" {
  var search = Search.new(Counter { change: -1, delta: -1 }, Int.min_value() + 3)
  expect search.run(9) fails :cost_overflow(4)
  expect (search.steps, search.trace.size, search.runners_up().size) == (3, 3, 3)
  expect search.best().solution == Int.min_value()
}

test "a move that changes nothing doesn't keep it in a dead end" {
  // The way out is seven steps uphill, and staying put is always cheaper than the next of them.
  costs: List<Int> = [1, 2, 3, 4, 5, 6, 7, 8, 0]
  kept: List<Char> = each([], ['k'])
  var links = List<Link>()
  for from, feature in "abcdefgh".char_list() {
    links.push(Link { from, to: from, adds: kept, removes: kept })
    links.push(Link { from, to: from + 1, adds: [feature] })
    links.push(Link { from: from + 1, to: from, removes: [feature] })
  }

  outcome = improve(Network { costs, links }, 0, 1000, Options { target: 0 })
  expect (outcome.best.cost, outcome.steps) == (0, 8)
}

test "steering doesn't take a feature for gone when one of its two copies is removed" {
  // By step 5, four solutions have had a, and two have had b.
  links: List<Link> = [
    Link { from: 0, to: 1, adds: ['a', 'a'] },
    Link { from: 1, to: 2, adds: ['b'], removes: ['a'] },
    Link { from: 2, to: 3, adds: ['c'] },
    Link { from: 3, to: 4, removes: ['b'] },
    Link { from: 4, to: 5, adds: ['a'] },
    Link { from: 4, to: 6, adds: ['b'] },
  ]

  options = Options { tenure: 0, patience: 0 }
  last = improve(Network { costs: [0, 1, 2, 3, 4, 5, 6], links }, 0, 5, options).trace[4]
  expect (last.move, last.is_steering) == (6, true)
}

test "a step's line speaks only of its own bans, which an earlier step's may outlast" {
  // Each odd step adds a. Repeats lengthen the tenure until step 5, and then it shrinks quickly.
  links = List.filled_by(7, from => if from % 2 == 0 {
    Link { from, to: from + 1, adds: ['a'] }
  } else {
    Link { from, to: from + 1, removes: ['a'] }
  })

  options = Options { tenure: 20, relax_after: 1 }
  trace = improve(Network { costs: [0, 1, 0, 1, 0, 1, 2, 3], links }, 0, 7, options).trace
  expect (trace[4].bans_end, trace[6].bans_end) == (30, 28)
  expect "{trace[6]}"
    == "step 7: 7 makes the cost 3, forbidden like every other move, its bans end on step 28"
}

test "a move without features is forbidden once it leads to a state that's been visited" {
  links: List<Link> = [
    Link { from: 0, to: 1 },
    Link { from: 0, to: 3, adds: ['x'] },
    Link { from: 1, to: 2, adds: ['x'] },
    Link { from: 2, to: 0, removes: ['x'] },
    Link { from: 3, to: 4, adds: ['y'] },
  ]

  outcome = improve(Network { costs: [5, 6, 7, 8, 0], links }, 0, 9)
  expect outcome.trace.map(step => (step.cost, step.reason))
    == [(6, :allowed), (7, :allowed), (5, :all_forbidden), (8, :all_forbidden), (0, :allowed)]
  expect outcome.best.step == 5 and outcome.ending == :no_moves
}

test "it reaches every state of a small network, whichever moves list no features" (seed: Int) {
  // No two places cost the same, though many have the same features. A ring joins them all, and
  // the other links may lead anywhere, even to where they begin.
  var rng = random.new(seed)
  count = 2 + rng.below(9)
  costs = rng.sample(List.filled_by(40, cost => cost), count)
  features = List.filled_by(count, _ => "xy".char_list().filter(_ => rng.chance(0.5)))
  var ends = List.filled_by(count, from => (from, (from + 1) % count))
  for _ in 0..rng.below(2 * count) { ends.push((rng.below(count), rng.below(count))) }
  rng.shuffle(edit ends)
  links = ends.map(((from, to)) => Link {
    from,
    to,
    adds: features[to].filter(feature => not features[from].has(feature)),
    removes: features[from].filter(feature => not features[to].has(feature)),
  })

  options = Options { tenure: rng.below(9), steering_steps: rng.below(6) }
  expect improve(Network { costs, links }, 0, 1000, options).runners_up.size == count - 1
}
