// Which solutions are listed as runners-up, mostly on problems that offer one move at a time.

import tabu { Alternative, Options, Search, improve }
import ./helpers { as_found }
import ./problems { Chain, Change, Hills, walk }

fn downhill() -> Chain<Char> {
  walk([("", 50), ("a", 40), ("ab", 30), ("abc", 20), ("abcd", 10)])
}

// The runners-up mustn't depend on the trace or on cost checks, or on how they're asked for.
fn alternatives(problem: Chain<Char>, options: Options) -> List<Alternative<Int, Char>> {
  var search = Search.new(problem, 0, options)
  _ = search.run(99)
  others = search.alternatives()
  outcome = improve(problem, 0, 99, options)
  bare = improve(problem, 0, 99, Options { ..options, keeps_trace: false, checks_costs: false })
  expect bare == tabu.Outcome { ..outcome, trace: [] }
  expect search.runners_up() == outcome.runners_up
  expect outcome.runners_up.all(found => found.solution == found.step)
  expect outcome.runners_up == as_found(others)
  expect outcome.alternatives == if options.least_difference > 0 { others } else { [] }
  others
}

fn listed(problem: Chain<Char>, options: Options) -> List<Int> {
  alternatives(problem, options).map(other => Int(other.step))
}

// Gives each runner-up's step, with a + before each feature that it has and a - before each that it
// lacks.
fn described(others: [Alternative<Int, Char>]) -> List<Text> {
  others.map(other => {
    has = other.has.sorted().map(feature => " +{feature}")
    lacks = other.lacks.sorted().map(feature => " -{feature}")
    "{other.step}{(has + lacks).join("")}"
  })
}

test "the runners-up are the next cheapest, and one that's visited again is listed once" {
  hills = Hills { heights: [3, 5, 6, 3, 1, 4] }
  max_runners_up = each(0, 3, 10)
  places = [0, 3, 5, 1, 2].first_items(max_runners_up)
  outcome = improve(hills, 0, 40, Options { max_runners_up })
  expect outcome.best.solution == 4
  expect outcome.runners_up.map(found => found.solution) == places
  expect outcome.runners_up.all(found => found.step == found.solution)
}

test "a margin leaves out what costs more than the best plus the margin" {
  expect listed(downhill(), Options {}) == [3, 2, 1, 0]
  expect listed(downhill(), Options { margin: 20 }) == [3, 2]
  expect listed(downhill(), Options { margin: 19 }) == [3]
  expect listed(downhill(), Options { margin: -1 }) == []
}

test "a margin of 0 keeps a tie, and a negative one doesn't" {
  tied = walk([("", 5), ("a", 6), ("ab", 5)])
  least_difference = each(0, 2)
  expect listed(tied, Options { margin: 0, least_difference }) == [2]
  expect listed(tied, Options { margin: each(-1, Int.min_value()), least_difference }) == []
}

test "a margin is exact at the ends of an Int's range" {
  (lowest, highest) = (Int.min_value(), Int.max_value())
  options = Options { margin: highest, least_difference: each(0, 1) }
  expect listed(walk([("", highest), ("a", -1), ("ab", lowest)]), options) == [1]
  expect listed(walk([("", highest), ("a", 0), ("ab", lowest)]), options) == []
  expect listed(downhill(), options) == [3, 2, 1, 0]
}

test "the margin follows the best of a paused search" {
  problem = walk([("", 50), ("a", 40), ("ab", 38), ("abc", 20), ("abcd", 25), ("abcde", 19)])
  options = Options { margin: 5, checks_costs: each(true, false), least_difference: each(0, 1) }
  var search = Search.new(problem, 0, options)
  pauses: List<(Int, List<Int>)> = [(1, []), (2, [1]), (3, []), (3, [4]), (5, [3])]
  for (best, runners_up) in pauses {
    _ = search.step()
    expect search.best().step == best
    expect search.runners_up().map(found => Int(found.step)) == runners_up
  }
}

test "the runners-up are at least the least difference apart" {
  expect described(alternatives(downhill(), Options { least_difference: 2 }))
    == ["2 -c -d", "0 -a -b -c -d"]
  expect listed(downhill(), Options { least_difference: 4 }) == [0]
  expect listed(downhill(), Options { least_difference: 5 }) == []
  expect listed(downhill(), Options { least_difference: 2, max_runners_up: 0 }) == []
}

test "a later find makes room for a solution that was crowded out or too near" {
  max_runners_up = each(1, 10)
  options = Options { least_difference: 2, max_runners_up, keeps_trace: each(true, false) }
  var search = Search.new(downhill(), 0, options)
  expect search.alternatives().is_empty()
  _ = search.run(3)
  expect search.best().step == 3 and described(search.alternatives()) == ["1 -b -c"]
  _ = search.step()
  both: List<Text> = ["2 -c -d", "0 -a -b -c -d"]
  expect described(search.alternatives()) == both.first_items(max_runners_up)
}

test "a margin works with a least difference" {
  expect listed(downhill(), Options { least_difference: 2, margin: 20 }) == [2]
  expect listed(downhill(), Options { least_difference: 2, margin: 19 }) == []
}

test "a solution that's far from the best is left out if it's near an earlier runner-up" {
  uphill = walk([("", 0), ("a", 9), ("ab", 5), ("abc", 5), ("bc", 5)])
  expect described(alternatives(uphill, Options { least_difference: 2 })) == ["2 +a +b", "4 +b +c"]
}

test "each copy of a feature counts, and cost doesn't" {
  changes: List<Change<Char>> = [
    Change { cost: 2, adds: ['a', 'a'], removes: ['x'] },
    Change { cost: 3, adds: ['a'], removes: ['a'] },
  ]

  copies = Chain { start_cost: 1, changes }
  expect described(alternatives(copies, Options { least_difference: each(1, 3) })) == ["1 +a +a -x"]
  expect listed(copies, Options {}) == [1, 2]
  expect listed(copies, Options { least_difference: 4 }) == []
}

test "features are listed in the order that the search met them" {
  changes: List<Change<Char>> = [
    Change { cost: 5, adds: ['c', 'a'] },
    Change { cost: 1, adds: ['b', 'c'] },
  ]
  expect alternatives(Chain { start_cost: 9, changes }, Options { least_difference: 1 }) == [
    Alternative { solution: 1, cost: 5, step: 1, has: [], lacks: ['c', 'b'] },
    Alternative { solution: 0, cost: 9, step: 0, has: [], lacks: ['c', 'c', 'a', 'b'] },
  ]
}

test "a step that fails changes no runner-up" {
  var problem = walk([("", 5), ("a", 3), ("", 5), ("bc", 1)])
  problem.changes[2].surcharge = 1
  var search =
    Search.new(problem, 0, Options { least_difference: 1, keeps_trace: each(true, false) })
  _ = search.run(2)
  before = search.alternatives()
  expect search.best().step == 1 and described(before) == ["0 -a"]
  expect search.step() fails :wrong_delta(3, 1, 2)
  expect search.best().step == 1 and search.alternatives() == before
}

test "a paused search with a least difference gives its runners-up in the usual way" {
  var search = Search.new(downhill(), 0, Options { least_difference: 2 })
  _ = search.run(3)
  expect search.runners_up().map(found => Int(found.step)) == [1]
  _ = search.step()
  expect search.runners_up().map(found => Int(found.step)) == [2, 0]
}

const with_start = Options { lists_start: true }

test "the start comes last, as an extra, when the list is full" {
  expect listed(downhill(), Options { max_runners_up: 2 }) == [3, 2]
  expect listed(downhill(), Options { ..with_start, max_runners_up: 2 }) == [3, 2, 0]
  expect listed(downhill(), Options { ..with_start, max_runners_up: 4 }) == [3, 2, 1, 0]
  expect alternatives(downhill(), Options { ..with_start, max_runners_up: 0 })
    == [Alternative { solution: 0, cost: 50, step: 0, has: [], lacks: [] }]
}

test "the start is listed even if it's past the margin" {
  least_difference = each(0, 1)
  expect listed(downhill(), Options { ..with_start, least_difference, margin: 10 }) == [3, 0]
  expect listed(downhill(), Options { ..with_start, least_difference, margin: -1 }) == [0]
  expect listed(downhill(), Options { ..with_start, least_difference, margin: 40 }) == [3, 2, 1, 0]
}

test "a start that's the best isn't a runner-up too" {
  tied = walk([("", 5), ("a", 7), ("ab", 5)])
  options = Options { ..with_start, least_difference: each(0, 1) }
  expect improve(tied, 0, 99, options).best.step == 0
  expect listed(tied, options) == [2, 1]
  expect listed(tied, Options { ..options, max_runners_up: 1 }) == [2]
}

test "a start that stays the best isn't listed, however the search ends" {
  uphill = walk([("", 5), ("a", 6), ("ab", 7)])
  (max_steps, steps) = each((0, 0), (2, 2), (3, 2))
  outcome = improve(uphill, 0, max_steps, with_start)
  expect outcome.ending == if max_steps == 3 { :no_moves } else { :out_of_steps }
  expect outcome.steps == steps and outcome.best.step == 0
  expect outcome.runners_up.map(found => Int(found.step)) == if steps == 0 { [] } else { [1, 2] }
}

test "a start that's a runner-up already keeps its place" {
  dip = walk([("", 20), ("a", 10), ("ab", 20), ("abc", 30)])
  options = Options { ..with_start, max_runners_up: 2, least_difference: each(0, 1) }
  expect improve(dip, 0, 99, options).best.step == 1
  expect listed(dip, options) == [0, 2]
}

test "a start that was visited again is listed once, as step 0" {
  back = walk([("", 9), ("a", 1), ("", 9), ("b", 2)])
  expect listed(back, Options { ..with_start, max_runners_up: 1, least_difference: each(0, 1) })
    == [3, 0]
}

test "with a least difference, the start says what it has and lacks" {
  options = Options { ..with_start, least_difference: 2 }
  expect described(alternatives(downhill(), Options { ..options, max_runners_up: 1 }))
    == ["2 -c -d", "0 -a -b -c -d"]
  expect described(alternatives(downhill(), Options { ..options, margin: 19 })) == ["0 -a -b -c -d"]

  swap = walk([("xy", 9), ("ay", 1)])
  expect described(alternatives(swap, Options { ..options, margin: 0 })) == ["0 +x -a"]
}

test "a paused search lists its start" {
  options = Options {
    ..with_start,
    max_runners_up: 1,
    least_difference: each(0, 1),
    keeps_trace: each(true, false),
    checks_costs: each(true, false),
  }

  var search = Search.new(downhill(), 0, options)
  lists: List<List<Int>> = [[], [0], [1, 0], [2, 0]]
  for steps in lists {
    expect search.runners_up().map(found => Int(found.step)) == steps
    _ = search.step()
  }
}

// Any two solutions that come back differ by the least difference, and the start is no exception.
test "a start that's too near the best or a runner-up isn't added" {
  expect listed(downhill(), Options { ..with_start, least_difference: 5 }) == []

  // Step 1 is one feature from the start, and three from the best.
  expect listed(downhill(), Options { ..with_start, least_difference: 3 }) == [1]

  // It only counts while it's listed.
  expect listed(downhill(), Options { ..with_start, least_difference: 3, margin: 29 }) == [0]

  // Here the start is next to the best, and would come after a runner-up that costs more.
  uphill = walk([("", 2), ("a", 1), ("abc", 9)])
  expect listed(uphill, Options { ..with_start, least_difference: 2 }) == [2]
}
