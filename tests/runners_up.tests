// Which solutions are listed as runners-up, on problems that offer one move at a time.

import tabu { Options, improve }
import ./problems { Link, Network }

// Each place is given by its features and its cost, and is reached on the step of the same number.
fn walk(places: [(Str, Int)]) -> Network {
  var links = List<Link>()
  for to in 1..places.size {
    (before, after) = (places[to - 1].0, places[to].0)
    links.push(Link {
      from: to - 1,
      to,
      adds: only_in(after, before),
      removes: only_in(before, after),
    })
  }

  Network { costs: places.map(place => place.1), links }
}

fn only_in(features: Str, others: Str) -> List<Char> {
  features.char_list().filter(feature => not others.char_list().has(feature))
}

fn downhill() -> Network {
  walk([("", 50), ("a", 40), ("ab", 30), ("abc", 20), ("abcd", 10)])
}

// The steps of the runners-up, which mustn't depend on the trace or on cost checks.
fn listed(problem: Network, options: Options) -> List<Int> {
  outcome = improve(problem, 0, 99, options)
  bare = improve(problem, 0, 99, Options { ..options, keeps_trace: false, checks_costs: false })
  expect bare == tabu.Outcome { ..outcome, trace: [] }
  expect outcome.runners_up.all(found => found.solution == found.step)
  outcome.runners_up.map(found => Int(found.step))
}

test "a margin leaves out what costs more than the best plus the margin" {
  expect listed(downhill(), Options {}) == [3, 2, 1, 0]
  expect listed(downhill(), Options { margin: 20 }) == [3, 2]
  expect listed(downhill(), Options { margin: 19 }) == [3]
  expect listed(downhill(), Options { margin: -1 }) == []
}

test "a margin of 0 keeps a tie, and a negative one doesn't" {
  tied = walk([("", 5), ("a", 6), ("ab", 5)])
  expect listed(tied, Options { margin: 0 }) == [2]
  expect listed(tied, Options { margin: each(-1, Int.min_value()) }) == []
}

test "a margin is exact at the ends of an Int's range" {
  (lowest, highest) = (Int.min_value(), Int.max_value())
  options = Options { margin: highest }
  expect listed(walk([("", highest), ("a", -1), ("ab", lowest)]), options) == [1]
  expect listed(walk([("", highest), ("a", 0), ("ab", lowest)]), options) == []
  expect listed(downhill(), options) == [3, 2, 1, 0]
}
