// Getting out of dead ends and circles.

import random
import tabu { Options, improve }
import ./problems { Hills, Link, Network, Switches }

test "it climbs out of a dead end, where it would circle without bans" {
  hills = Hills { heights: [5, 3, 6, 9, 1, 4] }
  outcome = improve(hills, 1, 7)
  expect outcome.trace.map(step => step.cost) == [5, 3, 6, 9, 1, 4, 1]
  expect (outcome.best.solution, outcome.best.cost, outcome.best.step) == (4, 1, 5)
  expect outcome.ending == :out_of_steps

  forgetful = improve(hills, 1, 4, Options { tenure: 0, max_extra_tenure: 0 })
  expect forgetful.trace.map(step => step.cost) == [5, 3, 5, 3]
}

test "repeats lengthen the bans until the search gets out" {
  outcome = improve(Hills { heights: [5, 3, 6, 9, 1, 4] }, 1, 5, Options { tenure: 0 })
  expect outcome.trace.map(step => step.cost) == [5, 3, 6, 9, 1]
  expect outcome.trace.map(step => step.repeats) == [none, 0, none, none, none]
  expect outcome.trace.map(step => step.bans_end) == [2, 4, 5, 6, 7]
}

test "it doesn't circle when the bans outlast its features" {
  // These are the gaps between two people's hours, as in the README. Always undoing the oldest
  // change went round the same 12 states forever, and never found 0.
  hours = [10, 9, 8, 7, 6, 4]
  costs = List.filled_by(64, bits => {
    (2 * List.filled_by(6, job => hours[job] * ((bits >> job) & 1)).sum() - 44).abs()
  })

  expect improve(Switches { count: 6, costs }, 0, 100).best.cost == 0
}

test "a move that changes nothing doesn't keep it in a dead end" {
  // The way out is seven steps uphill, and staying put is always cheaper than the next of them.
  costs: List<Int> = [1, 2, 3, 4, 5, 6, 7, 8, 0]
  kept: List<Char> = each([], ['k'])
  var links = List<Link>()
  for from, feature in "abcdefgh".char_list() {
    links.push(Link { from, to: from, adds: kept, removes: kept })
    links.push(Link { from, to: from + 1, adds: [feature] })
    links.push(Link { from: from + 1, to: from, removes: [feature] })
  }

  outcome = improve(Network { costs, links }, 0, 1000, Options { target: 0 })
  expect (outcome.best.cost, outcome.steps) == (0, 8)
}

test "it reaches every state of a small problem, whatever the costs" (seed: Int, tenure: u8) {
  var rng = random.new(seed)
  count = 1 + rng.below(6)
  costs = List.filled_by(1 << count, _ => rng.below(20))
  outcome = improve(Switches { count, costs }, 0, 1000, Options { tenure, max_runners_up: 64 })
  expect outcome.runners_up.size == costs.size - 1
}

test "it reaches every state of a small network, whichever moves list no features" (seed: Int) {
  // No two places cost the same, though many have the same features. A ring joins them all, and
  // the other links may lead anywhere, even to where they begin.
  var rng = random.new(seed)
  count = 2 + rng.below(9)
  costs = rng.sample(List.filled_by(40, cost => cost), count)
  features = List.filled_by(count, _ => "xy".char_list().filter(_ => rng.chance(0.5)))
  var ends = List.filled_by(count, from => (from, (from + 1) % count))
  for _ in 0..rng.below(2 * count) { ends.push((rng.below(count), rng.below(count))) }
  rng.shuffle(edit ends)
  links = ends.map(((from, to)) => Link {
    from,
    to,
    adds: features[to].filter(feature => not features[from].has(feature)),
    removes: features[from].filter(feature => not features[to].has(feature)),
  })

  options = Options { tenure: rng.below(9), steering_steps: rng.below(6) }
  expect improve(Network { costs, links }, 0, 1000, options).runners_up.size == count - 1
}
