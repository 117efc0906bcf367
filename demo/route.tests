import tabu

// Tries every order of the stops from `at` on.
fn shortest(town: Town, edit route: List<Int>, at: Int) -> Int {
  if at == route.size { return town.cost(route) }
  var least = Int.max_value()
  for other in at..route.size {
    route.swap(at, other)
    least = min(least, shortest(town, edit route, at + 1))
    route.swap(at, other)
  }

  least
}

test "it finds the shortest round of a small town" {
  stop_count = each(1..=8)
  town = Town.scattered(stop_count, seed: each(0..4))
  var route = List.filled_by(stop_count, stop => stop)
  expect tabu.improve(town, route, 300).best.cost == shortest(town, edit route, 1)
}

test "a round that's driven backward is the same state" {
  // Five stops have 24 orders from the first, which make 12 rounds.
  options = tabu.Options { max_runners_up: 99 }
  outcome = tabu.improve(Town.scattered(5, seed: 1), [0, 1, 2, 3, 4], 500, options)
  expect outcome.runners_up.size == 11
}

fn roads_of(route: [Int]) -> Set<Road> {
  Set.of(List.filled_by(route.size, at => road(route[at], route[(at + 1) % route.size])))
}

test "each alternative changes the roads that it says, and enough of them" {
  town = Town.scattered(20, seed: each(0..3))
  options = tabu.Options { max_runners_up: 4, least_difference: 10 }
  outcome = tabu.improve(town, List.filled_by(20, stop => stop), 300, options)
  expect outcome.alternatives.size == 4

  best = roads_of(outcome.best.solution)
  var above: List<Set<Road>> = [best]
  for other in outcome.alternatives {
    roads = roads_of(other.solution)
    expect other.cost == town.cost(other.solution)
    expect Set.of(other.has) == roads.difference(best)
      and Set.of(other.lacks) == best.difference(roads)
    expect above.all(earlier => roads.difference(earlier).size >= 5)
    above.push(roads)
  }
}
