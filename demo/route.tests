import tabu

// Tries every order of the stops from `at` on.
fn shortest(town: Town, edit route: List<Int>, at: Int) -> Int {
  if at == route.size { return town.cost(route) }
  var least = Int.max_value()
  for other in at..route.size {
    route.swap(at, other)
    least = min(least, shortest(town, edit route, at + 1))
    route.swap(at, other)
  }

  least
}

test "it finds the shortest round of a small town" {
  stop_count = each(1..=8)
  town = Town.scattered(stop_count, seed: each(0..4))
  var route = List.filled_by(stop_count, stop => stop)
  expect tabu.improve(town, route, 300).best.cost == shortest(town, edit route, 1)
}

test "a round that's driven backward is the same state" {
  // Five stops have 24 orders from the first, which make 12 rounds.
  options = tabu.Options { max_runners_up: 99 }
  outcome = tabu.improve(Town.scattered(5, seed: 1), [0, 1, 2, 3, 4], 500, options)
  expect outcome.runners_up.size == 11
}
