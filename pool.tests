test "the pool holds the start of a stable sort by cost" (
  start: i8,
  costs: List<i8>,
  room: u8,
  margin: i8?,
) {
  max_runners_up = room % 5
  first = Found { solution: "start", cost: start, step: 0 }
  var pool = Pool<Text>.new(first, max_runners_up, margin.map(extra => Int(extra)))
  var all: List<Found<Text>> = [first]
  for at, cost in costs {
    pool.leave(all[at].solution, cost)
    pool.add("solution {at}", cost, at + 1)
    all.push(Found { solution: "solution {at}", cost, step: at + 1 })
  }

  best = pool.copy_best(all[costs.size].solution)
  all.sort_by(found => found.cost)
  expect best == all[0]
  limit = if margin is some(extra) { all[0].cost + extra } else { Int.max_value() }
  expect pool.runners_up
    == all[1..].filter(found => found.cost <= limit).first_items(max_runners_up)
}
