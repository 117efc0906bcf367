test "the best and the pool hold the start of a stable sort by cost" (
  start: i8,
  costs: List<i8>,
  room: u8,
  margin: i8?,
) {
  max_runners_up = room % 5
  first = Found { solution: "start", cost: start, step: 0 }
  var pool = Pool<Text>.new(first, max_runners_up, margin.map(extra => Int(extra)))
  var best = Best<Text>.new(start, 0)
  var all: List<Found<Text>> = [first]
  for at, cost in costs {
    before = best.found(all[at].solution)
    beaten = best.leave(all[at].solution, cost, at + 1, pool.wants_beaten(best.cost, cost))
    pool.add("solution {at}", cost, at + 1, best, beaten, proof_only(before))
    all.push(Found { solution: "solution {at}", cost, step: at + 1 })
  }

  cheapest = best.found(all[costs.size].solution)
  all.sort_by(found => found.cost)
  expect cheapest == all[0]
  limit = if margin is some(extra) { all[0].cost + extra } else { Int.max_value() }
  expect pool.runners_up
    == all[1..].filter(found => found.cost <= limit).first_items(max_runners_up)
}
