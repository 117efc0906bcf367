test "the pool holds the start of a stable sort by cost" (start: i8, costs: List<i8>, room: u8) {
  max_runners_up = room % 5
  first = Found { solution: "start", cost: start, step: 0 }
  var pool = Pool<Text>.new(first, max_runners_up), all: List<Found<Text>> = [first]
  for at, cost in costs {
    pool.add("solution {at}", cost, at + 1)
    all.push(Found { solution: "solution {at}", cost, step: at + 1 })
  }

  all.sort_by(found => found.cost)
  expect pool.best == all[0]
  expect pool.runners_up == all[1..].first_items(max_runners_up)
}
