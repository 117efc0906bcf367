// It's step 3, the cost is 10 and the best so far is 5. Adding 1 is banned until step 9, and adding
// 2 until step 6. Each move is a delta and the one feature that it adds, and is known by its
// position.
fn choose(offers: [(Int, Int)], is_steering: Bool = false) -> (Int, Reason)? {
  var bans = Bans<Int>.new()
  bans.ban_undoing(added: [], removed: [1], end: 9)
  bans.ban_undoing(added: [], removed: [2], end: 6)

  // Only features 3 and 4 have been used, for one step and two.
  var usage = Usage<Int>.new()
  usage.record(added: [], removed: [3], step: 1)
  usage.record(added: [], removed: [4], step: 2)

  // Adding 1 for -3 leads back to step 0, and adding 2 for -4 to step 1.
  var states = States<Int>.new(7)
  _ = states.visit(added: [2], removed: [1], cost: 6, step: 1)
  _ = states.visit(added: [], removed: [2], cost: 10, step: 2)

  situation = Situation { step: 3, cost: 10, best_cost: 5, bans, states, usage, is_steering }
  var moves = Moves<Int, Int>.new(situation)
  for position, (delta, feature) in offers { moves.offer(position, delta, adds: [feature]) }
  moves.choice().map(choice => (choice.offer.move, choice.reason))
}

test "there's no choice without a move" { expect choose([]) is none }

test "the cheapest move wins, even uphill, and the first of those that tie" {
  expect choose([(7, 0), (3, 0), (3, 0), (4, 0)]) == (1, :allowed)
}

test "a forbidden move loses to any that's allowed" {
  expect choose([(-4, 1), (100, 0), (-4, 2)]) == (1, :allowed)
}

test "a forbidden move wins if it beats the best cost, but not if it only equals it" {
  expect choose([(-1, 0), (-6, 1)]) == (1, :beats_best)
  expect choose([(-1, 0), (-5, 1)]) == (0, :allowed)
  expect choose([(-7, 0), (-6, 1)]) == (0, :allowed)
}

test "if every move is forbidden, the cheapest to a new state wins, or else the oldest state" {
  expect choose([(-3, 1), (8, 2), (7, 2)]) == (2, :all_forbidden)
  expect choose([(-4, 2), (-3, 1)]) == (1, :all_forbidden)
}

test "the largest and smallest deltas are compared exactly" {
  expect choose([(Int.max_value(), 1), (Int.max_value(), 0)]) == (1, :allowed)
  expect choose([(0, 0), (Int.min_value(), 1)]) == (1, :beats_best)
}

test "while steering, the cheapest of the moves with the rarest feature wins" {
  expect choose([(1, 4), (9, 3), (8, 3)], is_steering: true) == (2, :allowed)
  expect choose([(1, 4), (9, 3), (8, 3)], is_steering: false) == (0, :allowed)
}

test "steering breaks no ban, and passes up no new best" {
  expect choose([(0, 1), (9, 4)], is_steering: true) == (1, :allowed)
  expect choose([(-5, 0), (-6, 4)], is_steering: true) == (1, :allowed)
}

test "a move can't win once an allowed one is as cheap" {
  var bans = Bans<Int>.new()
  bans.ban_undoing(added: [], removed: [1], end: 9)
  states = States<Int>.new(10)
  usage = Usage<Int>.new()
  situation = Situation { step: 3, cost: 10, best_cost: 5, bans, states, usage, is_steering: false }
  var moves = Moves<Int, Int>.new(situation)
  moves.offer(0, 0, adds: [1])
  expect moves.could_win(100)
  moves.offer(1, 4, adds: [2])
  expect moves.could_win(3) and not moves.could_win(4)
}
