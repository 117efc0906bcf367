test "a ban holds up to its end, and not on it" {
  var bans = Bans<Int>.new()
  bans.forbid_undoing(added: [1], removed: [2], end: 5)
  expect bans.free_from(adds: [2], removes: [], now: 4) == 5
  expect bans.free_from(adds: [], removes: [1], now: 4) == 5
  expect bans.free_from(adds: [2], removes: [1], now: 5) == 5
  expect bans.free_from(adds: [2], removes: [1], now: 6) == 6
}

test "only the reverse of a change is banned" {
  var bans = Bans<Int>.new()
  bans.forbid_undoing(added: [1], removed: [2], end: 5)
  expect bans.free_from(adds: [1, 3], removes: [2, 4], now: 2) == 2
}

test "a move waits for the last of the bans on it" {
  var bans = Bans<Int>.new()
  bans.forbid_undoing(added: [1], removed: [], end: 9)
  bans.forbid_undoing(added: [], removed: [2], end: 4)
  expect bans.free_from(adds: [2, 3], removes: [1], now: 3) == 9
}

test "a shorter ban doesn't cut a longer one short" {
  var bans = Bans<Int>.new()
  bans.forbid_undoing(added: [1], removed: [], end: 9)
  bans.forbid_undoing(added: [1], removed: [], end: 4)
  expect bans.may_remove_from(1) == 9
}
