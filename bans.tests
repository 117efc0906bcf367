test "a ban holds up to its end, and not on it" {
  var bans = Bans<Int>.new()
  bans.ban_undoing(added: [1], removed: [2], end: 5)
  step = each(1..=6)
  expect bans.is_banned(adds: [2], removes: [], step: step) == (step < 5)
  expect bans.is_banned(adds: [], removes: [1], step: step) == (step < 5)
}

test "only the reverse of a change is banned" {
  var bans = Bans<Int>.new()
  bans.ban_undoing(added: [1], removed: [2], end: 5)
  expect not bans.is_banned(adds: [1, 3], removes: [2, 4], step: 2)
}

test "a move waits for the last of the bans on it" {
  var bans = Bans<Int>.new()
  bans.ban_undoing(added: [1], removed: [], end: 9)
  bans.ban_undoing(added: [], removed: [2], end: 4)
  expect bans.is_banned(adds: [2, 3], removes: [1], step: 8)
  expect not bans.is_banned(adds: [2, 3], removes: [1], step: 9)
}

test "a shorter ban doesn't cut a longer one short" {
  var bans = Bans<Int>.new()
  bans.ban_undoing(added: [1], removed: [], end: 9)
  bans.ban_undoing(added: [1], removed: [], end: 4)
  expect bans.may_remove_from(1) == 9
}
