import ./colors { Color, Colors }

test "a state is known by its features, whatever the way to it" {
  var states = States<Char>.new(0)
  expect states.visit(added: ['a'], removed: [], cost: 0, step: 1) is none
  expect states.visit(added: ['b'], removed: ['z'], cost: 0, step: 2) is none
  expect states.visit(added: [], removed: ['a'], cost: 0, step: 3) is none
  expect states.visit(added: ['z', 'a'], removed: ['b'], cost: 0, step: 4) == 1
  expect states.visit(added: [], removed: ['a'], cost: 0, step: 5) == 0
  expect states.visit(added: ['a'], removed: [], cost: 0, step: 6) == 4
}

test "the same features at another cost are another state" {
  var states = States<Char>.new(5)
  expect states.visit(added: [], removed: [], cost: 6, step: 1) is none
  expect states.visit(added: [], removed: [], cost: 5, step: 2) == 0
}

test "no two sets of 16 features are mistaken for each other" {
  // A Gray code visits each set once, by changing one feature at a time.
  var states = States<Int>.new(0)
  for step in 1..1 << 16 {
    before = (step - 1) ^ ((step - 1) >> 1)
    after = step ^ (step >> 1)
    changed = [before ^ after]
    earlier = if after > before {
      states.visit(changed, [], 0, step)
    } else {
      states.visit([], changed, 0, step)
    }

    expect earlier is none
  }
}

test "no two handfuls of copies are mistaken for each other" {
  // Each handful is added to the start and then taken away. It's up to 16 copies of one of 2,000
  // features, or up to 4 copies each of two of 100.
  var handfuls = List<List<Int>>()
  for feature in 0..2000 {
    for copies in 1..=16 { handfuls.push(List.filled(copies, feature)) }
  }

  for feature in 0..100 {
    for other in 0..feature {
      for copies in 0..16 {
        handfuls.push(List.filled(1 + copies / 4, feature) + List.filled(1 + copies % 4, other))
      }
    }
  }

  var states = States<Int>.new(0)
  for at, handful in handfuls {
    expect states.visit(handful, [], 0, 2 * at + 1) is none
    expect states.visit([], handful, 0, 2 * at + 2) == 2 * at
  }
}

test "it can tell where a move would lead without taking it" {
  var states = States<Char>.new(5)
  _ = states.visit(added: ['a'], removed: ['z'], cost: 6, step: 1)
  expect states.last_visit_after(adds: ['z'], removes: ['a'], cost: 5) == 0
  expect states.last_visit_after(adds: [], removes: [], cost: 6) == 1
  expect states.last_visit_after(adds: [], removes: ['a'], cost: 5) is none
  expect states.last_visit_after(adds: ['b'], removes: [], cost: 6) is none
}

test "a feature that a move both adds and removes leads nowhere new, even if it has never changed" {
  states = States<Char>.new(5)
  expect states.last_visit_after(adds: ['k'], removes: ['k'], cost: 5) == 0
  expect states.last_visit_after(adds: ['k', 'k'], removes: ['k', 'k'], cost: 5) == 0
  expect states.last_visit_after(adds: ['k', 'k'], removes: ['k'], cost: 5) is none
  expect states.last_visit_after(adds: ['k'], removes: ['k', 'z'], cost: 5) is none
}

test "looking ahead agrees with taking the move" (moves: List<(Colors, Colors, Bool)>) {
  var states = States<Color>.new(0)
  for at, (adds, removes, is_dear) in moves {
    cost = if is_dear { 1 } else { 0 }
    foreseen = states.last_visit_after(adds, removes, cost)
    expect states.visit(adds, removes, cost, at + 1) == foreseen
  }
}
