import ./colors { Color, Colors }

test "a feature's use adds up over its stays" {
  var usage = Usage<Char>.new()
  usage.record(added: ['a'], removed: [], step: 2)
  usage.record(added: [], removed: ['a'], step: 5)
  usage.record(added: ['a'], removed: [], step: 10)
  usage.record(added: [], removed: ['a'], step: 11)
  expect usage.steps_with('a', removes: [], step: 20) == 4
}

test "a feature of the start has been used since step 0" {
  var usage = Usage<Char>.new()
  usage.record(added: [], removed: ['a'], step: 6)
  expect usage.steps_with('a', removes: [], step: 20) == 6
  expect usage.rarest(['a'], [], 20) == 6 and usage.rarest(['a', 'b'], [], 20) == 0
}

test "a feature that a move removes and adds again stays in use" {
  var usage = Usage<Char>.new()
  usage.record(added: ['a'], removed: ['a'], step: 2)
  usage.record(added: [], removed: ['a'], step: 5)
  expect usage.steps_with('a', removes: [], step: 20) == 5
}

test "the use of a feature that the solution still has includes its current stay" {
  var usage = Usage<Char>.new()
  usage.record(added: ['a'], removed: [], step: 2)
  expect usage.rarest(adds: ['a'], removes: ['a'], step: 9) == 7
  expect usage.rarest(adds: ['k'], removes: ['k'], step: 9) == 9
}

test "a move that only removes is judged by the feature that was lacked for the fewest steps" {
  var usage = Usage<Char>.new()
  usage.record(added: ['a'], removed: ['b'], step: 2)
  usage.record(added: ['c'], removed: [], step: 4)
  usage.record(added: ['b'], removed: [], step: 5)
  expect usage.rarest([], ['c'], 9) == 4 and usage.rarest([], ['c', 'b'], 9) == 3
  expect usage.rarest([], ['c', 'a', 'b'], 9) == 2 and usage.rarest([], ['c', 'k'], 9) == 0
  expect usage.rarest(['c'], ['k'], 9) == 5 and usage.rarest([], [], 9) == Int.max_value()
}

test "a feature was never lacked if a move removes more copies than were added" {
  var usage = Usage<Char>.new()
  usage.record(added: ['a', 'b', 'b'], removed: ['c'], step: 3)
  expect usage.rarest([], ['a', 'a'], 9) == 0 and usage.rarest([], ['b', 'b'], 9) == 3
  expect usage.rarest([], ['c'], 9) == 0
}

test "a feature's use is how many solutions had it" (start: Colors, moves: List<(Colors, Colors)>) {
  var usage = Usage<Color>.new(), solutions: List<List<Color>> = [start]
  for (adds, unwanted) in moves {
    var next = copy solutions[solutions.size - 1], removes = List<Color>()
    for color in unwanted {
      if next.find(color) is some(at) { removes.push(next.remove(at)) }
    }

    usage.record(adds, removes, solutions.size)
    solutions.push(next + adds)

    // Removing every copy shows what the start had.
    latest = solutions[solutions.size - 1]
    for color in latest {
      expect usage.rarest([], latest.filter(other => other == color), solutions.size)
        == solutions.count(solution => not solution.has(color))
    }

    // What the start had can't be known until it has all been removed.
    for color in Color.all {
      if start.has(color) and solutions.all(solution => solution.has(color)) { continue }
      expect usage.steps_with(color, [], solutions.size)
        == solutions.count(solution => solution.has(color))
    }
  }
}
