test "a feature's use adds up over its stays" {
  var usage = Usage<Char>.new()
  usage.record(added: ['a'], removed: [], step: 2)
  usage.record(added: [], removed: ['a'], step: 5)
  usage.record(added: ['a'], removed: [], step: 10)
  usage.record(added: [], removed: ['a'], step: 11)
  expect usage.steps_with('a', removes: [], step: 20) == 4
}

test "a feature of the start has been used since step 0" {
  var usage = Usage<Char>.new()
  usage.record(added: [], removed: ['a'], step: 6)
  expect usage.steps_with('a', removes: [], step: 20) == 6
  expect usage.rarest(['a'], [], 20) == 6 and usage.rarest(['a', 'b'], [], 20) == 0
}

test "a feature that a move removes and adds again stays in use" {
  var usage = Usage<Char>.new()
  usage.record(added: ['a'], removed: ['a'], step: 2)
  usage.record(added: [], removed: ['a'], step: 5)
  expect usage.steps_with('a', removes: [], step: 20) == 5
}

test "the use of a feature that the solution still has includes its current stay" {
  var usage = Usage<Char>.new()
  usage.record(added: ['a'], removed: [], step: 2)
  expect usage.rarest(adds: ['a'], removes: ['a'], step: 9) == 7
  expect usage.rarest(adds: ['k'], removes: ['k'], step: 9) == 9
}

type Color = red | green | blue
type Colors = List<Color> where it.size <= 3

test "a feature's use is how many solutions had it" (start: Colors, moves: List<(Colors, Colors)>) {
  var usage = Usage<Color>.new(), solutions: List<List<Color>> = [start]
  for (adds, unwanted) in moves {
    var next = copy solutions[solutions.size - 1], removes = List<Color>()
    for color in unwanted {
      if next.find(color) is some(at) { removes.push(next.remove(at)) }
    }

    usage.record(adds, removes, solutions.size)
    solutions.push(next + adds)

    // What the start had can't be known until it has all been removed.
    for color in Color.all {
      if start.has(color) and solutions.all(solution => solution.has(color)) { continue }
      expect usage.steps_with(color, [], solutions.size)
        == solutions.count(solution => solution.has(color))
    }
  }
}
