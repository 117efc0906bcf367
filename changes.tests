import ./colors { Color }

data Move { adds: List<Color>, removes: List<Color> }
type Moves = List<Move> where it.size <= 12

// Crosses off one of ours for each of theirs.
fn left_over(ours: [Color], theirs: [Color]) -> List<Color> {
  var left = copy ours
  for color in theirs {
    if left.find(color) is some(at) { _ = left.remove(at) }
  }

  left.sorted_by(color => Int(color))
}

test "any two steps differ as their solutions do" (moves: Moves) {
  // The start has a copy of all that will be removed, and a few that no move mentions.
  var solution: List<Color> = [Color.red, :red].list() + moves.flat_map(move => move.removes)
  var solutions: List<List<Color>> = [solution], changes = Changes<Color>.new()
  for move in moves {
    changes.record(move.adds, move.removes)
    solution = left_over(solution + move.adds, move.removes)
    solutions.push(solution)
  }

  for step, ours in solutions {
    expect changes.differences_from(step)
      == solutions.map(theirs => left_over(ours, theirs).size + left_over(theirs, ours).size)
    for other, theirs in solutions {
      expect changes.only_in(step, other).sorted_by(color => Int(color)) == left_over(ours, theirs)
    }
  }
}

test "moving an exam to another slot makes a difference of 2, and moving it on makes no more" {
  var changes = Changes<Text>.new()
  changes.record(["math on Tuesday"], ["math on Monday"])
  changes.record(["math on Friday"], ["math on Tuesday"])
  expect changes.differences_from(0) == [0, 2, 2]
  expect changes.only_in(2, 0) == ["math on Friday"] and changes.only_in(0, 2) == ["math on Monday"]
}
