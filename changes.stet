// Tells how the solutions of any two steps differ, from just what the moves added and removed.
//
// A feature's copies are counted from the start's, however many those were. They cancel out of
// every difference, so nobody has to list them.

internal type Changes<Feature: Key + Copy + Owned> {
  // A feature's number is its place in this list. Comparing solutions then needs no hashing.
  features: List<Feature> = [],
  numbers: Map<Feature, Size> = Map(),
  // The numbers of all that was added and removed, one step after another.
  added: List<Size> = [],
  removed: List<Size> = [],
  // How long those two lists were after each step, from step 0.
  ends: List<End> = [End { added: 0, removed: 0 }],
}

data End { added: Size, removed: Size }

internal fn Changes.new() -> Changes<Feature> { Changes {} }

// Follows the move of the next step.
internal fn Changes.record(edit self, adds: [Feature], removes: [Feature]) {
  for feature in adds {
    @added.push(number_of(edit @features, edit @numbers, feature))
  }

  for feature in removes {
    @removed.push(number_of(edit @features, edit @numbers, feature))
  }

  @ends.push(End { added: @added.size, removed: @removed.size })
}

fn number_of<Feature: Key + Copy + Owned>(
  edit features: List<Feature>,
  edit numbers: Map<Feature, Size>,
  feature: Feature,
) -> Size {
  if numbers.get(feature) is some(number) { return number }
  numbers[feature] = features.size
  features.push(feature)
  features.size - 1
}

// The difference between this step's solution and that of each step, from step 0.
internal fn Changes.differences_from(self, origin: Size) -> List<Int> {
  // How many more copies of each feature there are than at the origin, as the steps go by.
  var extra = @copies_at(origin).map(copies => -copies)
  var difference = extra.sum(copies => copies.abs())
  var differences: List<Int> = [difference]
  for step in 1..@ends.size {
    (before, after) = (@ends[step - 1], @ends[step])
    for number in @added[before.added..after.added] {
      difference += if extra[number] >= 0 { 1 } else { -1 }
      extra[number] += 1
    }

    for number in @removed[before.removed..after.removed] {
      difference += if extra[number] <= 0 { 1 } else { -1 }
      extra[number] -= 1
    }

    differences.push(difference)
  }

  differences
}

// The features that one step's solution has and another's lacks, once for each copy.
internal fn Changes.only_in(self, step: Size, other: Size) -> List<Feature> {
  ours = @copies_at(step)
  theirs = @copies_at(other)
  var features = List<Feature>()
  for number, feature in @features {
    for _ in theirs[number]..ours[number] { features.push(feature) }
  }

  features
}

// For each feature's number, how many more copies this step's solution has than the start.
fn Changes.copies_at(self, step: Size) -> List<Int> {
  var copies = List.filled(@features.size, 0)
  for number in @added[..@ends[step].added] { copies[number] += 1 }
  for number in @removed[..@ends[step].removed] { copies[number] -= 1 }
  copies
}
