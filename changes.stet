// Tells how the solutions of any two steps differ, from just what the moves added and removed.
//
// A feature's copies are counted from the start's, however many those were. They cancel out of
// every difference, so nobody has to list them.

part proofs/changes

internal type Changes<Feature: Key + Copy + Owned> {
  numbering: Numbering<Feature> = Numbering {},
  // The numbers of all that was added and removed, one step after another.
  added: List<Size> = [],
  removed: List<Size> = [],
  // How long those two lists were after each step, from step 0.
  ends: List<End> = [End { added: 0, removed: 0 }],
}
  claim every number in @added { number < @numbering.features.size }
  claim every number in @removed { number < @numbering.features.size }
  claim @ends.last() is some(end) and end.added == @added.size and end.removed == @removed.size
  claim @ends.first() == End { added: 0, removed: 0 }
  claim every end in @ends { end.added <= @added.size and end.removed <= @removed.size }

data End { added: Size, removed: Size }

// A feature's number is its place in the list, so comparing solutions needs no hashing.
type Numbering<Feature: Key + Copy + Owned> {
  features: List<Feature> = [],
  numbers: Map<Feature, Size> = Map(),
}
  claim every number, feature in @features { @numbers.get(feature) == number }
  claim every feature, number in @numbers { @features.get(number) == feature }

internal spec fn Changes.steps(self) -> Int { @ends.size - 1 }

// How many more copies of a feature this step's solution has than the start.
internal spec fn Changes.copies(self, step: Int, feature: Feature) -> Int {
  if @numbering.numbers.get(feature) is some(number) { @copies_by_number(step, number) } else { 0 }
}

spec fn Changes.copies_by_number(self, step: Int, number: Size) -> Int {
  end = @ends.get(step) else return 0
  @added[..end.added].count_of(number) - @removed[..end.removed].count_of(number)
}

// The difference between two steps' solutions. The list has each feature that has changed, once.
internal spec fn Changes.difference(self, step: Int, other: Int) -> Int {
  claim step != other or result == 0

  @numbering.features.sum(feature => (@copies(step, feature) - @copies(other, feature)).abs())
}

internal spec fn Changes.count_only_in(self, step: Int, other: Int) -> Int {
  @numbering.features.sum(feature => max(@copies(step, feature) - @copies(other, feature), 0))
}

internal fn Changes.new() -> Changes<Feature> {
  claim result.steps() == 0
  claim every feature: Feature { result.copies(0, feature) == 0 }

  Changes {}
}

// Follows the move of the next step.
internal fn Changes.record(edit self, adds: [Feature], removes: [Feature]) {
  spec last = (old self).steps()

  claim @steps() == last + 1
  claim every feature: Feature {
    @copies(last + 1, feature)
      == (old self).copies(last, feature) + adds.count_of(feature) - removes.count_of(feature)
  }

  claim every feature: Feature {
    every step in 0..=last { @copies(step, feature) == (old self).copies(step, feature) }
  }

  @numbering.push_numbers(adds, edit @added)
  @numbering.push_numbers(removes, edit @removed)
  @ends.push(End { added: @added.size, removed: @removed.size })
  proof counts_the_move(old self, self, adds, removes)
}

fn Numbering.push_numbers(edit self, features: [Feature], edit list: List<Size>) {
  claim (old @features).is_prefix_of(@features)
  claim @has_pushed(features, old list, list)

  for feature in features { list.push(@number_of(feature)) }
}

spec fn Numbering.has_pushed(self, features: [Feature], before: [Size], after: [Size]) -> Bool {
  before.is_prefix_of(after)
    and after.size == before.size + features.size
    and every at in before.size..after.size {
      @features.get(after[at]) == features[at - before.size]
    }
}

fn Numbering.number_of(edit self, feature: Feature) -> Size {
  claim (old @features).is_prefix_of(@features) and @features.get(result) == feature

  if @numbers.get(feature) is some(number) { return number }
  @numbers[feature] = @features.size
  @features.push(feature)
  @features.size - 1
}

// The difference between this step's solution and that of each step, from step 0.
internal fn Changes.differences_from(self, origin: Size) -> List<Int> {
  claim result.size == @steps() + 1
  claim every step, difference in result { difference == @difference(step, origin) }

  // How many more copies of each feature there are than at the origin, as the steps go by.
  var extra = @copies_at(origin).map(copies => -copies)
  var difference = extra.sum(copies => copies.abs())
  var differences: List<Int> = [difference]
  for step in 1..@ends.size {
    invariant differences.size == step and @is_extra(extra, step - 1, origin)
    invariant difference == extra.sum(copies => copies.abs())
    invariant every done, found in differences { found == @difference(done, origin) }

    (before, after) = (@ends[step - 1], @ends[step])
    difference += shift(edit extra, @added[before.added..after.added], 1)
    difference += shift(edit extra, @removed[before.removed..after.removed], -1)
    differences.push(difference)
    proof adds_up(self, extra, step, origin)
  }

  differences
}

// Changes the copies of each of these features, and returns how much the difference grows.
fn shift(edit extra: [Int], numbers: [Size], change: Int) -> Int {
  proved require change == 1 or change == -1
  claim every number, copies in extra {
    copies == (old extra)[number] + change * numbers.count_of(number)
  }

  claim result == extra.sum(copies => copies.abs()) - (old extra).sum(copies => copies.abs())

  var growth = 0
  for number in numbers {
    growth += (extra[number] + change).abs() - extra[number].abs()
    extra[number] += change
  }

  growth
}

// The features that one step's solution has and another's lacks, once for each copy.
internal fn Changes.only_in(self, step: Size, other: Size) -> List<Feature> {
  claim every feature: Feature {
    result.count_of(feature) == max(@copies(step, feature) - @copies(other, feature), 0)
  }

  claim result.size == @count_only_in(step, other)

  ours = @copies_at(step)
  theirs = @copies_at(other)
  var features = List<Feature>()
  for number, feature in @numbering.features {
    invariant every any_one: Feature {
      features.count_of(any_one)
        == if @numbering.numbers.get(any_one) is some(at) and at < number {
          max(ours[at] - theirs[at], 0)
        } else {
          0
        }
    }

    invariant features.size == @numbering.features[..number].sum(
      each => max(@copies(step, each) - @copies(other, each), 0)
    )

    spec before = features
    for count in 0..ours[number] - theirs[number] {
      invariant every any_one: Feature {
        features.count_of(any_one)
          == before.count_of(any_one) + if any_one == feature { count } else { 0 }
      }

      invariant features.size == before.size + count

      features.push(feature)
    }
  }

  features
}

// For each feature's number, how many more copies this step's solution has than the start.
fn Changes.copies_at(self, step: Size) -> List<Int> {
  claim result.size == @numbering.features.size
  claim every number, copies in result { copies == @copies_by_number(step, number) }

  var copies = List.filled(@numbering.features.size, 0)
  for number in @added[..@ends[step].added] { copies[number] += 1 }
  for number in @removed[..@ends[step].removed] { copies[number] -= 1 }
  copies
}
