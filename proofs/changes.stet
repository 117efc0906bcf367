// Why counting features by their numbers gives the same answers as counting the features.

part of changes

proof fn counts_by_number<Feature: Key + Copy + Owned>(
  numbering: Numbering<Feature>,
  features: [Feature],
  before: [Size],
  after: [Size],
  feature: Feature,
) {
  require numbering.has_pushed(features, before, after)
  claim if numbering.numbers.get(feature) is some(number) {
    after.count_of(number) == before.count_of(number) + features.count_of(feature)
  } else {
    features.count_of(feature) == 0
  }

  decreases features.size

  if features.size > 0 {
    counts_by_number(
      numbering,
      features[..features.size - 1],
      before,
      after[..after.size - 1],
      feature,
    )
  }
}

proof fn counts_the_move<Feature: Key + Copy + Owned>(
  before: Changes<Feature>,
  after: Changes<Feature>,
  adds: [Feature],
  removes: [Feature],
) {
  require before.numbering.features.is_prefix_of(after.numbering.features)
  require after.numbering.has_pushed(adds, before.added, after.added)
  require after.numbering.has_pushed(removes, before.removed, after.removed)
  require after.ends.size == before.ends.size + 1 and before.ends.is_prefix_of(after.ends)
  claim every feature: Feature {
    every step in 0..before.ends.size {
      after.copies(step, feature) == before.copies(step, feature)
    }
  } by {
    keeps_the_past(before, after, feature)
  }

  claim every feature: Feature {
    after.copies(after.steps(), feature)
      == before.copies(before.steps(), feature) + adds.count_of(feature) - removes.count_of(feature)
  } by {
    // The numbers that were pushed count the features that were added.
    counts_by_number(after.numbering, adds, before.added, after.added, feature)

    // And likewise for those that were removed.
    counts_by_number(after.numbering, removes, before.removed, after.removed, feature)
  }
}

proof fn keeps_the_past<Feature: Key + Copy + Owned>(
  before: Changes<Feature>,
  after: Changes<Feature>,
  feature: Feature,
) {
  require before.numbering.features.is_prefix_of(after.numbering.features)
  require before.added.is_prefix_of(after.added) and before.removed.is_prefix_of(after.removed)
  require before.ends.is_prefix_of(after.ends)
  claim every step in 0..before.ends.size {
    after.copies(step, feature) == before.copies(step, feature)
  }
}

// Whether these are how many more copies of each feature one step has than another.
spec fn Changes.is_extra(self, extra: [Int], step: Int, other: Int) -> Bool {
  extra.size == @numbering.features.size and every number in 0..@numbering.features.size {
    extra[number] == @copies_by_number(step, number) - @copies_by_number(other, number)
  }
}

proof fn adds_up<Feature: Key + Copy + Owned>(
  changes: Changes<Feature>,
  extra: [Int],
  step: Int,
  other: Int,
) {
  require changes.is_extra(extra, step, other)
  claim extra.sum(copies => copies.abs()) == changes.difference(step, other)
}

internal proof fn counts_both_ways<Feature: Key + Copy + Owned>(
  changes: Changes<Feature>,
  step: Int,
  other: Int,
) {
  claim changes.difference(step, other)
    == changes.count_only_in(step, other) + changes.count_only_in(other, step)
}
