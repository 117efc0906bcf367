// The search's long-term memory: for how many steps each feature has been part of the solution.

internal type Usage<Feature: Key + Copy + Owned> { features: Map<Feature, Use> = Map() }

// `past_steps` leaves out the current stay, which began on the step `since`.
data Use { past_steps: Size = 0, since: Size? = none }

internal fn Usage.new() -> Usage<Feature> { Usage {} }

// Follows the move that was taken on this step.
internal fn Usage.record(edit self, added: [Feature], removed: [Feature], step: Size) {
  for feature in removed {
    // A feature that's removed without ever having been added was part of the start.
    edit use = @features.get_or_insert(feature, Use { since: 0 })
    if use.since.take() is some(since) { use.past_steps += step - since }
  }

  for feature in added {
    edit use = @features.get_or_insert(feature, Use {})
    if use.since is none { use.since = step }
  }
}

// For a feature that the solution doesn't have now, the number of steps that it has had it for.
internal fn Usage.steps_with(self, feature: Feature) -> Size {
  @features.get(feature)?.past_steps else 0
}

// Returns the use of the rarest of these features. A move that adds none leads toward nothing, so
// that counts as more than any feature's.
internal fn Usage.rarest(self, adds: [Feature]) -> Int {
  claim every feature in adds { result <= @steps_with(feature) }
  claim if adds.is_empty() {
    result == Int.max_value()
  } else {
    any feature in adds { result == @steps_with(feature) }
  }

  var least = Int.max_value()
  for feature in adds { least = min(least, @steps_with(feature)) }
  least
}
