// The search's long-term memory: for how many steps each feature has been part of the solution.

internal type Usage<Feature: Key + Copy + Owned> { features: Map<Feature, Use> = Map() }

// `past_steps` leaves out the current stay, which began on the step `since`.
data Use { past_steps: Size = 0, since: Size? = none }

internal fn Usage.new() -> Usage<Feature> { Usage {} }

// Follows the move that was taken on this step.
internal fn Usage.record(edit self, added: [Feature], removed: [Feature], step: Size) {
  for feature in removed {
    // A feature that's removed without ever having been added was part of the start.
    edit use = @features.get_or_insert(feature, Use { since: 0 })
    if use.since.take() is some(since) { use.past_steps += step - since }
  }

  for feature in added {
    edit use = @features.get_or_insert(feature, Use {})
    if use.since is none { use.since = step }
  }
}

// How many of the solutions before this step had the feature. One that no move has changed yet was
// in all of them or in none, and only a move that removes it shows which.
internal fn Usage.steps_with(self, feature: Feature, removes: [Feature], step: Size) -> Int {
  use = @features.get(feature) else return if removes.has(feature) { step } else { 0 }
  stay = if use.since is some(since) and since < step { step - since } else { 0 }
  use.past_steps + stay
}

// Returns the use of the rarest feature that a move on this step adds. A move that adds none leads
// toward nothing, so that counts as more than any feature's.
internal fn Usage.rarest(self, adds: [Feature], removes: [Feature], step: Size) -> Int {
  claim every feature in adds { result <= @steps_with(feature, removes, step) }
  claim if adds.is_empty() {
    result == Int.max_value()
  } else {
    any feature in adds { result == @steps_with(feature, removes, step) }
  }

  var least = Int.max_value()
  for feature in adds { least = min(least, @steps_with(feature, removes, step)) }
  least
}
