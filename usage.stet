// The search's long-term memory: for how many steps each feature has been part of the solution.

internal type Usage<Feature: Key + Copy + Owned> { features: Map<Feature, Use> = Map() }

// While the solution has any copies, `past_steps` leaves out that stay, which began on the step
// `since`.
data Use { copies: Size = 0, past_steps: Size = 0, since: Size = 0 }

internal fn Usage.new() -> Usage<Feature> { Usage {} }

// Follows the move that was taken on this step.
internal fn Usage.record(edit self, added: [Feature], removed: [Feature], step: Size) {
  for feature in removed {
    edit use = @features.get_or_insert(feature, Use {})
    if use.copies == 0 {
      // A copy that no move added was part of the start, and of every solution since.
      use.past_steps = step
    } else {
      use.copies -= 1
      if use.copies == 0 { use.past_steps += step - use.since }
    }
  }

  for feature in added {
    edit use = @features.get_or_insert(feature, Use {})
    if use.copies == 0 { use.since = step }
    use.copies += 1
  }
}

// How many of the solutions before this step had the feature. One that no move has changed yet was
// in all of them or in none, and only a move that removes it shows which.
internal fn Usage.steps_with(self, feature: Feature, removes: [Feature], step: Size) -> Int {
  use = @features.get(feature) else return if removes.has(feature) { step } else { 0 }
  stay = if use.copies > 0 and use.since < step { step - use.since } else { 0 }
  use.past_steps + stay
}

// Returns the use of the rarest feature that a move on this step adds. A move that adds none leads
// toward nothing, so that counts as more than any feature's.
internal fn Usage.rarest(self, adds: [Feature], removes: [Feature], step: Size) -> Int {
  claim every feature in adds { result <= @steps_with(feature, removes, step) }
  claim if adds.is_empty() {
    result == Int.max_value()
  } else {
    any feature in adds { result == @steps_with(feature, removes, step) }
  }

  var least = Int.max_value()
  for feature in adds {
    least = min(least, @steps_with(feature, removes, step))

    // None can be rarer, and each feature that has never changed costs a pass over `removes`.
    if least == 0 { break }
  }

  least
}
