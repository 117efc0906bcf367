// The search's long-term memory: for how many steps the solution has had each feature, and for how
// many it has lacked it. Steering heads for whichever has been rarest.

internal type Usage<Feature: Key + Copy + Owned> { features: Map<Feature, Use> = Map() }

// While the solution has any copies, `past_steps` leaves out that stay, which began on the step
// `since`.
data Use { copies: Size = 0, past_steps: Size = 0, since: Size = 0 }
  where copies == 0 or past_steps <= since

internal fn Usage.new() -> Usage<Feature> { Usage {} }

// Follows the move that was taken on this step.
internal fn Usage.record(edit self, added: [Feature], removed: [Feature], step: Size) {
  for feature in removed {
    edit use = @features.get_or_insert(feature, Use {})
    if use.copies == 0 {
      // A copy that no move added was part of the start, and of every solution since.
      use.past_steps = step
    } else {
      use.copies -= 1
      if use.copies == 0 { use.past_steps += step - use.since }
    }
  }

  for feature in added {
    edit use = @features.get_or_insert(feature, Use {})
    if use.copies == 0 { use.since = step }
    use.copies += 1
  }
}

// How many of the solutions before this step had the feature. One that no move has changed yet was
// in all of them or in none, and only a move that removes it shows which.
internal fn Usage.steps_with(self, feature: Feature, removes: [Feature], step: Size) -> Int {
  use = @features.get(feature) else return if removes.has(feature) { step } else { 0 }
  stay = if use.copies > 0 and use.since < step { step - use.since } else { 0 }
  use.past_steps + stay
}

// How many of the solutions so far lacked a feature, given that the current one has at least this
// many copies. If moves didn't add them all, one has been there since the start.
fn Usage.steps_without(self, feature: Feature, copies: Int) -> Size {
  use = @features.get(feature) else return 0

  // Every solution of the current stay has the feature. Before it came `since` solutions, counting
  // the start, and `past_steps` of those had it too.
  if 0 < copies <= use.copies { use.since - use.past_steps } else { 0 }
}

// Returns the use of the rarest feature that a move on this step adds. For a move that adds none,
// it's that of the rarest lack that the move makes. A move that lists no features leads toward
// nothing, so that counts as more than any other.
internal fn Usage.rarest(self, adds: [Feature], removes: [Feature], step: Size) -> Int {
  claim every feature in adds { result <= @steps_with(feature, removes, step) }
  claim if adds.is_empty() {
    @is_rarest_lack(result, removes)
  } else {
    any feature in adds { result == @steps_with(feature, removes, step) }
  }

  if adds.is_empty() { return @rarest_lack(removes) }
  fewest_steps(adds, feature => @steps_with(feature, removes, step))
}

fn Usage.rarest_lack(self, removes: [Feature]) -> Int {
  claim result >= 0 and @is_rarest_lack(result, removes)

  // Most such moves remove one feature, and a Map for each would make steering three times as slow.
  if removes is [only] { return @steps_without(only, 1) }

  // A feature that has never changed was never lacked.
  copies = @count_copies(removes) else return 0
  fewest_steps(removes, feature => @steps_without(feature, copies[feature]))
}

spec fn Usage.is_rarest_lack(self, steps: Int, removes: [Feature]) -> Bool {
  if removes.is_empty() { return steps == Int.max_value() }
  (every feature in removes { steps <= @steps_without(feature, removes.count_of(feature)) })
    and any feature in removes { steps == @steps_without(feature, removes.count_of(feature)) }
}

// How many times each feature is listed, or none if one of them has never changed.
fn Usage.count_copies(self, listed: [Feature]) -> Map<Feature, Int>? {
  claim (result is none) == any feature in listed { not @features.has(feature) }
  claim if result is some(copies) {
    every feature: Feature { (copies.get(feature) else 0) == listed.count_of(feature) }
  }

  var copies = Map<Feature, Int>()
  for at, feature in listed {
    invariant every other: Feature { (copies.get(other) else 0) == listed[..at].count_of(other) }
    invariant copies.size <= @features.size
    invariant every other, count in copies { @features.has(other) and count <= at }

    if not @features.has(feature) { return none }
    if edit copies.get(feature) is some(count) {
      count += 1
    } else {
      // The Map has room. The claims on choosing a move need that, to know that ranking it returns.
      proof pigeonhole(copies.keys() + [feature], other => other, @features.keys())
      copies[feature] = 1
    }
  }

  copies
}

// The least that `steps_of` gives for any of these features, or the largest Int if there are none.
fn fewest_steps<Feature: Key + Copy + Owned>(
  features: [Feature],
  steps_of: pure fn(Feature) -> Int,
) -> Int {
  var least = Int.max_value()
  for at, feature in features {
    invariant least >= 0 and every done in features[..at] { least <= steps_of(done) }
    invariant if at == 0 {
      least == Int.max_value()
    } else {
      any done in features { least == steps_of(done) }
    }

    least = min(least, steps_of(feature))

    // None can be fewer, and `steps_of` may take a pass over the move's features.
    if least == 0 { break }
  }

  least
}
