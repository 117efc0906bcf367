// Notices when the search comes back to a state, without keeping any solution.

import random

// The largest prime in a u64. Fingerprints are sums modulo this, so that any number of copies of a
// feature is as random as one is. Modulo 2^64, each doubling would lose a bit.
const prime: u64 = 0xffff_ffff_ffff_ffc5

type Fingerprint = u64 where it < prime

// Two solutions are the same state if they have the same features and the same cost.
//
// The features are known by the solution's fingerprint. Each feature has a random one of its own,
// which is added when the feature is and subtracted when it's removed. The start's fingerprint is
// 0, so nobody has to list its features.
internal type States<Feature: Key + Copy + Owned> {
  feature_fingerprints: Map<Feature, Fingerprint>,
  // Its seed is fixed, so that the same input gives the same search. Don't scramble a counter in
  // its place: with SplitMix64, the 134th number is twice the 67th, and there are many such pairs.
  rng: random.Rng,
  fingerprint: Fingerprint,
  internal readonly last_visits: Map<(u64, Int), Size>,
}

internal fn States.new(start_cost: Int) -> States<Feature> {
  States {
    feature_fingerprints: Map(),
    rng: random.new(0),
    fingerprint: 0,
    last_visits: Map.of_pairs([((0, start_cost), 0)]),
  }
}

// Follows a move, and returns the step that was last in the state that it leads to, if any was.
internal fn States.visit(
  edit self,
  added: [Feature],
  removed: [Feature],
  cost: Int,
  step: Size,
) -> Size? {
  claim if added.is_empty() and removed.is_empty() {
    (result is not none) == (old self).has_visited(cost)
  }

  claim if result is not none {
    any state, _ in old @last_visits { state.1 == cost }
  }

  claim every state, _ in @last_visits { state.1 == cost or (old @last_visits).has(state) }

  for feature in added { @fingerprint = plus(@fingerprint, @fingerprint_of(feature)) }
  for feature in removed { @fingerprint = minus(@fingerprint, @fingerprint_of(feature)) }
  @last_visits.put((@fingerprint, cost), step)
}

// Returns the step that was last in the state that a move would lead to, if any was.
internal fn States.last_visit_after(self, adds: [Feature], removes: [Feature], cost: Int) -> Size? {
  claim if adds.is_empty() and removes.is_empty() { (result is not none) == @has_visited(cost) }

  var fingerprint = @fingerprint
  for feature in adds {
    fingerprint = plus(fingerprint, try @fingerprint_in_move(feature, adds, removes))
  }

  for feature in removes {
    invariant if adds.is_empty() and removes.is_empty() { fingerprint == @fingerprint }

    fingerprint = minus(fingerprint, try @fingerprint_in_move(feature, adds, removes))
  }

  @last_visits.get((fingerprint, cost))
}

// Whether a state with the current features and this cost is known to have been visited.
internal spec fn States.has_visited(self, cost: Int) -> Bool {
  Int.min_value() <= cost <= Int.max_value() and @last_visits.has((@fingerprint, cost))
}

// A feature that has no fingerprint has never changed, so changing it leads somewhere new, and this
// returns none. But a move that removes it as often as it adds it doesn't change it.
fn States.fingerprint_in_move(
  self,
  feature: Feature,
  adds: [Feature],
  removes: [Feature],
) -> Fingerprint? {
  if @feature_fingerprints.get(feature) is some(known) { return known }
  if stays(feature, adds, removes) { 0 } else { none }
}

// Whether a move removes this feature as often as it adds it.
internal fn stays<Feature: Key + Copy + Owned>(
  feature: Feature,
  adds: [Feature],
  removes: [Feature],
) -> Bool {
  adds.count(other => other == feature) == removes.count(other => other == feature)
}

fn States.fingerprint_of(edit self, feature: Feature) -> Fingerprint {
  @feature_fingerprints.get_or_insert_by(feature, () => @rng.next() % prime)
}

fn plus(a: Fingerprint, b: Fingerprint) -> Fingerprint {
  claim result == (a + b) % prime

  if a < prime - b { a + b } else { a - (prime - b) }
}

fn minus(a: Fingerprint, b: Fingerprint) -> Fingerprint {
  claim (result + b) % prime == a

  if a >= b { a - b } else { a + (prime - b) }
}
