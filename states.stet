// Notices when the search comes back to a state, without keeping any solution.

import splitmix

// Two solutions are the same state if they have the same features and the same cost.
//
// The features are known by a fingerprint: each has a scrambled 64-bit number, which is added when
// the feature is and subtracted when it's removed. The start's fingerprint is 0, so nobody has to
// list its features.
internal type States<Feature: Key + Copy + Owned> {
  numbers: Map<Feature, u64>,
  fingerprint: u64,
  internal readonly last_visits: Map<(u64, Int), Size>,
}

internal fn States.new(start_cost: Int) -> States<Feature> {
  States { numbers: Map(), fingerprint: 0, last_visits: Map.of_pairs([((0, start_cost), 0)]) }
}

// Follows a move, and returns the step that was last in the state that it leads to, if any was.
internal fn States.visit(
  edit self,
  added: [Feature],
  removed: [Feature],
  cost: Int,
  step: Size,
) -> Size? {
  for feature in added { @fingerprint +%= number_of(edit @numbers, feature) }
  for feature in removed { @fingerprint -%= number_of(edit @numbers, feature) }
  @last_visits.put((@fingerprint, cost), step)
}

// Returns the step that was last in the state that a move would lead to, if any was.
internal fn States.last_visit_after(self, adds: [Feature], removes: [Feature], cost: Int) -> Size? {
  var fingerprint = @fingerprint
  for feature in adds { fingerprint +%= try @number_in_move(feature, adds, removes) }
  for feature in removes { fingerprint -%= try @number_in_move(feature, adds, removes) }
  @last_visits.get((fingerprint, cost))
}

// A feature that has no number has never changed, so changing it leads somewhere new, and this
// returns none. But a move that removes it as often as it adds it doesn't change it.
fn States.number_in_move(self, feature: Feature, adds: [Feature], removes: [Feature]) -> u64? {
  if @numbers.get(feature) is some(number) { return number }
  if stays(feature, adds, removes) { 0 } else { none }
}

// Whether a move leaves both the cost and the features as they were.
internal spec fn changes_nothing<Feature: Key + Copy + Owned>(
  delta: Int,
  adds: [Feature],
  removes: [Feature],
) -> Bool {
  delta == 0 and is_permutation(adds, removes)
}

internal fn is_idle<Feature: Key + Copy + Owned>(
  delta: Int,
  adds: [Feature],
  removes: [Feature],
) -> Bool {
  claim result == changes_nothing(delta, adds, removes)

  delta == 0
    and adds.all(feature => stays(feature, adds, removes))
    and removes.all(feature => stays(feature, adds, removes))
}

fn stays<Feature: Key + Copy + Owned>(
  feature: Feature,
  adds: [Feature],
  removes: [Feature],
) -> Bool {
  adds.count(other => other == feature) == removes.count(other => other == feature)
}

fn number_of<Feature: Key + Copy + Owned>(
  edit numbers: Map<Feature, u64>,
  feature: Feature,
) -> u64 {
  // This is SplitMix64's sequence. It would start at 0, which would leave no mark, so that's
  // skipped.
  unused = splitmix.mix(u64(numbers.size + 1) *% splitmix.increment)
  numbers.get_or_insert(feature, unused)
}
