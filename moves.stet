// Chooses one step's move. Moves are judged as they're offered and only the leader is kept, so a
// large neighborhood takes no memory.

import ./bans { Bans }
import ./states { States, stays }
import ./usage { Usage }

// A move, what it adds to the cost, and the features that it changes.
pub data Offer<Move: Copy + Owned, Feature: Key + Copy + Owned> {
  move: Move,
  delta: Int,
  adds: List<Feature>,
  removes: List<Feature>,
}

// Why a move could be taken.
pub type Reason =
  // It wasn't forbidden: it changed something, and broke no ban. If it lists no features, it led to
  // a new state.
  | allowed
  // It was forbidden, but it beat the best cost so far.
  | beats_best
  // Every move was forbidden.
  | all_forbidden

// All that a move is judged by, apart from the move itself.
internal data Situation<Feature: Key + Copy + Owned> {
  step: Size,
  cost: Int,
  best_cost: Int,
  bans: read Bans<Feature>,
  states: read States<Feature>,
  usage: read Usage<Feature>,
  is_steering: Bool,
} where best_cost <= cost

// Why a move is forbidden.
type Objection =
  | breaks_ban
  // Such a move is cheaper than any way out of a dead end, and bans can't hold it off.
  | changes_nothing
  // It lists no features, so no ban can apply, and it leads to a state that's been visited. If it
  // were allowed, it would win over a forbidden way out each time around a circle.
  | leads_back

// Returns none if the move is allowed.
fn Situation.why_forbidden(self, delta: Int, adds: [Feature], removes: [Feature]) -> Objection? {
  claim (result is not none) == @forbids(delta, adds, removes)
  claim (result == :changes_nothing) == changes_nothing(delta, adds, removes)

  if delta == 0 and keeps_features(adds, removes) {
    :changes_nothing
  } else if adds.is_empty() and removes.is_empty() {
    if @last_visit_after(delta, adds, removes) is none { none } else { :leads_back }
  } else if @bans.is_banned(adds, removes, @step) {
    :breaks_ban
  } else {
    none
  }
}

fn keeps_features<Feature: Key + Copy + Owned>(adds: [Feature], removes: [Feature]) -> Bool {
  claim result == is_permutation(adds, removes)

  adds.all(feature => stays(feature, adds, removes))
    and removes.all(feature => stays(feature, adds, removes))
}

fn Situation.last_visit_after(self, delta: Int, adds: [Feature], removes: [Feature]) -> Size? {
  @states.last_visit_after(adds, removes, try @cost.checked_add(delta))
}

// Whether a move is forbidden, for the claims.
internal spec fn Situation.forbids(self, delta: Int, adds: [Feature], removes: [Feature]) -> Bool {
  @bans.covers(adds, removes, @step)
    or changes_nothing(delta, adds, removes)
    or @leads_back(delta, adds, removes)
}

// Whether a move leaves both the cost and the features as they were.
internal spec fn changes_nothing<Feature: Key + Copy + Owned>(
  delta: Int,
  adds: [Feature],
  removes: [Feature],
) -> Bool {
  delta == 0 and is_permutation(adds, removes)
}

// Whether this is a move without features, to a state that's been visited.
internal spec fn Situation.leads_back(
  self,
  delta: Int,
  adds: [Feature],
  removes: [Feature],
) -> Bool {
  adds.is_empty() and removes.is_empty() and @states.has_visited(@cost + delta)
}

const never_visited = -1
const never_left = Int.max_value()

// Ranks are compared field by field, and the lowest wins.
data Rank {
  // A forbidden move that isn't a new best is only taken if every move is forbidden.
  is_last_resort: Bool = false,
  // For a last resort, the step that was last in the state that it leads to, if any was. Longer
  // bans can't break a circle once every move is forbidden, but this does.
  last_visit: Int = never_visited,
  // While steering, the use of the rarest feature that the move adds, or if it adds none, of the
  // rarest lack that it makes. Ranking by it, in place of adding a penalty to the delta, needs no
  // weight that would depend on the scale of the costs.
  use: Int = 0,
  delta: Int,
}

Rank is Ordered

fn Situation.is_new_best(self, delta: Int) -> Bool { i128(@cost) + delta < @best_cost }

fn Situation.rank(self, delta: Int, adds: [Feature], removes: [Feature]) -> Rank {
  if @is_new_best(delta) { return Rank { delta } }

  objection = @why_forbidden(delta, adds, removes)
  if objection == :changes_nothing {
    return Rank { is_last_resort: true, last_visit: never_left, delta }
  }

  use = if @is_steering { @usage.rarest(adds, removes, @step) } else { 0 }
  if objection is none { return Rank { use, delta } }
  last_visit = @last_visit_after(delta, adds, removes) else never_visited
  Rank { is_last_resort: true, last_visit, use, delta }
}

// What a problem offers its moves to.
pub unique type Moves<Move: Copy + Owned, Feature: Key + Copy + Owned> {
  internal readonly situation: Situation<Feature>,
  leader: Leader<Move, Feature>? = none,
  internal readonly offered: ProofOnly<List<Offer<Move, Feature>>> = proof_only([]),
}
  claim (@leader is none) == @offered.is_empty()
  claim if @leader is some(leader) {
    (any offer in @offered { identical(offer, leader.offer) })
      and leader.rank
        == @situation.rank(leader.offer.delta, leader.offer.adds, leader.offer.removes)
      and every offer in @offered {
        leader.rank <= @situation.rank(offer.delta, offer.adds, offer.removes)
      }
  }

data Leader<Move: Copy + Owned, Feature: Key + Copy + Owned> {
  offer: Offer<Move, Feature>,
  rank: Rank,
}

internal fn Moves.new(situation: Situation<Feature>) -> Moves<Move, Feature> { Moves { situation } }

// Offers a move that would change the cost by `delta`, and add and remove these features. Of moves
// that tie, the first to be offered wins.
pub inline fn Moves.offer(
  edit self,
  move: Move,
  delta: Int,
  adds: [Feature] = [],
  removes: [Feature] = [],
) {
  claim identical(@situation, old @situation)
  claim identical(@offered, old @offered + [Offer { move, delta, adds, removes }])
  claim (old self).could_win(delta) or identical(@leader, old @leader)

  if @could_win(delta) {
    rank = @situation.rank(delta, adds, removes)
    if @would_lead(rank) {
      @leader = Leader { offer: Offer { move, delta, adds, removes }, rank }
    }
  }

  @offered = proof_only(@offered + [Offer { move, delta, adds, removes }])
}

// Returns false if a move with this delta would lose to one that's already been offered, whatever
// its features. Most moves would, so a hot loop can skip them without working their features out.
pub inline fn Moves.could_win(self, delta: Int) -> Bool {
  claim result
    or (@leader is some(leader) and not leader.rank.is_last_resort and leader.rank.delta <= delta)

  @would_lead(Rank { delta })
}

fn Moves.would_lead(self, rank: Rank) -> Bool {
  if @leader is some(leader) { rank < leader.rank } else { true }
}

internal data Choice<Move: Copy + Owned, Feature: Key + Copy + Owned> {
  offer: Offer<Move, Feature>,
  reason: Reason,
}

// Whether the rules let this be the choice among these offers. It doesn't mention ranks, so that a
// mistake in them can't hide here.
internal spec fn Choice.follows_rules(
  self,
  offers: [Offer<Move, Feature>],
  situation: Situation<Feature>,
) -> Bool {
  spec beats_best = situation.cost + @offer.delta < situation.best_cost
  spec is_forbidden = situation.forbids(@offer.delta, @offer.adds, @offer.removes)

  (any offer in offers { identical(offer, @offer) })
    and match @reason {
      :allowed => not is_forbidden
      :beats_best => is_forbidden and beats_best
      :all_forbidden => not beats_best
        and every offer in offers { situation.forbids(offer.delta, offer.adds, offer.removes) }
    }
    // It only stands still if every move would.
    and (if changes_nothing(@offer.delta, @offer.adds, @offer.removes) {
      every offer in offers { changes_nothing(offer.delta, offer.adds, offer.removes) }
    })
    // No move that would be a new best is passed up for a dearer one.
    and (every offer in offers {
      if situation.cost + offer.delta < situation.best_cost { @offer.delta <= offer.delta }
    })
    // Nor is a move that's allowed, except for one with a rarer feature while steering.
    and every offer in offers {
      if not situation.forbids(offer.delta, offer.adds, offer.removes) {
        if situation.is_steering and not beats_best {
          (situation.usage.rarest(@offer.adds, @offer.removes, situation.step), @offer.delta)
            <= (situation.usage.rarest(offer.adds, offer.removes, situation.step), offer.delta)
        } else {
          @offer.delta <= offer.delta
        }
      }
    }
}

// Returns the move to take, or none if none was offered.
internal fn Moves.choice(self) -> Choice<Move, Feature>? {
  claim (result is none) == @offered.is_empty()
  claim if result is some(choice) { choice.follows_rules(@offered, @situation) }

  Leader { offer, rank } = try @leader
  reason: Reason = if rank.is_last_resort {
    :all_forbidden
  } else if @situation.is_new_best(offer.delta)
      and @situation.why_forbidden(offer.delta, offer.adds, offer.removes) is not none {
    :beats_best
  } else {
    :allowed
  }

  Choice { offer, reason }
}
