// Chooses one step's move. Moves are judged as they're offered and only the leader is kept, so a
// large neighborhood takes no memory.

import ./bans { Bans }
import ./states { States, changes_nothing, is_idle }
import ./usage { Usage }

// A move, what it adds to the cost, and the features that it changes.
pub data Offer<Move: Copy + Owned, Feature: Key + Copy + Owned> {
  move: Move,
  delta: Int,
  adds: List<Feature>,
  removes: List<Feature>,
}

// Why a move could be taken.
pub type Reason =
  // It changed something, and no ban applied to it. If it lists no features, it led to a new state.
  | allowed
  // It was forbidden, but it beat the best cost so far.
  | beats_best
  // Every move was forbidden.
  | all_forbidden

// All that a move is judged by, apart from the move itself.
internal data Situation<Feature: Key + Copy + Owned> {
  step: Size,
  cost: Int,
  best_cost: Int,
  bans: read Bans<Feature>,
  states: read States<Feature>,
  usage: read Usage<Feature>,
  is_steering: Bool,
} where best_cost <= cost

const never_visited = -1
const never_left = Int.max_value()

// Ranks are compared field by field, and the lowest wins.
data Rank {
  is_unavailable: Bool = false,
  // For a move that's unavailable, the step that was last in the state that it leads to, if any
  // was. Longer bans can't break a circle once every move is forbidden, but this does.
  last_visit: Int = never_visited,
  // While steering, the use of the rarest feature that the move adds, or if it adds none, of the
  // rarest lack that it makes. Ranking by it, in place of adding a penalty to the delta, needs no
  // weight that would depend on the scale of the costs.
  use: Int = 0,
  delta: Int,
}

Rank is Ordered

fn Situation.is_new_best(self, delta: Int) -> Bool { i128(@cost) + delta < @best_cost }

fn Situation.rank(self, delta: Int, adds: [Feature], removes: [Feature]) -> Rank {
  if @is_new_best(delta) { return Rank { delta } }

  // A move that changes nothing is cheaper than any way out of a dead end, and bans can't hold it
  // off. So it's always forbidden, and comes last.
  if is_idle(delta, adds, removes) {
    return Rank { is_unavailable: true, last_visit: never_left, delta }
  }

  use = if @is_steering { @usage.rarest(adds, removes, @step) } else { 0 }
  if not @is_tabu(delta, adds, removes) { return Rank { use, delta } }
  last_visit = @last_visit_after(delta, adds, removes) else never_visited
  Rank { is_unavailable: true, last_visit, use, delta }
}

// No ban can apply to a move that lists no features, so it's judged by where it leads. If it were
// always allowed, it would win over a forbidden way out each time around a circle.
fn Situation.is_tabu(self, delta: Int, adds: [Feature], removes: [Feature]) -> Bool {
  claim result == (@leads_back(delta, adds, removes) or @bans.forbids(adds, removes, @step))

  if adds.is_empty() and removes.is_empty() {
    @last_visit_after(delta, adds, removes) is not none
  } else {
    @bans.is_forbidden(adds, removes, @step)
  }
}

fn Situation.last_visit_after(self, delta: Int, adds: [Feature], removes: [Feature]) -> Size? {
  @states.last_visit_after(adds, removes, try @cost.checked_add(delta))
}

// Whether this is a move without features, to a state that's been visited.
internal spec fn Situation.leads_back(
  self,
  delta: Int,
  adds: [Feature],
  removes: [Feature],
) -> Bool {
  adds.is_empty() and removes.is_empty() and @states.has_visited(@cost + delta)
}

internal spec fn Situation.forbids<Feature: Key + Copy + Owned, Move: Copy + Owned>(
  self,
  offer: Offer<Move, Feature>,
) -> Bool {
  changes_nothing(offer.delta, offer.adds, offer.removes)
    or @leads_back(offer.delta, offer.adds, offer.removes)
    or @bans.forbids(offer.adds, offer.removes, @step)
}

// What a problem offers its moves to.
pub unique type Moves<Move: Copy + Owned, Feature: Key + Copy + Owned> {
  internal readonly situation: Situation<Feature>,
  leader: Leader<Move, Feature>? = none,
  internal readonly offered: ProofOnly<List<Offer<Move, Feature>>> = proof_only([]),
}
  claim (@leader is none) == @offered.is_empty()
  claim if @leader is some(leader) {
    (any offer in @offered { identical(offer, leader.offer) })
      and leader.rank
        == @situation.rank(leader.offer.delta, leader.offer.adds, leader.offer.removes)
      and every offer in @offered {
        leader.rank <= @situation.rank(offer.delta, offer.adds, offer.removes)
      }
  }

data Leader<Move: Copy + Owned, Feature: Key + Copy + Owned> {
  offer: Offer<Move, Feature>,
  rank: Rank,
}

internal fn Moves.new(situation: Situation<Feature>) -> Moves<Move, Feature> { Moves { situation } }

// Offers a move that would change the cost by `delta`, and add and remove these features. Of moves
// that tie, the first to be offered wins.
pub inline fn Moves.offer(
  edit self,
  move: Move,
  delta: Int,
  adds: [Feature] = [],
  removes: [Feature] = [],
) {
  claim identical(@situation, old @situation)
  claim identical(@offered, old @offered + [Offer { move, delta, adds, removes }])
  claim (old self).could_win(delta) or identical(@leader, old @leader)

  if @could_win(delta) {
    rank = @situation.rank(delta, adds, removes)
    if @would_lead(rank) {
      @leader = Leader { offer: Offer { move, delta, adds, removes }, rank }
    }
  }

  @offered = proof_only(@offered + [Offer { move, delta, adds, removes }])
}

// Returns false if a move with this delta would lose to one that's already been offered, whatever
// its features. Most moves would, so a hot loop can skip them without working their features out.
pub inline fn Moves.could_win(self, delta: Int) -> Bool {
  claim result
    or (@leader is some(leader) and not leader.rank.is_unavailable and leader.rank.delta <= delta)

  @would_lead(Rank { delta })
}

fn Moves.would_lead(self, rank: Rank) -> Bool {
  if @leader is some(leader) { rank < leader.rank } else { true }
}

internal data Choice<Move: Copy + Owned, Feature: Key + Copy + Owned> {
  offer: Offer<Move, Feature>,
  reason: Reason,
}

// Whether the rules let this be the choice among these offers. It doesn't mention ranks, so that a
// mistake in them can't hide here.
internal spec fn Choice.follows_rules(
  self,
  offers: [Offer<Move, Feature>],
  situation: Situation<Feature>,
) -> Bool {
  spec beats_best = situation.cost + @offer.delta < situation.best_cost

  (any offer in offers { identical(offer, @offer) })
    and match @reason {
      :allowed => not situation.forbids(@offer)
      :beats_best => situation.forbids(@offer) and beats_best
      :all_forbidden => not beats_best and every offer in offers { situation.forbids(offer) }
    }
    // It only stands still if every move would.
    and (if changes_nothing(@offer.delta, @offer.adds, @offer.removes) {
      every offer in offers { changes_nothing(offer.delta, offer.adds, offer.removes) }
    })
    // No move that would be a new best is passed up for a dearer one.
    and (every offer in offers {
      if situation.cost + offer.delta < situation.best_cost { @offer.delta <= offer.delta }
    })
    // Nor is a move that's allowed, except for one with a rarer feature while steering.
    and every offer in offers {
      if not situation.forbids(offer) {
        if situation.is_steering and not beats_best {
          (situation.usage.rarest(@offer.adds, @offer.removes, situation.step), @offer.delta)
            <= (situation.usage.rarest(offer.adds, offer.removes, situation.step), offer.delta)
        } else {
          @offer.delta <= offer.delta
        }
      }
    }
}

// Returns the move to take, or none if none was offered.
internal fn Moves.choice(self) -> Choice<Move, Feature>? {
  claim (result is none) == @offered.is_empty()
  claim if result is some(choice) { choice.follows_rules(@offered, @situation) }

  Leader { offer, rank } = try @leader
  reason: Reason = if rank.is_unavailable {
    :all_forbidden
  } else if @situation.is_tabu(offer.delta, offer.adds, offer.removes) {
    :beats_best
  } else {
    :allowed
  }

  Choice { offer, reason }
}
