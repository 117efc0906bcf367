// Random problems with ties, twins, dead ends and moves that both add and remove a feature.

import random
import tabu { Moves, Problem }

pub const feature_count = 6
pub const bit_count = feature_count + 1

// A solution's bits index its cost. All but the top one are its features, so each solution has a
// twin with the same features, which may or may not cost the same.
pub data Landscape { costs: List<Int>, flips: List<List<Flip>>, skips_losers: Bool }

// A move flips the bits of its mask. It also both adds and removes the features that it keeps.
pub data Flip { mask: Int, keeps: Int }

pub fn Flip.adds(self, bits: Int) -> List<Int> { features_of((@mask & ~bits) | @keeps) }

pub fn Flip.removes(self, bits: Int) -> List<Int> { features_of((@mask & bits) | @keeps) }

pub fn features_of(bits: Int) -> List<Int> {
  List.filled_by(feature_count, at => at).filter(at => (bits >> at) & 1 == 1)
}

pub fn difference(bits: Int, other: Int) -> Int { features_of(bits ^ other).size }

pub fn Landscape.state(self, bits: Int) -> (Int, Int) {
  (bits % (1 << feature_count), @costs[bits])
}

pub Landscape is Problem {
  Solution = Int
  Move = Flip
  Feature = Int

  fn cost(self, bits: Int) -> Int { @costs[bits] }

  fn offer_moves(self, bits: Int, edit moves: Moves<Flip, Int>) {
    for flip in @flips[bits] {
      delta = @costs[bits ^ flip.mask] - @costs[bits]
      if @skips_losers and not moves.could_win(delta) { continue }
      moves.offer(flip, delta, flip.adds(bits), flip.removes(bits))
    }
  }

  fn apply(self, edit bits: Int, flip: Flip) { bits ^= flip.mask }
}

// Each solution has its own few moves, which flip up to three bits. Now and then it has none.
pub fn landscape(seed: Int, reaches_twins: Bool, keeps_features: Bool) -> Landscape {
  var rng = random.new(seed)
  spread = 1 + rng.below(40)  // A small one makes many ties.
  costs = List.filled_by(1 << bit_count, _ => rng.between(-spread, spread))
  flippable = if reaches_twins { bit_count } else { feature_count }
  flips = List.filled_by(1 << bit_count, bits => {
    count = if rng.chance(0.005) { 0 } else { 1 + rng.below(7) }
    List.filled_by(count, _ => {
      var mask = 0
      for _ in 0..=rng.below(3) { mask ^= 1 << rng.below(flippable) }
      chosen = if keeps_features and rng.chance(0.4) { rng.below(1 << feature_count) } else { 0 }
      Flip { mask, keeps: chosen & bits & ~mask }
    })
  })

  Landscape { costs, flips, skips_losers: rng.chance(0.5) }
}

// For generated searches of a Landscape.
pub type Start = Int where 0 <= it < 1 << feature_count
pub type Steps = Int where 0 <= it <= 60
pub type Margin = Int where -2 <= it <= 40
