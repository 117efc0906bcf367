// A delivery round, as a problem for the search: visit every stop and come back, by the shortest
// way.

import random
import tabu { Moves, Problem }

pub data Town { meters: List<List<Int>> }

// Scatters stops over a square that's 10 km wide.
pub fn Town.scattered(stop_count: Size, seed: Int) -> Town {
  var rng = random.new(seed)
  stops = List.filled_by(stop_count, _ => (rng.below(10_000), rng.below(10_000)))
  meters = stops.map(a => stops.map(b => ((a.0 - b.0).pow(2) + (a.1 - b.1).pow(2)).isqrt()))
  Town { meters }
}

// The distance from each stop of a route to the next.
fn Town.legs(self, route: [Int]) -> List<Int> {
  List.filled_by(route.size, at => @meters[route[at]][route[(at + 1) % route.size]])
}

// Reverses the part of the route from one position to another, including both.
pub data Reversal { first: Int, last: Int }

// A road is the same in both directions, so it's known by its lower stop and then its higher one.
pub data Road { low: Int, high: Int }

fn road(a: Int, b: Int) -> Road { Road { low: min(a, b), high: max(a, b) } }

pub Town is Problem {
  Solution = List<Int>
  Move = Reversal
  Feature = Road

  fn cost(self, route: List<Int>) -> Int { @legs(route).sum() }

  // A reversal turns "a b … c d" into "a c … b d", so it only changes two roads.
  fn offer_moves(self, route: List<Int>, edit moves: Moves<Reversal, Road>) {
    legs = @legs(route)
    for first in 1..route.size {
      (a, b) = (route[first - 1], route[first])
      from_a = @meters[a]
      from_b = @meters[b]
      for last in first + 1..route.size {
        (c, d) = (route[last], route[if last + 1 == route.size { 0 } else { last + 1 }])
        if d == a { continue }  // That would be the same round, driven backward.
        delta = from_a[c] + from_b[d] - legs[first - 1] - legs[last]
        if not moves.could_win(delta) { continue }  // This only saves time.
        moves.offer(Reversal { first, last }, delta, adds: [road(a, c), road(b, d)], removes: [
          road(a, b),
          road(c, d),
        ])
      }
    }
  }

  fn apply(self, edit route: List<Int>, move: Reversal) { route[move.first..=move.last].reverse() }
}
