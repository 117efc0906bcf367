// Small problems that the other tests share.

import tabu { Moves, Problem }

// A row of places, each with a height. A move goes one place left or right.
pub data Hills { heights: List<Int> }

pub Hills is Problem {
  Solution = Int
  Move = Int
  Feature = Int

  fn cost(self, place: Int) -> Int { @heights[place] }

  fn offer_moves(self, place: Int, edit moves: Moves<Int, Int>) {
    for to in [place - 1, place + 1] {
      height = @heights.get(to) else continue
      moves.offer(to, height - @heights[place], adds: [to], removes: [place])
    }
  }

  fn apply(self, edit place: Int, to: Int) { place = to }
}

// Switches that are on or off. A solution's bits say which, and index its cost. A move flips one
// switch, and a feature is a switch that's on.
pub data Switches { count: Int, costs: List<Int> }

pub Switches is Problem {
  Solution = Int
  Move = Int
  Feature = Int

  fn cost(self, bits: Int) -> Int { @costs[bits] }

  fn offer_moves(self, bits: Int, edit moves: Moves<Int, Int>) {
    for switch in 0..@count {
      flipped = bits ^ (1 << switch)
      delta = @costs[flipped] - @costs[bits]
      if flipped > bits {
        moves.offer(switch, delta, adds: [switch])
      } else {
        moves.offer(switch, delta, removes: [switch])
      }
    }
  }

  fn apply(self, edit bits: Int, switch: Int) { bits ^= 1 << switch }
}

// A number that starts as its own cost. The one move adds `change` to it, and reports `delta`.
pub data Counter { change: Int, delta: Int }

pub Counter is Problem {
  Solution = Int
  Move = Int
  Feature = Int

  fn cost(self, number: Int) -> Int { number }

  fn offer_moves(self, number: Int, edit moves: Moves<Int, Int>) {
    moves.offer(@change, @delta, removes: [number])
  }

  fn apply(self, edit number: Int, change: Int) { number += change }
}

// Places with a cost each, and one-way links between them that list their own features.
pub data Network { costs: List<Int>, links: List<Link> }
pub data Link { from: Int, to: Int, adds: List<Char> = [], removes: List<Char> = [] }

pub Network is Problem {
  Solution = Int
  Move = Int
  Feature = Char

  fn cost(self, place: Int) -> Int { @costs[place] }

  fn offer_moves(self, place: Int, edit moves: Moves<Int, Char>) {
    for link in @links {
      if link.from != place { continue }
      moves.offer(link.to, @costs[link.to] - @costs[place], link.adds, link.removes)
    }
  }

  fn apply(self, edit place: Int, to: Int) { place = to }
}
