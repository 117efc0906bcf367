// Small problems that the other tests share.

import tabu { Moves, Problem }

// A row of places, each with a height. A move goes one place left or right.
pub data Hills { heights: List<Int> }

pub Hills is Problem {
  Solution = Int
  Move = Int
  Feature = Int

  fn cost(self, place: Int) -> Int { @heights[place] }

  fn offer_moves(self, place: Int, edit moves: Moves<Int, Int>) {
    for to in [place - 1, place + 1] {
      height = @heights.get(to) else continue
      moves.offer(to, height - @heights[place], adds: [to], removes: [place])
    }
  }

  fn apply(self, edit place: Int, to: Int) { place = to }
}

// Switches that are on or off, as a solution's bits say. The first few index the costs, and any
// others cost nothing. A move flips one. A feature is a switch that's on, and with `lists_off`, one
// that's off is a feature too.
pub data Switches { count: Int, costs: List<Int>, lists_off: Bool = false }

fn Switches.features(self, bits: i128, switch: Int) -> List<Int> {
  if (bits >> switch) & 1 == 1 { [switch] } else if @lists_off { [@count + switch] } else { [] }
}

pub Switches is Problem {
  Solution = i128
  Move = Int
  Feature = Int

  fn cost(self, bits: i128) -> Int { @costs[Int(bits % @costs.size)] }

  fn offer_moves(self, bits: i128, edit moves: Moves<Int, Int>) {
    for switch in 0..@count {
      flipped = bits ^ (i128(1) << switch)
      delta = @cost(flipped) - @cost(bits)
      moves.offer(switch, delta, @features(flipped, switch), @features(bits, switch))
    }
  }

  fn apply(self, edit bits: i128, switch: Int) { bits ^= i128(1) << switch }
}

// A number that's its own cost. The one move adds `change` to it, and reports `delta`. If it's
// unsteady, it lands up to 1 off, at random.
pub data Counter { change: Int, delta: Int, is_unsteady: Bool = false }

pub Counter is Problem {
  Solution = Int
  Move = Int
  Feature = Int

  fn cost(self, number: Int) -> Int { number }

  fn offer_moves(self, number: Int, edit moves: Moves<Int, Int>) {
    moves.offer(@change, @delta, removes: [number])
  }

  fn apply(self, edit number: Int, change: Int) {
    number += change
    if @is_unsteady { number += Random.below(3) - 1 }
  }
}

// Places with a cost each, and one-way links between them that list their own features.
pub data Network { costs: List<Int>, links: List<Link> }
pub data Link { from: Int, to: Int, adds: List<Char> = [], removes: List<Char> = [] }

pub Network is Problem {
  Solution = Int
  Move = Int
  Feature = Char

  fn cost(self, place: Int) -> Int { @costs[place] }

  fn offer_moves(self, place: Int, edit moves: Moves<Int, Char>) {
    for link in @links {
      if link.from != place { continue }
      moves.offer(link.to, @costs[link.to] - @costs[place], link.adds, link.removes)
    }
  }

  fn apply(self, edit place: Int, to: Int) { place = to }
}

// Offers these changes one at a time. A solution is how many of them have been made.
pub data Chain<Feature: Key + Copy + Owned> { start_cost: Int, changes: List<Change<Feature>> }

// Its delta promises `cost`, but the solution that it makes costs `surcharge` more.
pub data Change<Feature: Key + Copy + Owned> {
  cost: Int,
  adds: List<Feature> = [],
  removes: List<Feature> = [],
  surcharge: Int = 0,
}

pub Chain<Feature: Key + Copy + Owned> is Problem {
  Solution = Int
  Move = Int
  Feature = Feature

  fn cost(self, made: Int) -> Int {
    change = @changes[..made].last() else return @start_cost
    change.cost + change.surcharge
  }

  fn offer_moves(self, made: Int, edit moves: Moves<Int, Feature>) {
    change = @changes.get(made) else return
    moves.offer(made + 1, change.cost - @cost(made), change.adds, change.removes)
  }

  fn apply(self, edit made: Int, to: Int) { made = to }
}

// A Chain through solutions that are each given by their features and cost.
pub fn walk(solutions: [(Str, Int)]) -> Chain<Char> {
  var changes = List<Change<Char>>()
  for to in 1..solutions.size {
    (before, _) = solutions[to - 1]
    (after, cost) = solutions[to]
    changes.push(Change { cost, adds: only_in(after, before), removes: only_in(before, after) })
  }

  Chain { start_cost: solutions[0].1, changes }
}

fn only_in(features: Str, others: Str) -> List<Char> {
  features.char_list().filter(feature => not others.char_list().has(feature))
}
