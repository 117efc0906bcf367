// This file is only here for its proofs. A generic function is proved for the types that it's
// given, so this gives the search a problem whose costs, moves and features can be anything at all.

import ./tabu { Moves, Options, Outcome, Problem, improve }

pub data Edge { to: Size, delta: Int, adds: List<Int>, removes: List<Int> }
pub data Graph { costs: List<Int>, edges: List<List<Edge>> }

pub Graph is Problem {
  Solution = Size
  Move = Size
  Feature = Int

  fn cost(self, node: Size) -> Int { @costs[node] }

  fn offer_moves(self, node: Size, edit moves: Moves<Size, Int>) {
    for edge in @edges[node] { moves.offer(edge.to, edge.delta, edge.adds, edge.removes) }
  }

  fn apply(self, edit node: Size, to: Size) { node = to }
}

pub fn search(graph: Graph, start: Size, max_steps: Size, options: Options) -> Outcome<Graph> {
  improve(graph, start, max_steps, options)
}
