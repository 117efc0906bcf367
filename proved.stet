// This file is only here for its proofs. A generic function is proved for the types that it's
// given, so this gives the search a problem whose costs, moves and features can be anything at all.

part proofs/graph

import ./history { History, Turn }
import ./moves as choosing { Offer }
import ./tabu { Moves, Options, Outcome, Problem, Search, Step, improve }

pub data Edge { to: Size, delta: Int, adds: List<Int>, removes: List<Int> }
pub data Graph { costs: List<Int>, edges: List<List<Edge>> }

pub Graph is Problem {
  Solution = Size
  Move = Size
  Feature = Int

  fn cost(self, node: Size) -> Int { @costs[node] }

  fn offer_moves(self, node: Size, edit moves: Moves<Size, Int>) {
    claim identical(
      moves.offered,
      old moves.offered + @edges[node].map(edge => Offer {
        move: edge.to,
        delta: edge.delta,
        adds: edge.adds,
        removes: edge.removes,
      }),
    )

    for edge in @edges[node] { moves.offer(edge.to, edge.delta, edge.adds, edge.removes) }
  }

  fn apply(self, edit node: Size, to: Size) { node = to }
}

// These claims say what a caller can count on, from just the graph and the outcome. They use none
// of the package's own terms, so that a slip in one of those can't hide.
pub fn search(graph: Graph, start: Size, max_steps: Size, options: Options) -> Outcome<Graph> {
  claim if succeeds {
    every at, step in result.trace { graph.is_fair(start, result.trace[..at], step) }
  }

  // The best solution is where its step's move went.
  claim if succeeds and result.best.step > 0 and options.keeps_trace {
    result.trace.get(result.best.step - 1)?.move == result.best.solution
  }

  // So is each runner-up, though with a least difference it wasn't kept, and was made again.
  claim if succeeds and options.keeps_trace {
    every found in result.runners_up { is_reached(start, result.trace, found.step, found.solution) }
  }

  outcome = improve(graph, start, max_steps, options)
  prove every done: Search<Graph> {
    if done.began_with(graph, start, options) {
      every at, step in done.trace { graph.is_fair(start, done.trace[..at], step) }
    }
  } by {
    every_step_is_fair(done.history, graph, options.checks_costs)
  }

  prove every done: Search<Graph> {
    if done.began_with(graph, start, options)
        and options.keeps_trace
        and done.shortlist.calls_for(outcome.runners_up) {
      every found in outcome.runners_up {
        is_reached(start, done.trace, found.step, found.solution)
      }
    }
  } by {
    every_visit_is_reached(done.history, graph, options.checks_costs)
  }

  outcome
}

spec fn is_reached(start: Size, steps: [Step<Size, Int>], step: Size, node: Size) -> Bool {
  if step == 0 { node == start } else { steps.get(step - 1)?.move == node }
}

// A step undoes a change before its ban ends only for a new best, or if every edge that changes
// anything would, or lists no features and goes back to a cost that was seen before.
spec fn Graph.is_fair(self, start: Size, steps: [Step<Size, Int>], step: Step<Size, Int>) -> Bool {
  spec edges = @edges.get(steps.last()?.move else start) else []
  spec is_new_best = (if @costs.get(start) is some(first_cost) { step.cost < first_cost })
    and every earlier in steps { step.cost < earlier.cost }

  if undoes_too_soon(steps, step.adds, step.removes) {
    is_new_best or every edge in edges {
      if edge.adds.is_empty() and edge.removes.is_empty() {
        @goes_back(start, steps, edge.delta)
      } else if edge.delta != 0 or not is_permutation(edge.adds, edge.removes) {
        undoes_too_soon(steps, edge.adds, edge.removes)
      }
    }
  }
}

spec fn Graph.goes_back(self, start: Size, steps: [Step<Size, Int>], delta: Int) -> Bool {
  if @costs.get(start) is some(first_cost) {
    spec cost = (steps.last()?.cost else first_cost) + delta
    cost == first_cost or any earlier in steps { cost == earlier.cost }
  }
}

spec fn undoes_too_soon(steps: [Step<Size, Int>], adds: [Int], removes: [Int]) -> Bool {
  any earlier in steps {
    steps.size + 1 < earlier.bans_end
      and ((any feature in adds { earlier.removes.has(feature) })
        or any feature in removes { earlier.adds.has(feature) })
  }
}
