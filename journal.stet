// What a search with a least difference keeps, and how its runners-up are worked out from that.
//
// A later find can make room for any solution that was ever visited, so none can be forgotten. It
// keeps the start and the moves in their place, and makes the chosen ones again when it's asked.

import ./changes { Changes }
import ./pool { Found, is_within }
import ./tabu { Options, Problem, Step }

// A runner-up, and how it differs from the best. A feature is listed once for each copy.
pub data Alternative<Solution: Copy + Owned, Feature: Key + Copy + Owned> {
  solution: Solution,
  cost: Int,
  step: Size,
  // What it has and the best lacks.
  has: List<Feature>,
  // What it lacks and the best has.
  lacks: List<Feature>,
}

internal fn Alternative.found(self) -> Found<Solution> {
  Found { solution: @solution, cost: @cost, step: @step }
}

internal type Journal<P: Problem> {
  start: P.Solution,
  moves: List<P.Move>,
  changes: Changes<P.Feature>,
  // The start, and each solution that wasn't a repeat.
  candidates: List<Candidate>,
}

// Candidates are compared field by field, and the lowest ranks highest.
data Candidate { cost: Int, step: Size }

Candidate is Ordered

internal fn Journal.new(take start: P.Solution, cost: Int) -> Journal<P> {
  Journal { start, moves: [], changes: Changes.new(), candidates: [Candidate { cost, step: 0 }] }
}

internal fn Journal.record(edit self, step: Step<P.Move, P.Feature>) {
  @moves.push(step.move)
  @changes.record(step.adds, step.removes)
  if step.repeats is none {
    @candidates.push(Candidate { cost: step.cost, step: step.number })
  }
}

internal fn Journal.alternatives(
  self,
  problem: P,
  best: Found<P.Solution>,
  options: Options,
) -> List<Alternative<P.Solution, P.Feature>> {
  chosen = @choose(Candidate { cost: best.cost, step: best.step }, options)
  solutions = @replay(problem, chosen.map(candidate => candidate.step))
  chosen.map(candidate => Alternative {
    solution: solutions[candidate.step],
    cost: candidate.cost,
    step: candidate.step,
    has: @changes.only_in(candidate.step, best.step),
    lacks: @changes.only_in(best.step, candidate.step),
  })
}

// Each solution that's listed rules out all that are too near it, itself included. The next
// runner-up is the highest ranked of those that are left.
fn Journal.choose(self, best: Candidate, options: Options) -> List<Candidate> {
  var left = @candidates.filter(candidate => is_within(options.margin, best.cost, candidate.cost))
  var chosen = List<Candidate>()
  while chosen.size < options.max_runners_up {
    differences = @changes.differences_from((chosen.last() else best).step)
    left.retain(candidate => differences[candidate.step] >= options.least_difference)
    chosen.push(left.min() else break)
  }

  chosen
}

// Returns the solution that each of these steps reached.
fn Journal.replay(self, problem: P, steps: [Size]) -> Map<Size, P.Solution> {
  var solutions = Map<Size, P.Solution>(), solution = @start, reached = 0
  for step in steps.sorted() {
    for at in reached..step { problem.apply(edit solution, @moves[at]) }
    reached = step
    solutions[step] = solution
  }

  solutions
}
