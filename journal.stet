// What a search with a least difference keeps, and how its runners-up are worked out from that.
//
// A later find can make room for any solution that was ever visited, so none can be forgotten. It
// keeps the start and the moves in their place, and makes the chosen ones again when it's asked.

part proofs/journal

import ./changes { Changes }
import ./history { History, Turn }
import ./ranking { Found, is_among, is_within }
import ./tabu { Options, Problem, Step }

internal type Journal<P: Problem> {
  internal readonly start: Found<P.Solution>,
  moves: List<P.Move>,
  internal readonly changes: Changes<P.Feature>,
  // The start, and each solution that wasn't a repeat.
  candidates: List<Candidate>,

  // For the claims: all that has happened.
  internal readonly history: ProofOnly<History<P>>,
}
  claim identical(@start, @history.start)
  claim @moves.size == @history.turns.size
    and every at, turn in @history.turns { identical(@moves[at], turn.step.move) }
  claim @history.has_made(@changes)
  claim @candidates
    == @history.first_visits().map(found => Candidate { cost: found.cost, step: found.step })

// Candidates are compared field by field, and the lowest ranks highest.
data Candidate { cost: Int, step: Size }

Candidate is Ordered

internal fn Journal.new(start: Found<P.Solution>) -> Journal<P> {
  claim identical(result.history, History<P> { start, turns: [] })

  Journal {
    start,
    moves: [],
    changes: Changes.new(),
    candidates: [Candidate { cost: start.cost, step: start.step }],
    history: proof_only(History<P> { start, turns: [] }),
  }
}

internal fn Journal.record(edit self, step: Step<P.Move, P.Feature>, turn: ProofOnly<Turn<P>>) {
  proved require identical(turn.step, step)
  claim identical(@history, (old @history).then(turn))

  @moves.push(step.move)
  @changes.record(step.adds, step.removes)
  if step.repeats is none {
    @candidates.push(Candidate { cost: step.cost, step: step.number })
  }

  proof still_made(@history, turn, old @changes, @changes)
  @history = proof_only(@history.then(turn))
}

// The runners-up that earn a place by their rank.
internal fn Journal.ranked(
  self,
  problem: P,
  best_cost: Int,
  best_step: Size,
  options: Options,
  best: ProofOnly<Found<P.Solution>>,
) -> List<Found<P.Solution>> {
  proved require @history.is_walk_in(problem, options.checks_costs) and @history.is_numbered()
  proved require @history.has_best(best) and best.cost == best_cost and best.step == best_step
  proved require options.least_difference > 0
  claim @history.has_ranked(best, result, options, @changes)

  chosen = @choose(Candidate { cost: best_cost, step: best_step }, options)
  solutions = @replay(problem, chosen.map(candidate => candidate.step))
  ranked = chosen.map(candidate => Found {
    solution: solutions[candidate.step],
    cost: candidate.cost,
    step: candidate.step,
  })

  proof follows_the_rule(self, best, chosen, ranked, options)
  ranked
}

// Each solution that's listed rules out all that are too near it, itself included. The next
// runner-up is the highest ranked of those that are left.
fn Journal.choose(self, best: Candidate, options: Options) -> List<Candidate> {
  proved require options.least_difference > 0
    and every candidate in @candidates { best <= candidate }
  claim @are_apart(best, result, options) and @misses_none(best, result, options)

  var left = @candidates.filter(candidate => is_within(options.margin, best.cost, candidate.cost))
  var chosen = List<Candidate>()
  while chosen.size < options.max_runners_up {
    invariant chosen.size <= options.max_runners_up and @are_apart(best, chosen, options)
    invariant every candidate in @candidates {
      left.has(candidate) or @is_ruled_out(candidate, best, chosen, options)
    }

    invariant every candidate in left {
      @candidates.has(candidate)
        and is_within(options.margin, best.cost, candidate.cost)
        and (every listed in chosen { listed <= candidate })
        and (if chosen.size > 0 {
          @changes.difference(candidate.step, best.step) >= options.least_difference
        })
        and every at in 0..chosen.size - 1 {
          @changes.difference(candidate.step, chosen[at].step) >= options.least_difference
        }
    }

    differences = @changes.differences_from((chosen.last() else best).step)
    left.retain(candidate => differences[candidate.step] >= options.least_difference)
    chosen.push(left.min() else break)
  }

  chosen
}

// Returns the solution that each of these steps reached.
fn Journal.replay(self, problem: P, steps: [Size]) -> Map<Size, P.Solution> {
  proved require @history.is_walk_in(problem, false)
  claim every step, solution in result {
    step <= @moves.size and identical(solution, @history.up_to(step).here().solution)
  }

  var solutions = Map<Size, P.Solution>(), solution = @start.solution, reached = 0
  in_order = steps.sorted()
  for done, step in in_order {
    invariant 0 <= reached <= @moves.size
      and identical(solution, @history.up_to(reached).here().solution)
    invariant every later in in_order[done..] { reached <= later }

    for at in reached..step {
      invariant at <= @moves.size and identical(solution, @history.up_to(at).here().solution)

      problem.apply(edit solution, @moves[at])
    }

    reached = step
    solutions[step] = solution
  }

  solutions
}
