// What a search with a least difference keeps, and how its runners-up are worked out from that.
//
// A later find can make room for any solution that was ever visited, so none can be forgotten. It
// keeps the start and the moves in their place, and makes the chosen ones again when it's asked.

part proofs/journal

import ./changes { Changes }
import ./history { History, Turn }
import ./ranking { Found, is_among, is_within }
import ./tabu { Options, Problem, Step }

// A runner-up, and how it differs from the best. A feature is listed once for each copy.
pub data Alternative<Solution: Copy + Owned, Feature: Key + Copy + Owned> {
  solution: Solution,
  cost: Int,
  step: Size,
  // What it has and the best lacks.
  has: List<Feature>,
  // What it lacks and the best has.
  lacks: List<Feature>,
}

internal fn Alternative.found(self) -> Found<Solution> {
  Found { solution: @solution, cost: @cost, step: @step }
}

internal type Journal<P: Problem> {
  start: P.Solution,
  moves: List<P.Move>,
  internal readonly changes: Changes<P.Feature>,
  // The start, and each solution that wasn't a repeat.
  candidates: List<Candidate>,

  // For the claims: all that has happened.
  internal readonly history: ProofOnly<History<P>>,
}
  claim identical(@start, @history.start.solution)
  claim @moves.size == @history.turns.size
    and every at, turn in @history.turns { identical(@moves[at], turn.step.move) }
  claim @history.has_made(@changes)
  claim @candidates
    == @history.first_visits().map(found => Candidate { cost: found.cost, step: found.step })

// Candidates are compared field by field, and the lowest ranks highest.
data Candidate { cost: Int, step: Size }

Candidate is Ordered

internal fn Journal.new(start: Found<P.Solution>) -> Journal<P> {
  claim identical(result.history, History<P> { start, turns: [] })

  Journal {
    start: start.solution,
    moves: [],
    changes: Changes.new(),
    candidates: [Candidate { cost: start.cost, step: start.step }],
    history: proof_only(History<P> { start, turns: [] }),
  }
}

internal fn Journal.record(edit self, step: Step<P.Move, P.Feature>, turn: ProofOnly<Turn<P>>) {
  proved require identical(turn.step, step)
  claim identical(@history, (old @history).then(turn))

  @moves.push(step.move)
  @changes.record(step.adds, step.removes)
  if step.repeats is none {
    @candidates.push(Candidate { cost: step.cost, step: step.number })
  }

  proof still_made(@history, turn, old @changes, @changes)
  @history = proof_only(@history.then(turn))
}

internal fn Journal.alternatives(
  self,
  problem: P,
  best_cost: Int,
  best_step: Size,
  options: Options,
  best: ProofOnly<Found<P.Solution>>,
) -> List<Alternative<P.Solution, P.Feature>> {
  proved require best.cost == best_cost and best.step == best_step
  proved require @history.is_walk_in(problem, options.checks_costs) and @history.is_numbered()
  proved require @history.has_best(best) and options.least_difference > 0
  claim @history.has_runners_up(best, result.map(other => other.found()), options, @changes)
  claim every other in result {
    @history.has_only(other.step, best.step, other.has)
      and @history.has_only(best.step, other.step, other.lacks)
  }

  claim every other in result {
    other.has.size + other.lacks.size >= options.least_difference
  }

  var chosen = @choose(Candidate { cost: best_cost, step: best_step }, options)
  spec ranked = chosen
  if options.lists_start and @is_start_apart(best_step, chosen, options.least_difference) {
    chosen.push(@candidates[0])
  }

  solutions = @replay(problem, chosen.map(candidate => candidate.step))
  alternatives = chosen.map(candidate => Alternative {
    solution: solutions[candidate.step],
    cost: candidate.cost,
    step: candidate.step,
    has: @changes.only_in(candidate.step, best_step),
    lacks: @changes.only_in(best_step, candidate.step),
  })

  prove every candidate in chosen {
    @changes.count_only_in(candidate.step, best.step)
        + @changes.count_only_in(best.step, candidate.step)
      >= options.least_difference
  } by {
    // What it has and what it lacks add up to the difference that it was chosen by.
    changes.counts_both_ways(@changes, candidate.step, best.step)
  }

  spec runners_up = alternatives.map(other => other.found())
  proof follows_the_rule(self, best, ranked, runners_up[..ranked.size], options)
  proof start_comes_last(@history, best, runners_up, ranked.size, options, @changes)
  alternatives
}

// Each solution that's listed rules out all that are too near it, itself included. The next
// runner-up is the highest ranked of those that are left.
fn Journal.choose(self, best: Candidate, options: Options) -> List<Candidate> {
  proved require options.least_difference > 0
    and every candidate in @candidates { best <= candidate }
  claim @are_apart(best, result, options) and @misses_none(best, result, options)

  var left = @candidates.filter(candidate => is_within(options.margin, best.cost, candidate.cost))
  var chosen = List<Candidate>()
  while chosen.size < options.max_runners_up {
    invariant chosen.size <= options.max_runners_up and @are_apart(best, chosen, options)
    invariant every candidate in @candidates {
      left.has(candidate) or @is_ruled_out(candidate, best, chosen, options)
    }

    invariant every candidate in left {
      @candidates.has(candidate)
        and is_within(options.margin, best.cost, candidate.cost)
        and (every listed in chosen { listed <= candidate })
        and (if chosen.size > 0 {
          @changes.difference(candidate.step, best.step) >= options.least_difference
        })
        and every at in 0..chosen.size - 1 {
          @changes.difference(candidate.step, chosen[at].step) >= options.least_difference
        }
    }

    differences = @changes.differences_from((chosen.last() else best).step)
    left.retain(candidate => differences[candidate.step] >= options.least_difference)
    chosen.push(left.min() else break)
  }

  chosen
}

// Whether the start differs enough from the best and from each of these. It doesn't if it's one of
// them.
fn Journal.is_start_apart(self, best_step: Size, chosen: [Candidate], least: Size) -> Bool {
  claim result
    == (@changes.difference(0, best_step) >= least
      and every listed in chosen { @changes.difference(0, listed.step) >= least })

  differences = @changes.differences_from(0)
  differences[best_step] >= least and chosen.all(listed => differences[listed.step] >= least)
}

// Returns the solution that each of these steps reached.
fn Journal.replay(self, problem: P, steps: [Size]) -> Map<Size, P.Solution> {
  proved require @history.is_walk_in(problem, false)
  claim every step, solution in result {
    step <= @moves.size and identical(solution, @history.up_to(step).here().solution)
  }

  var solutions = Map<Size, P.Solution>(), solution = @start, reached = 0
  in_order = steps.sorted()
  for done, step in in_order {
    invariant 0 <= reached <= @moves.size
      and identical(solution, @history.up_to(reached).here().solution)
    invariant every later in in_order[done..] { reached <= later }

    for at in reached..step {
      invariant at <= @moves.size and identical(solution, @history.up_to(at).here().solution)

      problem.apply(edit solution, @moves[at])
    }

    reached = step
    solutions[step] = solution
  }

  solutions
}
