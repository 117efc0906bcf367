// The whole story of a search, and the rules that it has to obey. Only proofs read this.
//
// The rules speak of earlier steps, and never of what the search remembers of them. So a search
// that forgets a ban, or makes one up, can't meet them. The exception is which states have been
// visited, since those are only known by their fingerprints.

part proofs/history

import ./bans { Bans }
import ./changes { Changes }
import ./moves { Choice, Moves, Offer, Situation, changes_nothing }
import ./ranking { Found, is_among }
import ./tabu { Options, Problem, Step }

internal spec data History<P: Problem> { start: Found<P.Solution>, turns: List<Turn<P>> }

// One step, the moves that it chose from, and the solution that it led to.
internal spec data Turn<P: Problem> {
  menu: Menu<P>,
  step: Step<P.Move, P.Feature>,
  solution: P.Solution,
}

internal spec fn Turn.reached(self) -> Found<P.Solution> {
  Found { solution: @solution, cost: @step.cost, step: @step.number }
}

internal spec fn History.here(self) -> Found<P.Solution> {
  if @turns.last() is some(turn) { turn.reached() } else { @start }
}

internal spec fn History.then(self, turn: Turn<P>) -> History<P> {
  History { start: @start, turns: @turns + [turn] }
}

// The history as it was after this many steps.
internal spec fn History.up_to(self, steps: Int) -> History<P> {
  require 0 <= steps <= @turns.size

  History { start: @start, turns: @turns[..steps] }
}

internal spec fn History.continues(self, earlier: History<P>) -> Bool {
  earlier.turns.size <= @turns.size and identical(@up_to(earlier.turns.size), earlier)
}

internal spec fn History.is_new_best(self, cost: Int) -> Bool {
  cost < @start.cost and every turn in @turns { cost < turn.step.cost }
}

internal spec fn History.has_had_cost(self, cost: Int) -> Bool {
  cost == @start.cost or any turn in @turns { cost == turn.step.cost }
}

// A ban holds on each step before the end that it was given, and on no other.
internal spec fn History.bans_adding(self, feature: P.Feature, step: Int) -> Bool {
  any turn in @turns { turn.step.removes.has(feature) and step < turn.step.bans_end }
}

internal spec fn History.bans_removing(self, feature: P.Feature, step: Int) -> Bool {
  any turn in @turns { turn.step.adds.has(feature) and step < turn.step.bans_end }
}

// Whether this move would break a ban on the next step, or change nothing, or lists no features and
// would lead back to a state.
internal spec fn History.forbids(
  self,
  situation: Situation<P.Feature>,
  delta: Int,
  adds: [P.Feature],
  removes: [P.Feature],
) -> Bool {
  changes_nothing(delta, adds, removes)
    or (situation.leads_back(delta, adds, removes) and @has_had_cost(@here().cost + delta))
    or (any feature in adds { @bans_adding(feature, @turns.size + 1) })
    or (any feature in removes { @bans_removing(feature, @turns.size + 1) })
}

// Whether these are exactly the bans that the steps so far have set.
internal spec fn History.has_set(self, bans: Bans<P.Feature>) -> Bool {
  every feature: P.Feature {
    every step: Size {
      (step < bans.may_add_from(feature)) == @bans_adding(feature, step)
        and (step < bans.may_remove_from(feature)) == @bans_removing(feature, step)
    }
  }
}

// Whether the bans let this turn come next.
internal spec fn History.permits(self, turn: Turn<P>) -> Bool {
  spec step = turn.step
  spec situation = turn.menu.situation
  spec is_forbidden = @forbids(situation, step.cost - @here().cost, step.adds, step.removes)

  step.number == @turns.size + 1
    // A forbidden move is taken only if it beats the best cost so far, or if every move is
    // forbidden. So no ban ends early.
    and match step.reason {
      :allowed => not is_forbidden
      :beats_best => is_forbidden and @is_new_best(step.cost)
      :all_forbidden => is_forbidden
        and not @is_new_best(step.cost)
        and every offer in turn.menu.offers {
          @forbids(situation, offer.delta, offer.adds, offer.removes)
        }
    }
    // A move that changes just the cost is forbidden exactly when it's marked as a repeat.
    and (if step.adds.is_empty() and step.removes.is_empty() and step.cost != @here().cost {
      is_forbidden == (step.repeats is not none)
    })
    // A cheaper move is only passed up if it's forbidden or to steer, and never if it's a new best.
    // So no ban ends late.
    and every offer in turn.menu.offers {
      if @here().cost + offer.delta < step.cost {
        not @is_new_best(@here().cost + offer.delta)
          and (step.is_steering or @forbids(situation, offer.delta, offer.adds, offer.removes))
      }
    }
}

internal spec fn History.obeys_bans(self) -> Bool {
  every at, turn in @turns { @up_to(at).permits(turn) }
}

// Whether each step went somewhere, unless no move that it was offered would have.
internal spec fn History.keeps_moving(self) -> Bool {
  every at, turn in @turns { turn.moves_if_it_can(@up_to(at).here().cost) }
}

spec fn Turn.moves_if_it_can(self, cost_before: Int) -> Bool {
  if changes_nothing(@step.cost - cost_before, @step.adds, @step.removes) {
    every offer in @menu.offers { changes_nothing(offer.delta, offer.adds, offer.removes) }
  }
}

internal spec fn History.trace(self) -> [Step<P.Move, P.Feature>] { @turns.map(turn => turn.step) }

// Whether each step took one of the moves that the problem offered from the solution before it, and
// led to the solution and the cost that the move makes.
internal spec fn History.is_walk_in(self, problem: P, checks_costs: Bool) -> Bool {
  @start.step == 0
    and has_cost(problem, @start.solution, @start.cost)
    and every at, turn in @turns { turn.follows(@up_to(at).here(), problem, checks_costs) }
}

spec fn Turn.follows(self, before: Found<P.Solution>, problem: P, checks_costs: Bool) -> Bool {
  @menu.is_from(problem, before.solution)
    and (any offer in @menu.offers {
      identical(offer.move, @step.move)
        and offer.adds == @step.adds
        and offer.removes == @step.removes
        and @step.cost == before.cost + offer.delta
    })
    and (if applied(problem, before.solution, @step.move) returns after {
      identical(after, @solution)
    })
    and if checks_costs { has_cost(problem, @solution, @step.cost) }
}

internal spec fn has_cost<P: Problem>(problem: P, solution: P.Solution, cost: Int) -> Bool {
  if problem.cost(solution) returns actual { actual == cost }
}

// What a problem offers can depend on the situation, since it may skip the moves that can't win.
internal spec data Menu<P: Problem> {
  situation: Situation<P.Feature>,
  offers: List<Offer<P.Move, P.Feature>>,
}

internal spec fn Menu.is_from(self, problem: P, solution: P.Solution) -> Bool {
  offers_from(problem, solution, @situation) is some(made) and identical(made, @offers)
}

// A claim can't call `offer_moves` or `apply` itself, since they edit an argument. To a proof, this
// is none if the problem panics.
internal fn offers_from<P: Problem>(
  problem: P,
  solution: P.Solution,
  situation: Situation<P.Feature>,
) -> ProofOnly<List<Offer<P.Move, P.Feature>>>? {
  var moves = Moves<P.Move, P.Feature>.new(situation)
  problem.offer_moves(solution, edit moves)
  moves.offered
}

fn applied<P: Problem>(problem: P, solution: P.Solution, move: P.Move) -> P.Solution {
  var next = solution
  problem.apply(edit next, move)
  next
}

internal fn cost_after<P: Problem>(problem: P, solution: P.Solution, move: P.Move) -> Int? {
  problem.cost(applied(problem, solution, move))
}

internal spec fn History.has_visited(self, found: Found<P.Solution>) -> Bool {
  identical(found, @start) or any turn in @turns { identical(found, turn.reached()) }
}

// Whether this is the cheapest solution that was visited, or the first of them if several tie.
internal spec fn History.has_best(self, best: Found<P.Solution>) -> Bool {
  @has_visited(best)
    and (best.cost, best.step) <= (@start.cost, @start.step)
    and every turn in @turns { (best.cost, best.step) <= (turn.step.cost, turn.step.number) }
}

internal spec fn History.first_visits(self) -> [Found<P.Solution>] {
  [@start] + @turns.filter(turn => turn.step.repeats is none).map(turn => turn.reached())
}

internal spec fn History.is_numbered(self) -> Bool {
  @start.step == 0 and every at, turn in @turns { turn.step.number == at + 1 }
}

// How many more copies of a feature this step's solution has than the start.
internal spec fn History.copies(self, step: Int, feature: P.Feature) -> Int {
  if not (0 <= step <= @turns.size) { return 0 }
  @turns[..step].sum(turn => turn.step.adds.count_of(feature) - turn.step.removes.count_of(feature))
}

// Whether these changes count each feature as the steps do, and so give the true differences.
internal spec fn History.has_made(self, changes: Changes<P.Feature>) -> Bool {
  changes.steps() == @turns.size and every feature: P.Feature {
    every step in 0..=@turns.size { changes.copies(step, feature) == @copies(step, feature) }
  }
}

// Whether these are the features that one step's solution has and another's lacks, once for each
// copy.
internal spec fn History.has_only(self, step: Int, other: Int, features: [P.Feature]) -> Bool {
  every feature: P.Feature {
    features.count_of(feature) == max(@copies(step, feature) - @copies(other, feature), 0)
  }
}

// Whether these are the runners-up that a least difference calls for: those that earn a place by
// their rank, and then the start if it's owed one.
internal spec fn History.has_runners_up(
  self,
  best: Found<P.Solution>,
  runners_up: [Found<P.Solution>],
  options: Options,
  changes: Changes<P.Feature>,
) -> Bool {
  spec ranked = runners_up[..max(runners_up.size - 1, 0)]
  spec has_no_extra = @has_ranked(best, runners_up, options, changes)
    and not owes_start<P>(best, runners_up, options, changes)
  spec has_extra = @has_ranked(best, ranked, options, changes)
    and owes_start<P>(best, ranked, options, changes)
    and runners_up.last() is some(extra)
    and identical(extra, @start)

  (has_no_extra or has_extra) and are_apart<P>(best, runners_up, options, changes)
}

// A start that's the best, or is listed already, doesn't differ from itself, and so isn't owed.
internal spec fn owes_start<P: Problem>(
  best: Found<P.Solution>,
  ranked: [Found<P.Solution>],
  options: Options,
  changes: Changes<P.Feature>,
) -> Bool {
  options.lists_start
    and changes.difference(0, best.step) >= options.least_difference
    and every found in ranked {
      changes.difference(0, found.step) >= options.least_difference
    }
}

// Whether these are in order and far enough apart. The start is no exception.
internal spec fn are_apart<P: Problem>(
  best: Found<P.Solution>,
  runners_up: [Found<P.Solution>],
  options: Options,
  changes: Changes<P.Feature>,
) -> Bool {
  spec least = options.least_difference

  (every found in runners_up {
    best.outranks(found) and changes.difference(found.step, best.step) >= least
  })
    and every i in 0..runners_up.size {
      every j in 0..i {
        runners_up[j].outranks(runners_up[i])
          and changes.difference(runners_up[i].step, runners_up[j].step) >= least
      }
    }
}

// Whether these are the runners-up that there would be without `lists_start`.
internal spec fn History.has_ranked(
  self,
  best: Found<P.Solution>,
  runners_up: [Found<P.Solution>],
  options: Options,
  changes: Changes<P.Feature>,
) -> Bool {
  @has_made(changes)
    and runners_up.size <= options.max_runners_up
    // Each is the very one that its step reached.
    and (every found in runners_up {
      is_among(found, @first_visits()) and not found.is_past(options.margin, best)
    })
    and are_apart<P>(best, runners_up, options, changes)
    and every found in @first_visits() {
      is_accounted_for<P>(found, best, runners_up, options, changes)
    }
}

// A candidate is left out only if it's past the margin, or too near a listed solution that ranks
// above it, or the list is full of ones that rank above it.
internal spec fn is_accounted_for<P: Problem>(
  found: Found<P.Solution>,
  best: Found<P.Solution>,
  runners_up: [Found<P.Solution>],
  options: Options,
  changes: Changes<P.Feature>,
) -> Bool {
  found.step == best.step
    or (any listed in runners_up { listed.step == found.step })
    or found.is_past(options.margin, best)
    or changes.difference(found.step, best.step) < options.least_difference
    or (any listed in runners_up {
      listed.outranks(found)
        and changes.difference(found.step, listed.step) < options.least_difference
    })
    or (runners_up.size == options.max_runners_up
      and every listed in runners_up { listed.outranks(found) })
}

// How many steps the latest bans were set to last.
internal spec fn History.tenure(self, options: Options) -> Int {
  if @turns.last() is some(turn) { turn.tenure() } else { options.tenure }
}

spec fn Turn.tenure(self) -> Int { @step.bans_end - @step.number - 1 }

// Whether the tenure and the steering of each step were ones that the options allow.
internal spec fn History.keeps_to(self, options: Options) -> Bool {
  every at, turn in @turns { @up_to(at).may_adapt(turn, options) }
}

spec fn History.may_adapt(self, turn: Turn<P>, options: Options) -> Bool {
  spec longest = options.tenure + options.max_extra_tenure

  (if turn.step.repeats is none {
    options.tenure <= turn.tenure() <= @tenure(options)
  } else {
    turn.tenure() == min(@tenure(options) + 1, longest)
  })
    and if turn.step.is_steering {
      any best: Found<P.Solution> {
        @has_best(best) and @turns.size - best.step >= options.patience
      }
    }
}
