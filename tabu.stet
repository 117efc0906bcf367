// Tabu search improves a solution by taking the best available move, even one that makes it worse.
// Undoing a recent change is forbidden for a while, so it climbs out of dead ends without circling.

pub module

import ./history
import ./moves as choosing
import ./ranking
import ./search
import ./shortlist

// What a problem offers its moves to. moves.stet has its `offer` and `could_win`.
pub type Moves<Move: Copy + Owned, Feature: Key + Copy + Owned> = choosing.Moves<Move, Feature>

// A search that you can watch, pause or stop by the clock. search.stet has its `new`, `run`,
// `step`, `best`, `runners_up` and `alternatives`.
pub type Search<P: Problem> = search.Search<P>

// A `solution`, its `cost`, and the `step` that first reached it. The start is step 0.
pub type Found<Solution: Copy + Owned> = ranking.Found<Solution>

// A runner-up, with the features that it `has` and `lacks` next to the best.
pub type Alternative<Solution: Copy + Owned, Feature: Key + Copy + Owned> =
  shortlist.Alternative<Solution, Feature>

// Why a move could be taken: `:allowed`, `:beats_best` or `:all_forbidden`.
pub type Reason = choosing.Reason

// What you supply. A lower cost is better.
pub trait Problem {
  type Solution: Copy + Owned
  type Move: Copy + Owned

  // One thing that a solution may have, such as an edge of a tour or "Ann works on Monday".
  type Feature: Key + Copy + Owned

  cost(self, solution: Self.Solution) -> Int

  // Calls `moves.offer` for each move that can be made from this solution.
  offer_moves(self, solution: Self.Solution, edit moves: Moves<Self.Move, Self.Feature>)

  // With a least difference, the runners-up are made by applying the moves again. So a move has to
  // do the same thing to the same solution every time.
  apply(self, edit solution: Self.Solution, move: Self.Move)
}

pub data Options {
  // For how many steps a change can't be undone, until states repeat.
  tenure: Size = 7,
  // Each repeat adds a step to the tenure, up to this many. With 0, it never changes.
  max_extra_tenure: Size = 1000,
  // The tenure shrinks by about a tenth each time this many steps go by without a repeat.
  relax_after: Size = 50,
  // Progress has stalled after this many steps without a new best. The search then steers toward
  // rarely used features for `steering_steps` steps, and waits again. With 0 of those, it never
  // does.
  patience: Size = 100,
  steering_steps: Size = 5,
  max_runners_up: Size = 10,
  // Stops the search once the best cost is this or less.
  target: Int? = none,
  // The trace has an entry for each step, so a very long search may do without it.
  keeps_trace: Bool = true,
  // Checks the delta of each move that's taken, at the price of a copy of the solution and a call
  // of `cost`. Without this, a wrong delta silently makes every later cost wrong. It also checks
  // the cost of each runner-up that's made again.
  checks_costs: Bool = true,
  // Leaves out any runner-up that costs more than the best cost plus this.
  margin: Int? = none,
  // Each runner-up differs by at least this many features from the best and from those before it.
  least_difference: Size = 0,
  // Adds the start as a last, extra runner-up, even if the list is full or it's past the margin. It
  // isn't added if it's there already or is the best, or if it's nearer than the least difference
  // to the best or a runner-up.
  lists_start: Bool = false,
}

// One decision.
pub data Step<Move: Copy + Owned, Feature: Key + Copy + Owned> {
  number: Size,
  move: Move,
  adds: List<Feature>,
  removes: List<Feature>,
  reason: Reason,
  // Whether progress had stalled, so that a rarely used feature counted for more than cost.
  is_steering: Bool,
  // The cost after the move.
  cost: Int,
  // The step that was last in the state that the move led to, if any was.
  repeats: Size?,
  // The first step on which this move's bans no longer apply.
  bans_end: Int,
}

Step<Move: Copy + Owned + Shown, Feature: Key + Copy + Owned> is Shown {
  fn text(self) -> Text {
    var line = "step {@number}: {@move} makes the cost {@cost}"
    match @reason {
      :allowed => {}
      :beats_best => line.add(", forbidden but a new best")
      :all_forbidden => line.add(", forbidden like every other move")
    }

    if @is_steering { line.add(", while steering") }
    if @repeats is some(earlier) { line.add(", repeats step {earlier}") }
    line + ", its bans end on step {@bans_end}"
  }
}

// Why a search stopped.
pub type Ending = out_of_steps | reached_target | no_moves

pub data Outcome<P: Problem> {
  best: Found<P.Solution>,
  // The next cheapest states that the margin and the least difference allow, cheapest first, and
  // then the start if `lists_start` adds it.
  runners_up: List<Found<P.Solution>>,
  trace: List<Step<P.Move, P.Feature>>,
  steps: Size,
  ending: Ending,
  // With a least difference, the same runners-up, and how each differs from the best.
  alternatives: List<Alternative<P.Solution, P.Feature>> = [],
}

// A mistake in a Problem. The search is left as it was before that step or question.
pub type Error =
  // The move's delta takes the cost outside an Int's range.
  | cost_overflow(step: Size)
  // The move's delta promised one cost, and the solution that it made has another.
  | wrong_delta(step: Size, promised: Int, actual: Int)
  // Applying the moves again, up to this runner-up's step, made a solution with another cost.
  | wrong_runner_up(step: Size, listed: Int, actual: Int)

Error is Shown {
  fn text(self) -> Text {
    match self {
      :cost_overflow(step) => "the move at step {step} takes the cost outside an Int's range"
      :wrong_delta(step, promised, actual) => "the move at step {step} should make the cost {promised} by its delta, but makes it {actual}"
      :wrong_runner_up(step, listed, actual) => "the runner-up from step {step} should cost {listed}, but costs {actual} when its moves are applied again"
    }
  }
}

// Searches from `start` for up to `max_steps` steps.
pub fn improve<P: Problem>(
  take problem: P,
  take start: P.Solution,
  max_steps: Size,
  options: Options = Options {},
) -> Outcome<P> fails Error {
  // It reports a Search from `start`, so all that's claimed of that type holds of the outcome.
  claim if succeeds {
    any done: Search<P> {
      done.began_with(old problem, old start, options)
        and identical(result.best, done.best())
        and done.shortlist.calls_for(result.runners_up)
        and done.shortlist.has_differences(result.alternatives)
        and identical(result.trace, done.trace)
        and result.steps == done.steps
        and if result.ending == :no_moves { done.has_no_move() }
    }
  }

  // If `apply` is repeatable, it only fails if it comes to a solution from which the problem offers
  // a wrong delta.
  claim if fails {
    any stopped: Search<P> {
      stopped.began_with(old problem, old start, options) and stopped.has_wrong_move()
    }
  }

  // The ending is true, and it stops on the first step that meets the target.
  claim if succeeds {
    (result.ending == :reached_target)
        == (options.target is some(target) and result.best.cost <= target)
      and (if result.ending == :reached_target { result.steps == result.best.step })
      and (if result.ending == :out_of_steps { result.steps == max_steps })
      and result.steps <= max_steps
      and result.trace.size == if options.keeps_trace { result.steps } else { 0 }
  }

  // Nothing was cheaper than the best, which is the start or has the trace's cost for its step.
  claim if succeeds {
    result.best.cost <= (old problem).cost(old start)
      and (every step in result.trace { result.best.cost <= step.cost })
      and (if result.best.step == 0 { identical(result.best.solution, old start) })
      and if result.best.step > 0 and options.keeps_trace {
        result.trace.get(result.best.step - 1)?.cost == result.best.cost
      }
  }

  // With cost checks, each cost that it gives is the solution's own.
  claim if succeeds and options.checks_costs {
    result.best.cost == (old problem).cost(result.best.solution)
      and every found in result.runners_up {
        history.has_cost(old problem, found.solution, found.cost)
      }
  }

  // The runners-up are in order, and within the room and the margin.
  claim if succeeds {
    ranking.are_ranked(result.best, result.runners_up)
      and shortlist.keeps_limits(result.best, result.runners_up, options)
  }

  // A planner is never shown a solution past their margin, unless it's the start that they asked
  // for. This doesn't use `keeps_limits`, so that a slip in that can't hide.
  claim if succeeds and options.margin is some(margin) {
    every found in result.runners_up {
      found.cost - result.best.cost <= margin or (options.lists_start and found.step == 0)
    }
  }

  // A planner who asks for their start is shown it, unless a least difference rules that out.
  claim if succeeds and options.lists_start and options.least_difference == 0 {
    result.best.step == 0
      or any found in result.runners_up { found.step == 0 and identical(found.solution, old start) }
  }

  // The alternatives are the runners-up, and a planner who turns to one never finds fewer changes
  // than they asked for.
  claim if succeeds and options.least_difference > 0 {
    identical(result.runners_up, result.alternatives.map(other => other.found()))
      and every other in result.alternatives {
        other.has.size + other.lacks.size >= options.least_difference
      }
  }

  var search = Search.new(problem, start, options)
  ending = search.run(max_steps)

  prove if ending == :reached_target { search.steps == search.best().step } by {
    history.stops_at_best(search.history, search.best(), options.target else 0)
  }

  // Without this step, the proof is slow to find.
  prove if options.checks_costs {
    search.best().cost == (old problem).cost(search.best().solution)
  } by {
    // The best's cost was checked when it was visited.
    history.best_has_its_cost(search.history, old problem, options.checks_costs, search.best())
  }

  best = search.best()
  runners_up = search.runners_up()
  alternatives = if options.least_difference > 0 {
    search.shortlist.compare(runners_up, best.step)
  } else {
    []
  }

  proof history.visits_have_their_costs(search.history, old problem, options.checks_costs)
  Outcome { best, runners_up, trace: search.trace, steps: search.steps, ending, alternatives }
}
