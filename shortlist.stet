// The runners-up. This is the one module that knows both ways of storing them, and that carries out
// `lists_start`.

part proofs/shortlist

import ./best { Best }
import ./changes { Changes }
import ./history { History, Turn }
import ./journal { Journal }
import ./pool { Pool }
import ./ranking { Found, are_ranked, is_among }
import ./tabu { Error, Options, Problem, Step }

// A runner-up, and how it differs from the best. A feature is listed once for each copy.
pub data Alternative<Solution: Copy + Owned, Feature: Key + Copy + Owned> {
  solution: Solution,
  cost: Int,
  step: Size,
  // What it has and the best lacks.
  has: List<Feature>,
  // What it lacks and the best has.
  lacks: List<Feature>,
}

internal spec fn Alternative.found(self) -> Found<Solution> {
  Found { solution: @solution, cost: @cost, step: @step }
}

type Store<P: Problem> =
  // Without a least difference, a solution that's crowded out never comes back, so a few copies are
  // enough. The pool may drop the start, so that's kept beside it if it's to be listed.
  | pooled(pool: Pool<P.Solution>, start: Found<P.Solution>?)
  // With one, any solution may come back, so the runners-up are made again from the moves.
  | journaled(Journal<P>)

internal type Shortlist<P: Problem> {
  store: Store<P>,
  internal readonly options: Options,

  // For the claims: all that has happened, and the best solution of it.
  internal readonly history: ProofOnly<History<P>>,
  internal readonly best: ProofOnly<Found<P.Solution>>,
}
  claim (@store is :journaled(_)) == (@options.least_difference > 0)
  claim if @store is :journaled(journal) { identical(journal.history, @history) }

  // The pool chooses from every solution that wasn't taken for a repeat.
  claim if @store is :pooled(pool, start) {
    identical(pool.given, @history.first_visits())
      and (every found in pool.given { found.step <= @history.turns.size })
      and pool.is_behind(@best)
      and pool.max_runners_up == @options.max_runners_up
      and pool.margin == @options.margin
      and identical(start, if @options.lists_start { some(@history.start) } else { none })
  }

internal fn Shortlist.new(start: Found<P.Solution>, options: Options) -> Shortlist<P> {
  spec story = History<P> { start, turns: [] }

  proved require start.step == 0
  claim identical(result.history, story) and identical(result.best, start)
  claim result.options == options

  store: Store<P> = if options.least_difference > 0 {
    :journaled(Journal<P>.new(start))
  } else {
    pool = Pool.new(start, options.max_runners_up, options.margin)
    :pooled(pool, if options.lists_start { some(start) } else { none })
  }

  Shortlist { store, options, history: proof_only(story), best: proof_only(start) }
}

// Whether it needs a copy of a best of this cost, if the next step beats that.
internal fn Shortlist.wants_beaten(self, best_cost: Int, next_cost: Int) -> Bool {
  @store is :pooled(pool, _) and pool.wants_beaten(best_cost, next_cost)
}

// Follows a step to this solution. `beaten` is the best that it beat, if that's wanted.
internal fn Shortlist.record(
  edit self,
  step: Step<P.Move, P.Feature>,
  solution: P.Solution,
  best: Best<P.Solution>,
  take beaten: Found<P.Solution>?,
  turn: ProofOnly<Turn<P>>,
) {
  spec is_new_best = step.cost < old @best.cost

  proved require identical(turn.step, step) and identical(turn.solution, solution)
  proved require step.number == @history.turns.size + 1 and if is_new_best { step.repeats is none }
  proved require identical(best.found(solution), if is_new_best { turn.reached() } else { @best })
  proved require identical(
    beaten,
    if is_new_best and @wants_beaten(@best.cost, step.cost) { some(@best) } else { none },
  )
  claim identical(@history, (old @history).then(turn)) and identical(@best, best.found(solution))
  claim @options == old @options

  match edit @store {
    :pooled(pool, _) => if step.repeats is none {
      pool.add(solution, step.cost, step.number, best, beaten, @best)
    }
    :journaled(journal) => journal.record(step, turn)
  }

  @history = proof_only(@history.then(turn))
  @best = proof_only(best.found(solution))
}

// A copy of the runners-up, cheapest first.
internal fn Shortlist.list(self, problem: P, best: Best<P.Solution>) -> List<Found<P.Solution>>
    fails Error {
  proved require @history.is_walk_in(problem, @options.checks_costs) and @history.is_numbered()
  proved require @history.has_best(@best) and best.cost == @best.cost and best.step == @best.step

  // This is only proved for an `apply` that's repeatable, which makes the same solutions again.
  claim succeeds

  claim if succeeds { @calls_for(result) }
  claim if succeeds {
    are_ranked(@best, result) and keeps_limits(@best, result, @options)
  }

  claim if succeeds {
    every found in result { is_among(found, @history.first_visits()) }
  }

  var listed = match @store {
    :pooled(pool, _) => pool.runners_up
    :journaled(journal) => journal.ranked(problem, best.cost, best.step, @options, @best)
  }

  spec ranked = listed
  if @options.lists_start and @is_start_apart(best.step, listed) and @start() is some(start) {
    listed.push(start)
  }

  if @store is :journaled(journal) {
    proof start_comes_last(@history, @best, ranked, listed, @options, journal.changes)
    proof history.visits_have_their_costs(@history, problem, @options.checks_costs)
    if @options.checks_costs { check_costs(problem, listed) }
  }

  listed
}

// Whether the start differs enough from the best and from each of these. It doesn't if it's one of
// them.
fn Shortlist.is_start_apart(self, best_step: Size, listed: [Found<P.Solution>]) -> Bool {
  claim if @store is :journaled(journal) {
    result
      == (journal.changes.difference(0, best_step) >= @options.least_difference
        and every found in listed {
          journal.changes.difference(0, found.step) >= @options.least_difference
        })
  }

  match @store {
    :pooled(_, _) => best_step != 0 and listed.all(found => found.step != 0)
    :journaled(journal) => {
      least = @options.least_difference
      differences = journal.changes.differences_from(0)
      differences[best_step] >= least and listed.all(found => differences[found.step] >= least)
    }
  }
}

// A copy of the start, which is always there if it's to be listed.
fn Shortlist.start(self) -> Found<P.Solution>? {
  match @store {
    :pooled(_, start) => start
    :journaled(journal) => journal.start
  }
}

fn check_costs<P: Problem>(problem: P, listed: [Found<P.Solution>]) fails Error {
  claim succeeds == every found in listed { history.has_cost(problem, found.solution, found.cost) }

  for found in listed {
    actual = problem.cost(found.solution)
    if actual != found.cost { fail :wrong_runner_up(found.step, found.cost, actual) }
  }
}

// Adds to each runner-up how it differs from the best.
internal fn Shortlist.compare(
  self,
  take listed: List<Found<P.Solution>>,
  best_step: Size,
) -> List<Alternative<P.Solution, P.Feature>> {
  proved require @calls_for(listed) and best_step == @best.step
  claim identical(result.map(other => other.found()), old listed)
  claim if @options.least_difference > 0 { @has_differences(result) }

  var others = List<Alternative<P.Solution, P.Feature>>()
  for Found { solution, cost, step } in take listed {
    (has, lacks) = @differences(step, best_step)
    others.push(Alternative { solution, cost, step, has, lacks })
  }

  others
}

// What this step's solution has and the best lacks, and the reverse. A pool doesn't know them.
fn Shortlist.differences(self, step: Size, best_step: Size) -> (List<P.Feature>, List<P.Feature>) {
  claim if @store is :journaled(journal) {
    @history.has_only(step, best_step, result.0)
      and @history.has_only(best_step, step, result.1)
      and result.0.size + result.1.size == journal.changes.difference(step, best_step)
  }

  match @store {
    :pooled(_, _) => ([], [])
    :journaled(journal) => {
      proof changes.counts_both_ways(journal.changes, step, best_step)
      (journal.changes.only_in(step, best_step), journal.changes.only_in(best_step, step))
    }
  }
}

// Whether these are the runners-up that the options call for.
internal spec fn Shortlist.calls_for(self, listed: [Found<P.Solution>]) -> Bool {
  match @store {
    :pooled(pool, _) => {
      spec start = @history.start
      spec is_listed = identical(start, @best) or is_among(start, pool.runners_up)
      spec extra = if @options.lists_start and not is_listed { [start] } else { [] }
      identical(listed, pool.runners_up + extra) and are_ranked(@best, listed)
    }
    :journaled(journal) => @history.has_runners_up(@best, listed, @options, journal.changes)
  }
}

// Only the start may be past the margin or the end of a full list, and only if it was asked for.
internal spec fn keeps_limits<Solution: Copy + Owned>(
  best: Found<Solution>,
  runners_up: [Found<Solution>],
  options: Options,
) -> Bool {
  every at, found in runners_up {
    (at < options.max_runners_up and not found.is_past(options.margin, best))
      or (options.lists_start and found.step == 0 and at == runners_up.size - 1)
  }
}

// Whether each of these says truly how it differs from the best, and that's by enough.
internal spec fn Shortlist.has_differences(
  self,
  others: [Alternative<P.Solution, P.Feature>],
) -> Bool {
  every other in others {
    @history.has_only(other.step, @best.step, other.has)
      and @history.has_only(@best.step, other.step, other.lacks)
      and other.has.size + other.lacks.size >= @options.least_difference
  }
}
