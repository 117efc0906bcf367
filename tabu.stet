// Tabu search improves a solution by taking the best available move, even one that makes it worse.
// Undoing a recent change is forbidden for a while, so it climbs out of dead ends without circling.

pub module

import ./bans { Bans }
import ./best { Best }
import ./history { History, Menu, Turn }
import ./moves as choosing { Choice, Offer, Situation }
import ./shortlist { Shortlist, keeps_limits }
import ./states { States }
import ./tenure { Tenure }
import ./usage { Usage }
import ./ranking

pub type Moves<Move: Copy + Owned, Feature: Key + Copy + Owned> = choosing.Moves<Move, Feature>
pub type Found<Solution: Copy + Owned> = ranking.Found<Solution>

pub type Alternative<Solution: Copy + Owned, Feature: Key + Copy + Owned> =
  shortlist.Alternative<Solution, Feature>

pub type Reason = choosing.Reason

// What you supply. A lower cost is better.
pub trait Problem {
  type Solution: Copy + Owned
  type Move: Copy + Owned

  // One thing that a solution may have, such as an edge of a tour or "Ann works on Monday".
  type Feature: Key + Copy + Owned

  cost(self, solution: Self.Solution) -> Int

  // Calls `moves.offer` for each move that can be made from this solution.
  offer_moves(self, solution: Self.Solution, edit moves: Moves<Self.Move, Self.Feature>)

  // With a least difference, the runners-up are made by applying the moves again. So a move has to
  // do the same thing to the same solution every time.
  apply(self, edit solution: Self.Solution, move: Self.Move)
}

pub data Options {
  // For how many steps a change can't be undone, until states repeat.
  tenure: Size = 7,
  // Each repeat adds a step to the tenure, up to this many. With 0, it never changes.
  max_extra_tenure: Size = 1000,
  // The tenure shrinks by about a tenth each time this many steps go by without a repeat.
  relax_after: Size = 50,
  // Progress has stalled after this many steps without a new best. The search then steers toward
  // rarely used features for `steering_steps` steps, and waits again. With 0 of those, it never
  // does.
  patience: Size = 100,
  steering_steps: Size = 5,
  max_runners_up: Size = 10,
  // Stops the search once the best cost is this or less.
  target: Int? = none,
  // The trace has an entry for each step, so a very long search may do without it.
  keeps_trace: Bool = true,
  // Checks the delta of each move that's taken, at the price of a copy of the solution and a call
  // of `cost`. Without this, a wrong delta silently makes every later cost wrong. It also checks
  // the cost of each runner-up that's made again.
  checks_costs: Bool = true,
  // Leaves out any runner-up that costs more than the best cost plus this.
  margin: Int? = none,
  // Each runner-up differs by at least this many features from the best and from those before it.
  least_difference: Size = 0,
  // Adds the start as a last, extra runner-up, even if the list is full or it's past the margin. It
  // isn't added if it's there already or is the best, or if it's nearer than the least difference
  // to the best or a runner-up.
  lists_start: Bool = false,
}

// One decision.
pub data Step<Move: Copy + Owned, Feature: Key + Copy + Owned> {
  number: Size,
  move: Move,
  adds: List<Feature>,
  removes: List<Feature>,
  reason: Reason,
  // Whether progress had stalled, so that a rarely used feature counted for more than cost.
  is_steering: Bool,
  // The cost after the move.
  cost: Int,
  // The step that was last in the state that the move led to, if any was.
  repeats: Size?,
  // The first step on which this move's bans no longer apply.
  bans_end: Int,
}

Step<Move: Copy + Owned + Shown, Feature: Key + Copy + Owned> is Shown {
  fn text(self) -> Text {
    var line = "step {@number}: {@move} makes the cost {@cost}"
    match @reason {
      :allowed => {}
      :beats_best => line.add(", forbidden but a new best")
      :all_forbidden => line.add(", forbidden like every other move")
    }

    if @is_steering { line.add(", while steering") }
    if @repeats is some(earlier) { line.add(", repeats step {earlier}") }
    line + ", its bans end on step {@bans_end}"
  }
}

// Why a search stopped.
pub type Ending = out_of_steps | reached_target | no_moves

pub data Outcome<P: Problem> {
  best: Found<P.Solution>,
  // The next cheapest states that the margin and the least difference allow, cheapest first, and
  // then the start if `lists_start` adds it.
  runners_up: List<Found<P.Solution>>,
  trace: List<Step<P.Move, P.Feature>>,
  steps: Size,
  ending: Ending,
  // With a least difference, the same runners-up, and how each differs from the best.
  alternatives: List<Alternative<P.Solution, P.Feature>> = [],
}

// A mistake in a Problem. The search is left as it was before that step or question.
pub type Error =
  // The move's delta takes the cost outside an Int's range.
  | cost_overflow(step: Size)
  // The move's delta promised one cost, and the solution that it made has another.
  | wrong_delta(step: Size, promised: Int, actual: Int)
  // Applying the moves again, up to this runner-up's step, made a solution with another cost.
  | wrong_runner_up(step: Size, listed: Int, actual: Int)

Error is Shown {
  fn text(self) -> Text {
    match self {
      :cost_overflow(step) => "the move at step {step} takes the cost outside an Int's range"
      :wrong_delta(step, promised, actual) => "the move at step {step} should make the cost {promised} by its delta, but makes it {actual}"
      :wrong_runner_up(step, listed, actual) => "the runner-up from step {step} should cost {listed}, but costs {actual} when its moves are applied again"
    }
  }
}

// Searches from `start` for up to `max_steps` steps.
pub fn improve<P: Problem>(
  take problem: P,
  take start: P.Solution,
  max_steps: Size,
  options: Options = Options {},
) -> Outcome<P> fails Error {
  // It reports a Search from `start`, so all that's claimed of that type holds of the outcome.
  claim if succeeds {
    any done: Search<P> {
      done.began_with(old problem, old start, options)
        and identical(result.best, done.best())
        and done.shortlist.calls_for(result.runners_up)
        and done.shortlist.has_differences(result.alternatives)
        and identical(result.trace, done.trace)
        and result.steps == done.steps
        and if result.ending == :no_moves { done.has_no_move() }
    }
  }

  // If `apply` is repeatable, it only fails if it comes to a solution from which the problem offers
  // a wrong delta.
  claim if fails {
    any stopped: Search<P> {
      stopped.began_with(old problem, old start, options) and stopped.has_wrong_move()
    }
  }

  claim if succeeds {
    (result.ending == :reached_target)
      == (options.target is some(target) and result.best.cost <= target)
  }

  // It stops on the first step that meets the target.
  claim if succeeds and result.ending == :reached_target { result.steps == result.best.step }

  // The cost that it gives is the best solution's own.
  claim if succeeds and options.checks_costs {
    result.best.cost == (old problem).cost(result.best.solution)
  }

  claim if succeeds and options.checks_costs {
    every found in result.runners_up { history.has_cost(old problem, found.solution, found.cost) }
  }

  claim if succeeds { result.best.cost <= (old problem).cost(old start) }
  claim if succeeds {
    every step in result.trace { result.best.cost <= step.cost }
  }

  // The best solution is the start, or has the cost that the trace gives for its step.
  claim if succeeds and result.best.step == 0 { identical(result.best.solution, old start) }
  claim if succeeds and result.best.step > 0 and options.keeps_trace {
    result.trace.get(result.best.step - 1)?.cost == result.best.cost
  }

  claim if succeeds {
    ranking.are_in_order(result.best, result.runners_up)
      and keeps_limits(result.best, result.runners_up, options)
  }

  // A planner who asks for their start is shown it, unless a least difference rules that out.
  claim if succeeds and options.lists_start and options.least_difference == 0 {
    result.best.step == 0
      or any found in result.runners_up { found.step == 0 and identical(found.solution, old start) }
  }

  claim if succeeds and options.least_difference > 0 {
    identical(result.runners_up, result.alternatives.map(other => other.found()))
  }

  // A planner who turns to an alternative never finds fewer changes than they asked for.
  claim if succeeds {
    every other in result.alternatives {
      other.has.size + other.lacks.size >= options.least_difference
    }
  }

  claim if succeeds and options.margin is some(margin) {
    every found in result.runners_up {
      found.cost - result.best.cost <= margin or (options.lists_start and found.step == 0)
    }
  }

  claim if succeeds {
    result.trace.size == if options.keeps_trace { result.steps } else { 0 }
  }

  claim if succeeds {
    result.steps <= max_steps and (result.steps == max_steps or result.ending != :out_of_steps)
  }

  var search = Search.new(problem, start, options)
  ending = search.run(max_steps)

  prove if ending == :reached_target { search.steps == search.best().step } by {
    history.stops_at_best(search.history, search.best(), options.target else 0)
  }

  // Without this step, the proof is slow to find.
  prove if options.checks_costs {
    search.best().cost == (old problem).cost(search.best().solution)
  } by {
    // The best's cost was checked when it was visited.
    history.best_has_its_cost(search.history, old problem, options.checks_costs, search.best())
  }

  best = search.best()
  runners_up = search.runners_up()
  alternatives = if options.least_difference > 0 {
    search.shortlist.compare(runners_up, best.step)
  } else {
    []
  }

  proof history.visits_have_their_costs(search.history, old problem, options.checks_costs)
  Outcome { best, runners_up, trace: search.trace, steps: search.steps, ending, alternatives }
}

// A search in progress, for a caller who wants to watch it, pause it or stop it by the clock.
pub type Search<P: Problem> {
  problem: P,
  options: Options,
  bans: Bans<P.Feature>,
  tenure: Tenure,
  states: States<P.Feature>,
  usage: Usage<P.Feature>,
  best_so_far: Best<P.Solution>,
  internal readonly shortlist: Shortlist<P>,
  pub readonly current: P.Solution,
  pub readonly cost: Int,
  pub readonly steps: Size,
  pub readonly trace: List<Step<P.Move, P.Feature>>,

  // For the claims: what was offered on the latest step, and all that has happened.
  offered: ProofOnly<List<Offer<P.Move, P.Feature>>>,
  internal readonly history: ProofOnly<History<P>>,
  // The tenure, the states and the usage, as the latest step left them.
  learned: ProofOnly<(Tenure, States<P.Feature>, Usage<P.Feature>)>,
}
  // Every step so far has obeyed the bans, and the bans that it holds are the ones that were set.
  claim @history.obeys_bans()
  claim @history.has_set(@bans)
  claim @history.turns.size == @steps
    and identical(@history.here(), Found { solution: @current, cost: @cost, step: @steps })
  claim if @options.keeps_trace { identical(@trace, @history.trace()) }

  // No step has been spent standing still while there was somewhere to go.
  claim @history.keeps_moving()

  // The best solution was reached by the moves that were taken, and none that was is cheaper.
  claim @history.is_walk_in(@problem, @options.checks_costs)
  claim @history.has_best(@best_so_far.found(@current))
  claim @best_so_far.step <= @steps
  claim every step in @trace { @best_so_far.cost <= step.cost }
  claim if @best_so_far.step > 0 and @options.keeps_trace {
    @trace.get(@best_so_far.step - 1)?.cost == @best_so_far.cost
  }
  claim every state, _ in @states.last_visits {
    @best_so_far.cost <= state.1 and @history.has_had_cost(state.1)
  }

  // The runners-up are chosen from all that has happened, by the caller's options.
  claim identical(@shortlist.history, @history) and @shortlist.options == @options
  claim identical(@shortlist.best, @best_so_far.found(@current))
  claim @trace.size == if @options.keeps_trace { @steps } else { 0 }

  // Every step so far has kept to the options, and nothing is forgotten between steps.
  claim @history.keeps_to(@options)
  claim @tenure.length() == @history.tenure(@options)
  claim identical(@learned, (@tenure, @states, @usage))
  claim @tenure.shortest == @options.tenure and @tenure.max_extra == @options.max_extra_tenure

  // Nothing rewrites the past, or changes what's being searched.
  claim every pub method {
    @history.continues(old @history)
      and identical(@problem, old @problem)
      and @options == old @options
  }

pub fn Search.new(
  take problem: P,
  take start: P.Solution,
  options: Options = Options {},
) -> Search<P> {
  claim identical(result.current, old start) and result.steps == 0
  claim identical(result.history.start, result.here()) and identical(result.problem, old problem)

  cost = problem.cost(start)
  first = Found { solution: start, cost, step: 0 }
  spec story = History<P> { start: first, turns: [] }
  tenure = Tenure.new(options.tenure, options.max_extra_tenure, options.relax_after)
  states = States<P.Feature>.new(cost)
  usage = Usage<P.Feature>.new()
  spec learned = (tenure, states, usage)
  Search {
    problem,
    options,
    bans: Bans.new(),
    tenure,
    states,
    usage,
    best_so_far: Best.new(cost, 0),
    shortlist: Shortlist<P>.new(first, options),
    current: start,
    cost,
    steps: 0,
    trace: [],
    offered: proof_only([]),
    history: proof_only(story),
    learned: proof_only(learned),
  }
}

// A copy of the cheapest solution so far, or the first of them if several tie.
pub fn Search.best(self) -> Found<P.Solution> {
  claim @history.has_best(result)

  @best_so_far.found(@current)
}

// A copy of the runners-up so far, cheapest first. With a least difference, finding each takes a
// pass over all the steps, and it fails as `alternatives` does.
pub fn Search.runners_up(self) -> List<Found<P.Solution>> fails Error {
  claim succeeds and @shortlist.calls_for(result)

  @shortlist.list(@problem, @best_so_far)
}

// The same runners-up. With a least difference, each says how it differs from the best so far.
// Without one, `has` and `lacks` aren't known, and are empty.
//
// With a least difference and cost checks, it fails if one of them doesn't have its listed cost.
// That takes an `apply` that isn't repeatable, and the claims are only proved for ones that are.
pub fn Search.alternatives(self) -> List<Alternative<P.Solution, P.Feature>> fails Error {
  claim succeeds and @shortlist.calls_for(result.map(other => other.found()))
  claim if succeeds and @options.least_difference > 0 { @shortlist.has_differences(result) }

  @shortlist.compare(@runners_up(), @best_so_far.step)
}

// Takes up to `max_steps` more steps. It can be called again, and carries on as if it hadn't
// stopped.
pub fn Search.run(edit self, max_steps: Size) -> Ending fails Error {
  claim @best_so_far.cost <= old @best_so_far.cost and @options == old @options
  claim identical(@best(), (old self).best()) or @best_so_far.step > old @steps
  claim @steps <= old @steps + max_steps
  claim if fails { @has_wrong_move() }
  claim if succeeds and result == :no_moves { @has_no_move() }
  claim if succeeds and result == :out_of_steps { @steps == old @steps + max_steps }
  claim if succeeds {
    (result == :reached_target) == (@options.target is some(target) and @best_so_far.cost <= target)
  }

  // It takes no step once a solution has met the target.
  claim if @options.target is some(target) {
    every at in old @steps..@steps { @history.up_to(at).is_new_best(target) }
  }

  for _ in 0..max_steps {
    if @has_reached_target() { break }
    if @step() is none { return :no_moves }
  }

  if @has_reached_target() { :reached_target } else { :out_of_steps }
}

fn Search.has_reached_target(self) -> Bool {
  @options.target is some(target) and @best_so_far.cost <= target
}

// Takes one move and says why, or returns none if the problem offers no move.
pub fn Search.step(edit self) -> Step<P.Move, P.Feature>? fails Error {
  claim if fails { identical(self, old self) and @has_wrong_move() }
  claim if succeeds and result is none { @has_no_move() }
  claim identical(@best(), (old self).best()) or @best_so_far.step == old @steps + 1
  claim if succeeds { (result is none) == @offered.is_empty() }
  claim if succeeds and result is none { identical(self, Search { ..old self, offered: @offered }) }
  claim if succeeds and result is some(step) {
    step.number == @steps == old @steps + 1
      and step.cost == @cost
      and identical(@history, (old @history).then(Turn {
        menu: Menu { situation: (old self).situation(), offers: @offered },
        step,
        solution: @current,
      }))
      and identical(@trace, if @options.keeps_trace { old @trace + [step] } else { old @trace })
  }

  // A forbidden move is taken only if it beats the best cost so far, or if every move is forbidden.
  claim if succeeds and result is some(step) {
    if (old @bans).covers(step.adds, step.removes, step.number) {
      (old @history).is_new_best(step.cost) or every offer in @offered {
        (old self).situation().forbids(offer.delta, offer.adds, offer.removes)
      }
    }
  }

  // Unless the caller opts out, the cost is the solution's own, and not just a sum of deltas.
  claim if succeeds and result is not none and @options.checks_costs {
    @cost == @problem.cost(@current)
  }

  // The move follows the rules, given the bans and the best cost from before the step.
  claim if succeeds and result is some(step) {
    any offer in @offered {
      identical(offer.move, step.move)
        and offer.adds == step.adds
        and offer.removes == step.removes
        and step.cost == old @cost + offer.delta
        and Choice { offer, reason: step.reason }.follows_rules(@offered, (old self).situation())
    }
  }

  // It only steers once progress has stalled.
  claim if succeeds and result is some(step) {
    step.is_steering == (old self).situation().is_steering
      and if step.is_steering { old @steps - old @best_so_far.step >= @options.patience }
  }

  // It sets its own bans, and moves the end of no other.
  claim if succeeds and result is some(step) {
    step.bans_end == step.number + @tenure.length() + 1
      and @bans.extends(old @bans, step.adds, step.removes, step.bans_end)
  }

  // Bans get longer when a state repeats, and only then.
  claim if succeeds and result is some(step) {
    if step.repeats is none {
      @options.tenure <= @tenure.length() <= (old @tenure).length()
    } else {
      @tenure.length() > (old @tenure).length()
        or @tenure.length() == @options.tenure + @options.max_extra_tenure
    }
  }

  var moves = choosing.Moves<P.Move, P.Feature>.new(@situation())
  @problem.offer_moves(@current, edit moves)
  offered = moves.offered
  prove history.offers_from(@problem, @current, @situation()) is some(made)
    and identical(made, offered)
  Choice { offer, reason } = moves.choice() else {
    @offered = offered
    return none
  }

  spec choice = Choice { offer, reason }
  number = @steps + 1
  is_steering = @is_steering()
  cost = @cost.checked_add(offer.delta) else fail :cost_overflow(number)
  var checked: P.Solution? = none
  if @options.checks_costs {
    var next = @current
    @problem.apply(edit next, offer.move)
    actual = @problem.cost(next)
    if actual != cost { fail :wrong_delta(number, cost, actual) }
    checked = some(next)
  }

  wants_beaten = @shortlist.wants_beaten(@best_so_far.cost, cost)
  beaten = @best_so_far.leave(@current, cost, number, wants_beaten)
  if take checked is some(next) {
    @current = next
  } else {
    @problem.apply(edit @current, offer.move)
  }

  @cost = cost
  @steps = number

  @usage.record(offer.adds, offer.removes, number)
  repeats = @states.visit(offer.adds, offer.removes, cost, number)
  @tenure.react(repeats is not none)
  bans_end = number + @tenure.length() + 1
  @bans.ban_undoing(offer.adds, offer.removes, bans_end)

  @offered = offered
  step = Step {
    number,
    move: offer.move,
    adds: offer.adds,
    removes: offer.removes,
    reason,
    is_steering,
    cost,
    repeats,
    bans_end,
  }

  spec turn = Turn<P> {
    menu: Menu { situation: (old self).situation(), offers: offered },
    step,
    solution: @current,
  }

  proof history.choice_is_permitted(@history, turn, choice)
  proof history.still_obeys_bans(@history, turn)
  proof history.still_a_walk(@history, turn, @problem, @options.checks_costs)
  proof history.still_has_best(@history, turn, (old self).best(), @best_so_far.found(@current))
  proof history.sets_its_bans(@history, turn, old @bans, @bans)
  proof history.still_keeps_to(@history, turn, @options)
  @history = proof_only(@history.then(turn))
  @learned = proof_only((@tenure, @states, @usage))

  @shortlist.record(step, @current, @best_so_far, beaten, proof_only(turn))
  if @options.keeps_trace { @trace.push(step) }
  step
}

fn Search.situation(self) -> Situation<P.Feature> {
  claim result.step == @steps + 1 and result.cost == @cost and result.best_cost == @best_so_far.cost
  claim identical(result.bans, @bans) and identical(result.usage, @usage)

  Situation {
    step: @steps + 1,
    cost: @cost,
    best_cost: @best_so_far.cost,
    bans: @bans,
    states: @states,
    usage: @usage,
    is_steering: @is_steering(),
  }
}

// Whether the next step steers.
fn Search.is_steering(self) -> Bool {
  if @options.steering_steps == 0 { return false }
  steps_since_best = @steps - @best_so_far.step
  steps_since_best % (@options.patience + @options.steering_steps) >= @options.patience
}

spec fn Search.here(self) -> Found<P.Solution> {
  Found { solution: @current, cost: @cost, step: @steps }
}

internal spec fn Search.began_with(self, problem: P, start: P.Solution, options: Options) -> Bool {
  identical(@problem, problem) and identical(@history.start.solution, start) and @options == options
}

spec fn Search.has_no_move(self) -> Bool {
  history.offers_from(@problem, @current, @situation()) is some(offers) and offers.is_empty()
}

// Whether a move from here has a delta that isn't what it does to the cost.
internal spec fn Search.has_wrong_move(self) -> Bool {
  history.offers_from(@problem, @current, @situation()) is some(offers) and any offer in offers {
    not (Int.min_value() <= @cost + offer.delta <= Int.max_value())
      or (history.cost_after(@problem, @current, offer.move) is some(actual)
        and actual != @cost + offer.delta)
  }
}
