// A search in progress, and how it takes a step.

import ./best { Best }
import ./history { History, Menu, Turn }
import ./memory { Memory }
import ./moves { Choice, Moves, Offer, Situation }
import ./ranking { Found }
import ./shortlist { Alternative, Shortlist }
import ./tabu { Ending, Error, Options, Problem, Step }

// This is for a caller who wants to watch a search, pause it or stop it by the clock.
pub type Search<P: Problem> {
  problem: P,
  options: Options,
  memory: Memory<P.Feature>,
  best_so_far: Best<P.Solution>,
  internal readonly shortlist: Shortlist<P>,
  pub readonly current: P.Solution,
  pub readonly cost: Int,
  pub readonly steps: Size,
  pub readonly trace: List<Step<P.Move, P.Feature>>,

  // For the claims: what was offered on the latest step, and all that has happened.
  offered: ProofOnly<List<Offer<P.Move, P.Feature>>>,
  internal readonly history: ProofOnly<History<P>>,
  // The memory, as the latest step left it. Only `step` sets this, so it catches any other code
  // that changes the memory, such as a `run` that forgets the visited states when it's called
  // again. The history can't tell, since it doesn't say what the states, the usage or a calm spell
  // should be.
  learned: ProofOnly<Memory<P.Feature>>,
}
  // What a caller can read is what has happened.
  claim @history.turns.size == @steps
    and identical(@history.here(), Found { solution: @current, cost: @cost, step: @steps })
  claim if @options.keeps_trace { identical(@trace, @history.trace()) }
  claim @trace.size == if @options.keeps_trace { @steps } else { 0 }

  // Every step so far has obeyed the bans, and the bans that it holds are the ones that were set.
  claim @history.obeys_bans()
  claim @history.has_set(@memory.bans)

  // No step has been spent standing still while there was somewhere to go.
  claim @history.keeps_moving()

  // The best solution was reached by the moves that were taken, and none that was is cheaper.
  claim @history.is_walk_in(@problem, @options.checks_costs)
  claim @history.has_best(@best_so_far.found(@current))
  claim @best_so_far.step <= @steps
  claim every step in @trace { @best_so_far.cost <= step.cost }
  claim if @best_so_far.step > 0 and @options.keeps_trace {
    @trace.get(@best_so_far.step - 1)?.cost == @best_so_far.cost
  }
  claim every state, _ in @memory.states.last_visits {
    @best_so_far.cost <= state.1 and @history.has_had_cost(state.1)
  }

  // The runners-up are chosen from all that has happened, by the caller's options.
  claim identical(@shortlist.history, @history) and @shortlist.options == @options
  claim identical(@shortlist.best, @best_so_far.found(@current))

  // Every step so far has kept to the options, and nothing is forgotten between steps.
  claim @history.keeps_to(@options)
  claim @memory.tenure.length() == @history.tenure(@options)
  claim identical(@learned, @memory)
  claim @memory.tenure.shortest == @options.tenure
    and @memory.tenure.max_extra == @options.max_extra_tenure

  // Nothing rewrites the past, or changes what's being searched.
  claim every pub method {
    @history.continues(old @history)
      and identical(@problem, old @problem)
      and @options == old @options
  }

pub fn Search.new(
  take problem: P,
  take start: P.Solution,
  options: Options = Options {},
) -> Search<P> {
  claim identical(result.current, old start) and result.steps == 0
  claim identical(result.history.start, result.here()) and identical(result.problem, old problem)

  cost = problem.cost(start)
  first = Found { solution: start, cost, step: 0 }
  spec story = History<P> { start: first, turns: [] }
  memory = Memory<P.Feature>.new(cost, options)
  spec learned = memory
  Search {
    problem,
    options,
    memory,
    best_so_far: Best.new(cost, 0),
    shortlist: Shortlist<P>.new(first, options),
    current: start,
    cost,
    steps: 0,
    trace: [],
    offered: proof_only([]),
    history: proof_only(story),
    learned: proof_only(learned),
  }
}

// A copy of the cheapest solution so far, or the first of them if several tie.
pub fn Search.best(self) -> Found<P.Solution> {
  claim @history.has_best(result)

  @best_so_far.found(@current)
}

// A copy of the runners-up so far, cheapest first. With a least difference, finding each takes a
// pass over all the steps. With cost checks too, it fails if one doesn't have its listed cost.
pub fn Search.runners_up(self) -> List<Found<P.Solution>> fails Error {
  // Only an `apply` that isn't repeatable can make it fail. That takes an effect, such as a random
  // choice, and the claims are only proved for problems that have none.
  claim succeeds

  claim if succeeds { @shortlist.calls_for(result) }

  @shortlist.list(@problem, @best_so_far)
}

// The same runners-up, and the same failure. With a least difference, each says how it differs from
// the best so far. Without one, `has` and `lacks` aren't known, and are empty.
pub fn Search.alternatives(self) -> List<Alternative<P.Solution, P.Feature>> fails Error {
  // Like that of `runners_up`, this is only proved for an `apply` that's repeatable.
  claim succeeds

  claim if succeeds { @shortlist.calls_for(result.map(other => other.found())) }
  claim if succeeds and @options.least_difference > 0 { @shortlist.has_differences(result) }

  @shortlist.compare(@runners_up(), @best_so_far.step)
}

// Takes up to `max_steps` more steps. It can be called again, and carries on as if it hadn't
// stopped.
pub fn Search.run(edit self, max_steps: Size) -> Ending fails Error {
  claim @best_so_far.cost <= old @best_so_far.cost
  claim identical(@best(), (old self).best()) or @best_so_far.step > old @steps
  claim @steps <= old @steps + max_steps
  claim if fails { @has_wrong_move() }
  claim if succeeds and result == :no_moves { @has_no_move() }
  claim if succeeds and result == :out_of_steps { @steps == old @steps + max_steps }
  claim if succeeds {
    (result == :reached_target) == (@options.target is some(target) and @best_so_far.cost <= target)
  }

  // It takes no step once a solution has met the target.
  claim if @options.target is some(target) {
    every at in old @steps..@steps { @history.up_to(at).is_new_best(target) }
  }

  for _ in 0..max_steps {
    if @has_reached_target() { break }
    if @step() is none { return :no_moves }
  }

  if @has_reached_target() { :reached_target } else { :out_of_steps }
}

fn Search.has_reached_target(self) -> Bool {
  @options.target is some(target) and @best_so_far.cost <= target
}

// Takes one move and says why, or returns none if the problem offers no move.
pub fn Search.step(edit self) -> Step<P.Move, P.Feature>? fails Error {
  // It changes nothing unless it takes a move, and then adds just that step.
  claim if fails { identical(self, old self) and @has_wrong_move() }
  claim if succeeds and result is none { @has_no_move() }
  claim identical(@best(), (old self).best()) or @best_so_far.step == old @steps + 1
  claim if succeeds { (result is none) == @offered.is_empty() }
  claim if succeeds and result is none { identical(self, Search { ..old self, offered: @offered }) }
  claim if succeeds and result is some(step) {
    step.number == @steps == old @steps + 1
      and step.cost == @cost
      and identical(@history, (old @history).then(Turn {
        menu: Menu { situation: (old self).situation(), offers: @offered },
        step,
        solution: @current,
      }))
      and identical(@trace, if @options.keeps_trace { old @trace + [step] } else { old @trace })
  }

  // A forbidden move is taken only if it beats the best cost so far, or if every move is forbidden.
  claim if succeeds and result is some(step) {
    if (old @memory.bans).covers(step.adds, step.removes, step.number) {
      (old @history).is_new_best(step.cost) or every offer in @offered {
        (old self).situation().forbids(offer.delta, offer.adds, offer.removes)
      }
    }
  }

  // Unless the caller opts out, the cost is the solution's own, and not just a sum of deltas.
  claim if succeeds and result is not none and @options.checks_costs {
    @cost == @problem.cost(@current)
  }

  // The move follows the rules, given the bans and the best cost from before the step.
  claim if succeeds and result is some(step) {
    any offer in @offered {
      identical(offer.move, step.move)
        and offer.adds == step.adds
        and offer.removes == step.removes
        and step.cost == old @cost + offer.delta
        and Choice { offer, reason: step.reason }.follows_rules(@offered, (old self).situation())
    }
  }

  // It only steers once progress has stalled.
  claim if succeeds and result is some(step) {
    step.is_steering == (old self).situation().is_steering
      and if step.is_steering { old @steps - old @best_so_far.step >= @options.patience }
  }

  // It sets its own bans, and moves the end of no other.
  claim if succeeds and result is some(step) {
    step.bans_end == step.number + @memory.tenure.length() + 1
      and @memory.bans.extends(old @memory.bans, step.adds, step.removes, step.bans_end)
  }

  // Bans get longer when a state repeats, and only then.
  claim if succeeds and result is some(step) {
    if step.repeats is none {
      @options.tenure <= @memory.tenure.length() <= (old @memory.tenure).length()
    } else {
      @memory.tenure.length() > (old @memory.tenure).length()
        or @memory.tenure.length() == @options.tenure + @options.max_extra_tenure
    }
  }

  (choice, offered) = @choose()
  Choice { offer, reason } = choice else {
    @offered = offered
    return none
  }

  // This is all that can fail, so nothing changes before it.
  (cost, checked) = @check(offer)

  spec taken = Choice { offer, reason }
  (number, is_steering) = (@steps + 1, @is_steering())
  wants_beaten = @shortlist.wants_beaten(@best_so_far.cost, cost)
  beaten = @best_so_far.leave(@current, cost, number, wants_beaten)
  if take checked is some(next) {
    @current = next
  } else {
    @problem.apply(edit @current, offer.move)
  }

  (@cost, @steps) = (cost, number)
  (repeats, bans_end) = @memory.learn(offer.adds, offer.removes, cost, number)
  step = Step {
    number,
    move: offer.move,
    adds: offer.adds,
    removes: offer.removes,
    reason,
    is_steering,
    cost,
    repeats,
    bans_end,
  }

  spec turn = Turn<P> {
    menu: Menu { situation: (old self).situation(), offers: offered },
    step,
    solution: @current,
  }

  proof history.choice_is_permitted(@history, turn, taken)
  proof history.still_obeys_bans(@history, turn)
  proof history.still_a_walk(@history, turn, @problem, @options.checks_costs)
  proof history.still_has_best(@history, turn, (old self).best(), @best_so_far.found(@current))
  proof history.sets_its_bans(@history, turn, old @memory.bans, @memory.bans)
  proof history.still_keeps_to(@history, turn, @options)
  @offered = offered
  @history = proof_only(@history.then(turn))
  @learned = proof_only(@memory)

  @shortlist.record(step, @current, @best_so_far, beaten, proof_only(turn))
  if @options.keeps_trace { @trace.push(step) }
  step
}

// Returns the move to take, or none if the problem offers none, and for the claims, all that it
// offered.
fn Search.choose(self) -> (Choice<P.Move, P.Feature>?, ProofOnly<List<Offer<P.Move, P.Feature>>>) {
  spec offers = result.1

  claim history.offers_from(@problem, @current, @situation()) is some(made)
    and identical(made, offers)
  claim (result.0 is none) == offers.is_empty()
  claim if result.0 is some(choice) { choice.follows_rules(offers, @situation()) }

  var moves = Moves<P.Move, P.Feature>.new(@situation())
  @problem.offer_moves(@current, edit moves)
  (moves.choice(), moves.offered)
}

// Returns the cost after a move. With cost checks, it makes the move on a copy of the current
// solution, and returns that too, so that the move isn't applied twice.
fn Search.check(self, offer: Offer<P.Move, P.Feature>) -> (Int, P.Solution?) fails Error {
  number = @steps + 1
  cost = @cost.checked_add(offer.delta) else fail :cost_overflow(number)
  if not @options.checks_costs { return (cost, none) }

  var next = @current
  @problem.apply(edit next, offer.move)
  actual = @problem.cost(next)
  if actual != cost { fail :wrong_delta(number, cost, actual) }
  (cost, some(next))
}

fn Search.situation(self) -> Situation<P.Feature> {
  claim result.step == @steps + 1 and result.cost == @cost and result.best_cost == @best_so_far.cost
  claim identical(result.bans, @memory.bans) and identical(result.usage, @memory.usage)

  Situation {
    step: @steps + 1,
    cost: @cost,
    best_cost: @best_so_far.cost,
    bans: @memory.bans,
    states: @memory.states,
    usage: @memory.usage,
    is_steering: @is_steering(),
  }
}

// Whether the next step steers.
fn Search.is_steering(self) -> Bool {
  if @options.steering_steps == 0 { return false }
  steps_since_best = @steps - @best_so_far.step
  steps_since_best % (@options.patience + @options.steering_steps) >= @options.patience
}

spec fn Search.here(self) -> Found<P.Solution> {
  Found { solution: @current, cost: @cost, step: @steps }
}

internal spec fn Search.began_with(self, problem: P, start: P.Solution, options: Options) -> Bool {
  identical(@problem, problem) and identical(@history.start.solution, start) and @options == options
}

internal spec fn Search.has_no_move(self) -> Bool {
  history.offers_from(@problem, @current, @situation()) is some(offers) and offers.is_empty()
}

// Whether a move from here has a delta that isn't what it does to the cost.
internal spec fn Search.has_wrong_move(self) -> Bool {
  history.offers_from(@problem, @current, @situation()) is some(offers) and any offer in offers {
    not (Int.min_value() <= @cost + offer.delta <= Int.max_value())
      or (history.cost_after(@problem, @current, offer.move) is some(actual)
        and actual != @cost + offer.delta)
  }
}
