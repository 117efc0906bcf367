// Why each rule of a history still holds after one more step.

part of history

import ../ranking

internal proof fn choice_is_permitted<P: Problem>(
  past: History<P>,
  turn: Turn<P>,
  choice: Choice<P.Move, P.Feature>,
) {
  spec situation = turn.menu.situation

  require past.has_set(situation.bans)
  require every state, _ in situation.states.last_visits { past.has_had_cost(state.1) }
  require situation.step == past.turns.size + 1 and situation.cost == past.here().cost
  require not past.is_new_best(situation.best_cost) and past.is_new_best(situation.best_cost - 1)
  require choice.follows_rules(turn.menu.offers, situation)
  require turn.step.number == situation.step and turn.step.is_steering == situation.is_steering
  require turn.step.reason == choice.reason
    and turn.step.cost == situation.cost + choice.offer.delta
  require turn.step.adds == choice.offer.adds and turn.step.removes == choice.offer.removes
  require if turn.step.adds.is_empty() and turn.step.removes.is_empty() {
    situation.states.has_visited(turn.step.cost) == (turn.step.repeats is not none)
  }

  claim past.permits(turn)
}

internal proof fn still_obeys_bans<P: Problem>(past: History<P>, turn: Turn<P>) {
  require past.obeys_bans() and past.permits(turn)
  claim past.then(turn).obeys_bans()
}

internal proof fn sets_its_bans<P: Problem>(
  past: History<P>,
  turn: Turn<P>,
  before: Bans<P.Feature>,
  after: Bans<P.Feature>,
) {
  require past.has_set(before)
  require after.extends(before, turn.step.adds, turn.step.removes, turn.step.bans_end)
  claim past.then(turn).has_set(after)
}

internal proof fn still_a_walk<P: Problem>(
  past: History<P>,
  turn: Turn<P>,
  problem: P,
  checks_costs: Bool,
) {
  require past.is_walk_in(problem, checks_costs)
    and turn.follows(past.here(), problem, checks_costs)
  claim past.then(turn).is_walk_in(problem, checks_costs)
}

internal proof fn still_has_best<P: Problem>(
  past: History<P>,
  turn: Turn<P>,
  before: ranking.Found<P.Solution>,
  after: ranking.Found<P.Solution>,
) {
  require past.has_best(before) and before.step < turn.step.number
  require identical(after, if turn.step.cost < before.cost { turn.reached() } else { before })
  claim past.then(turn).has_best(after)
}

internal proof fn still_keeps_to<P: Problem>(past: History<P>, turn: Turn<P>, options: Options) {
  require past.keeps_to(options) and past.may_adapt(turn, options)
  claim past.then(turn).keeps_to(options)
}

internal proof fn best_has_its_cost<P: Problem>(
  story: History<P>,
  problem: P,
  checks_costs: Bool,
  best: ranking.Found<P.Solution>,
) {
  require story.is_walk_in(problem, checks_costs) and story.has_best(best)
  claim if checks_costs { has_cost(problem, best.solution, best.cost) }
}

internal proof fn visits_have_their_costs<P: Problem>(
  story: History<P>,
  problem: P,
  checks_costs: Bool,
) {
  require story.is_walk_in(problem, checks_costs)
  claim if checks_costs {
    every found in story.first_visits() { has_cost(problem, found.solution, found.cost) }
  }
}

internal proof fn stops_at_best<P: Problem>(
  story: History<P>,
  best: ranking.Found<P.Solution>,
  target: Int,
) {
  require story.is_numbered() and story.has_best(best) and best.cost <= target
  require every at in 0..story.turns.size { story.up_to(at).is_new_best(target) }
  claim best.step == story.turns.size
}
