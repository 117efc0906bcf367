// Compares whole searches with a slow one that's written from the rules. It keeps every ban and
// every solution in a list, and shares no code with the package.

import random
import tabu { Found, Moves, Options, Problem, Reason, Step, improve }

const feature_count = 6

// A solution's bits are its features, and index its cost. A move flips the bits of a mask.
data Landscape { costs: List<Int>, masks: List<List<Int>>, skips_losers: Bool }

fn features_of(bits: Int) -> List<Int> {
  List.filled_by(feature_count, at => at).filter(at => (bits >> at) & 1 == 1)
}

Landscape is Problem {
  Solution = Int
  Move = Int
  Feature = Int

  fn cost(self, bits: Int) -> Int { @costs[bits] }

  fn offer_moves(self, bits: Int, edit moves: Moves<Int, Int>) {
    for mask in @masks[bits] {
      delta = @costs[bits ^ mask] - @costs[bits]
      if @skips_losers and not moves.could_win(delta) { continue }
      moves.offer(mask, delta, features_of(mask & ~bits), features_of(mask & bits))
    }
  }

  fn apply(self, edit bits: Int, mask: Int) { bits ^= mask }
}

// Each solution has its own few moves, which change up to three features. Now and then it has none.
fn landscape(seed: Int) -> Landscape {
  var rng = random.new(seed)
  spread = 1 + rng.below(40)  // A small one makes many ties.
  costs = List.filled_by(1 << feature_count, _ => rng.between(-spread, spread))
  masks = List.filled_by(1 << feature_count, _ => {
    count = if rng.chance(0.005) { 0 } else { 1 + rng.below(7) }
    List.filled_by(count, _ => {
      var mask = 0
      for _ in 0..=rng.below(3) { mask ^= 1 << rng.below(feature_count) }
      mask
    })
  })

  Landscape { costs, masks, skips_losers: rng.chance(0.5) }
}

data Ban { feature: Int, is_on_adding: Bool, end: Int }

data Model {
  problem: Landscape,
  options: Options,
  tenure: Int,
  path: List<Int>,  // The solution after each step, from step 0.
  bans: List<Ban> = [],
  trace: List<Step<Int, Int>> = [],
  calm_steps: Int = 0,
}

// Each solution that was visited, once, by cost and then by its first visit.
fn Model.ranking(self) -> List<Found<Int>> {
  var all = List<Found<Int>>()
  for step, bits in @path {
    if @path.find(bits) == step {
      all.push(Found { solution: bits, cost: @problem.costs[bits], step })
    }
  }

  all.sorted_by(found => found.cost)
}

fn Model.is_forbidden(self, mask: Int) -> Bool {
  step = @path.size
  features_of(mask).any(feature => {
    is_adding = not features_of(@path[step - 1]).has(feature)
    @bans.any(ban => ban.feature == feature and ban.is_on_adding == is_adding and step < ban.end)
  })
}

fn Model.rarest(self, features: [Int]) -> Int {
  features.map(feature => @path.count(bits => (bits >> feature) & 1 == 1)).min() else 1_000_000
}

fn Model.is_steering(self) -> Bool {
  spell = List.filled(@options.patience, false) + List.filled(@options.steering_steps, true)
  not spell.is_empty() and spell[(@trace.size - @ranking()[0].step) % spell.size]
}

fn Model.choose(self, bits: Int) -> (Int, Reason)? {
  masks = @problem.masks[bits]
  cheapest = try masks.min_by(mask => @problem.costs[bits ^ mask])
  allowed = masks.filter(mask => not @is_forbidden(mask))
  if @problem.costs[bits ^ cheapest] < @ranking()[0].cost {
    return (cheapest, if allowed.has(cheapest) { :allowed } else { :beats_best })
  }

  is_steering = @is_steering()
  mask = try (if allowed.is_empty() { masks } else { allowed }).min_by(
    mask => (
      if allowed.is_empty() {
        @path.find_last_where(earlier => earlier == bits ^ mask) else -1
      } else {
        0
      },
      if is_steering { @rarest(features_of(mask & ~bits)) } else { 0 },
      @problem.costs[bits ^ mask],
    )
  )

  (mask, if allowed.is_empty() { :all_forbidden } else { :allowed })
}

fn Model.step(edit self) -> Bool {
  number = @path.size
  before = @path[number - 1]
  (mask, reason) = @choose(before) else return false
  is_steering = @is_steering()
  after = before ^ mask
  repeats = @path.find_last_where(bits => bits == after).map(step => Size(step))

  @calm_steps = if repeats is none { @calm_steps + 1 } else { 0 }
  if repeats is not none {
    @tenure = min(@tenure + 1, @options.tenure + @options.max_extra_tenure)
  } else if @calm_steps % max(@options.relax_after, 1) == 0 {
    @tenure = max(@tenure - @tenure / 10 - 1, @options.tenure)
  }

  adds = features_of(after & ~before)
  removes = features_of(before & ~after)
  bans_end = number + 1 + @tenure
  for feature in adds {
    @bans.push(Ban { feature, is_on_adding: false, end: bans_end })
  }

  for feature in removes {
    @bans.push(Ban { feature, is_on_adding: true, end: bans_end })
  }

  cost = @problem.costs[after]
  @path.push(after)
  @trace.push(Step {
    number,
    move: mask,
    adds,
    removes,
    reason,
    is_steering,
    cost,
    repeats,
    bans_end,
  })

  true
}

// Runs both searches, expects the same outcome, and returns the trace.
fn compare(
  problem: Landscape,
  start: Int,
  max_steps: Size,
  options: Options,
) -> List<Step<Int, Int>> {
  var model = Model { problem, options, tenure: options.tenure, path: [start] }
  target = options.target else Int.min_value()
  while model.trace.size < max_steps and model.ranking()[0].cost > target and model.step() {}

  ranking = model.ranking()
  outcome = improve(problem, start, max_steps, options)
  expect outcome.trace == model.trace and outcome.steps == model.trace.size
  expect outcome.best == ranking[0]
  expect outcome.runners_up == ranking[1..].first_items(options.max_runners_up)
  expect outcome.ending
    == if ranking[0].cost <= target {
      :reached_target
    } else if model.trace.size == max_steps {
      :out_of_steps
    } else {
      :no_moves
    }

  outcome.trace
}

type Start = Int where 0 <= it < 1 << feature_count
type Steps = Int where 0 <= it <= 60
type Few = Int where 0 <= it <= 8

test "it agrees with the model" (
  seed: Int,
  start: Start,
  max_steps: Steps,
  tenure: Few,
  max_extra_tenure: Few,
  relax_after: Few,
  patience: Few,
  steering_steps: Few,
  max_runners_up: Few,
  target: i8?,
  checks_costs: Bool,
) {
  options = Options {
    tenure,
    max_extra_tenure,
    relax_after,
    patience,
    steering_steps,
    max_runners_up,
    target: target.map(cost => Int(cost)),
    checks_costs,
  }

  _ = compare(landscape(seed), start, max_steps, options)
}

test "it agrees with the model on long searches, which meet every kind of step" {
  options =
    each(Options {}, Options { tenure: 2, max_extra_tenure: 3, relax_after: 2, patience: 9 })
  var steps = List<Step<Int, Int>>()
  for seed in 0..10 { steps.append(compare(landscape(seed), 0, 200, options)) }
  expect Reason.all.all(reason => steps.any(step => step.reason == reason))
  expect steps.any(step => step.is_steering) and steps.any(step => step.repeats is not none)
}
