// Compares whole searches with a slow one that's written from the rules. It keeps every ban and
// every solution in a list, and shares no code with the package.

import tabu { Found, Options, Outcome, Reason, Step, improve }
import ./helpers { Few, as_found }
import ./landscapes {
  Flip, Landscape, Margin, Start, Steps, difference, feature_count, features_of, landscape,
}

data Ban { feature: Int, is_on_adding: Bool, end: Int }

data Model {
  problem: Landscape,
  options: Options,
  tenure: Int,
  path: List<Int>,  // The solution after each step, from step 0.
  bans: List<Ban> = [],
  trace: List<Step<Flip, Int>> = [],
  calm_steps: Int = 0,
}

// The first solution to be visited in each state, by cost and then by that visit.
fn Model.ranking(self) -> List<Found<Int>> {
  var all = List<Found<Int>>()
  for step, bits in @path {
    if not all.any(found => @problem.state(found.solution) == @problem.state(bits)) {
      all.push(Found { solution: bits, cost: @problem.costs[bits], step })
    }
  }

  all.sorted_by(found => found.cost)
}

fn Model.runners_up(self) -> List<Found<Int>> {
  ranking = @ranking()
  var listed = List<Found<Int>>()
  for found in ranking[1..] {
    if @options.margin is some(margin) and found.cost - ranking[0].cost > margin { continue }
    if ([ranking[0]].list() + listed).any(
      above => difference(above.solution, found.solution) < @options.least_difference
    ) {
      continue
    }

    if listed.size < @options.max_runners_up { listed.push(found) }
  }

  start = Found { solution: @path[0], cost: @problem.costs[@path[0]], step: 0 }
  shown = [ranking[0]].list() + listed
  if @options.lists_start
      and not shown.has(start)
      and shown.all(
        other => difference(other.solution, start.solution) >= @options.least_difference
      ) {
    listed.push(start)
  }

  listed
}

fn Model.best(self) -> Found<Int> {
  step = @path.find_min_by(bits => @problem.costs[bits]) else panic("a path has a start")
  Found { solution: @path[step], cost: @problem.costs[@path[step]], step }
}

fn Model.is_forbidden(self, bits: Int, flip: Flip) -> Bool {
  (adds, removes) = (flip.adds(bits), flip.removes(bits))
  if adds.is_empty() and removes.is_empty() { return @last_visit(bits ^ flip.mask) is not none }
  step = @path.size
  @bans.any(
    ban => step < ban.end and (if ban.is_on_adding { adds } else { removes }).has(ban.feature)
  )
}

fn Model.rarest(self, adds: [Int], removes: [Int]) -> Int {
  had = adds.map(feature => @path.count(bits => (bits >> feature) & 1 == 1))
  lacked = removes.map(feature => @path.count(bits => (bits >> feature) & 1 == 0))
  had.min() else lacked.min() else 1_000_000
}

fn Model.is_steering(self) -> Bool {
  spell = List.filled(@options.patience, false) + List.filled(@options.steering_steps, true)
  not spell.is_empty() and spell[(@trace.size - @best().step) % spell.size]
}

fn Model.last_visit(self, bits: Int) -> Int? {
  state = @problem.state(bits)
  @path.find_last_where(earlier => @problem.state(earlier) == state)
}

fn Model.choose(self, bits: Int) -> (Flip, Reason)? {
  first = try @problem.flips[bits].first()
  flips =
    @problem.flips[bits].filter(flip => @problem.state(bits ^ flip.mask) != @problem.state(bits))
  cheapest =
    flips.min_by(flip => @problem.costs[bits ^ flip.mask]) else return (first, :all_forbidden)
  allowed = flips.filter(flip => not @is_forbidden(bits, flip))
  if @problem.costs[bits ^ cheapest.mask] < @best().cost {
    return (cheapest, if allowed.has(cheapest) { :allowed } else { :beats_best })
  }

  is_steering = @is_steering()
  chosen = try (if allowed.is_empty() { flips } else { allowed }).min_by(
    flip => (
      if allowed.is_empty() { @last_visit(bits ^ flip.mask) else -1 } else { 0 },
      if is_steering { @rarest(flip.adds(bits), flip.removes(bits)) } else { 0 },
      @problem.costs[bits ^ flip.mask],
    )
  )

  (chosen, if allowed.is_empty() { :all_forbidden } else { :allowed })
}

fn Model.step(edit self) -> Bool {
  number = @path.size
  before = @path[number - 1]
  (flip, reason) = @choose(before) else return false
  is_steering = @is_steering()
  after = before ^ flip.mask
  repeats = @last_visit(after).map(step => Size(step))

  @calm_steps = if repeats is none { @calm_steps + 1 } else { 0 }
  if repeats is not none {
    @tenure = min(@tenure + 1, @options.tenure + @options.max_extra_tenure)
  } else if @calm_steps % max(@options.relax_after, 1) == 0 {
    @tenure = max(@tenure - @tenure / 10 - 1, @options.tenure)
  }

  adds = flip.adds(before)
  removes = flip.removes(before)
  bans_end = number + 1 + @tenure
  for feature in adds {
    @bans.push(Ban { feature, is_on_adding: false, end: bans_end })
  }

  for feature in removes {
    @bans.push(Ban { feature, is_on_adding: true, end: bans_end })
  }

  cost = @problem.costs[after]
  @path.push(after)
  @trace.push(Step {
    number,
    move: flip,
    adds,
    removes,
    reason,
    is_steering,
    cost,
    repeats,
    bans_end,
  })

  true
}

// Runs both searches, expects the same outcome, and returns the trace.
fn compare(
  problem: Landscape,
  start: Int,
  max_steps: Size,
  options: Options,
) -> List<Step<Flip, Int>> {
  var model = Model { problem, options, tenure: options.tenure, path: [start] }
  target = options.target else Int.min_value()
  while model.trace.size < max_steps and model.best().cost > target and model.step() {}

  ranking = model.ranking()
  outcome = improve(problem, start, max_steps, options)
  expect outcome.trace == model.trace and outcome.steps == model.trace.size
  expect outcome.best == ranking[0]
  expect outcome.runners_up == model.runners_up()
  expect as_found(outcome.alternatives)
    == if options.least_difference > 0 { outcome.runners_up } else { [] }
  for other in outcome.alternatives {
    expect other.has.sorted() == features_of(other.solution & ~outcome.best.solution)
    expect other.lacks.sorted() == features_of(outcome.best.solution & ~other.solution)
  }

  expect outcome.ending
    == if ranking[0].cost <= target {
      :reached_target
    } else if model.trace.size == max_steps {
      :out_of_steps
    } else {
      :no_moves
    }

  untraced = improve(problem, start, max_steps, Options { ..options, keeps_trace: false })
  expect untraced == Outcome { ..outcome, trace: [] }
  outcome.trace
}

test "it agrees with the model" (
  seed: Int,
  reaches_twins: Bool,
  keeps_features: Bool,
  start: Start,
  max_steps: Steps,
  tenure: Few,
  max_extra_tenure: Few,
  relax_after: Few,
  patience: Few,
  steering_steps: Few,
  max_runners_up: Few,
  target: i8?,
  checks_costs: Bool,
  margin: Margin?,
  least_difference: Few,
  lists_start: Bool,
) {
  options = Options {
    tenure,
    max_extra_tenure,
    relax_after,
    patience,
    steering_steps,
    max_runners_up,
    target: target.map(cost => Int(cost)),
    checks_costs,
    margin: margin.map(extra => Int(extra)),
    least_difference,
    lists_start,
  }

  _ = compare(landscape(seed, reaches_twins, keeps_features), start, max_steps, options)
}

test "it agrees with the model on long searches, which meet every kind of step" {
  options =
    each(Options {}, Options { tenure: 2, max_extra_tenure: 3, relax_after: 2, patience: 9 })
  var steps = List<Step<Flip, Int>>()
  (reaches_twins, keeps_features) = (each(false, true), each(false, true))
  for seed in 0..10 {
    steps.append(compare(landscape(seed, reaches_twins, keeps_features), 0, 200, options))
  }

  expect Reason.all.all(reason => steps.any(step => step.reason == reason))
  expect steps.any(step => step.is_steering) and steps.any(step => step.repeats is not none)
}

test "it agrees with the model on moves that both add and remove a feature" {
  // The searches are short and many, since a feature that has never changed is a case of its own.
  var steps = List<Step<Flip, Int>>()
  for seed in 0..300 {
    problem = landscape(seed, reaches_twins: false, keeps_features: true)
    steps.append(compare(problem, seed % (1 << feature_count), 12, Options { patience: 2 }))
  }

  keeping = steps.filter(step => step.adds.any(feature => step.removes.has(feature)))
  expect Reason.all.all(reason => keeping.any(step => step.reason == reason))
  expect keeping.any(step => step.is_steering) and keeping.any(step => step.repeats is not none)
}

test "it agrees with the model on solutions that have the same features" {
  var steps = List<Step<Flip, Int>>()
  for seed in 0..100 {
    problem = landscape(seed, reaches_twins: true, keeps_features: false)
    steps.append(compare(problem, 0, 40, Options { max_runners_up: 40 }))
  }

  // It only goes to a twin at the same cost if it has no other move.
  var cornered = landscape(0, reaches_twins: true, keeps_features: false)
  cornered.costs[1 << feature_count] = cornered.costs[0]
  cornered.flips[0] = [Flip { mask: 1 << feature_count, keeps: 0 }]
  steps.append(compare(cornered, 0, 40, Options { max_runners_up: 40 }))

  // A twin at another cost is a new state, and one at the same cost repeats the step before.
  to_twins = steps.filter(step => step.move.mask == 1 << feature_count)
  expect to_twins.any(step => step.repeats is none)
  expect to_twins.any(step => step.repeats == step.number - 1)
}

test "it agrees with the model on runners-up that have to differ" {
  options = Options {
    least_difference: each(1..=4),
    margin: each(none, 15),
    max_runners_up: each(2, 40),
    lists_start: each(false, true),
  }

  for seed in 0..10 {
    _ = compare(landscape(seed, reaches_twins: true, keeps_features: true), seed, 60, options)
  }
}

test "it agrees with the model for thousands of steps" {
  set_time_limit(120s)
  var problem = landscape(1, reaches_twins: true, keeps_features: true)

  // No dead ends.
  for edit flips in problem.flips { flips.push(Flip { mask: 1, keeps: 0 }) }
  expect compare(problem, 0, 3000, Options {}).size == 3000
}
