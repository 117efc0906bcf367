// Plans a round of 60 deliveries, and shows how far the search gets past its first dead end. Then
// it shows other rounds that a planner could turn to.

import tabu { Options, Problem }
import ./route { Road, Town }

const stop_count = 60

fn main() {
  town = Town.scattered(stop_count, seed: 1)
  start = List.filled_by(stop_count, stop => stop)
  Console.print("In the order they were booked, the stops take {town.cost(start)} m.")

  // A road that's swapped for another counts twice, so each alternative changes at least 10 of the
  // 60 roads, and adds at most 3 km.
  options = Options { max_runners_up: 3, least_difference: 20, margin: 3000 }
  outcome = tabu.improve(town, start, max_steps: 5000, options)
  trace = outcome.trace
  for at in 1..trace.size {
    if trace[at].cost >= trace[at - 1].cost {
      Console.print("Simple improvement gets stuck at {trace[at - 1].cost} m, after {at} steps.")
      break
    }
  }

  Console.print("Tabu search finds {outcome.best.cost} m, on step {outcome.best.step}:")
  Console.print("  {outcome.best.solution}")
  for other in outcome.alternatives {
    extra = other.cost - outcome.best.cost
    Console.print("An alternative takes {extra} m more, and changes {other.has.size} roads:")
    Console.print("  it takes {listed(other.has)}")
    Console.print("  and drops {listed(other.lacks)}")
  }

  Console.print("Of its {outcome.steps} steps:")
  Console.print("  {trace.count(step => step.reason == :beats_best)} broke a ban for a new best")
  Console.print("  {trace.count(step => step.repeats is not none)} came back to an earlier route")
  Console.print("  {trace.count(step => step.is_steering)} steered toward rarely used roads")
}

fn listed(roads: [Road]) -> Text {
  roads.sorted_by(road => (road.low, road.high)).map(road => "{road.low}-{road.high}").join(" ")
}
