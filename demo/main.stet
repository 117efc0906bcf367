// Plans a round of 60 deliveries, and shows how far the search gets past its first dead end.

import tabu { Problem }
import ./route { Town }

const stop_count = 60

fn main() {
  town = Town.scattered(stop_count, seed: 1)
  start = List.filled_by(stop_count, stop => stop)
  Console.print("In the order they were booked, the stops take {town.cost(start)} m.")

  outcome = tabu.improve(town, start, max_steps: 5000)
  trace = outcome.trace
  for at in 1..trace.size {
    if trace[at].cost >= trace[at - 1].cost {
      Console.print("Simple improvement gets stuck at {trace[at - 1].cost} m, after {at} steps.")
      break
    }
  }

  Console.print("Tabu search finds {outcome.best.cost} m, on step {outcome.best.step}:")
  Console.print("  {outcome.best.solution}")
  Console.print("The runners-up take {outcome.runners_up.map(found => found.cost)} m.")

  Console.print("Of its {outcome.steps} steps:")
  Console.print("  {trace.count(step => step.reason == :beats_best)} broke a ban for a new best")
  Console.print("  {trace.count(step => step.repeats is not none)} came back to an earlier route")
  Console.print("  {trace.count(step => step.is_steering)} steered toward rarely used roads")
}
