// Times the search on a large neighborhood, and on a very long run, and times finding alternatives.

import tabu { Options, Search }
import ../demo/route { Town }

fn time(stop_count: Size, max_steps: Size, options: Options) {
  town = Town.scattered(stop_count, seed: 1)
  began = Clock.monotonic()
  outcome = tabu.improve(town, List.filled_by(stop_count, stop => stop), max_steps, options)
  elapsed = Clock.monotonic() - began

  move_count = outcome.steps * stop_count * (stop_count - 3) / 2
  each_move = (elapsed.float_seconds() * 1e9 / F64(move_count)).to_fixed(1)
  Console.print("{stop_count} stops, {outcome.steps} steps: {outcome.best.cost} m")
  Log.line("  in {elapsed}, or {each_move} ns a move")
}

fn time_alternatives(stop_count: Size, max_steps: Size, options: Options) {
  town = Town.scattered(stop_count, seed: 1)
  var search = Search.new(town, List.filled_by(stop_count, stop => stop), options)
  _ = search.run(max_steps)
  began = Clock.monotonic()
  others = search.alternatives()
  elapsed = Clock.monotonic() - began

  Console.print("Alternatives after {search.steps} steps: {others.map(other => other.cost)} m")
  Log.line("  in {elapsed}")
}

fn main() {
  time(1000, 3000, Options {})
  time(30, 1_000_000, Options {})
  time_alternatives(30, 1_000_000, Options { least_difference: 20, keeps_trace: false })
}
