// Without cost checks, a step that keeps no runner-up should take no longer for a large solution
// than for a small one, unless it ends a run of new bests. This tries that with every such option.

import tabu { Moves, Options, Problem, Search }

const steps = 5000

// A solution is a list that no move touches, and the number of steps so far.
data Load { ballast: List<Int>, steps: Int = 0 }

// The one move changes the cost by `delta`, except that every thousandth one goes up by 1.
data Slope { delta: Int }

Slope is Problem {
  Solution = Load
  Move = Int
  Feature = Int

  fn cost(self, load: Load) -> Int { load.steps * @delta + load.steps / 1000 * (1 - @delta) }

  fn offer_moves(self, load: Load, edit moves: Moves<Int, Int>) {
    moves.offer(1, if load.steps % 1000 == 999 { 1 } else { @delta }, adds: [load.steps])
  }

  fn apply(self, edit load: Load, count: Int) { load.steps += count }
}

fn time_steps(slope: Slope, size: Size, options: Options) -> Duration {
  var search = Search.new(slope, Load { ballast: List.filled(size, 1) }, options)
  began = Clock.monotonic()
  _ = search.run(steps / 2)
  for _ in 0..steps / 2 { _ = search.step() }
  Clock.monotonic() - began
}

// A copy on each step would move 40 GB, so a second allows for a busy machine and still notices.
fn is_as_quick(slope: Slope, options: Options) -> Bool {
  small = time_steps(slope, 1, options)
  large = time_steps(slope, 1_000_000, options)
  if large < small + 1s { return true }
  Console.print("{large} against {small}, for {slope} with {options}")
  false
}

fn main() -> u8 {
  keeping_none = [
    Options { max_runners_up: 0 },
    Options { least_difference: 1 },
    Options { least_difference: 3, margin: 5 },
    Options { margin: -1 },
  ]

  for options in keeping_none {
    for delta in [-2, 0, 2] {
      for (keeps_trace, lists_start) in [
        (true, true),
        (true, false),
        (false, true),
        (false, false),
      ] {
        unchecked = Options { ..options, checks_costs: false, keeps_trace, lists_start }
        if not is_as_quick(Slope { delta }, unchecked) { return 1 }
      }
    }
  }

  0
}
