// Improves a large solution on every step, which mustn't take a copy of it on each.

import tabu { Moves, Options, Problem, Search, improve }

const pupil_count = 100_000

data Pupil { name: Text, group: Int = 0 }

// A solution costs the number of pupils in group 0. Each step moves the next one to group 1.
data School {}

School is Problem {
  Solution = List<Pupil>
  Move = Int
  Feature = (Int, Int)

  fn cost(self, pupils: List<Pupil>) -> Int { pupils.count(pupil => pupil.group == 0) }

  fn offer_moves(self, pupils: List<Pupil>, edit moves: Moves<Int, (Int, Int)>) {
    next = pupils.partition_point(pupil => pupil.group == 1)
    if next < pupils.size {
      moves.offer(next, -1, adds: [(next, 1)], removes: [(next, 0)])
    }
  }

  fn apply(self, edit pupils: List<Pupil>, at: Int) { pupils[at].group = 1 }
}

fn pupils_after(steps: Int) -> List<Pupil> {
  List.filled_by(pupil_count, at => Pupil { name: "pupil number {at}", group: Int(at < steps) })
}

const bare = Options { checks_costs: false, keeps_trace: false, max_runners_up: 0 }

fn improves_in_time(options: Options, listed: [Int]) -> Bool {
  start = pupils_after(0)
  began = Clock.monotonic()
  outcome = improve(School {}, start, pupil_count, options)
  elapsed = Clock.monotonic() - began
  Console.print("{outcome.steps} steps and {outcome.runners_up.size} runners-up, in {elapsed}")

  elapsed < 2s
    and outcome.best
      == tabu.Found { solution: pupils_after(pupil_count), cost: 0, step: pupil_count }
    and outcome.runners_up.map(found => Int(found.step)) == listed
    and outcome.runners_up.all(found => found.solution == pupils_after(found.step))
}

fn is_right_when_paused() -> Bool {
  var search = Search.new(School {}, pupils_after(0), bare)
  _ = search.run(10)
  search.best().step == 10 and search.best().solution == pupils_after(10)
}

fn main() -> u8 {
  apart = Options { ..bare, least_difference: 1, max_runners_up: 3 }
  passes = is_right_when_paused()
    and improves_in_time(bare, listed: [])
    and improves_in_time(apart, listed: [99_999, 99_998, 99_997])
  if passes { 0 } else { 1 }
}
