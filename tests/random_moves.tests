// Searches whose `apply` has a random part, so that applying the moves again makes other solutions.

import random
import tabu { Found, Moves, Options, Problem, Search, improve }

data Job { hours: Int, is_anns: Bool = false }

// Shares jobs between Ann and Bob. A move hands over the job at a position, and then swaps the
// first job with a random one.
data Shuffled {}

fn gap(jobs: [Job]) -> Int {
  jobs.sum(job => if job.is_anns { job.hours } else { -job.hours })
}

Shuffled is Problem {
  Solution = List<Job>
  Move = Int
  Feature = Job

  fn cost(self, jobs: List<Job>) -> Int { gap(jobs).abs() }

  fn offer_moves(self, jobs: List<Job>, edit moves: Moves<Int, Job>) {
    for at, job in jobs {
      delta = (gap(jobs) - 2 * gap([job])).abs() - gap(jobs).abs()
      moves.offer(at, delta, adds: [Job { ..job, is_anns: not job.is_anns }], removes: [job])
    }
  }

  fn apply(self, edit jobs: List<Job>, at: Int) {
    jobs[at].is_anns = not jobs[at].is_anns
    jobs.swap(0, Random.below(jobs.size))
  }
}

fn six_jobs() -> List<Job> { [10, 9, 8, 7, 6, 4].map(hours => Job { hours }) }

fn has_its_cost(found: Found<List<Job>>) -> Bool { gap(found.solution).abs() == found.cost }

test "runners-up that are made again have their listed costs, or there's an error" {
  options = Options { least_difference: 1, max_runners_up: 5 }
  var errors = 0
  for _ in 0..100 {
    outcome = improve(Shuffled {}, six_jobs(), 100, options) catch _ {
      errors += 1
      continue
    }

    expect outcome.runners_up.size == 5 and outcome.runners_up.all(has_its_cost)
  }

  expect errors > 0
}

test "with no least difference there's never an error, and every cost is true" {
  for _ in 0..100 {
    outcome = improve(Shuffled {}, six_jobs(), 100, Options { max_runners_up: 5 })
    expect has_its_cost(outcome.best)
    expect outcome.runners_up.size == 5 and outcome.runners_up.all(has_its_cost)
  }
}

type Few = Int where 0 <= it <= 6

fn expect_true_costs(others: [tabu.Alternative<List<Job>, Job>]) {
  expect others.all(other => gap(other.solution).abs() == other.cost)
}

test "with cost checks on, every solution that comes back has its cost, however it's asked for" (
  seed: Int,
  max_runners_up: Few,
  least_difference: Few,
  margin: Few?,
  lists_start: Bool,
  keeps_trace: Bool,
) {
  var rng = random.new(seed)
  jobs = List.filled_by(2 + rng.below(6), at => Job { hours: 3 * at + 1 + rng.below(3) })
  options = Options {
    max_runners_up,
    least_difference,
    margin: margin.map(extra => Int(extra)),
    lists_start,
    keeps_trace,
  }

  var search = Search.new(Shuffled {}, jobs, options)
  for steps in 1..=12 {
    _ = search.step()
    expect has_its_cost(search.best()) and gap(search.current).abs() == search.cost
    {
      expect search.runners_up().all(has_its_cost)
      expect_true_costs(search.alternatives())

      outcome = improve(Shuffled {}, jobs, steps, options)
      expect has_its_cost(outcome.best) and outcome.runners_up.all(has_its_cost)
      expect_true_costs(outcome.alternatives)
    } catch _ {
      // Only solutions that are made again can go wrong.
      expect least_difference > 0
    }
  }
}
