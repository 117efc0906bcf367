// Searches whose `apply` has a random part, so that applying the moves again makes other solutions.

import random
import tabu { Error, Found, Moves, Options, Problem, Search, improve }
import ./helpers { Few }
import ./problems { Counter }

data Job { hours: Int, is_anns: Bool = false }

// Shares jobs between Ann and Bob. A move hands over the job at a position, and then swaps the
// first job with a random one.
data Shuffled {}

fn gap(jobs: [Job]) -> Int {
  jobs.sum(job => if job.is_anns { job.hours } else { -job.hours })
}

Shuffled is Problem {
  Solution = List<Job>
  Move = Int
  Feature = Job

  fn cost(self, jobs: List<Job>) -> Int { gap(jobs).abs() }

  fn offer_moves(self, jobs: List<Job>, edit moves: Moves<Int, Job>) {
    for at, job in jobs {
      delta = (gap(jobs) - 2 * gap([job])).abs() - gap(jobs).abs()
      moves.offer(at, delta, adds: [Job { ..job, is_anns: not job.is_anns }], removes: [job])
    }
  }

  fn apply(self, edit jobs: List<Job>, at: Int) {
    jobs[at].is_anns = not jobs[at].is_anns
    jobs.swap(0, Random.below(jobs.size))
  }
}

fn six_jobs() -> List<Job> { [10, 9, 8, 7, 6, 4].map(hours => Job { hours }) }

fn has_its_cost(found: Found<List<Job>>) -> Bool { gap(found.solution).abs() == found.cost }

test "runners-up that are made again have their listed costs, or there's an error" {
  options = Options { least_difference: 1, max_runners_up: 5 }
  var errors = 0, runners_up = List<Found<List<Job>>>()
  for _ in 0..100 {
    outcome = improve(
      Shuffled {},
      six_jobs(),
      100,
      options,
    ) catch :wrong_runner_up(_, listed, actual) {
      expect listed != actual
      errors += 1
      continue
    }

    runners_up.append(outcome.runners_up)
  }

  expect errors > 0
  expect runners_up.size == 5 * (100 - errors) and runners_up.all(has_its_cost)
}

test "with no least difference there's never an error, and every cost is true" {
  for _ in 0..100 {
    outcome = improve(Shuffled {}, six_jobs(), 100, Options { max_runners_up: 5 })
    expect has_its_cost(outcome.best)
    expect outcome.runners_up.size == 5 and outcome.runners_up.all(has_its_cost)
  }
}

const unsteady = Counter { change: -10, delta: -10, is_unsteady: true }

// Sets how far off each of the next moves will be.
fn slip(amounts: [Int]) {
  for amount in amounts { Random.below.answer_next(amount + 1) }
}

test "the error is for the first wrong runner-up in the list, and a paused search carries on" {
  options = Options { least_difference: 1 }
  var search = Search.new(unsteady, 50, options)
  slip([0, 0, 0, 0])
  _ = search.run(4)

  // The list is steps 3, 2, 1 and 0, and these slips make 2 and 1 wrong.
  slip([1, 0, -1])
  expect search.runners_up() fails :wrong_runner_up(2, 30, 31)
  slip([1, 0, -1])
  expect search.alternatives() fails :wrong_runner_up(2, 30, 31)
  slip([0, 0, 0, 0, 1, 0, -1])
  expect improve(unsteady, 50, 4, options) fails :wrong_runner_up(2, 30, 31)

  slip([0, 0, 0, 0, 0])
  expect search.best() == Found { solution: 10, cost: 10, step: 4 }
  expect search.step()?.cost == 0 and search.best() == Found { solution: 0, cost: 0, step: 5 }
  expect search.runners_up().map(found => found.solution) == [10, 20, 30, 40, 50]
}

test "runners-up are taken on trust if costs aren't checked" {
  slip([0, 0, 1])
  outcome = improve(unsteady, 50, 2, Options { least_difference: 1, checks_costs: false })
  expect outcome.runners_up[0] == Found { solution: 41, cost: 40, step: 1 }
}

expect "{Error.wrong_runner_up(2, 30, 31)}"
  == "the runner-up from step 2 should cost 30, but costs 31 when its moves are applied again"

fn expect_listed_costs(listed: [Found<List<Job>>]) { expect listed.all(has_its_cost) }

fn expect_true_costs(others: [tabu.Alternative<List<Job>, Job>]) {
  expect others.all(other => gap(other.solution).abs() == other.cost)
}

test "with cost checks on, every solution that comes back has its cost, however it's asked for" (
  seed: Int,
  max_runners_up: Few,
  least_difference: Few,
  margin: Few?,
  lists_start: Bool,
  keeps_trace: Bool,
) {
  var rng = random.new(seed)
  jobs = List.filled_by(2 + rng.below(6), at => Job { hours: 3 * at + 1 + rng.below(3) })
  options = Options {
    max_runners_up,
    least_difference,
    margin: margin.map(extra => Int(extra)),
    lists_start,
    keeps_trace,
  }

  var search = Search.new(Shuffled {}, jobs, options)
  for steps in 1..=12 {
    _ = search.step()
    expect has_its_cost(search.best()) and gap(search.current).abs() == search.cost

    // Each way of asking applies the moves again, so each gets its own chance to go wrong.
    for way in 0..3 {
      {
        match way {
          0 => expect_listed_costs(search.runners_up())
          1 => expect_true_costs(search.alternatives())
          else => {
            outcome = improve(Shuffled {}, jobs, steps, options)
            expect_listed_costs([outcome.best].list() + outcome.runners_up)
            expect_true_costs(outcome.alternatives)
          }
        }
      } catch :wrong_runner_up(_, _, _) {
        expect least_difference > 0
      }
    }
  }
}

test "the best is the very solution that was cheapest, whenever it's asked for" (
  seed: Int,
  max_runners_up: Few,
  least_difference: Few,
  margin: Few?,
  checks_costs: Bool,
) {
  var rng = random.new(seed)
  jobs = List.filled_by(2 + rng.below(12), at => Job { hours: 3 * at + 1 + rng.below(3) })
  options = Options {
    max_runners_up,
    least_difference: least_difference % 2,
    margin: margin.map(extra => Int(extra)),
    checks_costs,
    patience: 3,
  }

  var search = Search.new(Shuffled {}, jobs, options), visited = List<Found<List<Job>>>()
  for step in 0..30 {
    visited.push(Found { solution: search.current, cost: gap(search.current).abs(), step })
    expect search.best() == visited.min_by(found => found.cost)
    if options.least_difference == 0 {
      expect search.runners_up().all(found => found == visited[found.step])
    }

    _ = search.step()
  }
}
