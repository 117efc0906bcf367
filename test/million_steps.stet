// Asks for ten runners-up after a million steps, with a solution that's too large to keep for each.

import tabu { Moves, Options, Problem, Search }

const steps = 1_000_000
const exam_count = 10_000

// Each step moves the next exam to a later slot, and is a new best. So every step changes which
// solutions are listed, and no feature is added twice.
data Timetable { slots: List<Int>, moved: Int }
data Exams {}

Exams is Problem {
  Solution = Timetable
  Move = Int
  Feature = (Int, Int)

  fn cost(self, timetable: Timetable) -> Int { -timetable.moved }

  fn offer_moves(self, timetable: Timetable, edit moves: Moves<Int, (Int, Int)>) {
    exam = timetable.moved % exam_count
    slot = timetable.slots[exam]
    moves.offer(exam, -1, adds: [(exam, slot + 1)], removes: [(exam, slot)])
  }

  fn apply(self, edit timetable: Timetable, exam: Int) {
    timetable.slots[exam] += 1
    timetable.moved += 1
  }
}

fn lists_in_time(lists_start: Bool) -> Bool {
  options = Options { least_difference: 2000, keeps_trace: false, checks_costs: false, lists_start }
  var search =
    Search.new(Exams {}, Timetable { slots: List.filled(exam_count, 0), moved: 0 }, options)
  _ = search.run(steps)
  began = Clock.monotonic()
  others = search.alternatives()
  elapsed = Clock.monotonic() - began
  Console.print("{others.size} runners-up after {search.steps} steps, in {elapsed}")

  var expected = List.filled_by(10, at => steps - 1000 * (at + 1))
  if lists_start { expected.push(0) }

  // Once every exam has moved, moving one again takes a solution no further from the best.
  is_right = others.map(other => Int(other.step)) == expected
    and others.all(
      other => other.solution.slots.sum() == other.step
        and other.has.size == min(steps - other.step, exam_count)
        and other.lacks.size == min(steps - other.step, exam_count)
    )
  is_right and elapsed < 10s
}

fn main() -> u8 {
  if lists_in_time(lists_start: false) and lists_in_time(lists_start: true) { 0 } else { 1 }
}
