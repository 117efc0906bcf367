# tabu

This package does tabu search for Stet programs. Use it when you have a workable plan, such as a timetable
or a delivery round, and simple improvement keeps getting stuck. You describe the small changes that can be
made to the plan, and it looks for a cheaper one.

On each step it takes the best available move, even one that goes uphill, and forbids undoing that for a
while, so it climbs out of dead ends without circling. It returns the best solution that it visited, some
runners-up and a trace of its decisions. It needs no permissions.

## Try it

Run these in an empty folder, where DIR is the path of this package. `acme` can be any scope that you like.

```sh
stet new . tool empty
stet add DIR acme/tabu
```

Replace src/main.stet with this program, which shares six jobs between two people.

```stet
import acme/tabu { Moves, Problem }

// Share jobs between Ann and Bob, so that their hours are as even as they can be.
data Jobs { hours: List<Int> }

// How many more hours Ann has than Bob.
fn Jobs.gap(self, is_anns: [Bool]) -> Int {
  var gap = 0
  for job, hours in @hours { gap += if is_anns[job] { hours } else { -hours } }
  gap
}

Jobs is Problem {
  Solution = List<Bool>  // For each job, whether Ann has it.
  Move = Int             // Hands this job to the other person.
  Feature = Int          // "Ann has this job."

  fn cost(self, is_anns: List<Bool>) -> Int { @gap(is_anns).abs() }

  fn offer_moves(self, is_anns: List<Bool>, edit moves: Moves<Int, Int>) {
    gap = @gap(is_anns)
    for job, hours in @hours {
      if is_anns[job] {
        moves.offer(job, delta: (gap - 2 * hours).abs() - gap.abs(), removes: [job])
      } else {
        moves.offer(job, delta: (gap + 2 * hours).abs() - gap.abs(), adds: [job])
      }
    }
  }

  fn apply(self, edit is_anns: List<Bool>, job: Int) { is_anns[job] = not is_anns[job] }
}

fn main() {
  jobs = Jobs { hours: [10, 9, 8, 7, 6, 4] }
  start = List.filled(jobs.hours.size, false)
  outcome = tabu.improve(jobs, start, max_steps: 100, options: tabu.Options { target: 0 })
  for step in outcome.trace { Console.print("{step}") }
  Console.print("The gap is {outcome.best.cost} hours if Ann has {outcome.best.solution}")
}
```

Then run `stet run src/main.stet`. It prints:

```text
step 1: 0 makes the cost 24, its bans end on step 9
step 2: 1 makes the cost 6, its bans end on step 10
step 3: 5 makes the cost 2, its bans end on step 11
step 4: 4 makes the cost 14, its bans end on step 12
step 5: 3 makes the cost 28, its bans end on step 13
step 6: 2 makes the cost 44, its bans end on step 14
step 7: 0 makes the cost 24, forbidden like every other move, its bans end on step 15
step 8: 1 makes the cost 6, forbidden like every other move, its bans end on step 16
step 9: 5 makes the cost 2, forbidden like every other move, its bans end on step 17
step 10: 4 makes the cost 14, forbidden like every other move, its bans end on step 18
step 11: 1 makes the cost 4, forbidden like every other move, its bans end on step 19
step 12: 3 makes the cost 10, forbidden like every other move, its bans end on step 20
step 13: 4 makes the cost 2, forbidden like every other move, its bans end on step 21
step 14: 2 makes the cost 14, its bans end on step 22
step 15: 3 makes the cost 0, forbidden but a new best, its bans end on step 23
The gap is 0 hours if Ann has [false, true, false, true, true, false]
```

[GUIDE.md](GUIDE.md) goes on from this program. It shows how to pause a search and how to get runners-up that
are real alternatives, and it gives the prices in time and memory. For a larger example, demo/ plans a round
of 60 deliveries. In this folder, run `stet build demo/main.stet -o tmp/demo` and then `tmp/demo`.

## What you supply, and what you get

- **A cost** is an Int, and lower is better. A move's `delta` is the cost after it minus the cost before.
- **A feature** is one thing that a solution may have, such as a road on a route or `(nurse, shift)`. It can
  be any type that a Map's key can. Each move lists all the features that it adds and removes, since they're
  how the search knows its reverse.
- **A state** is a solution's features and its cost. Of solutions in the same state, only the first is kept.

`improve` returns an `Outcome`. Its `best` has the cheapest `solution` that was visited, its `cost`, and the
`step` that reached it, where the start is step 0. Its `runners_up` are the next cheapest states in the same
form, and its `trace` has a `Step` for each move. It fails if a move that it takes has the wrong delta or
overflows the cost. GUIDE.md lists every field and every error.

## How it decides

A move on step 10 with a tenure of 7 bans removing what it added, and adding what it removed, on steps
11 to 17. A move is **forbidden** if it makes a banned change, or changes neither the cost nor the features, or
lists no features and leads to a state that's been visited.

1. A step takes the cheapest move, forbidden or not, if that beats the best cost so far.
2. Otherwise it takes the cheapest move that's allowed. But when progress has stalled, it steers: it takes the
   allowed move that adds the feature which the solution has had for the fewest steps, and cost only settles
   ties. A move that only removes competes by the one of its features that the solution has lacked for the
   fewest steps, and a move that lists no features comes last.
3. If every move is forbidden, it takes the best of those that lead to a new state. If none does, it takes the
   one whose state was visited longest ago.

Ties go to the move that was offered first, so the same input always gives the same search.

The runners-up are judged over the whole search so far, so those of a paused search may go and come back.
The **difference** between two solutions is the number of features that one has and the other lacks, counted
both ways and once for each copy.

| Option | Default | What it does |
|-|-|-|
| `tenure` | 7 | How many steps a ban lasts at first, and at least. |
| `max_extra_tenure` | 1000 | Each repeated state makes new bans a step longer, up to this many extra. |
| `relax_after` | 50 | Each time this many steps pass without a repeat, new bans get about a tenth shorter. |
| `patience` | 100 | After this many steps without a new best, it steers, and then waits as long again. |
| `steering_steps` | 5 | How long it steers for. 0 turns steering off. |
| `max_runners_up` | 10 | How many runners-up to keep. |
| `least_difference` | 0 | Each runner-up differs by at least this many features from the best and from those before it. |
| `margin` | none | Leaves out any runner-up that costs more than the best cost plus this. |
| `lists_start` | false | Adds the start as an extra runner-up, even if the list is full or it's past the margin. |
| `target` | none | Stops once the best cost is this or less. |
| `keeps_trace` | true | Turn it off to save memory on a very long search. |
| `checks_costs` | true | Checks each step's delta, with a copy of the solution and a call of `cost`. With a least difference, it also calls `cost` on each runner-up. |

## Limits

- Nothing checks the features. If moves leave some out, the search can circle, or list one solution as several
  runners-up.
- With a least difference, the search keeps its moves and not its solutions, and makes the runners-up by
  applying the moves again. So `apply` has to be repeatable: it has to do the same thing to the same solution
  every time. With `checks_costs`, a runner-up that comes out with another cost is an error, but **a wrong
  solution with the right cost goes unnoticed.**
- The search may never leave a circle that's longer than the longest tenure, or one where two solutions have
  the same features and cost.
- States are compared by a 64-bit fingerprint and their cost, so there's a tiny chance that a new solution is
  taken for an earlier one of the same cost. Copies of a feature make that no likelier. If it happens, that
  solution is missing from the runners-up, the trace calls it a repeat, and the bans get longer. The best is
  still the best one visited.

## What's proved

These hold on every step of a search of any length, whether you call `improve`, `run` or `step`, and
whether or not it keeps its trace. history.stet, shortlist.stet and pool.stet state most of them.

**The steps**

- A forbidden move is taken only if it beats the best cost so far, or if every move that was offered is
  forbidden. The trace's reason for it is true.
- A move that changes neither the cost nor the features is taken only if no other kind was offered.
- A step that changes the cost but lists no features is given as forbidden just if it's marked as a repeat.
- A move that would be a new best is never passed up for a dearer one. An allowed move is only passed up for
  a dearer one while steering, and then for a feature, or the lack of one, that was counted as rarer. A move
  that lists no features counts as the least rare.
- It only steers after `patience` steps without a new best.
- Each step takes a move that your problem offered from the solution before it. Replaying the trace's
  moves from the start gives the solutions that were visited, and their deltas add up to the trace's costs.
- The `ending` is true, and `improve` and `run` take no step once the target is met.
- If `apply` is repeatable, a search only fails if your problem offers a move whose delta is wrong or
  overflows the cost, and asking for the runners-up never fails. A step that fails changes nothing.

**The bans**

- Each ban ends on exactly the step that the trace gives. Nothing later moves that end, though a step may
  set another ban on the same change. There are no bans but those that steps set.
- A ban lasts at least `tenure` steps. New bans get a step longer on each step that's marked as a repeat,
  up to `max_extra_tenure` extra, and never get longer otherwise.

**The solutions that you get back**

- The best and each runner-up are the very solutions that their steps reached.
- No solution that was visited costs less than the best, the start included, and none that costs the same
  came earlier.
- The runners-up are chosen from the start and the steps that weren't marked as repeats. They're in order
  of cost and then of step, and no step is listed twice.
- One of those is left out only if it's past the margin, or too near a listed solution that comes before it
  in that order, or the list is full of ones that do.
- No runner-up is past the margin, and there are no more than you asked for, except for a start that
  `lists_start` adds.
- `lists_start` adds the start, last and as step 0, unless it's the best, is a runner-up already, or is
  nearer than the least difference to one of those. The others are chosen by the same rule as without it.
- Any two of the best and the runners-up differ by at least the least difference. If that's 1 or more,
  each runner-up's `has` and `lacks` are exact, counting each copy of a feature.

**Where the proofs stop.** The package works with any types, but the proofs are checked for the demo's
problem and for any graph whose costs, deltas and features are Ints (proved.stet). Neither has effects, such
as choosing its moves at random. The proofs don't rule out a panic. They take on trust the features that your
moves list, the deltas of moves that aren't taken, and that your `apply` does the same thing when a runner-up
is made again.

## What's only checked or tested

Unless you turn `checks_costs` off, the search checks as it runs that each visited solution, and so the best
one, has the cost that its deltas add up to, and that each runner-up that's made again has its listed cost.

The rest is only tested, mostly against a slow model that keeps every ban and solution, for up to 3,000 steps.
Its problems include moves that both add and remove a feature, and solutions that have the same features.

- Tests check which states count as visited. That decides which steps are marked as repeats, which moves
  without features are forbidden, and that the runners-up hold no state twice and miss none. Repeats are also
  tested with copies of thousands of features.
- The least difference, the margin and `lists_start` change no step, nor the best solution. A search with
  `lists_start` lists all that the same search without it does, in the same order.
- The search gets out of circles: it reaches every state of small problems, even where moves list no features.
- When moves have a random part, the best is still the very solution that was cheapest, and every solution that
  comes back has its cost, or else the right error is given.
- A run of new bests takes no longer for a large solution. The scripts in test/ time it.
- Tests also check the counts that steering goes by, when it starts and stops, how the tenure shrinks, and which
  move is taken when all are forbidden or several tie.

To check all of this yourself, run `stet prove` and then `stet test --scripts` in this folder.
