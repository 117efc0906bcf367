# tabu

Tabu search, as a package for Stet programs. Give it a solution and the small changes that can be
made to it, and it looks for a cheaper one. On each step it takes the best available move, even one
that goes uphill, and forbids undoing it for a while, so it climbs out of dead ends without circling.
It lengthens the bans when states repeat, and steers toward rarely used features when progress stalls.

Add it to your program with `stet add DIR acme/tabu`, where DIR is this folder and `acme` is any scope
that you like. It needs no permissions.

```stet
import acme/tabu { Moves, Problem }

// Share jobs between Ann and Bob, so that their hours are as even as they can be.
data Jobs { hours: List<Int> }

// How many more hours Ann has than Bob.
fn Jobs.gap(self, is_anns: [Bool]) -> Int {
  var gap = 0
  for job, hours in @hours { gap += if is_anns[job] { hours } else { -hours } }
  gap
}

Jobs is Problem {
  Solution = List<Bool>  // For each job, whether Ann has it.
  Move = Int             // Hands this job to the other person.
  Feature = Int          // "Ann has this job."

  fn cost(self, is_anns: List<Bool>) -> Int { @gap(is_anns).abs() }

  fn offer_moves(self, is_anns: List<Bool>, edit moves: Moves<Int, Int>) {
    gap = @gap(is_anns)
    for job, hours in @hours {
      if is_anns[job] {
        moves.offer(job, delta: (gap - 2 * hours).abs() - gap.abs(), removes: [job])
      } else {
        moves.offer(job, delta: (gap + 2 * hours).abs() - gap.abs(), adds: [job])
      }
    }
  }

  fn apply(self, edit is_anns: List<Bool>, job: Int) { is_anns[job] = not is_anns[job] }
}

fn main() {
  jobs = Jobs { hours: [10, 9, 8, 7, 6, 4] }
  start = List.filled(jobs.hours.size, false)
  outcome = tabu.improve(jobs, start, max_steps: 100, options: tabu.Options { target: 0 })
  for step in outcome.trace { Console.print("{step}") }
  Console.print("The gap is {outcome.best.cost} hours if Ann has {outcome.best.solution}")
}
```

demo/ plans a round of 60 deliveries, and shows three alternatives to it. Build it with
`stet build demo/main.stet -o tmp/demo`, and run `tmp/demo`.

## Describing a problem

- **A cost** is an Int, and lower is better. Count in cents or meters, and negate a score. A move's
  `delta` is the cost after it minus the cost before.
- **A feature** is one thing that a solution may have, such as a road on a route or `(nurse, shift)`.
  It can be any type that a Map's key can. List all that a move adds and removes, since they're how
  the search knows a move's reverse. Two solutions with the same features and the same cost count as
  one state, and only the first is kept. Nothing checks the features. If moves leave some out, the
  search can circle, or list one solution as several runners-up.
- **Steering heads for what a move adds,** and only looks at what it removes if it adds nothing. So with
  features like the ones above, it also tries taking a job from Ann.
- **A move has to do the same thing to the same solution every time,** if you set a least difference. The
  runners-up are then made by applying the moves again from the start. To choose at random, do it in
  `offer_moves`, and put what you chose in the move. With `checks_costs`, a runner-up that comes out with
  another cost is an error. **A wrong solution with the right cost still goes unnoticed.**
- **Offer only the moves that are legal,** or make the cost say how bad an illegal solution is.
- In a hot loop, `if not moves.could_win(delta) { continue }` saves working out the features of a move
  that would lose anyway. It doesn't change the search.

## What you get

`improve` returns an `Outcome`:

| Field | What it holds |
|-|-|
| `best` | The cheapest `solution` visited, its `cost`, and the `step` that reached it. The start is step 0. |
| `runners_up` | The next cheapest states that the margin and the least difference allow, in the same form, cheapest first. `lists_start` may add the start at the end. |
| `alternatives` | With a least difference, the same runners-up, each with what it `has` and `lacks` next to the best. Otherwise it's empty. |
| `trace` | A `Step` for each move: what it changed, why it could be taken, and when its bans end. |
| `steps`, `ending` | How many steps it took, and why it stopped: `:out_of_steps`, `:reached_target` or `:no_moves`. |

It fails with `:wrong_delta` if a move that it takes doesn't change the cost by its delta, and with
`:cost_overflow` if the cost leaves an Int's range. With a least difference, it fails with
`:wrong_runner_up(step, listed, actual)` for the first runner-up in the list that doesn't have its listed
cost when it's made again. Turning `checks_costs` off leaves only the check for overflow.

To watch a search or stop it by the clock, make a `Search`. `run(n)` takes up to n more steps, and
`step()` takes one and returns it, even past the target. Between calls you can read `current`, `cost`,
`steps`, `trace`, `best()` and `runners_up()`. The last two work with any options, and make a copy each time.
`alternatives()` gives the same runners-up with what each `has` and `lacks`. Without a least difference,
those two aren't known, and are empty. With one, both calls can fail with `:wrong_runner_up`. That leaves
the search as it was, so you can catch it, take more steps and ask for the best.

```stet
var search = tabu.Search.new(jobs, start)
deadline = Clock.monotonic() + 100ms
while Clock.monotonic() < deadline and search.run(100) == :out_of_steps {}
Console.print("{search.best().cost} after {search.steps} steps")
```

## Runners-up that are real alternatives

Left alone, the runners-up are mostly the best solution with a small slip in it. To get ones that are
worth turning to, set a least difference, and a margin if there's a limit to what you'd pay.

```stet
options = tabu.Options { max_runners_up: 3, least_difference: 4, margin: 10 }
outcome = tabu.improve(jobs, start, max_steps: 100, options)
for other in outcome.alternatives {
  extra = other.cost - outcome.best.cost
  Console.print("For {extra} more, Ann takes {other.has} and gives up {other.lacks}")
}
```

The difference between two solutions is the number of features that one has and the other lacks, counted
both ways and once for each copy. The candidates are the start and each solution that isn't a repeat, by
cost and then by step. The first is the best, and a later one is a runner-up if it's within the margin and
differs enough from the best and from every runner-up before it. That's judged over the whole search so
far, so a paused search's runners-up may go and come back. Neither option changes a step, or the best.

- **To choose the least difference,** ask how many things have to change before you'd call it another
  plan, and count the features that makes. Moving an exam or swapping a road removes one and adds one, so
  "10 other roads" is 20. Go well above what one move changes, or the best's neighbors still get in. A
  fifth of the plan is a fair first try. If too few are listed, lower it or search for longer, since only
  solutions that the search visited can be listed.
- **To choose the margin,** ask how much more you'd pay for another plan, in your cost's own units. It's
  an amount and not a percentage, so for 5%, take that of a short search's best cost. Try without one
  first, and look at the extra costs. With a large least difference and no margin, the list may end with
  poor solutions from the first steps. A margin of 0 keeps only ties, and a negative one keeps nothing.

## Keeping your start on the list

After a good search, the start has usually dropped off the list. If it's the plan that's in use today, set
`lists_start`, and you can say what it costs to stay as you are, and what would have to change.

```stet
options = tabu.Options { max_runners_up: 3, least_difference: 1, lists_start: true }
outcome = tabu.improve(jobs, start, max_steps: 100, options)
if outcome.alternatives.first_where(other => other.step == 0) is some(today) {
  Console.print("Staying as we are costs {today.cost - outcome.best.cost} more")
  Console.print("To change, Ann takes {today.lacks} and gives up {today.has}")
}
```

- The start is the runner-up whose `step` is 0. If it's the best, or a runner-up already, nothing changes.
- Otherwise it comes last, even if the list is full or it's past the margin, so the list may be one longer
  than `max_runners_up`. The other runners-up, the best and the steps are as they'd be without it.
- **It still has to meet the least difference.** A start that's nearer than that to the best, or to a
  runner-up, isn't added. With a least difference of 0, it's always there.
- Like any runner-up, it only says what it `has` and `lacks` if there's a least difference. One of 1 is
  enough, and only leaves the start out if a listed solution has just the same features.
- It works on a paused search, and without the trace or cost checks. It keeps a copy of the start.

## How it decides

A move on step 10 with a tenure of 7 bans removing what it added, and adding what it removed, on steps
11 to 17. A move that makes any banned change is forbidden. So is one that changes neither the cost nor
the features, such as swapping two people on the same team. A move that changes the cost but lists no
features bans nothing, and is forbidden just if it leads to a state that's been visited. Each step takes:

1. the cheapest move, forbidden or not, if that beats the best cost so far;
2. or else the cheapest move that's allowed. While steering, it's the allowed move that adds the
   feature which the solution has had for the fewest steps, and cost only settles ties. A move that only
   removes competes by the one of its features that the solution has lacked for the fewest steps, and one
   that lists no features comes last;
3. or, if every move is forbidden, the best of those that lead to a new state. If none does, it's the
   one whose state was visited longest ago.

Ties go to the move that was offered first, so the same input always gives the same search.

| Option | Default | What it does |
|-|-|-|
| `tenure` | 7 | How many steps a ban lasts at first, and at least. |
| `max_extra_tenure` | 1000 | Each repeated state makes new bans a step longer, up to this many extra. |
| `relax_after` | 50 | Each time this many steps pass without a repeat, new bans get about a tenth shorter. |
| `patience` | 100 | After this many steps without a new best, it steers, and then waits as long again. |
| `steering_steps` | 5 | How long it steers for. 0 turns steering off. |
| `max_runners_up` | 10 | How many runners-up to keep. |
| `least_difference` | 0 | Each runner-up differs by at least this many features from the best and from those before it. |
| `margin` | none | Leaves out any runner-up that costs more than the best cost plus this. |
| `lists_start` | false | Adds the start as an extra runner-up, even if the list is full or it's past the margin. |
| `target` | none | Stops once the best cost is this or less. |
| `keeps_trace` | true | Turn it off to save memory on a very long search. |
| `checks_costs` | true | Checks each step's delta, with a copy of the solution and a call of `cost`. With a least difference, it also calls `cost` on each runner-up. |

Unless a solution is large, nearly all of the time goes on looking at moves. bench/ runs the demo's problem
with 1,000 stops, or half a million moves a step, at about 12 ns a move. With 30 stops, where far more of the
moves are forbidden, it's about 60 ns. Memory grows with the steps and not with the moves: a million steps take
about 200 MB with the trace. Two things grow by the square: a very large pool (200,000 runners-up add 10 to
30 s), and a move that lists thousands of unchanged features as both added and removed. So list only what changes.

**A large solution** costs the time of a copy:

- on each step, unless you turn `checks_costs` off;
- when a run of new bests ends, or the first step doesn't beat the start;
- each time that you ask for the best;
- for each runner-up that's kept without a least difference, even if it's crowded out later. A best that's
  beaten becomes one, so that's usually a copy for each new best.

So turn `checks_costs` off, and either set `max_runners_up` to 0 or set a least difference. The steps in a
run of new bests then take no longer for a large solution than for a small one: 100,000 of them take about
0.2 s on a list of 100,000 named pupils. Where such runs end every 20 steps or so, the copies make that 8 s.

With a least difference, the search keeps its start and each move with its features, which is about 100
bytes a step for the demo's problem. Asking for the runners-up takes a pass over all the steps for each one
that's listed, and then applies the moves once more, up to the latest of them. Ten take under half a second
after a million steps of bench/ or test/, and longer if `apply` is slow. A thousand take about 20 s. So
don't ask on every step of a long search.

## What's proved

These hold on every step of a search of any length, whether you call `improve`, `run` or `step`, and
whether or not it keeps its trace. history.stet, pool.stet and changes.stet state most of them.

**The steps**

- A forbidden move is taken only if it beats the best cost so far, or if every move that was offered is
  forbidden. The trace's reason for it is true.
- A move that changes neither the cost nor the features is taken only if no other kind was offered.
- A step that changes the cost but lists no features is given as forbidden just if it's marked as a repeat.
- A move that would be a new best is never passed up for a dearer one. An allowed move is only passed up for
  a dearer one while steering, and then for a feature, or the lack of one, that was counted as rarer. A move
  that lists no features counts as the least rare.
- It only steers after `patience` steps without a new best.
- Each step takes a move that your problem offered from the solution before it. Replaying the trace's
  moves from the start gives the solutions that were visited, and their deltas add up to the trace's costs.
- The `ending` is true, and `improve` and `run` take no step once the target is met.
- If `apply` is repeatable, a search only fails if your problem offers a move whose delta is wrong or
  overflows the cost, and asking for the runners-up never fails. A step that fails changes nothing.

**The bans**

- Each ban ends on exactly the step that the trace gives. Nothing later moves that end, though a step may
  set another ban on the same change. There are no bans but those that steps set.
- A ban lasts at least `tenure` steps. New bans get a step longer on each step that's marked as a repeat,
  up to `max_extra_tenure` extra, and never get longer otherwise.

**The solutions that you get back**

- The best and each runner-up are the very solutions that their steps reached.
- No solution that was visited costs less than the best, the start included, and none that costs the same
  came earlier.
- The runners-up are chosen from the start and the steps that weren't marked as repeats. They're in order
  of cost and then of step, and no step is listed twice.
- One of those is left out only if it's past the margin, or too near a listed solution that comes before it
  in that order, or the list is full of ones that do.
- No runner-up is past the margin, and there are no more than you asked for, except for a start that
  `lists_start` adds.
- `lists_start` adds the start, last and as step 0, unless it's the best, is a runner-up already, or is
  nearer than the least difference to one of those. The others are chosen by the same rule as without it.
- Any two of the best and the runners-up differ by at least the least difference. If that's 1 or more,
  each runner-up's `has` and `lacks` are exact, counting each copy of a feature.

**Marking repeats isn't proved.** States are compared by a 64-bit fingerprint and their cost, so there's a
tiny chance that a new solution is taken for an earlier one of the same cost. Copies of a feature make that
no likelier. If it happens, that solution is missing from the runners-up, the trace calls it a repeat, and the
bans get longer. The best is still the best one visited.

**Where the proofs stop.** The package works with any types, but the proofs are checked for the demo's
problem and for any graph whose costs, deltas and features are Ints (proved.stet). Neither has effects, such
as choosing its moves at random. The proofs don't rule out a panic. They take on trust the features that your
moves list, the deltas of moves that aren't taken, and that your `apply` does the same thing when a runner-up
is made again.

**Checked as it runs:** that each visited solution, and so the best one, really has the cost that its deltas
add up to, and that each runner-up that's made again has its listed cost, unless you turn `checks_costs` off.

**Only tested,** mostly against a slow model that keeps every ban and solution, for up to 3,000 steps. Its
problems include moves that both add and remove a feature, and solutions that have the same features.

- Which states count as visited, and so which steps are marked as repeats, which moves without features are
  forbidden, and that the runners-up hold no state twice and miss none. Repeats are also tested with copies
  of thousands of features.
- That the least difference, the margin and `lists_start` change no step, nor the best solution, and that
  a search with `lists_start` lists all that the same search without it does, in the same order.
- That it gets out of circles: it reaches every state of small problems, even where moves list no features.
  It may never leave a circle that's longer than the longest tenure, or one where two solutions have the
  same features and cost.
- Moves with a random part: that the best is the very solution that was cheapest, that every solution which
  comes back has its cost, and which error is given.
- That a run of new bests takes no longer for a large solution. The scripts in test/ time it.
- Counting the steps with and without each feature, when steering starts and stops, and how the tenure shrinks.
- Which move is taken when all are forbidden, and which when several tie.
