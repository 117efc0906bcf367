# Using tabu

This guide goes on from the program in [README.md](README.md), which also has the rules, the options and the
limits. To run an example below, put it in place of that program's `main`.

## Describing a problem

- Since a cost is an Int and lower is better, count in cents or meters, and negate a score.
- Offer only the moves that are legal, or make the cost say how bad an illegal solution is.
- Steering heads for what a move adds, and only looks at what it removes if it adds nothing. So with
  README.md's one feature, "Ann has this job", it also tries taking a job from Ann.
- To choose at random, do it in `offer_moves`, and put what you chose in the move. That keeps `apply`
  repeatable, which a least difference needs.
- In a hot loop, `if not moves.could_win(delta) { continue }` saves working out the features of a move
  that would lose anyway. It doesn't change the search.

## The outcome and the errors

`improve` returns an `Outcome`:

| Field | What it holds |
|-|-|
| `best` | The cheapest `solution` visited, its `cost`, and the `step` that reached it. The start is step 0. |
| `runners_up` | The next cheapest states that the margin and the least difference allow, in the same form, cheapest first. `lists_start` may add the start at the end. |
| `alternatives` | With a least difference, the same runners-up, each with what it `has` and `lacks` next to the best. Otherwise it's empty. |
| `trace` | A `Step` for each move: what it changed, why it could be taken, and when its bans end. |
| `steps`, `ending` | How many steps it took, and why it stopped: `:out_of_steps`, `:reached_target` or `:no_moves`. |

It fails with `:wrong_delta` if a move that it takes doesn't change the cost by its delta, and with
`:cost_overflow` if the cost leaves an Int's range. With a least difference, it fails with
`:wrong_runner_up(step, listed, actual)` for the first runner-up in the list that doesn't have its listed
cost when it's made again. Turning `checks_costs` off leaves only the check for overflow.

## Watching or pausing a search

To watch a search or stop it by the clock, make a `Search`. `run(n)` takes up to n more steps, and
`step()` takes one and returns it, even past the target. Between calls you can read `current`, `cost`,
`steps`, `trace`, `best()` and `runners_up()`. The last two work with any options, and make a copy each time.

`alternatives()` gives the same runners-up with what each `has` and `lacks`. Without a least difference,
those two aren't known, and are empty. With one, `runners_up()` and `alternatives()` can fail with
`:wrong_runner_up`. That leaves the search as it was, so you can catch it, take more steps and ask for the best.

```stet
fn main() {
  jobs = Jobs { hours: [10, 9, 8, 7, 6, 4] }
  start = List.filled(jobs.hours.size, false)
  var search = tabu.Search.new(jobs, start)
  deadline = Clock.monotonic() + 100ms
  while Clock.monotonic() < deadline and search.run(100) == :out_of_steps {}
  Console.print("{search.best().cost} after {search.steps} steps")
}
```

It prints a cost of 0, and however many steps your machine took in that time.

## Runners-up that are real alternatives

Left alone, the runners-up are mostly the best solution with a small slip in it. To get ones that are
worth turning to, set a least difference, and a margin if there's a limit to what you'd pay.

```stet
fn main() {
  jobs = Jobs { hours: [10, 9, 8, 7, 6, 4] }
  start = List.filled(jobs.hours.size, false)
  options = tabu.Options { max_runners_up: 3, least_difference: 4, margin: 10 }
  outcome = tabu.improve(jobs, start, max_steps: 100, options)
  for other in outcome.alternatives {
    extra = other.cost - outcome.best.cost
    Console.print("For {extra} more, Ann takes {other.has} and gives up {other.lacks}")
  }
}
```

It prints:

```text
For 0 more, Ann takes [0, 5, 2] and gives up [1, 4, 3]
```

The candidates are the start and each solution that isn't a repeat, by cost and then by step. The first is the
best, and a later one is a runner-up if it's within the margin and differs enough from the best and from every
runner-up before it. Neither option changes a step, or the best.

- **To choose the least difference,** ask how many things have to change before you'd call it another
  plan, and count the features that makes. Moving an exam or swapping a road removes one and adds one, so
  "10 other roads" is 20. Go well above what one move changes, or the best's neighbors still get in. A
  fifth of the plan is a fair first try. If too few are listed, lower it or search for longer, since only
  solutions that the search visited can be listed.
- **To choose the margin,** ask how much more you'd pay for another plan, in your cost's own units. It's
  an amount and not a percentage, so for 5%, take that of a short search's best cost. Try without one
  first, and look at the extra costs. With a large least difference and no margin, the list may end with
  poor solutions from the first steps. A margin of 0 keeps only ties, and a negative one keeps nothing.

## Keeping your start on the list

After a good search, the start has usually dropped off the list. If it's the plan that's in use today, set
`lists_start`, and you can say what it costs to stay as you are, and what would have to change.

```stet
fn main() {
  jobs = Jobs { hours: [10, 9, 8, 7, 6, 4] }
  start = List.filled(jobs.hours.size, false)
  options = tabu.Options { max_runners_up: 3, least_difference: 1, lists_start: true }
  outcome = tabu.improve(jobs, start, max_steps: 100, options)
  if outcome.alternatives.first_where(other => other.step == 0) is some(today) {
    Console.print("Staying as we are costs {today.cost - outcome.best.cost} more")
    Console.print("To change, Ann takes {today.lacks} and gives up {today.has}")
  }
}
```

It prints:

```text
Staying as we are costs 44 more
To change, Ann takes [1, 4, 3] and gives up []
```

- The start is the runner-up whose `step` is 0. If it's the best, or a runner-up already, nothing changes.
- Otherwise it comes last, even if the list is full or it's past the margin, so the list may be one longer
  than `max_runners_up`. The other runners-up, the best and the steps are as they'd be without it.
- **It still has to meet the least difference.** A start that's nearer than that to the best, or to a
  runner-up, isn't added. With a least difference of 0, it's always there.
- Like any runner-up, it only says what it `has` and `lacks` if there's a least difference. One of 1 is
  enough, and only leaves the start out if a listed solution has just the same features.
- It works on a paused search, and without the trace or cost checks. It keeps a copy of the start.

## Time and memory

Unless a solution is large, nearly all of the time goes on looking at moves. bench/ runs the demo's problem
with 1,000 stops, or half a million moves a step, at about 12 ns a move. With 30 stops, where far more of the
moves are forbidden, it's about 60 ns. Memory grows with the steps and not with the moves: a million steps take
about 200 MB with the trace.

Two things take a time that grows by the square. One is a very long list of runners-up, where 200,000 add 10 to
30 s. The other is a move that lists thousands of unchanged features as both added and removed, so list only
what changes.

### A large solution

The search copies the solution:

- on each step, unless you turn `checks_costs` off;
- when a run of new bests ends, or the first step doesn't beat the start;
- each time that you ask for the best;
- for each runner-up that's kept without a least difference, even if it's crowded out later. A best that's
  beaten becomes one, so that's usually a copy for each new best.

So turn `checks_costs` off, and either set `max_runners_up` to 0 or set a least difference. The steps in a
run of new bests then take no longer for a large solution than for a small one: 100,000 of them take about
0.2 s on a list of 100,000 named pupils. Where such runs end every 20 steps or so, the copies make that 8 s.

### A least difference

With a least difference, the search keeps its start and each move with its features, which is about 100
bytes a step for the demo's problem. Asking for the runners-up takes a pass over all the steps for each one
that's listed, and then applies the moves once more, up to the latest of them. Ten take under half a second
after a million steps of bench/ or test/, and longer if `apply` is slow. A thousand take about 20 s. So
don't ask on every step of a long search.
