# Reviews

The two bugs below have been fixed, and the owner has decided each question. NOTES.md has today's rules.

## 2027-01-07, at 24fcf61
One bug was found. Everything was tried from a separate program that added the package.

- 20,000 random graphs, against a new model outside the project, with ties, copies of a feature, moves that
  change nothing, costs at both ends of an Int, and options from 0 to their largest. Every step, best,
  runner-up, `has` and `lacks` agreed, and so did the same searches when paused and without a trace.
- Getting out of circles, on 600 small graphs. In the 300 whose solutions all had different features, it
  reached every one. For the other 300, see 2 below.
- Many features with several copies, `lists_start` on the demo's problem, and times with and without a
  least difference. README.md's four examples run, and a program made of them releases.

### Bug: a new solution is taken for a repeat, and is missing from the runners-up
**Input.** Default options, Int features, and one move offered at a time. The start is {} and costs 20.
Step 1 adds 1, 2, … 134, in that order, and makes the cost 10. Step 2 adds `[67, 67]` and removes `[134]`,
with a delta of 0.

**Right answer.** Step 2 isn't a repeat, and the runners-up are steps 2 and 0. Its solution differs from
step 1's by three features, and NOTES.md says that a feature added twice counts twice in telling states
apart. It ties with the best, and rules 5 and 6 have it listed and the trace true.

**What it did.** The only runner-up is step 0. The trace says "repeats step 1", and the bans get a step
longer. There's no warning. With 132 features, `[66, 66]` and `[132]`, the answer is right.

This isn't the tiny chance that README.md allowed for. It happens on every run, and with n in place of 67 and
2n in place of 134, for 9 of the first 500: 67, 73, 233, 264, 332, 358, 418, 426 and 442. It also happens
when the features come one step at a time, and with a least difference of 1. It came up unprompted in 1 of
600 searches of 3,000 steps that make an amount out of coins of 1 to 200, by swapping, splitting and joining
them. There, splitting a 130 into two 65s "repeats" the step just before.

### For the owner to decide
These follow README.md or NOTES.md, but could hurt a user.

1. **`lists_start` often leaves out a decent start when there's a least difference.** The ticket says
   "always", and NOTES.md has this as its open question. Take `Town.scattered(60, seed)`, and start from the
   best of a 60-step search. Search 5,000 steps, with the demo's room for 3 and least difference of 20. For 5
   of the seeds 1 to 20, the start is neither the best nor listed, and nothing says why. With seed 16, it
   costs 65,731 against the best's 62,129 and differs from it by 36, so a runner-up alone kept it out. A plan
   that's in use today is likely to be such a start. Should it be listed anyway?
2. **Two small circles are never left.** Both searches returned the start after 100,000 steps. Should rule 7
   cover them?
   - One move without features is enough, where README.md spoke of a whole circle of them. The circle is
     {} 5, {} 6, {x} 7, and back. The start also offers {x} 8, which leads to {x, y} 0. The move to {} 6 is
     never forbidden, and the way out always is.
   - Two solutions count as one state. The start, {} 5, offers two that are both {x} 6. The first only leads
     back, and the second leads to {x, y} 0, but is never tried. Of the 300 random graphs where such twins
     could occur, 21 had a solution that wasn't reached in 6,000 steps.
3. **With a least difference, asking for the runners-up costs far more than the copy that the ticket
   accepts.** README.md suggests 1, just to get `has` and `lacks`. On the demo's problem with 30 stops, asking
   after every 100 of 200,000 steps takes 35 s in all with 1, and 2 s with 0. Listing all 49,136 runners-up
   of 50,000 steps takes 37 s against 1 s, and both grow by the square. Is that acceptable?

## 2027-01-07, at 49175b1
A second look, where the review above didn't go. One new bug was found, and it's in the time taken and not in
an answer. The code hasn't changed, so the bug above is still open.

- Other types, from a separate program: solutions with Maps and a NaN, features that are texts, variants and
  lists, and moves chosen with `Random`. It releases, and `stet prove deps` passes there. Four searches ran
  as tasks, and a copy of a paused search carried on just as the original did.
- Problems with a known answer, by default options. It solved every one of 26 queens puzzles, 60 colorings
  and 100 job splits with up to 50 jobs of no hours. It solved all 150 knapsacks of up to 14 items, 44 of 50
  with 20, and none with 40 or 100, where it was still reaching new states after 50,000 steps.
- Whether the bug above can happen without copies. By a model of the fingerprints, no two states that differ
  by up to four of the first 10,000 features are confused.
- The tests pass as JavaScript and as Wasm. The demo runs, and bench/ meets README.md's times and its 200 MB.

### Bug: a large solution takes minutes to improve, where a second would do
**Input.** Put n pupils in 8 groups. A solution is a list of `("pupil number {i}", group)`, and all start in
group 0. Pupil i in group g costs `(7 * i + 13 * g) % 100`. Each step offers 20 moves, each of a random pupil
to a random group, which add `(i, new group)` and remove `(i, old group)`. `apply` changes one entry. Run n
steps, with `checks_costs` and `keeps_trace` off, and `max_runners_up` and `steering_steps` at 0.

**Right answer.** Under a second for 100,000 pupils, which is only 2 million moves. README.md says that nearly
all of the time goes on looking at moves, and names two things that grow by the square, of which this is
neither. It also gives a copy of the solution on each step as the price of `checks_costs`, which is off.

**What it did.** It took two minutes. The last column is the same search with the start's cost lowered by a
billion, which the first move gives back, so that no step is a new best. That one does as many steps and
ends at nearly the same cost.

| Pupils and steps | Time | With no new best |
|-|-|-|
| 12,500 | 1.4 s | 0.01 s |
| 25,000 | 7 s | 0.03 s |
| 50,000 | 34 s | 0.07 s |
| 100,000 | 125 s | 0.3 s |

A plain list of Ints does it too. With 400,000 of them and steering left on, `improve` takes 94 s with no
runners-up and 235 s with the default ten. With no new best, steering or runners-up, that search takes 0.9 s.

### For the owner to decide
README.md warns of both of these, but they could hurt a user.

1. **With many ties, it may never try two removals that lead to the best solution.** Two switches start on,
   and cost 10 together, 11 with one off and 0 with both off. Another 100 start off and cost nothing either
   way. A move flips one, and the feature is "this switch is on", as in README.md's first example. In 200,000
   steps it never flips either of the two, and returns the start. With 50 free switches it takes 12,979
   steps. If "off" is a feature too, as README.md advises, 100 take 1,470 steps. Should steering also head
   for removing what has always been there, or should the first example, which users copy, list both?
2. **If `apply` isn't repeatable, runners-up come back with the wrong cost, even with `checks_costs` on.** Take
   README.md's six jobs as a list of `(hours, is_anns)`, with a move that names a position, and an `apply` that
   then swaps the first entry with a random one. Every step passes its check. With a least difference of 1
   and room for five, one run listed costs of 0, 2, 2, 2 and 2 for solutions that cost 30, 2, 4, 2 and 30,
   with no warning. Should `checks_costs` cover the runners-up that are made again?
