# Notes

## Open questions
None.

## Rules that must always hold
1. A forbidden move is taken only if it beats the best cost so far, or if every move is forbidden.
2. Each ban ends on exactly the step it was set to end.
3. The solution that I get back is the best one visited, whenever I ask, and even if my moves have a random
   part. So it's never worse than my start.
4. The search takes the best move that's available, and never passes up a new best.
5. The runners-up are in order of cost and then of step, with none listed twice. A candidate (the start,
   or a solution that isn't a repeat) is left out only if it's past the margin, or too near a listed
   solution that ranks above it, or the list is full of ones that rank above it.
6. The trace tells what really happened: replaying its moves gives the same solutions and costs.
7. The search gets out of a circle, even when my problem is so small that every move is forbidden, or
   offers moves that change nothing. README.md names two kinds of circle that it may not leave.
8. Any two of the solutions that I get back differ by at least the least difference, and each is the very
   one that its step reached. For a runner-up with a least difference, that takes a repeatable `apply`.
9. The least difference, the margin and `lists_start` change no step of the search, nor the best solution.
   With `lists_start`, every runner-up that I'd get without it is still there, in the same order.
10. A step is called a repeat only if it comes back to the same features, copies counted, and the same
    cost, but for a tiny chance. Copies make that no likelier.
11. With cost checks on, every solution that I get back has the cost that's given for it.

## Other rules
- The margin is exact for every cost, even where the best cost plus the margin doesn't fit in an Int.
- A runner-up's `has` and `lacks` come in the same order on every run.
- Asking for the runners-up changes nothing. They don't depend on the trace, and cost checks only decide
  whether one with the wrong cost is an error.
- If a change is banned again while it's still banned, it's free once both bans have ended.
- Coming back to a state counts as a repeat however long ago it was visited, and the bans of that very step
  already have the longer tenure.
- When every move is forbidden, the state that each leads to counts first, even while steering and for a move
  without features. A move that changes nothing comes after all the others, so the search won't cross
  between solutions that differ in neither features nor cost while it has another move.
- A feature that a move both adds and removes stays in the solution, and is banned both ways. The move isn't
  one without features: it goes by the bans, unless its delta is 0 and it removes just what it adds, so that
  it changes nothing. Steering counts the feature as added, by all the steps that the solution has had it for.
- A feature that's added twice counts twice in telling states apart, and is in use until both copies are
  removed. Steering only learns of a copy that the start had when a move removes it.
