# Notes

## Open questions
None.

## Rules that must always hold
1. A forbidden move is taken only if it beats the best cost so far, or if every move is forbidden.
2. Each ban ends on exactly the step it was set to end.
3. The solution that I get back is the best one visited, whenever I ask, and even if my moves have a random
   part. So it's never worse than my start.
4. The search takes the best move that's available, and never passes up a new best.
5. The runners-up are in order of cost and then of step, with none listed twice. A candidate (the start,
   or a solution that isn't a repeat) is left out only if it's past the margin, or too near a listed
   solution that ranks above it, or the list is full of ones that rank above it.
6. The trace tells what really happened: replaying its moves gives the same solutions and costs.
7. The search gets out of a circle, even when my problem is so small that every move is forbidden, or
   offers moves that change nothing. README.md names two kinds of circle that it may not leave.
8. Any two of the solutions that I get back differ by at least the least difference, and each is the very
   one that its step reached. For a runner-up with a least difference, that takes a repeatable `apply`.
9. The least difference, the margin and `lists_start` change no step of the search, nor the best solution.
10. With `lists_start`, every runner-up that I'd get without it is still there, in the same order.
11. A step is called a repeat only if it comes back to the same features, copies counted, and the same
    cost, but for a tiny chance. Copies make that no likelier.
12. With cost checks on, every solution that I get back has the cost that's given for it.

## Other rules
- The difference between two solutions is the number of features that one has and the other lacks, counted
  both ways and once for each copy. It follows from what the moves add and remove, and cost plays no part.
- The runners-up are judged over the whole search so far, from its best so far. One that was crowded out,
  or too near another, is listed again when a later find makes room for it.
- The margin leaves out a runner-up that costs more than the best cost plus the margin, exactly, for every
  cost. A negative margin leaves none. The one exception is the start, with `lists_start`.
- With `lists_start`, a start that isn't the best or a runner-up already comes last, as an extra, even if
  the list is full or it's past the margin. It's only left out where it would break rule 8.
- With a least difference of 1 or more, each runner-up lists the features that it has and the best lacks,
  and those that it lacks and the best has, once for each copy, in the same order on every run.
- Asking for the runners-up changes nothing, even if it fails. They don't depend on the trace, and cost checks
  only decide whether one with the wrong cost is an error.
- A paused search's `runners_up()` gives them with any options, as a list of the caller's own.
- With a least difference, memory grows with the moves taken, and not by a solution for each step.
- A move that changes nothing is always forbidden, and is only taken if there's no other kind. That's a
  move with a delta of 0 that removes just what it adds, if anything. So the search won't cross between
  solutions that differ in neither features nor cost, while it has another move.
- A move that changes the cost but lists no features is forbidden if it leads to a state that's been visited,
  and allowed otherwise. It bans nothing. One that lists a feature as both added and removed goes by the bans.
- If a change is banned again while it's still banned, it's free once both bans have ended.
- While steering, a move that adds no feature but removes some is judged by the one of those that the solution
  has lacked for the fewest steps. That competes with the counts of moves that add one, and cost settles ties.
- While steering, a move that lists no features comes last, unless it's a new best. It still comes before any
  forbidden move if it's allowed, and when every move is forbidden, the state that each leads to counts first.
- A feature that a move both adds and removes is banned both ways, and stays in the solution. Steering
  counts it as one that the move adds, by all the steps that the solution has had it for.
- A feature that's added twice counts twice in telling states apart, and is in use until both copies are
  removed. Steering only learns of a copy that the start had when a move removes it.
- Of solutions that cost the same, the one that was visited first ranks higher.
- The start can be a runner-up.
- Coming back to a state counts as a repeat however long ago it was visited.
- The bans of a step that repeats a state already have the longer tenure.
- `improve` returns no outcome if a step fails, or a runner-up has the wrong cost. A `Search` keeps all that
  it had before.
