# Notes

## Open questions
- **May `Search.runners_up()` return a list of its own?** Not while today's programs have to keep working
  at the same speed, since they get a borrow that costs nothing. With a least difference there's nothing
  to borrow, as the runners-up are worked out when they're asked for. So a paused search gives them by
  `alternatives()`, which works with any options, and `runners_up()` panics and says to call that.

## Rules that must always hold
1. A forbidden move is taken only if it beats the best cost so far, or if every move is forbidden.
2. Each ban ends on exactly the step it was set to end.
3. The solution that I get back is the best one visited, so it's never worse than my start.
4. The search takes the best move that's available, and never passes up a new best.
5. The runners-up are in order of cost and then of step, with none listed twice. A candidate (the start,
   or a solution that isn't a repeat) is left out only if it's past the margin, or too near a listed
   solution that ranks above it, or the list is full of ones that rank above it.
6. The trace tells what really happened: replaying its moves gives the same solutions and costs.
7. The search gets out of a circle, even when my problem is so small that every move is forbidden, or
   offers moves that change nothing. README.md names two kinds of circle that it may not leave.
8. Any two of the solutions that I get back differ by at least the least difference, and each is the very
   one that its step reached.
9. Neither the least difference nor the margin changes any step of the search, or the best solution.

## Other rules
- The difference between two solutions is the number of features that one has and the other lacks, counted
  both ways and once for each copy. It follows from what the moves add and remove, and cost plays no part.
- The runners-up are judged over the whole search so far, from its best so far. One that was crowded out,
  or too near another, is listed again when a later find makes room for it.
- The margin leaves out a runner-up that costs more than the best cost plus the margin, exactly, for every
  cost. A negative margin leaves none.
- With a least difference of 1 or more, each runner-up lists the features that it has and the best lacks,
  and those that it lacks and the best has, once for each copy, in the same order on every run.
- Asking for the runners-up changes nothing, and they don't depend on the trace or on cost checks.
- With a least difference, memory grows with the moves taken, and not by a solution for each step.
- A move that changes nothing is always forbidden, and is only taken if there's no other kind. That's a
  move with a delta of 0 that removes just what it adds, if anything. So the search won't cross between
  solutions that differ in neither features nor cost, while it has another move.
- A move that changes the cost but lists no features is never forbidden, and bans nothing.
- If a change is banned again while it's still banned, it's free once both bans have ended.
- While steering, a move that adds no feature comes after those that add one, unless it's a new best.
- A feature that a move both adds and removes is banned both ways, and stays in the solution. Steering
  counts it as one that the move adds, by all the steps that the solution has had it for.
- A feature that's added twice counts twice in telling states apart, and is in use until both copies are
  removed. Steering only learns of a copy that the start had when a move removes it.
- Of solutions that cost the same, the one that was visited first ranks higher.
- The start can be a runner-up.
- Coming back to a state counts as a repeat however long ago it was visited.
- The bans of a step that repeats a state already have the longer tenure.
- `improve` returns no outcome if a step fails. A `Search` keeps all that it had before that step.
