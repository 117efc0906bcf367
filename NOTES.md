# Notes

## Open questions
- **Is a move that changes nothing forbidden?** Yes, always, and it's only taken if there's no other kind.
  That's a move with a delta of 0 that removes just what it adds, if anything. So a banned move may be
  taken in its place. If it counted as allowed, the search would stand still in a dead end. The price is
  that it won't cross between solutions that differ in neither features nor cost, while it has another move.
- **Should it cope with features that are left out?** It takes them on trust. Two moves that change the
  cost but list no features can circle forever, and moves that list only what they add can fill the
  runners-up with copies of the best. Coping would mean comparing or hashing whole solutions.
- **Should it get out of a circle that's longer than the longest tenure?** Only steering can, and it can
  miss the exit on every lap. A larger `max_extra_tenure` helps. So would steering at uneven times.
- **Should steering also head away from a feature that's always there?** It doesn't, since the spec only
  says "toward rarely used features". So it misses a way out that takes several dear removals.
- **Can a cost be a fraction?** The spec doesn't say. Costs are Ints, since floats drift as their
  differences are added up, and then "beats the best cost" has no exact answer.
- **Is a move forbidden if it undoes only part of a recent move?** Yes, one banned change is enough.
- **Which move is taken when every move is forbidden?** The spec only allows one to be taken. It's
  the best one that leads to a new state, or else the one whose state was visited longest ago. Taking
  the cheapest, or the one that's free soonest, can circle forever.
- **What if a change is banned again while it's still banned?** Each ban runs to its own end, so the
  change is free once both have ended. A shorter ban never cuts a longer one short.
- **Does steering count a feature that a move both adds and removes?** Yes, as one that the move adds,
  by all the steps that the solution has had it for. Leaving such a feature out would be as fair a reading.

## Rules that must always hold
1. A forbidden move is taken only if it beats the best cost so far, or if every move is forbidden.
2. Each ban ends on exactly the step it was set to end.
3. The solution that I get back is the best one visited, so it's never worse than my start.
4. The search takes the best move that's available, and never passes up a new best.
5. The runners-up are the next best solutions visited, in order, with none listed twice.
6. The trace tells what really happened: replaying its moves gives the same solutions and costs.
7. The search gets out of a circle, even when my problem is so small that every move is forbidden, or
   offers moves that change nothing. The open questions name two kinds of circle that it may not leave.

## Other rules
- A move that changes the cost but lists no features is never forbidden, and bans nothing.
- While steering, a move that adds no feature comes after those that add one, unless it's a new best.
- A feature that a move both adds and removes is banned both ways, and stays in the solution.
- A feature that's added twice counts twice in telling states apart, and is in use until both copies are
  removed. Steering only learns of a copy that the start had when a move removes it.
- Of solutions that cost the same, the one that was visited first ranks higher.
- The start can be a runner-up.
- Coming back to a state counts as a repeat however long ago it was visited.
- The bans of a step that repeats a state already have the longer tenure.
- `improve` returns no outcome if a step fails. A `Search` keeps all that it had before that step.
