// Why a shortlist gives the runners-up that its history calls for.

part of shortlist

// A start that's far from all that are listed was left out for the margin or for lack of room.
// Either way they all rank above it, so the list is still in order.
proof fn start_comes_last<P: Problem>(
  story: History<P>,
  best: Found<P.Solution>,
  ranked: [Found<P.Solution>],
  runners_up: [Found<P.Solution>],
  options: Options,
  changes: Changes<P.Feature>,
) {
  require story.start.step == 0 and story.has_best(best) and options.least_difference > 0
  require story.has_ranked(best, ranked, options, changes)
  require if history.owes_start<P>(best, ranked, options, changes) {
    identical(runners_up, ranked + [story.start])
  } else {
    identical(runners_up, ranked)
  }

  claim story.has_runners_up(best, runners_up, options, changes)
}
