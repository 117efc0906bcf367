// Why the journal gives the runners-up that its history calls for.

part of journal

proof fn still_made<P: Problem>(
  past: History<P>,
  turn: Turn<P>,
  before: Changes<P.Feature>,
  after: Changes<P.Feature>,
) {
  spec last = before.steps()

  require past.has_made(before) and after.steps() == last + 1
  require every feature: P.Feature {
    after.copies(last + 1, feature)
      == before.copies(last, feature)
        + turn.step.adds.count_of(feature)
        - turn.step.removes.count_of(feature)
  }

  require every feature: P.Feature {
    every step in 0..=last { after.copies(step, feature) == before.copies(step, feature) }
  }

  claim past.then(turn).has_made(after)
}

spec fn Journal.are_apart(self, best: Candidate, chosen: [Candidate], options: Options) -> Bool {
  (every candidate in chosen {
    @candidates.has(candidate)
      and is_within(options.margin, best.cost, candidate.cost)
      and best < candidate
      and @changes.difference(candidate.step, best.step) >= options.least_difference
  })
    and every i in 0..chosen.size {
      every j in 0..i {
        chosen[j] < chosen[i]
          and @changes.difference(chosen[i].step, chosen[j].step) >= options.least_difference
      }
    }
}

spec fn Journal.is_ruled_out(
  self,
  candidate: Candidate,
  best: Candidate,
  chosen: [Candidate],
  options: Options,
) -> Bool {
  not is_within(options.margin, best.cost, candidate.cost)
    or chosen.has(candidate)
    or @changes.difference(candidate.step, best.step) < options.least_difference
    or any listed in chosen {
      listed < candidate
        and @changes.difference(candidate.step, listed.step) < options.least_difference
    }
}

spec fn Journal.misses_none(self, best: Candidate, chosen: [Candidate], options: Options) -> Bool {
  chosen.size <= options.max_runners_up and every candidate in @candidates {
    @is_ruled_out(candidate, best, chosen, options)
      or (chosen.size == options.max_runners_up and every listed in chosen { listed < candidate })
  }
}

proof fn follows_the_rule<P: Problem>(
  journal: Journal<P>,
  best: Found<P.Solution>,
  chosen: [Candidate],
  runners_up: [Found<P.Solution>],
  options: Options,
) {
  spec first = Candidate { cost: best.cost, step: best.step }
  spec story = journal.history

  require story.is_numbered()
  require journal.are_apart(first, chosen, options) and journal.misses_none(first, chosen, options)
  require runners_up.size == chosen.size and every at, found in runners_up {
    found.cost == chosen[at].cost
      and found.step == chosen[at].step
      and found.step <= story.turns.size
      and identical(found.solution, story.up_to(found.step).here().solution)
  }

  claim story.has_ranked(best, runners_up, options, journal.changes)

  prove every found in story.first_visits() {
    found.step <= story.turns.size and identical(found, story.up_to(found.step).here())
  }

  prove every at, found in runners_up { is_among(found, story.first_visits()) } by {
    prove journal.candidates.has(chosen[at])
  }
}
