// All that the search learns from its steps, and judges later moves by.

import ./bans { Bans }
import ./states { States }
import ./tabu { Options }
import ./tenure { Tenure }
import ./usage { Usage }

internal type Memory<Feature: Key + Copy + Owned> {
  internal readonly bans: Bans<Feature>,
  internal readonly tenure: Tenure,
  internal readonly states: States<Feature>,
  internal readonly usage: Usage<Feature>,
}

internal fn Memory.new(start_cost: Int, options: Options) -> Memory<Feature> {
  Memory {
    bans: Bans.new(),
    tenure: Tenure.new(options.tenure, options.max_extra_tenure, options.relax_after),
    states: States.new(start_cost),
    usage: Usage.new(),
  }
}

// Follows a step's move, and bans undoing it. Returns the step that it repeats, if any, and the end
// of its bans. The tenure reacts first, so a repeat's own bans are already longer.
internal fn Memory.learn(
  edit self,
  adds: [Feature],
  removes: [Feature],
  cost: Int,
  step: Size,
) -> (Size?, Int) {
  @usage.record(adds, removes, step)
  repeats = @states.visit(adds, removes, cost, step)
  @tenure.react(repeats is not none)
  bans_end = step + @tenure.length() + 1
  @bans.ban_undoing(adds, removes, bans_end)
  (repeats, bans_end)
}
