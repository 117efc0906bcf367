// How many steps a new ban lasts. It grows while states repeat, and shrinks again when they don't.

internal type Tenure {
  internal readonly shortest: Size,
  internal readonly max_extra: Size,
  relax_after: Size,
  extra: Size = 0,
  // The steps since a state repeated or the tenure shrank.
  calm_steps: Size = 0,
}
  claim @extra <= @max_extra

internal fn Tenure.new(shortest: Size, max_extra: Size, relax_after: Size) -> Tenure {
  claim result.length() == shortest

  Tenure { shortest, max_extra, relax_after }
}

internal fn Tenure.length(self) -> Int {
  claim @shortest <= result <= @shortest + @max_extra

  @shortest + @extra
}

// Adjusts the tenure after a step. It grows by one and not by a share of itself, because repeats
// come in long runs, and bans that overshoot push a large search far uphill.
internal fn Tenure.react(edit self, is_repeat: Bool) {
  claim @shortest == old @shortest and @max_extra == old @max_extra
  claim if is_repeat {
    @length() == min((old self).length() + 1, @shortest + @max_extra)
  } else {
    @length() <= (old self).length()
  }

  if is_repeat {
    @extra = min(@extra + 1, @max_extra)
    @calm_steps = 0
  } else if @calm_steps + 1 >= @relax_after {
    @extra = max(@extra - @length() / 10 - 1, 0)
    @calm_steps = 0
  } else {
    @calm_steps += 1
  }
}
