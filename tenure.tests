// Returns the tenure after each step, where an "r" is a step that repeats a state.
fn lengths(take tenure: Tenure, steps: Str) -> List<Int> {
  var reacting = take tenure
  steps.bytes.map(step => {
    reacting.react(step == 'r')
    reacting.length()
  })
}

test "each repeat lengthens the tenure, up to the limit" {
  expect lengths(Tenure.new(8, max_extra: 5, relax_after: 9), "rrrrrr") == [9, 10, 11, 12, 13, 13]
}

test "each calm spell shortens it, down to where it began" {
  expect lengths(Tenure.new(3, max_extra: 9, relax_after: 2), "r.r......")
    == [4, 4, 5, 5, 4, 4, 3, 3, 3]
}

test "a long tenure shrinks by about a tenth" {
  expect lengths(Tenure.new(0, max_extra: 99, relax_after: 1), "r".repeat(50) + "..")[49..]
    == [50, 44, 39]
}
