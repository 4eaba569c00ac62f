import ./helpers

fn swept(declarations: Str, source: Str) -> Text {
  problem = helpers.problem(declarations, source)
  helpers.outline(find(problem.instructions, problem.inputs))
}

test "an input has the same value wherever it's named" {
  expect swept("a:u8", "a - (a >> 3)") == "0..31 0..224 intact at [0]"
  expect swept("a:i8=-11..5", "a * a") == "0..121 intact at [-11]"
}

test "the earliest step is blamed, even if a later one loses sooner" {
  expect swept("a:u4", "(a + 1) * 8 - a") == "1..16 loss at [15]"
}

test "the first input's lowest value wins, and then the second's" {
  expect swept("a:u4 b:u4", "b + a") == "0..30 loss at [1, 15]"
}

test "having no value outranks a loss at the same step, but not at an earlier one" {
  expect swept("a:i4 b:i4", "a / b") == "no_value(division_by_zero) at [-8, 0]"
  expect swept("a:u4", "8 / (a * 2)") == "0..30 loss at [8]"
  expect swept("a:u4", "8 / (a ^ 9) + 15") == "0..15 no_value(division_by_zero) at [9]"
}
