import ./helpers { Problem, Sample }
import ./survey { Finding }
import ./sweep

fn narrowed(problem: Problem) -> Text {
  whole = corners.survey(problem.instructions, problem.inputs)
  helpers.outline(Finding {
    survey: whole,
    first_at: first_at(problem.instructions, problem.inputs, whole),
  })
}

test "a later input is settled at what the earlier ones leave it" {
  expect narrowed(helpers.problem("a:u8 b:u8 c:u8=1..3", "a * b * c"))
    .ends_with("loss at [2, 128, 1]")
  expect narrowed(helpers.problem("a:u8=0..100 b:u8=0..100", "(a + b) * 2"))
    .ends_with("loss at [28, 100]")
}

test "a divisor is first zero when it rises to it, and a count may fall below zero" {
  expect narrowed(helpers.problem("a:i64 b:i8", "a / b"))
    == "-128..127 no_value(division_by_zero) at [-9223372036854775808, 0]"
  expect narrowed(helpers.problem("a:i8=0..9 b:i8=0..3", "0 >> 10 - a - b"))
    .ends_with("no_value(negative_shift) at [8, 3]")
}

test "trouble that no input causes is first at the lowest of them all" {
  expect narrowed(helpers.problem("a:i8", "1 / 0 + a")) == "no_value(division_by_zero) at [-128]"
  expect narrowed(helpers.problem("a:u8=5..9", "a + 300")) == "300..300 loss at [5]"
}

test "trouble at the lowest combination is found in a word too wide for any memory" {
  expect narrowed(helpers.problem("a:u200000000000000=0..9", "a - 5")) == "-5..4 loss at [0]"
}

test "it finds the combination that trying them all in order does" (sample: Sample) {
  problem = sample.problem()
  expect narrowed(problem) == helpers.outline(sweep.find(problem.instructions, problem.inputs))
}
