import ./helpers
import ./sweep

fn is_prompt(source: Str) -> Bool {
  problem = helpers.problem("a:i8 b:i8 narrow:i4 k:i8=3", source)
  can_survey(problem.instructions, problem.inputs)
}

test "sums, products, shifts, prefixes and casts need no trying" {
  expect is_prompt(each("a", "a + b - narrow", "-a * ~b", "(a as u8 << b) >> narrow", "~(a as u8)"))
}

test "what depends on no ranged input may go through anything" {
  expect is_prompt("a * (k % 2 ^ k rotl 1 & 7 | k) / (k * k - 1)")
}

test "a ranged divisor has to be a lone name" {
  expect is_prompt(each("a / b", "(a + 1) / ((b))", "a / narrow", "7 / a"))
  expect not is_prompt(each("a / -b", "a / (b + 0)", "a / (narrow as i8)", "a / (narrow + 0)"))
}

test "a second use of a ranged input needs trying, and so does any other operator" {
  expect not is_prompt(each("a - a", "a + b + a * 0", "a ^ -1", "a as u8 ^ 255", "(a + b) ^ 1"))
  operator = each("%", "&", "^", "|", "rotl", "rotr")
  expect not is_prompt(each("a {operator} 1", "1 {operator} a"))
}

test "the corners give what trying every combination does" (sample: helpers.Sample) {
  problem = sample.problem()
  expect can_survey(problem.instructions, problem.inputs)
  expect helpers.outline_of(survey(problem.instructions, problem.inputs))
    == helpers.outline_of(sweep.find(problem.instructions, problem.inputs).survey)
}
