import ./operators { Operator }
import ./program { Action, Span }
import ./word { unsigned }

fn byte(number: Int) -> Operand { :constant(unsigned(8).wrap(Integer.from_int(number))) }

fn binary(operator: Operator, take left: Operand, take right: Operand) -> Action {
  :apply(:binary(operator, :plain), left, right)
}

fn run(actions: [Action], max_shift: Size = 100) -> List<Step> {
  span = Span { start: 0, end: 0 }
  evaluate(actions.map(action => Instruction { action, word_type: unsigned(8), span }), max_shift)
}

// Each step as its wrapped value and its true value.
fn values(steps: [Step]) -> List<Text> {
  steps.map(step => {
    wrapped = match step.wrapped {
      :known(outcome) => "{outcome.word.number}"
      :missing(gap) => "{gap.cause.name}@{gap.step}"
    }

    match step.unlimited {
      :known(number) => "{wrapped} {number}"
      :missing(gap) => "{wrapped} {gap.cause.name}@{gap.step}"
    }
  })
}

test "the step that lost information is blamed, and not the one that shows it" {
  steps = run([
    binary(:add, byte(100), byte(100)),
    binary(:add, :result_of(0), byte(100)),
    binary(:divide, :result_of(1), byte(2)),
  ])

  expect values(steps) == ["200 200", "44 300", "22 150"]
  expect first_loss(steps) == 1
}

test "a loss is found even if a later step undoes it" {
  steps = run([binary(:subtract, byte(3), byte(5)), binary(:add, :result_of(0), byte(10))])
  expect values(steps) == ["254 -2", "8 8"]
  expect first_loss(steps) == 0
}

test "either evaluation goes on when the other has no value" {
  steps = run([
    binary(:multiply, byte(16), byte(16)),
    binary(:divide, byte(100), :result_of(0)),
    :convert(:cast, :result_of(1)),
    binary(:rotate_left, :result_of(0), byte(1)),
  ])

  expect values(steps)
    == ["0 256", "division_by_zero@1 0", "division_by_zero@1 0", "0 too_wide_to_rotate@3"]
}

test "a far shift loses only its true value" {
  expect values(run([binary(:shift_left, byte(1), byte(10))], max_shift: 10)) == ["0 1024"]
  expect values(run([binary(:shift_left, byte(1), byte(7))], max_shift: 0)) == ["128 128"]

  steps = run([binary(:shift_left, byte(1), byte(11))], max_shift: 10)
  expect values(steps) == ["0 too_far@0"]
  expect first_loss(steps) == 0
}

test "low bits stay true after a loss, until a step looks above them" {
  steps = run([
    binary(:add, byte(200), byte(100)),
    binary(:shift_left, :result_of(0), byte(1)),
    binary(:add, :result_of(1), byte(1)),
    binary(:shift_right, :result_of(0), byte(1)),
    binary(:add, :result_of(3), byte(1)),
  ])

  // 601 reduces to 89, but 151 doesn't reduce to 23.
  expect values(steps) == ["44 300", "88 600", "89 601", "22 150", "23 151"]
}
