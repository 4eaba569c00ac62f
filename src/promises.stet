// The terms that the claims about a trace are written in, and their lemmas. None of this is run.
part of trace

// Whether the step's own result didn't fit its type.
pub spec fn Step.is_loss(self) -> Bool {
  @wrapped is :known(outcome) and not outcome.word.word_type.holds(outcome.exact.value())
}

// Whether the two evaluations give the same value here, or neither gives any.
pub spec fn Step.agrees(self) -> Bool {
  match @wrapped {
    :known(outcome) => @unlimited is :known(number) and number == outcome.word.number
    :missing(_) => @unlimited is :missing(_)
  }
}

// Whether the evaluations agree as long as nothing is lost, and differ at the first loss.
pub spec fn departs_at_first_loss(steps: [Step]) -> Bool {
  every i in 0..steps.size {
    if every j in 0..i { not steps[j].is_loss() } { steps[i].agrees() != steps[i].is_loss() }
  }
}

// Whether the wrapped value is the true one reduced to this width.
pub spec fn Step.is_reduced_to(self, width: Int) -> Bool {
  @wrapped is :known(outcome)
    and @unlimited is :known(number)
    and outcome.word.word_type.width == width
    and outcome.word.is_reduction_of(number.value())
}

pub spec fn is_ring(instructions: [Instruction], width: Int) -> Bool {
  every instruction in instructions { is_ring_operation(instruction, width) }
}

// Whether the instruction is a sum, a difference, a product or a cast, and has this width.
pub spec fn is_ring_operation(instruction: Instruction, width: Int) -> Bool {
  instruction.word_type.width == width
    and instruction.action is :convert(_) | :apply(:add | :subtract | :multiply, _, _)
}

// Whether the step has the instruction's type, and both of its results are plain arithmetic's.
pub spec fn Step.carries_out(self, instruction: Instruction, earlier: [Step]) -> Bool {
  if @wrapped is :known(outcome) and outcome.word.word_type != instruction.word_type {
    return false
  }

  @has_right_own_result(instruction.action, earlier)
    and @has_right_true_value(instruction.action, earlier)
}

spec fn Step.has_right_own_result(self, action: Action, earlier: [Step]) -> Bool {
  expected = plain_result(action, earlier, :wrapped) else return true
  @wrapped is :known(outcome) and outcome.exact.value() == expected
}

spec fn Step.has_right_true_value(self, action: Action, earlier: [Step]) -> Bool {
  expected = plain_result(action, earlier, :unlimited) else return true
  match @unlimited {
    :known(number) => number.value() == expected
    :missing(gap) => gap.cause is :too_far and action is :apply(:shift_left, _, _)
  }
}

type Evaluation = wrapped | unlimited

// The result of a sum, a difference, a product, a left shift or a cast whose operands have values.
// It's none for anything else.
spec fn plain_result(action: Action, earlier: [Step], evaluation: Evaluation) -> Int? {
  match action {
    :convert(operand) => operand_value(operand, earlier, evaluation)
    :apply(operator, left, right) => {
      a = try operand_value(left, earlier, evaluation)
      b = try operand_value(right, earlier, evaluation)
      match operator {
        :add => a + b
        :subtract => a - b
        :multiply => a * b
        :shift_left if b >= 0 => a * big.power(2, b)
        else => none
      }
    }
  }
}

spec fn operand_value(operand: Operand, earlier: [Step], evaluation: Evaluation) -> Int? {
  match operand {
    :constant(constant) => constant.number.value()
    :result_of(index) => match (try earlier.get(index), evaluation) {
      (Step { wrapped: :known(outcome), .. }, :wrapped) => outcome.word.number.value()
      (Step { unlimited: :known(number), .. }, :unlimited) => number.value()
      else => none
    }
  }
}

// A ring operation on operands whose low bits are true gives a word whose low bits are true.
proof fn low_bits_stay_true(instruction: Instruction, earlier: [Step], answer: Word) {
  claim if is_ring_operation(instruction, answer.word_type.width)
      and every step in earlier { step.is_reduced_to(answer.word_type.width) }
      and plain_result(instruction.action, earlier, :wrapped) is some(own_result)
      and plain_result(instruction.action, earlier, :unlimited) is some(truth)
      and answer.is_reduction_of(own_result) {
    answer.is_reduction_of(truth)
  }

  modulus = big.power(2, answer.word_type.width)
  if instruction.action is :apply(_, left, right)
      and operand_value(left, earlier, :wrapped) is some(a)
      and operand_value(left, earlier, :unlimited) is some(true_a)
      and operand_value(right, earlier, :wrapped) is some(b)
      and operand_value(right, earlier, :unlimited) is some(true_b)
      and big.is_congruent(a, true_a, modulus)
      and big.is_congruent(b, true_b, modulus) {
    reduction_is_kept(a, true_a, b, true_b, modulus)
  }
}

// Reducing the operands first makes no difference to the low bits of a sum, difference or product.
proof fn reduction_is_kept(a: Int, true_a: Int, b: Int, true_b: Int, modulus: Int) {
  require big.is_congruent(a, true_a, modulus), big.is_congruent(b, true_b, modulus)
  claim big.is_congruent(a + b, true_a + true_b, modulus)
  claim big.is_congruent(a - b, true_a - true_b, modulus)
  claim big.is_congruent(a * b, true_a * true_b, modulus)
}
