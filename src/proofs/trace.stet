// Why wrapping leaves the low bits true.
part of trace

proof fn low_bits_stay_true(
  step: Step,
  instruction: Instruction,
  earlier: [Step],
  max_shift: Size,
  width: Int,
) {
  require step.carries_out(instruction, earlier, max_shift)
  require 1 <= width <= instruction.word_type.width,
    reads_true_bits(instruction.action, earlier, width)
  claim step.has_true_bits(width)

  if instruction.action is :apply(operator, left, right)
      and operand_value(left, earlier, :wrapped) is :number(a)
      and operand_value(left, earlier, :unlimited(max_shift)) is :number(true_a)
      and operand_value(right, earlier, :wrapped) is :number(b)
      and operand_value(right, earlier, :unlimited(max_shift)) is :number(true_b) {
    reduction_is_kept(a, true_a, b, true_b, width)
  }

  if step.wrapped is :known(outcome) and step.unlimited is :known(number) {
    prove big.is_congruent(outcome.exact.value(), number.value(), big.power(2, width))
    fewer_bits_agree(
      outcome.word.number.value(),
      outcome.exact.value(),
      instruction.word_type.width,
      width,
    )
  }
}

// Reducing the operands first makes no difference to the low bits of these operations.
proof fn reduction_is_kept(a: Int, true_a: Int, b: Int, true_b: Int, width: Int) {
  spec modulus = big.power(2, width)

  require big.is_congruent(a, true_a, modulus), big.is_congruent(b, true_b, modulus)

  claim big.is_congruent(a + b, true_a + true_b, modulus)
  claim big.is_congruent(a - b, true_a - true_b, modulus)
  claim big.is_congruent(a * b, true_a * true_b, modulus)
  claim big.is_congruent(a * big.power(2, b), true_a * big.power(2, b), modulus)
  claim every gate: Gate {
    big.is_congruent(gate.combined(a, b), gate.combined(true_a, true_b), modulus)
  } by {
    gate.keeps_low_bits(a, true_a, b, true_b, width)
  }
}

proof fn fewer_bits_agree(a: Int, b: Int, width: Int, fewer: Int) {
  require big.is_congruent(a, b, big.power(2, width)), 0 <= fewer <= width
  claim big.is_congruent(a, b, big.power(2, fewer))
}
