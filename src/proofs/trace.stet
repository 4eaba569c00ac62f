// Why wrapping leaves the low bits true, and why masks and complements only matter after a loss.
part of trace

proof fn low_bits_stay_true(
  step: Step,
  instruction: Instruction,
  earlier: [Step],
  max_shift: Size,
  width: Int,
) {
  require step.carries_out(instruction, earlier, max_shift)
  require has_suitable_operands(instruction, earlier)
  require 1 <= width <= instruction.word_type.width, reads_true_bits(instruction, earlier, width)
  claim step.has_true_bits(width) or step.is_faulty()

  if instruction.action is :apply(:masked_and(mask), _, _)
      and operand_value(mask.inverted, earlier, :wrapped) is :number(x)
      and operand_value(mask.inverted, earlier, :unlimited(max_shift)) is :number(true_x) {
    flipping_keeps_low_bits(x, true_x, instruction.word_type.width, width)
  }

  if instruction.action is :apply(_, left, right)
      and operand_value(left, earlier, :wrapped) is :number(a)
      and operand_as_read(left, instruction, earlier, :unlimited(max_shift)) is :number(true_a)
      and operand_value(right, earlier, :wrapped) is :number(b)
      and operand_as_read(right, instruction, earlier, :unlimited(max_shift)) is :number(true_b) {
    reduction_is_kept(a, true_a, b, true_b, width)
  }

  if step.wrapped is :known(outcome) and step.unlimited is :known(number) {
    prove big.is_congruent(outcome.exact.value(), number.value(), big.power(2, width))
    fewer_bits_agree(
      outcome.word.number.value(),
      outcome.exact.value(),
      instruction.word_type.width,
      width,
    )
  }
}

// Reducing the operands first makes no difference to the low bits of these operations.
proof fn reduction_is_kept(a: Int, true_a: Int, b: Int, true_b: Int, width: Int) {
  spec modulus = big.power(2, width)

  require big.is_congruent(a, true_a, modulus), big.is_congruent(b, true_b, modulus)

  claim big.is_congruent(a + b, true_a + true_b, modulus)
  claim big.is_congruent(a - b, true_a - true_b, modulus)
  claim big.is_congruent(a * b, true_a * true_b, modulus)
  claim big.is_congruent(a * big.power(2, b), true_a * big.power(2, b), modulus)
  claim every gate: Gate {
    big.is_congruent(gate.combined(a, b), gate.combined(true_a, true_b), modulus)
  } by {
    gate.keeps_low_bits(a, true_a, b, true_b, width)
  }
}

proof fn fewer_bits_agree(a: Int, b: Int, width: Int, fewer: Int) {
  require big.is_congruent(a, b, big.power(2, width)), 0 <= fewer <= width
  claim big.is_congruent(a, b, big.power(2, fewer))
}

proof fn flipping_keeps_low_bits(x: Int, true_x: Int, width: Int, fewer: Int) {
  require big.is_congruent(x, true_x, big.power(2, fewer)), 0 <= fewer <= width
  claim big.is_congruent(big.power(2, width) - 1 - x, -1 - true_x, big.power(2, fewer))
}

// Whether the instruction reads its true operands in a way of its own.
spec fn reads_specially(instruction: Instruction) -> Bool {
  instruction.is_unsigned_complement() or instruction.action is :apply(:masked_and(_), _, _)
}

// Whether the wrapped operands are what a mask or an unsigned `~` takes them for.
spec fn has_suitable_operands(instruction: Instruction, earlier: [Step]) -> Bool {
  if not reads_specially(instruction) { return true }
  :apply(operation, left, right) = instruction.action else return false
  word_type = instruction.word_type
  not word_type.is_signed
    and is_word_of(word_type, left, earlier)
    and is_word_of(word_type, right, earlier)
    and if operation is :masked_and(mask) {
      (left == :result_of(mask.index)) != (right == :result_of(mask.index))
        and is_word_of(word_type, mask.inverted, earlier)
        and operand_value(:result_of(mask.index), earlier, :wrapped)
          == flipped(operand_value(mask.inverted, earlier, :wrapped), word_type.width)
    }
}

spec fn is_word_of(word_type: WordType, operand: Operand, earlier: [Step]) -> Bool {
  (if operand is :result_of(index) { index < earlier.size })
    and if operand_value(operand, earlier, :wrapped) is :number(number) { word_type.holds(number) }
}

spec fn flipped(value: Plain, width: Int) -> Plain {
  if value is :number(number) { :number(big.power(2, width) - 1 - number) } else { value }
}

proof fn operation_suits_steps(instructions: [Instruction], steps: [Step], max_shift: Size) {
  require program.is_well_typed(instructions), steps.size < instructions.size
  require every i in 0..steps.size { steps[i].carries_out(instructions[i], steps[..i], max_shift) }
  claim has_suitable_operands(instructions[steps.size], steps)

  instruction = instructions[steps.size]
  width = instruction.word_type.width
  prove instruction.can_follow(instructions[..steps.size])
  if instruction.action is :apply(:masked_and(mask), _, _) {
    prove instructions[mask.index].can_follow(instructions[..mask.index])
    prove instruction.word_type.reduced(-1) == big.power(2, width) - 1
    prove is_word_of(instruction.word_type, mask.inverted, steps)
    prove operand_value(mask.inverted, steps[..mask.index], :wrapped)
      == operand_value(mask.inverted, steps, :wrapped)
    if operand_value(mask.inverted, steps, :wrapped) is :number(x) {
      bitwise.xor_with_ones_subtracts(x, width)
    }
  }
}

proof fn reading_changes_nothing_before_a_loss(
  instruction: Instruction,
  earlier: [Step],
  max_shift: Size,
) {
  require has_suitable_operands(instruction, earlier), every step in earlier { step.is_faithful() }
  claim if reads_specially(instruction)
      and plain_result(instruction, earlier, :wrapped)
        is not :missing(_, :long_right_shift | :lowest_remainder) {
    plain_result(instruction, earlier, :unlimited(max_shift)).known()
      == plain_result(instruction, earlier, :wrapped).known()
  }

  if instruction.action is :apply(:masked_and(mask), left, right)
      and operand_value(mask.inverted, earlier, :wrapped) is :number(x)
      and operand_value(
        if left == :result_of(mask.index) { right } else { left },
        earlier,
        :wrapped,
      ) is :number(other) {
    bitwise.and_ignores_higher_bits(other, -1 - x, instruction.word_type.width)
  }
}
