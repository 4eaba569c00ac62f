// The terms that the claims about a trace are written in. None of this is run.
part of trace

// Whether the step's own result didn't fit its type.
pub spec fn Step.is_loss(self) -> Bool {
  @wrapped is :known(outcome) and not outcome.word.word_type.holds(outcome.exact.value())
}

// Whether the two evaluations give the same value here, or neither gives any.
pub spec fn Step.agrees(self) -> Bool {
  match @wrapped {
    :known(outcome) => @unlimited is :known(number) and number == outcome.word.number
    :missing(_) => @unlimited is :missing(_)
  }
}

// Whether the step has no wrapped value because of one of C's faults, here or in an operand.
pub spec fn Step.is_faulty(self) -> Bool {
  @wrapped is :missing(gap) and gap.cause is :long_right_shift | :lowest_remainder
}

// Whether nothing but a fault sets the two evaluations apart here.
pub spec fn Step.is_faithful(self) -> Bool { @agrees() or @is_faulty() }

// Whether the evaluations agree as long as nothing is lost, faults aside, and differ at the first
// loss.
pub spec fn departs_at_first_loss(steps: [Step]) -> Bool {
  every i in 0..steps.size {
    if every j in 0..i { not steps[j].is_loss() } { steps[i].is_faithful() != steps[i].is_loss() }
  }
}

// Whether the step has true low bits, as far up its word as its operands do. Nothing else in the
// expression matters, and the operands may have any types. A fault leaves no bits at all.
pub spec fn Step.keeps_low_bits(self, instruction: Instruction, earlier: [Step]) -> Bool {
  every width in 1..=instruction.word_type.width {
    if reads_true_bits(instruction, earlier, width) { @has_true_bits(width) or @is_faulty() }
  }
}

// Whether all the bits that the lowest `width` of the result depend on are true. A mask's bits are
// those of what it inverts.
pub spec fn reads_true_bits(instruction: Instruction, earlier: [Step], width: Int) -> Bool {
  match instruction.action {
    :convert(_, operand) => has_true_bits(operand, earlier, width)
    :apply(operation, left, right) => match operation.operator() {
      :add | :subtract | :multiply | :bit_and | :bit_xor | :bit_or => has_true_bits(
        instruction.mask_at(left)?.inverted else left,
        earlier,
        width,
      ) and has_true_bits(instruction.mask_at(right)?.inverted else right, earlier, width)
      :shift_left => has_true_bits(left, earlier, width) and is_true(right, earlier)
      :divide | :remainder | :shift_right | :rotate_left | :rotate_right =>
        is_true(left, earlier) and is_true(right, earlier)
    }
  }
}

// Whether the wrapped value has the lowest `width` bits of the true one, if there is a true one.
pub spec fn Step.has_true_bits(self, width: Int) -> Bool {
  :known(number) = @unlimited else return true
  @wrapped is :known(outcome)
    and big.is_congruent(outcome.word.number.value(), number.value(), big.power(2, width))
}

pub spec fn has_true_bits(operand: Operand, earlier: [Step], width: Int) -> Bool {
  :result_of(index) = operand else return true
  index < earlier.size and earlier[index].has_true_bits(width)
}

pub spec fn is_true(operand: Operand, earlier: [Step]) -> Bool {
  :result_of(index) = operand else return true
  index < earlier.size and earlier[index].agrees()
}

// Whether the wrapped value is the true one reduced to this width.
pub spec fn Step.is_reduced_to(self, width: Int) -> Bool {
  @wrapped is :known(outcome)
    and @unlimited is :known(number)
    and outcome.word.word_type.width == width
    and outcome.word.is_reduction_of(number.value())
}

pub spec fn is_ring(instructions: [Instruction], width: Int) -> Bool {
  every instruction in instructions { is_ring_operation(instruction, width) }
}

// Whether the instruction is a sum, a difference, a product or a cast, and has this width.
pub spec fn is_ring_operation(instruction: Instruction, width: Int) -> Bool {
  instruction.word_type.width == width
    and instruction.action is :convert(_, _)
      | :apply(:binary(:add | :subtract | :multiply, _), _, _)
}

// Whether the step has the instruction's type, and both of its results are plain arithmetic's. If
// one has no value, it has to name the step where the trouble began, and the right cause.
pub spec fn Step.carries_out(
  self,
  instruction: Instruction,
  earlier: [Step],
  max_shift: Size,
) -> Bool {
  own_result = plain_result(instruction, earlier, :wrapped)
  is_own_result_right = match @wrapped {
    :known(outcome) => outcome.word.word_type == instruction.word_type
      and own_result == :number(outcome.exact.value())
    :missing(gap) => own_result == :missing(gap.step, gap.cause)
  }

  is_own_result_right
    and @value(:unlimited(max_shift)) == plain_result(instruction, earlier, :unlimited(max_shift))
}

pub type Evaluation = wrapped | unlimited(max_shift: Size)

// A value as a claim sees it.
pub spec type Plain = number(Int) | missing(step: Int, cause: Undefined)

pub spec fn Plain.known(self) -> Int? {
  if self is :number(number) { number } else { none }
}

pub spec fn Step.value(self, evaluation: Evaluation) -> Plain {
  if evaluation is :wrapped {
    match @wrapped {
      :known(outcome) => :number(outcome.word.number.value())
      :missing(gap) => :missing(gap.step, gap.cause)
    }
  } else {
    match @unlimited {
      :known(number) => :number(number.value())
      :missing(gap) => :missing(gap.step, gap.cause)
    }
  }
}

pub spec fn operand_value(operand: Operand, earlier: [Step], evaluation: Evaluation) -> Plain {
  match operand {
    :constant(given) | :input(_, given) => :number(given.number.value())

    // The evaluator panics if an index is too high.
    :result_of(index) => if index < earlier.size {
      earlier[index].value(evaluation)
    } else {
      :number(0)
    }
  }
}

// An operand as the instruction reads it. Without limits, a mask flips every bit of what it
// inverts, however high, and an unsigned `~` takes only a number that fits its word.
pub spec fn operand_as_read(
  operand: Operand,
  instruction: Instruction,
  earlier: [Step],
  evaluation: Evaluation,
) -> Plain {
  if evaluation is :unlimited(_) and instruction.mask_at(operand) is some(mask) {
    inverted = operand_value(mask.inverted, earlier, evaluation)
    return if inverted is :number(number) { :number(-1 - number) } else { inverted }
  }

  value = operand_value(operand, earlier, evaluation)
  if value is :number(number) and evaluation.is_too_wide_for(instruction, number) {
    return :missing(earlier.size, :too_wide_to_invert)
  }

  value
}

pub spec fn Evaluation.is_too_wide_for(self, instruction: Instruction, number: Int) -> Bool {
  self is :unlimited(_)
    and instruction.is_unsigned_complement()
    and not instruction.word_type.holds(number)
}

// An instruction's result before it's wrapped. An operand with no value passes its gap on.
pub spec fn plain_result(
  instruction: Instruction,
  earlier: [Step],
  evaluation: Evaluation,
) -> Plain {
  match instruction.action {
    :convert(_, operand) => operand_as_read(operand, instruction, earlier, evaluation)
    :apply(operation, left, right) => {
      first = operand_as_read(left, instruction, earlier, evaluation)
      second = operand_as_read(right, instruction, earlier, evaluation)
      :number(a) = first else return first
      :number(b) = second else return second
      match evaluation.obstacle(operation, instruction.word_type, a, b) {
        some(cause) => :missing(earlier.size, cause)
        none => :number(operation.operator().plain_value(instruction.word_type, a, b))
      }
    }
  }
}

// Only a true value is ever left out for being too far away, and only a wrapped one for a fault.
pub spec fn Evaluation.obstacle(
  self,
  operation: Operation,
  word_type: WordType,
  a: Int,
  b: Int,
) -> Undefined? {
  :unlimited(max_shift) = self else return operation.obstacle(word_type, a, b)
  operator = operation.operator()
  is_too_far = operator is :shift_left and a != 0 and b > max_shift and b > word_type.width
  if is_too_far { :too_far } else { operator.obstacle(word_type, a, b) }
}
