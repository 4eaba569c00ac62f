// The terms that the claims about a survey are written in. None of this is run.
part of survey

// Whether these are a value for each input, within its range.
pub spec fn is_combination(values: [Integer], inputs: [Range]) -> Bool {
  values.size == inputs.size and every at, input in inputs { input.holds(values[at].value()) }
}

// Whether the first input that differs is lower in `values`.
pub spec fn is_before(values: [Integer], others: [Integer]) -> Bool {
  is_before_from(values, others, 0)
}

pub spec fn is_before_from(values: [Integer], others: [Integer], from: Int) -> Bool {
  decreases values.size - from

  if not (0 <= from < values.size == others.size) { return false }
  (a, b) = (values[from].value(), others[from].value())
  a < b or (a == b and is_before_from(values, others, from + 1))
}

// A step's own result when the inputs have these values, or none if it has no value.
pub spec fn own_result(instructions: [Instruction], index: Int, values: [Integer]) -> Int? {
  decreases (index, 1)

  instruction = try instructions.get(index)
  match instruction.action {
    :convert(_, operand) => operand_value(operand, instructions, index, values)
    :apply(operation, left, right) => {
      a = try operand_value(left, instructions, index, values)
      b = try operand_value(right, instructions, index, values)
      if operation.obstacle(instruction.word_type, a, b) is not none { return none }

      operation.operator().plain_value(instruction.word_type, a, b)
    }
  }
}

// `reader` is the index of the step that the operand belongs to.
pub spec fn operand_value(
  operand: Operand,
  instructions: [Instruction],
  reader: Int,
  values: [Integer],
) -> Int? {
  decreases (reader, 0)

  match operand {
    :constant(constant) => constant.number.value()
    :input(position, _) => (try values.get(position)).value()
    :result_of(index) => if index < reader and index < instructions.size {
      instructions[index].word_type.reduced(try own_result(instructions, index, values))
    } else {
      none
    }
  }
}

// Where each input is fixed at its value, the steps of an ordinary report have these own results.
pub proof fn ordinary_steps_agree(
  steps: [Step],
  instructions: [Instruction],
  max_shift: Size,
  index: Size,
  values: [Integer],
) {
  require index < steps.size == instructions.size, program.is_well_typed(instructions)
  require every i in 0..steps.size { steps[i].carries_out(instructions[i], steps[..i], max_shift) }
  require every instruction in instructions {
    is_fixed_at(instruction.left(), values) and is_fixed_at(instruction.right(), values)
  }

  claim own_result(instructions, index, values)
    == if steps[index].wrapped is :known(outcome) { outcome.exact.value() } else { none }
  decreases index

  (instruction, earlier) = (instructions[index], steps[..index])
  prove instruction.can_follow(instructions[..index])
  if instruction.left() is :result_of(i) {
    ordinary_steps_agree(steps, instructions, max_shift, i, values)
  }

  if instruction.right() is :result_of(i) {
    ordinary_steps_agree(steps, instructions, max_shift, i, values)
  }

  // Both ways of evaluating give the operation the same numbers.
  prove every operand in [instruction.left(), instruction.right()] {
    operand_value(operand, instructions, index, values)
      == trace.operand_value(operand, earlier, :wrapped).known()
  }
}

spec fn is_fixed_at(operand: Operand, values: [Integer]) -> Bool {
  if operand is :input(position, lowest) { values.get(position) == lowest.number } else { true }
}

// Why a step has no value, if its operands have theirs.
pub spec fn obstacle(instructions: [Instruction], index: Int, values: [Integer]) -> Undefined? {
  instruction = try instructions.get(index)
  :apply(operation, left, right) = instruction.action else return none
  a = try operand_value(left, instructions, index, values)
  b = try operand_value(right, instructions, index, values)
  operation.obstacle(instruction.word_type, a, b)
}

// Whether the step has a value, and loses nothing.
pub spec fn is_intact(instructions: [Instruction], index: Int, values: [Integer]) -> Bool {
  0 <= index < instructions.size
    and own_result(instructions, index, values) is some(own)
    and instructions[index].word_type.holds(own)
}

// Whether a walk that has `count` results ends in this trouble, for this combination.
pub spec fn Ending.happens(
  self,
  count: Int,
  instructions: [Instruction],
  values: [Integer],
) -> Bool {
  match self {
    :intact => false
    :loss => own_result(instructions, count - 1, values) is not none
      and not is_intact(instructions, count - 1, values)
    :no_value(cause) => obstacle(instructions, count, values) == cause
  }
}

// Whether it stops at the last step or at one in trouble, and every extent before that one fits.
pub spec fn Survey.is_complete(self, instructions: [Instruction]) -> Bool {
  (match @ending {
    :intact => @extents.size == instructions.size
    :loss => 1 <= @extents.size <= instructions.size
    :no_value(_) => @extents.size < instructions.size
  })
    and every index in 0..@extents.size - Int(@ending is :loss) {
      @extents[index].fits(instructions[index].word_type)
    }
}

// Whether each step that has an extent has a value for this combination, within that extent.
pub spec fn covers(extents: [Extent], instructions: [Instruction], values: [Integer]) -> Bool {
  every index, extent in extents {
    own_result(instructions, index, values) is some(own) and extent.holds(own)
  }
}

// Whether no combination gives a result outside an extent.
pub spec fn are_bounds(extents: [Extent], instructions: [Instruction], inputs: [Range]) -> Bool {
  every values: List<Integer> {
    if is_combination(values, inputs) { covers(extents, instructions, values) }
  }
}

// Whether some combination gives each end of each extent.
pub spec fn are_reached(extents: [Extent], instructions: [Instruction], inputs: [Range]) -> Bool {
  every index, extent in extents {
    occurs(extent.low.value(), instructions, index, inputs)
      and occurs(extent.high.value(), instructions, index, inputs)
  }
}

pub spec fn occurs(number: Int, instructions: [Instruction], index: Int, inputs: [Range]) -> Bool {
  any values: List<Integer> {
    is_combination(values, inputs) and own_result(instructions, index, values) == number
  }
}

// Whether the ranges are exact, no step before the last is ever in trouble, and `first_at` is a
// combination that has the trouble.
pub spec fn Finding.is_true_of(self, instructions: [Instruction], inputs: [Range]) -> Bool {
  @survey.is_complete(instructions)
    and are_bounds(@survey.extents, instructions, inputs)
    and are_reached(@survey.extents, instructions, inputs)
    and is_combination(@first_at, inputs)
    and (@survey.ending is :intact or @survey.has_trouble(instructions, @first_at))
}

pub spec fn Survey.has_trouble(self, instructions: [Instruction], values: [Integer]) -> Bool {
  @ending.happens(@extents.size, instructions, values)
}

// Whether no combination before `first_at` has the trouble, or lacks that value for another cause.
pub spec fn Finding.is_first(self, instructions: [Instruction], inputs: [Range]) -> Bool {
  every values: List<Integer> {
    if is_combination(values, inputs) and is_before(values, @first_at) {
      @survey.spares(instructions, values)
    }
  }
}

pub spec fn Survey.spares(self, instructions: [Instruction], values: [Integer]) -> Bool {
  not @has_trouble(instructions, values)
    and (@ending is not :no_value(_) or own_result(instructions, @extents.size, values) is not none)
}
