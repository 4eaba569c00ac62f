// Why each extent that's found from the corners is exact.
part of corners

spec fn source_of(operand: Operand, inputs: [Range]) -> Source? {
  match operand {
    :constant(_) => none
    :input(position, _) => {
      input = try inputs.get(position)
      if input.low.value() != input.high.value() { Source.input(position) } else { none }
    }
    :result_of(index) => Source.step(index)
  }
}

spec fn are_apart(a: Operand, b: Operand, inputs: [Range]) -> Bool {
  source_of(a, inputs) is none or source_of(a, inputs) != source_of(b, inputs)
}

spec fn is_unread(
  operand: Operand,
  instructions: [Instruction],
  end: Int,
  inputs: [Range],
) -> Bool {
  end <= instructions.size and every index in 0..end {
    are_apart(operand, instructions[index].left(), inputs)
      and are_apart(operand, instructions[index].right(), inputs)
  }
}

spec fn reads_anew(instructions: [Instruction], index: Int, inputs: [Range]) -> Bool {
  instruction = instructions.get(index) else return false
  is_unread(instruction.left(), instructions, index, inputs)
    and is_unread(instruction.right(), instructions, index, inputs)
    and (instruction.action is :convert(_, _)
      or are_apart(instruction.left(), instruction.right(), inputs))
}

// Whether no ranged input is read twice, nor any step's result.
pub spec fn is_read_once(instructions: [Instruction], inputs: [Range]) -> Bool {
  every index in 0..instructions.size { reads_anew(instructions, index, inputs) }
}

spec fn depends(
  operand: Operand,
  position: Int,
  instructions: [Instruction],
  reader: Int,
  inputs: [Range],
) -> Bool {
  decreases reader

  match source_of(operand, inputs) {
    none => false
    some(:input(found)) => found == position
    some(:step(index)) => index < reader
      and index < instructions.size
      and (depends(instructions[index].left(), position, instructions, index, inputs)
        or depends(instructions[index].right(), position, instructions, index, inputs))
  }
}

// An input flows along one path, so at any time it's in just one of the values that wait to be
// read.
proof fn one_operand_depends(
  a: Operand,
  b: Operand,
  position: Int,
  instructions: [Instruction],
  end: Int,
  inputs: [Range],
) {
  require is_read_once(instructions, inputs), 0 <= end, are_apart(a, b, inputs)
  require is_unread(a, instructions, end, inputs), is_unread(b, instructions, end, inputs)
  claim not (depends(a, position, instructions, end, inputs)
    and depends(b, position, instructions, end, inputs))
  decreases end

  if end > 0 {
    last = instructions[end - 1]
    if a is :result_of(index) and index == end - 1 {
      one_operand_depends(b, last.left(), position, instructions, end - 1, inputs)
      one_operand_depends(b, last.right(), position, instructions, end - 1, inputs)
    } else if b is :result_of(index) and index == end - 1 {
      one_operand_depends(a, last.left(), position, instructions, end - 1, inputs)
      one_operand_depends(a, last.right(), position, instructions, end - 1, inputs)
    } else {
      one_operand_depends(a, b, position, instructions, end - 1, inputs)
    }
  }
}

proof fn other_inputs_are_ignored(
  operand: Operand,
  u: [Integer],
  v: [Integer],
  instructions: [Instruction],
  reader: Int,
  inputs: [Range],
) {
  require is_combination(u, inputs), is_combination(v, inputs)
  require every position in 0..inputs.size {
    if depends(operand, position, instructions, reader, inputs) { u[position] == v[position] }
  }

  claim operand_value(operand, instructions, reader, u)
    == operand_value(operand, instructions, reader, v)
  decreases reader

  if operand is :result_of(index) and index < reader and index < instructions.size {
    other_inputs_are_ignored(instructions[index].left(), u, v, instructions, index, inputs)
    other_inputs_are_ignored(instructions[index].right(), u, v, instructions, index, inputs)
  }
}

spec fn reaches(
  number: Int,
  operand: Operand,
  instructions: [Instruction],
  reader: Int,
  inputs: [Range],
) -> Bool {
  any values: List<Integer> {
    is_combination(values, inputs)
      and operand_value(operand, instructions, reader, values) == number
  }
}

// Two operands that share no input can have any of their values at the same time.
proof fn corner_occurs(
  operation: Operation,
  x: Int,
  y: Int,
  instructions: [Instruction],
  index: Int,
  inputs: [Range],
) {
  require 0 <= index < instructions.size, is_read_once(instructions, inputs)

  spec step = instructions[index]

  require step.action == :apply(operation, step.left(), step.right()),
    operation.obstacle(step.word_type, x, y) is none
  require reaches(x, step.left(), instructions, index, inputs),
    reaches(y, step.right(), instructions, index, inputs)

  claim occurs(operation.operator().plain_value(step.word_type, x, y), instructions, index, inputs)

  (left, right) = (step.left(), step.right())
  prove every position in 0..inputs.size {
    not (depends(left, position, instructions, index, inputs)
      and depends(right, position, instructions, index, inputs))
  } by {
    one_operand_depends(left, right, position, instructions, index, inputs)
  }

  prove every u: List<Integer> {
    every v: List<Integer> {
      if is_combination(u, inputs)
          and operand_value(left, instructions, index, u) == x
          and is_combination(v, inputs)
          and operand_value(right, instructions, index, v) == y {
        occurs(operation.operator().plain_value(step.word_type, x, y), instructions, index, inputs)
      }
    }
  } by {
    both = range_list(0, inputs.size)
      .map(at => if depends(left, at, instructions, index, inputs) { u[at] } else { v[at] })
    other_inputs_are_ignored(left, u, both, instructions, index, inputs)
    other_inputs_are_ignored(right, v, both, instructions, index, inputs)
  }
}

spec fn are_written_out(extents: [Extent], instructions: [Instruction]) -> Bool {
  extents.size <= instructions.size and every index, extent in extents {
    extent.low.exponent.value() == 0
      and extent.high.exponent.value() == 0
      and extent.fits(instructions[index].word_type)
  }
}

// The ends only have to occur if this holds.
spec fn is_tree(instructions: [Instruction], inputs: [Range]) -> Bool {
  range.are_in_order(inputs) and is_read_once(instructions, inputs) and inputs.size <= 1 << 48
}

spec fn are_exact(extents: [Extent], instructions: [Instruction], inputs: [Range]) -> Bool {
  are_bounds(extents, instructions, inputs)
    and if is_tree(instructions, inputs) { are_reached(extents, instructions, inputs) }
}

spec fn is_exact(extent: Extent, instructions: [Instruction], index: Int, inputs: [Range]) -> Bool {
  every values: List<Integer> {
    if is_combination(values, inputs) {
      own_result(instructions, index, values) is some(own) and extent.holds(own)
    }
  }
    and if is_tree(instructions, inputs) {
      occurs(extent.low.value(), instructions, index, inputs)
        and occurs(extent.high.value(), instructions, index, inputs)
    }
}

proof fn one_more_is_exact(
  extents: [Extent],
  own: Extent,
  written: Extent,
  instructions: [Instruction],
  inputs: [Range],
) {
  require are_exact(extents, instructions, inputs),
    is_exact(own, instructions, extents.size, inputs)
  require written.low.value() == own.low.value(), written.high.value() == own.high.value()
  claim are_exact(extents + [written], instructions, inputs)
}

spec fn is_range_of(ends: Range, operand: Operand, extents: [Extent], inputs: [Range]) -> Bool {
  match operand {
    :constant(constant) => ends.low == constant.number and ends.high == constant.number
    :input(position, _) => inputs.get(position) == ends
    :result_of(index) => extents.get(index) is some(extent)
      and ends.low == extent.low.factor
      and ends.high == extent.high.factor
  }
}

spec fn is_exact_operand(
  ends: Range,
  operand: Operand,
  instructions: [Instruction],
  reader: Int,
  inputs: [Range],
) -> Bool {
  every values: List<Integer> {
    if is_combination(values, inputs) {
      operand_value(operand, instructions, reader, values) is some(number) and ends.holds(number)
    }
  }
    and if is_tree(instructions, inputs) {
      reaches(ends.low.value(), operand, instructions, reader, inputs)
        and reaches(ends.high.value(), operand, instructions, reader, inputs)
    }
}

proof fn combination_reaches(
  values: List<Integer>,
  number: Int,
  operand: Operand,
  instructions: [Instruction],
  reader: Int,
  inputs: [Range],
) {
  require values.size <= 1 << 48,
    is_combination(values, inputs),
    operand_value(operand, instructions, reader, values) == number
  claim reaches(number, operand, instructions, reader, inputs)
}

proof fn operand_is_exact(
  operand: Operand,
  ends: Range,
  earlier: [Extent],
  instructions: [Instruction],
  inputs: [Range],
) {
  require is_range_of(ends, operand, earlier, inputs), are_written_out(earlier, instructions)
  require are_exact(earlier, instructions, inputs)
  claim is_exact_operand(ends, operand, instructions, earlier.size, inputs)

  if operand is :result_of(index) {
    prove ends.low.value() == earlier[index].low.value()
      and ends.high.value() == earlier[index].high.value()
    prove every values: List<Integer> {
      if is_combination(values, inputs) {
        operand_value(operand, instructions, earlier.size, values)
            == own_result(instructions, index, values)
          and own_result(instructions, index, values) is some(own)
          and ends.holds(own)
      }
    } by {
      prove covers(earlier, instructions, values)
      prove own_result(instructions, index, values) is some(own)
        and instructions[index].word_type.holds(own)
    }
  } else if is_tree(instructions, inputs) {
    combination_reaches(
      inputs.map(input => input.low),
      ends.low.value(),
      operand,
      instructions,
      earlier.size,
      inputs,
    )
    combination_reaches(
      inputs.map(input => input.high),
      ends.high.value(),
      operand,
      instructions,
      earlier.size,
      inputs,
    )
  }
}

proof fn operation_is_exact(
  operation: Operation,
  own: Extent,
  left: Range,
  right: Range,
  instructions: [Instruction],
  index: Int,
  inputs: [Range],
) {
  require 0 <= index < instructions.size

  spec step = instructions[index]

  require step.action == :apply(operation, step.left(), step.right())
  require is_exact_operand(left, step.left(), instructions, index, inputs)
  require is_exact_operand(right, step.right(), instructions, index, inputs)
  require spans_corners(own, operation, step.word_type, left, right)

  claim is_exact(own, instructions, index, inputs)

  prove every values: List<Integer> {
    if is_combination(values, inputs) {
      own_result(instructions, index, values) is some(number) and own.holds(number)
    }
  } by {
    if operand_value(step.left(), instructions, index, values) is some(x)
        and operand_value(step.right(), instructions, index, values) is some(y) {
      corners_are_extreme(own, operation, step.word_type, left, right, x, y)
    }
  }

  if is_tree(instructions, inputs) {
    corner_occurs(operation, left.low.value(), right.low.value(), instructions, index, inputs)
    corner_occurs(operation, left.low.value(), right.high.value(), instructions, index, inputs)
    corner_occurs(operation, left.high.value(), right.low.value(), instructions, index, inputs)
    corner_occurs(operation, left.high.value(), right.high.value(), instructions, index, inputs)
  }
}
