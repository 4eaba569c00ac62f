// Surveys an expression without trying its combinations. If no two operands depend on the same
// input, each reaches its ends whatever the other does. And if an operator only rises or only falls
// with each operand, its own ends come from theirs, whatever gaps lie between them.
part proofs/corners, proofs/monotonic

import big { Integer, power }
import ./bitwise { Gate }
import ./exact { Exact }
import ./operators { Operator, Undefined }
import ./program { Instruction, Operand, Operation }
import ./range { Extent, Range }
import ./survey {
  Survey, are_bounds, are_reached, covers, is_combination, occurs, operand_value, own_result,
}
import ./word { WordType }

// Whether `survey` may be used. `inputs` has the range of each input, by its position.
pub fn can_survey(instructions: [Instruction], inputs: [Range]) -> Bool {
  claim if result { is_read_once(instructions, inputs) }

  reads_each_once(instructions, inputs) and varies_steadily(instructions, inputs)
}

fn reads_each_once(instructions: [Instruction], inputs: [Range]) -> Bool {
  claim if result { is_read_once(instructions, inputs) }

  var seen = Set<Source>()
  for done, instruction in instructions {
    invariant every index in 0..done { reads_anew(instructions, index, inputs) }
    invariant every earlier in instructions[..done] {
      (if source_of(earlier.left(), inputs) is some(source) { seen.has(source) })
        and if source_of(earlier.right(), inputs) is some(source) { seen.has(source) }
    }

    is_new = match instruction.action {
      :convert(_, operand) => mark(edit seen, operand, inputs)
      :apply(_, left, right) => mark(edit seen, left, inputs) and mark(edit seen, right, inputs)
    }

    if not is_new { return false }
  }

  true
}

// What mustn't be read twice: a ranged input, or a step's result.
pub type Source = input(Size) | step(Size)

// Returns false if the operand has been read already.
fn mark(edit seen: Set<Source>, operand: Operand, inputs: [Range]) -> Bool {
  match operand {
    :constant(_) => true
    :input(position, _) => range_at(inputs, position).is_single() or seen.add(:input(position))
    :result_of(index) => seen.add(:step(index))
  }
}

// Whether all that depends on a ranged input goes through operators whose ends are at the corners.
fn varies_steadily(instructions: [Instruction], inputs: [Range]) -> Bool {
  var varying = List<Bool>()
  for instruction in instructions {
    is_varying = instruction.operands().any(operand => varies(operand, varying, inputs))
    if is_varying and instruction.action is :apply(operation, _, right) {
      is_steady = match operation.operator() {
        :add | :subtract | :multiply | :shift_left | :shift_right => true

        // Any other divisor might skip over zero, which its ends wouldn't show.
        :divide => not varies(right, varying, inputs) or is_lone_name(right, instructions)
        :bit_xor => operation is :complement
        :remainder | :rotate_left | :rotate_right | :bit_and | :bit_or => false
      }

      if not is_steady { return false }
    }

    varying.push(is_varying)
  }

  true
}

fn varies(operand: Operand, varying: [Bool], inputs: [Range]) -> Bool {
  match operand {
    :constant(_) => false
    :input(position, _) => not range_at(inputs, position).is_single()
    :result_of(index) => varying.get(index) else panic("an operand comes from an earlier step")
  }
}

fn is_lone_name(operand: Operand, instructions: [Instruction]) -> Bool {
  :result_of(index) = operand else return operand is :input(_, _)
  instructions.get(index) is some(Instruction { action: :convert(conversion, :input(_, _)), .. })
    and conversion.is_implied()
}

// The instructions have to pass `can_survey`. If a step lacks a value for two causes, this may give
// either.
pub fn survey(instructions: [Instruction], inputs: [Range]) -> Survey {
  claim result.is_complete(instructions) and are_bounds(result.extents, instructions, inputs)
  claim if range.are_in_order(inputs) and is_read_once(instructions, inputs) {
    are_reached(result.extents, instructions, inputs)
  }

  // An extent that fits is written out, so that later steps can read its ends as their factors.
  var extents = List<Extent>()
  for done, instruction in instructions {
    invariant extents.size == done and are_written_out(extents, instructions)

    // Each step's extent is exact because those of its operands are.
    invariant are_exact(extents, instructions, inputs)

    own = next_extent(instructions, extents, inputs) catch cause {
      return Survey { extents, ending: :no_value(cause) }
    }

    fitted = own.fitted(instruction.word_type) else {
      extents.push(own)
      return Survey { extents, ending: :loss }
    }

    written = fitted.extent()
    proof one_more_is_exact(extents, own, written, instructions, inputs)
    extents.push(written)
  }

  Survey { extents, ending: :intact }
}

fn next_extent(instructions: [Instruction], earlier: [Extent], inputs: [Range]) -> Extent {
  proved require earlier.size < instructions.size and are_written_out(earlier, instructions)
  proved require are_exact(earlier, instructions, inputs)
  claim if succeeds { is_exact(result, instructions, earlier.size, inputs) }

  instruction = instructions[earlier.size]
  match instruction.action {
    :convert(_, operand) => {
      ends = range_of(operand, earlier, inputs)
      proof operand_is_exact(operand, ends, earlier, instructions, inputs)
      ends.extent()
    }
    :apply(operation, left, right) => {
      (first, second) = (range_of(left, earlier, inputs), range_of(right, earlier, inputs))
      own = at_corners(operation, instruction.word_type, first, second)
      proof operation_is_exact(operation, own, first, second, instructions, earlier.size, inputs)
      own
    }
  }
}

pub fn at_corners(operation: Operation, word_type: WordType, left: Range, right: Range) -> Extent {
  claim if succeeds { spans_corners(result, operation, word_type, left, right) }

  operator = operation.operator()
  if not is_monotonic(operator, word_type, left, right) { panic("can_survey refuses this step") }
  if operator is :divide and right.has(Integer.from_int(0)) { fail Undefined.division_by_zero }

  var extent = Extent(operation.apply(word_type, left.low, right.low))
  extent.include(operation.apply(word_type, left.high, right.low))
  if right.is_single() { return extent }

  extent.include(operation.apply(word_type, left.low, right.high))
  extent.include(operation.apply(word_type, left.high, right.high))
  extent
}

// Whether the operator only rises or only falls with each operand, wherever it has a value.
fn is_monotonic(operator: Operator, word_type: WordType, left: Range, right: Range) -> Bool {
  claim if result { is_monotonic_on(operator, word_type, left, right) }

  if operator is :add | :subtract | :multiply | :divide | :shift_left | :shift_right { return true }
  if not right.is_single() { return false }
  left.is_single()
    or (operator is :bit_xor
      and right.low.compare(word_type.wrap(Integer.from_int(-1)).number) == 0
      and (copy left).extent().fitted(word_type) is not none)
}

// `extents` come from a survey, and an operand that's a step has to be one that fits.
pub fn range_of(operand: Operand, extents: [Extent], inputs: [Range]) -> Range {
  claim is_range_of(result, operand, extents, inputs)

  match operand {
    :constant(constant) => range.single(constant.number)
    :input(position, _) => range_at(inputs, position)
    :result_of(index) => {
      extent = extents.get(index) else panic("an operand comes from an earlier step")
      Range { low: extent.low.factor, high: extent.high.factor }
    }
  }
}

fn range_at(inputs: [Range], position: Size) -> read Range {
  inputs.get(position) else panic("each input has a range")
}
