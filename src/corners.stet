// Surveys an expression without trying its combinations. If no two operands depend on the same
// input, each reaches its ends whatever the other does. And if an operator only rises or only falls
// with each operand, its own ends come from theirs, whatever gaps lie between them.
import big { Integer }
import ./exact { Exact }
import ./operators { Operator, Undefined }
import ./program { Instruction, Operand }
import ./range { Extent, Range }
import ./survey { Survey }
import ./word { WordType }

// Whether `survey` may be used. `inputs` has the range of each input, by its position.
pub fn can_survey(instructions: [Instruction], inputs: [Range]) -> Bool {
  reads_each_once(instructions, inputs) and varies_steadily(instructions, inputs)
}

// Whether no ranged input is read twice, nor any step's result.
fn reads_each_once(instructions: [Instruction], inputs: [Range]) -> Bool {
  var inputs_read = Set<Int>(), steps_read = Set<Int>()
  for instruction in instructions {
    for operand in instruction.operands() {
      is_new = match operand {
        :constant(_) => true
        :input(position, _) => range_at(inputs, position).is_single() or inputs_read.add(position)
        :result_of(index) => steps_read.add(index)
      }

      if not is_new { return false }
    }
  }

  true
}

// Whether all that depends on a ranged input goes through operators whose ends are at the corners.
fn varies_steadily(instructions: [Instruction], inputs: [Range]) -> Bool {
  var varying = List<Bool>()
  for instruction in instructions {
    is_varying = instruction.operands().any(operand => varies(operand, varying, inputs))
    if is_varying and instruction.action is :apply(operator, _, right) {
      is_steady = match operator {
        :add | :subtract | :multiply | :shift_left | :shift_right => true

        // Any other divisor might skip over zero, which its ends wouldn't show.
        :divide => not varies(right, varying, inputs) or is_lone_name(right, instructions)
        :bit_xor => instruction.is_complement
        :remainder | :rotate_left | :rotate_right | :bit_and | :bit_or => false
      }

      if not is_steady { return false }
    }

    varying.push(is_varying)
  }

  true
}

fn varies(operand: Operand, varying: [Bool], inputs: [Range]) -> Bool {
  match operand {
    :constant(_) => false
    :input(position, _) => not range_at(inputs, position).is_single()
    :result_of(index) => varying[index]
  }
}

fn is_lone_name(operand: Operand, instructions: [Instruction]) -> Bool {
  :result_of(index) = operand else return operand is :input(_, _)
  instructions[index] is Instruction { is_implied: true, action: :convert(:input(_, _)), .. }
}

pub fn survey(instructions: [Instruction], inputs: [Range]) -> Survey {
  // An extent that fits is written out, so that later steps can read its ends as their factors.
  var extents = List<Extent>()
  for instruction in instructions {
    own = match instruction.action {
      :convert(operand) => range_of(operand, extents, inputs).extent()
      :apply(operator, left, right) => at_corners(
        operator,
        instruction.word_type,
        range_of(left, extents, inputs),
        range_of(right, extents, inputs),
      ) catch cause {
        return Survey { extents, ending: :no_value(cause) }
      }
    }

    fitted = own.fitted(instruction.word_type) else {
      extents.push(own)
      return Survey { extents, ending: :loss }
    }

    extents.push(fitted.extent())
  }

  Survey { extents, ending: :intact }
}

fn at_corners(operator: Operator, word_type: WordType, left: Range, right: Range) -> Extent {
  if operator is :divide and right.has(Integer.from_int(0)) { fail Undefined.division_by_zero }

  var extent = Extent(operator.apply(word_type, left.low, right.low))
  extent.include(operator.apply(word_type, left.high, right.low))
  if right.is_single() { return extent }

  extent.include(operator.apply(word_type, left.low, right.high))
  extent.include(operator.apply(word_type, left.high, right.high))
  extent
}

// `extents` come from a survey, and an operand that's a step has to be one that fits.
pub fn range_of(operand: Operand, extents: [Extent], inputs: [Range]) -> Range {
  match operand {
    :constant(constant) => range.single(constant.number)
    :input(position, _) => range_at(inputs, position)
    :result_of(index) => Range { low: extents[index].low.factor, high: extents[index].high.factor }
  }
}

fn range_at(inputs: [Range], position: Size) -> read Range {
  inputs.get(position) else panic("each input has a range")
}
