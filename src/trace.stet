// Evaluates a program twice over, in its stated widths and without limits.
part promises, proofs/trace

import big { Integer }
import ./bitwise { Gate }
import ./exact { Exact, NeededType }
import ./operators { Undefined }
import ./program { Action, Instruction, Operand, Operation }
import ./word { Word, WordType }

// Why a step has no value. `step` is where the trouble began, which may be an earlier one.
pub data Gap { step: Size, cause: Undefined }

// What a step did in its stated width. `exact` is its own result: what its wrapped operands give
// before anything is cut off.
pub type Outcome {
  pub readonly exact: Exact,
  pub readonly word: Word,
  pub readonly needed: NeededType?,
}
  claim @word.is_reduction_of(@exact.value())
  claim @word.number.value() == @word.word_type.reduced(@exact.value())
  claim (@needed is none) == @word.word_type.holds(@exact.value())
  claim (@needed is none) == (@word.number.value() == @exact.value())
  claim if @needed is some(needed) { needed.is_smallest_for(@exact.value(), @word.word_type) }

fn Outcome.new(take exact: Exact, word_type: WordType) -> Outcome {
  Outcome { word: exact.wrapped(word_type), needed: exact.shortfall(word_type), exact }
}

pub type Wrapped = known(Outcome) | missing(Gap)
pub type Unlimited = known(Integer) | missing(Gap)
pub data Step { wrapped: Wrapped, unlimited: Unlimited }

// Returns a step for each instruction. A true value is left out if it takes a shift by more than
// both `max_shift` and the width.
pub fn evaluate(instructions: [Instruction], max_shift: Size) -> List<Step> {
  proved require program.is_well_typed(instructions)
  claim result.size == instructions.size
  claim every i in 0..result.size {
    result[i].carries_out(instructions[i], result[..i], max_shift)
  }

  claim every i in 0..result.size { result[i].keeps_low_bits(instructions[i], result[..i]) }
  claim departs_at_first_loss(result)

  // However often sums, differences and products of one width wrap, their low bits stay true.
  claim if instructions.first() is some(first) and is_ring(instructions, first.word_type.width) {
    every step in result { step.is_reduced_to(first.word_type.width) }
  }

  var steps = List<Step>()
  for done, instruction in instructions {
    invariant steps.size == done

    // Each step so far has plain arithmetic's values, which the next one reads as its operands.
    invariant every i in 0..done { steps[i].carries_out(instructions[i], steps[..i], max_shift) }

    // Until something is lost, both evaluations have the same operands, and so the same results.
    invariant departs_at_first_loss(steps)

    proof operation_suits_steps(instructions, steps, max_shift)
    steps.push(perform(instruction, steps, max_shift))
  }

  steps
}

fn perform(instruction: Instruction, earlier: [Step], max_shift: Size) -> Step {
  proved require has_suitable_operands(instruction, earlier)
  claim result.carries_out(instruction, earlier, max_shift)
  claim result.keeps_low_bits(instruction, earlier)
  claim if every step in earlier { step.is_faithful() } { result.is_faithful() != result.is_loss() }
  claim if is_ring_operation(instruction, instruction.word_type.width)
      and every step in earlier { step.is_reduced_to(instruction.word_type.width) } {
    result.is_reduced_to(instruction.word_type.width)
  }

  wrapped = Wrapped.known(in_stated_width(instruction, earlier)) catch gap { :missing(gap) }
  unlimited = Unlimited.known(without_limits(instruction, earlier, max_shift)) catch gap {
    :missing(gap)
  }

  proof if wrapped is :known(outcome) {
    outcome.exact.is_near_if_held(instruction.word_type)
    if unlimited is :known(number) { number.equals_by_value(outcome.word.number) }
  }

  step = Step { wrapped, unlimited }
  prove step.carries_out(instruction, earlier, max_shift)
  proof if every step_before in earlier { step_before.is_faithful() } {
    reading_changes_nothing_before_a_loss(instruction, earlier, max_shift)
  }

  prove every width in 1..=instruction.word_type.width {
    if reads_true_bits(instruction, earlier, width) {
      step.has_true_bits(width) or step.is_faulty()
    }
  } by {
    low_bits_stay_true(step, instruction, earlier, max_shift, width)
  }

  step
}

fn in_stated_width(instruction: Instruction, earlier: [Step]) -> Outcome {
  exact = match instruction.action {
    :convert(_, operand) => Exact { factor: word_of(operand, earlier).number }
    :apply(operation, left, right) => {
      (first, second) = (word_of(left, earlier), word_of(right, earlier))
      operation.apply(instruction.word_type, first.number, second.number) catch cause {
        fail Gap { step: earlier.size, cause }
      }
    }
  }

  Outcome(exact, instruction.word_type)
}

// A true value is plain arithmetic's in either dialect, so this applies the bare operator.
fn without_limits(instruction: Instruction, earlier: [Step], max_shift: Size) -> Integer {
  exact = match instruction.action {
    :convert(_, operand) => Exact { factor: true_operand(operand, instruction, earlier) }
    :apply(operation, left, right) => {
      first = true_operand(left, instruction, earlier)
      second = true_operand(right, instruction, earlier)
      operation.operator().apply(instruction.word_type, first, second) catch cause {
        fail Gap { step: earlier.size, cause }
      }
    }
  }

  exact.written_out(max(max_shift, instruction.word_type.width))
    else fail Gap { step: earlier.size, cause: :too_far }
}

// An operand's true value, as the instruction reads it. A mask has ones without end above its word,
// so that it clears only the bits that it names. An unsigned `~` needs an operand that fits, since
// its result would otherwise depend on how much wider the word was made.
fn true_operand(operand: Operand, instruction: Instruction, earlier: [Step]) -> Integer {
  if instruction.mask_at(operand) is some(mask) {
    return Integer.from_int(-1).sub(true_value_of(mask.inverted, earlier))
  }

  number = true_value_of(operand, earlier)
  if instruction.is_unsigned_complement() and not instruction.word_type.can_hold(number) {
    fail Gap { step: earlier.size, cause: :too_wide_to_invert }
  }

  number
}

// An operand's value in its stated width.
pub fn word_of(operand: Operand, steps: [Step]) -> Word {
  match operand {
    :constant(given) | :input(_, given) => given
    :result_of(index) => match earlier_step(steps, index).wrapped {
      :known(outcome) => outcome.word
      :missing(gap) => fail gap
    }
  }
}

fn true_value_of(operand: Operand, steps: [Step]) -> Integer {
  match operand {
    :constant(given) | :input(_, given) => given.number
    :result_of(index) => match earlier_step(steps, index).unlimited {
      :known(number) => number
      :missing(gap) => fail gap
    }
  }
}

fn earlier_step(steps: [Step], index: Size) -> read Step {
  steps.get(index) else panic("an operand comes from an earlier step")
}

// The index of the step to blame.
pub fn first_loss(steps: [Step]) -> Size? {
  claim if result is some(blamed) { blamed < steps.size and steps[blamed].is_loss() }
  claim every i in 0..(result else steps.size) { not steps[i].is_loss() }

  steps.find_where(step => step.loses())
}

pub fn Step.loses(self) -> Bool {
  claim result == @is_loss()

  @wrapped is :known(outcome) and outcome.needed is not none
}

pub fn Step.has_fault(self) -> Bool {
  claim result == @is_faulty()

  @wrapped is :missing(gap) and gap.cause is :long_right_shift | :lowest_remainder
}
