// The values of a parsed expression, stated on its tree as README.md and NOTES.md have them.
// type_spec.stet does the same for its types. None of this is run.
import big
import ./bitwise { Gate, bit }
import ./dialect { Dialect }
import ./program { Instruction, Operand, Operation }
import ./syntax { Node }
import ./trace { Evaluation, Step }
import ./word { WordType }

// The value of a node in one of the two evaluations, or none if it has no value there.
pub spec fn of_node(
  index: Int,
  nodes: [Node],
  types: [WordType],
  evaluation: Evaluation,
  dialect: Dialect,
) -> Int? {
  decreases index

  if not (0 <= index < nodes.size == types.size and nodes[index].form.uses_only_before(index)) {
    return none
  }

  word_type = types[index]
  match nodes[index].form {
    :literal(literal) => kept(literal.number.value(), word_type, evaluation)
    :name(_, lowest) => lowest.number.value()
    :cast(operand, target) =>
      kept(of_node(operand, nodes, types, evaluation, dialect), target, evaluation)
    :prefixed(prefix, operand) => {
      number = try kept(of_node(operand, nodes, types, evaluation, dialect), word_type, evaluation)
      is_too_wide = not word_type.is_signed and not word_type.holds(number)
      if prefix is :invert and evaluation is :unlimited(_) and is_too_wide { return none }
      exact = match prefix {
        :negate => -number
        :invert => Gate.just_one.combined(number, word_type.reduced(-1))
      }

      kept(exact, word_type, evaluation)
    }
    :binary(operator, left, right) => {
      is_true_and = operator is :bit_and and evaluation is :unlimited(_)
      a = if is_true_and and mask_operand(left, right, word_type, nodes, types) is some(inner) {
        complement(of_node(inner, nodes, types, evaluation, dialect))
      } else {
        of_node(left, nodes, types, evaluation, dialect)
      }

      b = if is_true_and and mask_operand(right, left, word_type, nodes, types) is some(inner) {
        complement(of_node(inner, nodes, types, evaluation, dialect))
      } else {
        of_node(right, nodes, types, evaluation, dialect)
      }

      applied(
        :binary(operator, dialect),
        kept(a, word_type, evaluation),
        if operator.takes_count { b } else { kept(b, word_type, evaluation) },
        word_type,
        evaluation,
      )
    }
  }
}

// What follows the `~`, if `side` is the mask of an `&` that has this type.
spec fn mask_operand(
  side: Int,
  other: Int,
  word_type: WordType,
  nodes: [Node],
  types: [WordType],
) -> Size? {
  if inverted_operand(other, word_type, nodes, types) is not none { return none }
  inverted_operand(side, word_type, nodes, types)
}

// What follows the `~`, if the node is an unsigned `~` of this type.
pub spec fn inverted_operand(
  index: Int,
  word_type: WordType,
  nodes: [Node],
  types: [WordType],
) -> Size? {
  :prefixed(:invert, operand) = (try nodes.get(index)).form else return none
  if operand < index and types.get(index) == word_type and not word_type.is_signed {
    operand
  } else {
    none
  }
}

// The number with every bit flipped, however high.
pub spec fn complement(number: Int?) -> Int? { -1 - (try number) }

// A mask clears the bits that it names from the true value, and leaves every other.
pub proof fn mask_clears_only_its_bits(
  index: Int,
  mask: Int,
  other: Int,
  nodes: [Node],
  types: [WordType],
  max_shift: Size,
  dialect: Dialect,
  place: Int,
) {
  require 0 <= index < nodes.size == types.size, nodes[index].form.uses_only_before(index)
  require nodes[index].form is :binary(:bit_and, left, right)
    and ((mask == left and other == right) or (mask == right and other == left))

  spec truth = Evaluation.unlimited(max_shift)
  claim if mask_operand(mask, other, types[index], nodes, types) is some(inner) {
    masked = of_node(index, nodes, types, truth, dialect)
    match (
      of_node(other, nodes, types, truth, dialect),
      of_node(inner, nodes, types, truth, dialect),
    ) {
      (some(number), some(named)) => masked is some(found)
        and bit(found, place) == (if bit(named, place) == 1 { 0 } else { bit(number, place) })
      else => masked is none
    }
  }

  if mask_operand(mask, other, types[index], nodes, types) is some(inner)
      and of_node(other, nodes, types, truth, dialect) is some(number)
      and of_node(inner, nodes, types, truth, dialect) is some(named) {
    bitwise.complement_flips_each_bit(named, place)
    Gate.both.acts_on_each_bit(number, -1 - named, place)
    Gate.both.acts_on_each_bit(-1 - named, number, place)
  }
}

// The true value of an unsigned `~` is never made up. It's the word's highest number less the
// operand, and there's none just if the operand has none or is outside the word.
pub proof fn inversion_stays_in_its_word(
  index: Int,
  nodes: [Node],
  types: [WordType],
  max_shift: Size,
  dialect: Dialect,
) {
  require 0 <= index < nodes.size == types.size

  spec truth = Evaluation.unlimited(max_shift)
  spec highest = big.power(2, types[index].width) - 1
  claim if inverted_operand(index, types[index], nodes, types) is some(inner) {
    match of_node(inner, nodes, types, truth, dialect) {
      some(number) if 0 <= number <= highest =>
        of_node(index, nodes, types, truth, dialect) == highest - number
      else => of_node(index, nodes, types, truth, dialect) is none
    }
  }

  if inverted_operand(index, types[index], nodes, types) is some(inner)
      and of_node(inner, nodes, types, truth, dialect) is some(number)
      and 0 <= number <= highest {
    bitwise.xor_with_ones_subtracts(number, types[index].width)
  }
}

// The value of a constant or an input, or of the result of one of the instructions.
pub spec fn of_operand(
  operand: Operand,
  instructions: [Instruction],
  evaluation: Evaluation,
) -> Int? {
  decreases (instructions.size, 0)

  match operand {
    :constant(given) | :input(_, given) => given.number.value()
    :result_of(index) =>
      of_instruction(try instructions.get(index), instructions[..index], evaluation)
  }
}

pub spec fn of_instruction(
  instruction: Instruction,
  earlier: [Instruction],
  evaluation: Evaluation,
) -> Int? {
  decreases (earlier.size, 2)

  word_type = instruction.word_type
  match instruction.action {
    :convert(_, operand) =>
      kept(of_operand_as_read(operand, instruction, earlier, evaluation), word_type, evaluation)
    :apply(operation, left, right) => {
      a = of_operand_as_read(left, instruction, earlier, evaluation)
      b = of_operand_as_read(right, instruction, earlier, evaluation)
      applied(operation, a, b, word_type, evaluation)
    }
  }
}

// An operand as the instruction reads it.
spec fn of_operand_as_read(
  operand: Operand,
  instruction: Instruction,
  earlier: [Instruction],
  evaluation: Evaluation,
) -> Int? {
  decreases (earlier.size, 1)

  if evaluation is :unlimited(_) and instruction.mask_at(operand) is some(mask) {
    return complement(of_operand(mask.inverted, earlier, evaluation))
  }

  number = try of_operand(operand, earlier, evaluation)
  if evaluation.is_too_wide_for(instruction, number) { none } else { number }
}

// What an evaluation keeps of a number that has this type.
pub spec fn kept(number: Int?, word_type: WordType, evaluation: Evaluation) -> Int? {
  if evaluation is :wrapped { word_type.reduced(try number) } else { number }
}

pub spec fn applied(
  operation: Operation,
  left: Int?,
  right: Int?,
  word_type: WordType,
  evaluation: Evaluation,
) -> Int? {
  (a, b) = (try left, try right)
  if evaluation.obstacle(operation, word_type, a, b) is not none { return none }
  kept(operation.operator().plain_value(word_type, a, b), word_type, evaluation)
}

// The evaluator's steps have the values that their instructions mean.
pub proof fn steps_follow_instructions(
  steps: [Step],
  instructions: [Instruction],
  max_shift: Size,
  index: Size,
  evaluation: Evaluation,
) {
  require index < steps.size == instructions.size, program.is_well_typed(instructions)
  require every i in 0..steps.size { steps[i].carries_out(instructions[i], steps[..i], max_shift) }
  require evaluation is :wrapped or evaluation == :unlimited(max_shift)
  claim steps[index].value(evaluation).known()
    == of_operand(:result_of(index), instructions, evaluation)
  decreases index

  instruction = instructions[index]
  (left, right) = match instruction.action {
    :convert(_, operand) => (operand, operand)
    :apply(_, first, second) => (first, second)
  }

  if left is :result_of(i) {
    steps_follow_instructions(steps, instructions, max_shift, i, evaluation)
  }

  if right is :result_of(i) {
    steps_follow_instructions(steps, instructions, max_shift, i, evaluation)
  }

  if instruction.action is :apply(:masked_and(mask), _, _) and mask.inverted is :result_of(i) {
    prove instructions[mask.index].can_follow(instructions[..mask.index])
    steps_follow_instructions(steps, instructions, max_shift, i, evaluation)
  }

  // The left operand is a constant or an earlier step, so it has its meaning.
  prove trace.operand_as_read(left, instruction, steps[..index], evaluation).known()
    == of_operand_as_read(left, instruction, instructions[..index], evaluation)

  // The right operand has its meaning too, so the operation is given the same numbers.
  prove trace.operand_as_read(right, instruction, steps[..index], evaluation).known()
    == of_operand_as_read(right, instruction, instructions[..index], evaluation)
  exact = trace.plain_result(instruction, steps[..index], evaluation).known()
  prove kept(exact, instruction.word_type, evaluation)
    == of_instruction(instruction, instructions[..index], evaluation)
}
