// What a parsed expression means, stated on its tree as README.md has it. None of this is run.
import big
import ./bitwise { Gate, bit }
import ./dialect { Dialect }
import ./literals { Literal }
import ./program { Instruction, Operand, Operation }
import ./syntax { Node }
import ./trace { Evaluation, Step }
import ./typing { Typing }
import ./word { WordType }

// The value of a node in one of the two evaluations, or none if it has no value there.
pub spec fn of_node(
  index: Int,
  nodes: [Node],
  types: [WordType],
  evaluation: Evaluation,
  dialect: Dialect,
) -> Int? {
  decreases index

  if not (0 <= index < nodes.size == types.size and nodes[index].form.uses_only_before(index)) {
    return none
  }

  word_type = types[index]
  match nodes[index].form {
    :literal(literal) => kept(literal.number.value(), word_type, evaluation)
    :name(_, lowest) => lowest.number.value()
    :cast(operand, target) =>
      kept(of_node(operand, nodes, types, evaluation, dialect), target, evaluation)
    :prefixed(prefix, operand) => {
      number = try kept(of_node(operand, nodes, types, evaluation, dialect), word_type, evaluation)
      is_too_wide = not word_type.is_signed and not word_type.holds(number)
      if prefix is :invert and evaluation is :unlimited(_) and is_too_wide { return none }
      exact = match prefix {
        :negate => -number
        :invert => Gate.just_one.combined(number, word_type.reduced(-1))
      }

      kept(exact, word_type, evaluation)
    }
    :binary(operator, left, right) => {
      is_true_and = operator is :bit_and and evaluation is :unlimited(_)
      a = if is_true_and and mask_operand(left, right, word_type, nodes, types) is some(inner) {
        complement(of_node(inner, nodes, types, evaluation, dialect))
      } else {
        of_node(left, nodes, types, evaluation, dialect)
      }

      b = if is_true_and and mask_operand(right, left, word_type, nodes, types) is some(inner) {
        complement(of_node(inner, nodes, types, evaluation, dialect))
      } else {
        of_node(right, nodes, types, evaluation, dialect)
      }

      applied(
        :binary(operator, dialect),
        kept(a, word_type, evaluation),
        if operator.takes_count { b } else { kept(b, word_type, evaluation) },
        word_type,
        evaluation,
      )
    }
  }
}

// What follows the `~`, if `side` is the mask of an `&` that has this type.
spec fn mask_operand(
  side: Int,
  other: Int,
  word_type: WordType,
  nodes: [Node],
  types: [WordType],
) -> Size? {
  if inverted_operand(other, word_type, nodes, types) is not none { return none }
  inverted_operand(side, word_type, nodes, types)
}

// What follows the `~`, if the node is an unsigned `~` of this type.
pub spec fn inverted_operand(
  index: Int,
  word_type: WordType,
  nodes: [Node],
  types: [WordType],
) -> Size? {
  :prefixed(:invert, operand) = (try nodes.get(index)).form else return none
  if operand < index and types.get(index) == word_type and not word_type.is_signed {
    operand
  } else {
    none
  }
}

// The number with every bit flipped, however high.
pub spec fn complement(number: Int?) -> Int? { -1 - (try number) }

// A mask clears the bits that it names from the true value, and leaves every other.
pub proof fn mask_clears_only_its_bits(
  index: Int,
  mask: Int,
  other: Int,
  nodes: [Node],
  types: [WordType],
  max_shift: Size,
  dialect: Dialect,
  place: Int,
) {
  require 0 <= index < nodes.size == types.size, nodes[index].form.uses_only_before(index)
  require nodes[index].form is :binary(:bit_and, left, right)
    and ((mask == left and other == right) or (mask == right and other == left))

  spec truth = Evaluation.unlimited(max_shift)
  claim if mask_operand(mask, other, types[index], nodes, types) is some(inner) {
    masked = of_node(index, nodes, types, truth, dialect)
    match (
      of_node(other, nodes, types, truth, dialect),
      of_node(inner, nodes, types, truth, dialect),
    ) {
      (some(number), some(named)) => masked is some(found)
        and bit(found, place) == (if bit(named, place) == 1 { 0 } else { bit(number, place) })
      else => masked is none
    }
  }

  if mask_operand(mask, other, types[index], nodes, types) is some(inner)
      and of_node(other, nodes, types, truth, dialect) is some(number)
      and of_node(inner, nodes, types, truth, dialect) is some(named) {
    bitwise.complement_flips_each_bit(named, place)
    Gate.both.acts_on_each_bit(number, -1 - named, place)
    Gate.both.acts_on_each_bit(-1 - named, number, place)
  }
}

// The true value of an unsigned `~` is never made up. It's the word's highest number less the
// operand, and there's none just if the operand has none or is outside the word.
pub proof fn inversion_stays_in_its_word(
  index: Int,
  nodes: [Node],
  types: [WordType],
  max_shift: Size,
  dialect: Dialect,
) {
  require 0 <= index < nodes.size == types.size

  spec truth = Evaluation.unlimited(max_shift)
  spec highest = big.power(2, types[index].width) - 1
  claim if inverted_operand(index, types[index], nodes, types) is some(inner) {
    match of_node(inner, nodes, types, truth, dialect) {
      some(number) if 0 <= number <= highest =>
        of_node(index, nodes, types, truth, dialect) == highest - number
      else => of_node(index, nodes, types, truth, dialect) is none
    }
  }

  if inverted_operand(index, types[index], nodes, types) is some(inner)
      and of_node(inner, nodes, types, truth, dialect) is some(number)
      and 0 <= number <= highest {
    bitwise.xor_with_ones_subtracts(number, types[index].width)
  }
}

// The value of a constant or an input, or of the result of one of the instructions.
pub spec fn of_operand(
  operand: Operand,
  instructions: [Instruction],
  evaluation: Evaluation,
) -> Int? {
  decreases (instructions.size, 0)

  match operand {
    :constant(given) | :input(_, given) => given.number.value()
    :result_of(index) =>
      of_instruction(try instructions.get(index), instructions[..index], evaluation)
  }
}

pub spec fn of_instruction(
  instruction: Instruction,
  earlier: [Instruction],
  evaluation: Evaluation,
) -> Int? {
  decreases (earlier.size, 2)

  word_type = instruction.word_type
  match instruction.action {
    :convert(_, operand) =>
      kept(of_operand_as_read(operand, instruction, earlier, evaluation), word_type, evaluation)
    :apply(operation, left, right) => {
      a = of_operand_as_read(left, instruction, earlier, evaluation)
      b = of_operand_as_read(right, instruction, earlier, evaluation)
      applied(operation, a, b, word_type, evaluation)
    }
  }
}

// An operand as the instruction reads it.
spec fn of_operand_as_read(
  operand: Operand,
  instruction: Instruction,
  earlier: [Instruction],
  evaluation: Evaluation,
) -> Int? {
  decreases (earlier.size, 1)

  if evaluation is :unlimited(_) and instruction.mask_at(operand) is some(mask) {
    return complement(of_operand(mask.inverted, earlier, evaluation))
  }

  number = try of_operand(operand, earlier, evaluation)
  if evaluation.is_too_wide_for(instruction, number) { none } else { number }
}

// What an evaluation keeps of a number that has this type.
pub spec fn kept(number: Int?, word_type: WordType, evaluation: Evaluation) -> Int? {
  if evaluation is :wrapped { word_type.reduced(try number) } else { number }
}

pub spec fn applied(
  operation: Operation,
  left: Int?,
  right: Int?,
  word_type: WordType,
  evaluation: Evaluation,
) -> Int? {
  (a, b) = (try left, try right)
  if evaluation.obstacle(operation, word_type, a, b) is not none { return none }
  kept(operation.operator().plain_value(word_type, a, b), word_type, evaluation)
}

// The evaluator's steps have the values that their instructions mean.
pub proof fn steps_follow_instructions(
  steps: [Step],
  instructions: [Instruction],
  max_shift: Size,
  index: Size,
  evaluation: Evaluation,
) {
  require index < steps.size == instructions.size, program.is_well_typed(instructions)
  require every i in 0..steps.size { steps[i].carries_out(instructions[i], steps[..i], max_shift) }
  require evaluation is :wrapped or evaluation == :unlimited(max_shift)
  claim steps[index].value(evaluation).known()
    == of_operand(:result_of(index), instructions, evaluation)
  decreases index

  instruction = instructions[index]
  (left, right) = match instruction.action {
    :convert(_, operand) => (operand, operand)
    :apply(_, first, second) => (first, second)
  }

  if left is :result_of(i) {
    steps_follow_instructions(steps, instructions, max_shift, i, evaluation)
  }

  if right is :result_of(i) {
    steps_follow_instructions(steps, instructions, max_shift, i, evaluation)
  }

  if instruction.action is :apply(:masked_and(mask), _, _) and mask.inverted is :result_of(i) {
    prove instructions[mask.index].can_follow(instructions[..mask.index])
    steps_follow_instructions(steps, instructions, max_shift, i, evaluation)
  }

  // The left operand is a constant or an earlier step, so it has its meaning.
  prove trace.operand_as_read(left, instruction, steps[..index], evaluation).known()
    == of_operand_as_read(left, instruction, instructions[..index], evaluation)

  // The right operand has its meaning too, so the operation is given the same numbers.
  prove trace.operand_as_read(right, instruction, steps[..index], evaluation).known()
    == of_operand_as_read(right, instruction, instructions[..index], evaluation)
  exact = trace.plain_result(instruction, steps[..index], evaluation).known()
  prove kept(exact, instruction.word_type, evaluation)
    == of_instruction(instruction, instructions[..index], evaluation)
}

// The type that a node counts as, from what's inside it. Bare numbers give none without promotion.
pub spec fn stated_type(nodes: [Node], index: Int, typing: Typing) -> WordType? {
  decreases index

  if not (0 <= index < nodes.size and nodes[index].form.uses_only_before(index)) { return none }
  match nodes[index].form {
    :literal(literal) if typing.dialect is :c =>
      literal.suffix else bare_type(literal, typing.default_type)
    :literal(literal) => literal.suffix
    :name(_, lowest) => lowest.word_type
    :prefixed(_, operand) => at_least_int(try stated_type(nodes, operand, typing), typing)
    :cast(_, target) => target
    :binary(operator, left, right) => {
      first = stated_type(nodes, left, typing)
      if operator is :rotate_left | :rotate_right { return first }
      second = if operator.takes_count { none } else { stated_type(nodes, right, typing) }
      at_least_int(try meeting(first, second), typing)
    }
  }
}

// The first type that holds the number, of int and then whichever of i32 and i64 are wider.
spec fn bare_type(literal: Literal, int: WordType) -> WordType {
  if holder(literal, int) is some(found) { return found }
  if int.width < 32 and holder(literal, word.signed(32)) is some(found) { return found }
  if int.width < 64 and holder(literal, word.signed(64)) is some(found) { return found }
  int
}

// Unless the number is decimal, a type is followed by the unsigned one of its width.
spec fn holder(literal: Literal, listed: WordType) -> WordType? {
  (number, unsigned) = (literal.number.value(), word.unsigned(listed.width))
  if listed.holds(number) { return listed }
  if not literal.is_decimal and unsigned.holds(number) { unsigned } else { none }
}

// Whether the node's type comes only from bare numbers.
pub spec fn is_bare(nodes: [Node], index: Int) -> Bool {
  decreases index

  if not (0 <= index < nodes.size and nodes[index].form.uses_only_before(index)) { return false }
  match nodes[index].form {
    :literal(literal) => literal.suffix is none
    :name(_, _) | :cast(_, _) => false
    :prefixed(_, operand) => is_bare(nodes, operand)
    :binary(operator, left, _) if operator.takes_count => is_bare(nodes, left)
    :binary(_, left, right) => is_bare(nodes, left) and is_bare(nodes, right)
  }
}

// The type that a node keeps whatever uses it, or none if it takes its operator's.
pub spec fn firm_type(nodes: [Node], index: Int, typing: Typing) -> WordType? {
  if_firm(stated_type(nodes, index, typing), nodes, index)
}

pub spec fn if_firm(stated: WordType?, nodes: [Node], index: Int) -> WordType? {
  own = try stated
  match (try nodes.get(index)).form {
    :literal(literal) if literal.suffix is none => none
    :prefixed(:invert, _) if own.is_signed and is_bare(nodes, index) => none
    else => own
  }
}

// With --promote, an operator whose type would have fewer bits than int has the type int instead.
spec fn at_least_int(word_type: WordType, typing: Typing) -> WordType {
  int = typing.default_type
  if typing.dialect is :plain or word_type.width >= int.width { word_type } else { int }
}

// Mixed types meet in the wider one, or in the unsigned one if they're as wide.
spec fn meeting(left: WordType?, right: WordType?) -> WordType? {
  (some(first), some(second)) = (left, right) else return left else right
  if rank(first) >= rank(second) { first } else { second }
}

spec fn rank(word_type: WordType) -> Int { 2 * word_type.width + Int(not word_type.is_signed) }

// Whether the instruction is a promotion just if it's an implied conversion of something narrower
// to int, and is itself narrower than int only if it's a cast, a conversion or a rotation. It has
// to be in the expression's dialect.
pub spec fn follows_promotion(
  instruction: Instruction,
  earlier: [Instruction],
  typing: Typing,
) -> Bool {
  int = typing.default_type
  if not instruction.is_in(typing.dialect) { return false }
  if typing.dialect is :plain { return not instruction.is_promotion() }
  match instruction.action {
    :convert(conversion, operand) => (conversion is :promotion)
      == (conversion is :implied | :promotion
        and instruction.word_type == int
        and operand.word_type(earlier) is some(own)
        and own.width < int.width)
    :apply(operation, _, _) => operation is :binary(:rotate_left | :rotate_right, _)
      or instruction.word_type.width >= int.width
  }
}

// Whether the node is narrower than int only if it's a value, a cast or a rotation.
pub spec fn is_wide_enough(node: Node, word_type: WordType, typing: Typing) -> Bool {
  typing.dialect is :plain
    or word_type.width >= typing.default_type.width
    or node.form is :literal(_)
      | :name(_, _)
      | :cast(_, _)
      | :binary(:rotate_left | :rotate_right, _, _)
}

// Whether each node has its firm type, or else the one that its user gives it.
pub spec fn are_types(types: [WordType], nodes: [Node], typing: Typing) -> Bool {
  last = nodes.size - 1
  types.size == nodes.size
    and every index in 0..nodes.size {
      types[index] == (firm_type(nodes, index, typing) else types[index])
    }
    and last >= 0
    and types[last] == (stated_type(nodes, last, typing) else typing.default_type)
    and every index in 0..nodes.size { gives_types(index, types, nodes, typing) }
}

// Whether the node's operands have the right types, given its own.
pub spec fn gives_types(index: Int, types: [WordType], nodes: [Node], typing: Typing) -> Bool {
  if not (0 <= index < nodes.size == types.size and nodes[index].form.uses_only_before(index)) {
    return false
  }

  match nodes[index].form {
    :literal(_) | :name(_, _) => true
    :prefixed(_, operand) => types[operand] == (firm_type(nodes, operand, typing) else types[index])
    :cast(operand, _) => is_type_apart(types[operand], nodes, operand, typing)
    :binary(operator, left, right) => types[left]
        == (firm_type(nodes, left, typing) else types[index])
      and if operator.takes_count {
        is_type_apart(types[right], nodes, right, typing)
      } else {
        types[right] == (firm_type(nodes, right, typing) else types[index])
      }
  }
}

// A count and the operand of a cast take no type from their user. A bare number there keeps its
// value, and anything else has the type that it would have alone.
spec fn is_type_apart(word_type: WordType, nodes: [Node], index: Int, typing: Typing) -> Bool {
  if nodes.get(index) is some(Node { form: :literal(literal), .. }) and literal.suffix is none {
    return word_type.holds(literal.number.value())
  }

  word_type == (stated_type(nodes, index, typing) else typing.default_type)
}
