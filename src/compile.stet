// Turns the parts of a parsed expression into instructions, in the types that typing.stet gives
// them.
part proofs/compile

import big { Integer }
import ./meaning
import ./operators { Operator }
import ./program { Action, Instruction, Mask, Operand, Operation, Span }
import ./syntax { Node }
import ./trace { Evaluation }
import ./type_spec
import ./typing { Typing, stated_types }
import ./word { WordType }

// `nodes` comes from `syntax.parse`. The result has at least one instruction, and the last gives
// the value of the whole expression.
pub fn instructions(nodes: [Node], typing: Typing) -> List<Instruction> {
  proved require nodes.size > 0 and syntax.is_tree(nodes)
  claim result.size > 0 and program.is_well_typed(result)
  claim every index, instruction in result {
    type_spec.follows_promotion(instruction, result[..index], typing)
  }

  claim result[result.size - 1].word_type
    == (type_spec.natural_type(nodes, nodes.size - 1, typing) else typing.default_type)
  claim every evaluation: Evaluation {
    meaning.of_operand(:result_of(result.size - 1), result, evaluation) == meaning.of_node(
      nodes.size - 1,
      nodes,
      stated_types(nodes, typing),
      evaluation,
      typing.dialect,
    )
  }

  types = stated_types(nodes, typing)
  var builder = Builder { typing }
  for index in 0..nodes.size {
    invariant builder.parts.size == index and builder.has_compiled(nodes, types)
    invariant builder.typing == typing and builder.follows_promotion()
    invariant index == 0 or builder.ends_with(builder.parts[index - 1].operand)

    builder.add(index, nodes, types)
  }

  whole = builder.parts[nodes.size - 1]
  if whole.operand is not :result_of(_) {
    _ = builder.emit(:convert(:lone_value, whole.operand), whole.word_type, whole.span)
  }

  take builder.instructions
}

// A node that has been compiled.
data Part { operand: Operand, word_type: WordType, span: Span }

type Builder { typing: Typing, instructions: List<Instruction> = [], parts: List<Part> = [] }

fn Builder.add(edit self, index: Size, nodes: [Node], types: [WordType]) {
  proved require index == @parts.size and index < nodes.size and @has_compiled(nodes, types)
  proved require nodes[index].form.uses_only_before(index)
  proved require if nodes[index].form is :cast(_, target) { target == types[index] }
  proved require if nodes[index].form is :name(_, lowest) { lowest.word_type == types[index] }
  proved require type_spec.is_wide_enough(nodes[index], types[index], @typing)
    and @follows_promotion()
  claim @typing == old @typing and @follows_promotion()
  claim @parts.size == index + 1
    and @has_compiled(nodes, types)
    and @ends_with(@parts[index].operand)

  spec before = self
  (node, word_type) = (nodes[index], types[index])
  operand = match node.form {
    :literal(literal) => {
      written = word_type.widened_for(literal.number)
      @converted(
        Part { operand: :constant(written), word_type: written.word_type, span: node.span },
        word_type,
      )
    }
    :name(position, lowest) => Operand.input(position, lowest)
    :prefixed(:negate, inner) => {
      negated = @converted(@parts[inner], word_type)
      @emit(
        :apply(:binary(:subtract, @typing.dialect), constant(word_type, 0), negated),
        word_type,
        node.span,
      )
    }
    :prefixed(:invert, inner) => {
      inverted = @converted(@parts[inner], word_type)
      flipped = @emit(:apply(:complement, inverted, constant(word_type, -1)), word_type, node.span)

      // Proving this form by itself saves a long search below.
      prove every evaluation: Evaluation {
        @value(flipped, evaluation)
          == meaning.of_node(index, nodes, types, evaluation, @typing.dialect)
      }

      flipped
    }
    :cast(inner, _) => @emit(:convert(:cast, @parts[inner].operand), word_type, node.span)
    :binary(operator, left, right) => {
      first = @converted(@parts[left], word_type)
      second = if operator.takes_count {
        @parts[right].operand
      } else {
        @converted(@parts[right], word_type)
      }

      // A side inverts something just if its node is an unsigned `~` that needed no conversion.
      prove @inverts_as_node(first, left, word_type, nodes, types)
      prove operator.takes_count or @inverts_as_node(second, right, word_type, nodes, types)
      @emit_binary(operator, first, second, word_type, node.span)
    }
  }

  prove @extends(before) and @ends_with(operand) and operand.word_type(@instructions) == word_type
  prove every evaluation: Evaluation {
    @value(operand, evaluation) == meaning.of_node(index, nodes, types, evaluation, @typing.dialect)
  }

  prove @has_compiled(nodes, types)
  @parts.push(Part { operand, word_type, span: node.span })
}

fn constant(word_type: WordType, number: Int) -> Operand {
  :constant(word_type.wrap(Integer.from_int(number)))
}

// The operands have been converted already, so a `~` of another type isn't seen as a mask.
fn Builder.emit_binary(
  edit self,
  operator: Operator,
  left: Operand,
  right: Operand,
  word_type: WordType,
  span: Span,
) -> Operand {
  proved require program.is_well_typed(@instructions) and left.word_type(@instructions) == word_type
  proved require right.word_type(@instructions) is some(found)
    and (operator.takes_count or found == word_type)
  claim @extends(old self) and @ends_with(result) and result.word_type(@instructions) == word_type
  claim result.inverted(@instructions) is none
  claim if (old self).follows_promotion()
      and (@typing.dialect is :plain
        or operator is :rotate_left | :rotate_right
        or word_type.width >= @typing.default_type.width) {
    @follows_promotion()
  }

  claim every evaluation: Evaluation {
    a = (old self).side_value(operator, left, right, evaluation)
    b = (old self).side_value(operator, right, left, evaluation)
    @value(result, evaluation)
      == meaning.applied(:binary(operator, @typing.dialect), a, b, word_type, evaluation)
  }

  operation: Operation = match (@as_mask(left), @as_mask(right)) {
    (some(mask), none) | (none, some(mask)) if operator is :bit_and => :masked_and(mask)
    else => :binary(operator, @typing.dialect)
  }

  @emit(:apply(operation, left, right), word_type, span)
}

fn Builder.as_mask(self, operand: Operand) -> Mask? {
  proved require operand.word_type(@instructions) is not none

  :result_of(index) = operand else return none
  Instruction { action: :apply(:complement, inverted, _), word_type, .. } =
    @instructions[index] else return none
  if word_type.is_signed { none } else { Mask { index, inverted } }
}

// A conversion is a step of its own, so that it takes the blame if it changes the value.
fn Builder.converted(edit self, source: Part, word_type: WordType) -> Operand {
  proved require program.is_well_typed(@instructions)
  proved require source.operand.word_type(@instructions) == source.word_type
  claim @extends(old self) and result.word_type(@instructions) == word_type
  claim result == source.operand or @ends_with(result)
  claim if (old self).follows_promotion() { @follows_promotion() }
  claim if source.word_type == word_type {
    result == source.operand
  } else {
    result.inverted(@instructions) is none
  }

  claim every evaluation: Evaluation {
    @value(result, evaluation)
      == meaning.kept((old self).value(source.operand, evaluation), word_type, evaluation)
  }

  if source.word_type == word_type { return source.operand }
  is_promotion = @typing.is_promotion(source.word_type, word_type)
  @emit(
    :convert(if is_promotion { :promotion } else { :implied }, source.operand),
    word_type,
    source.span,
  )
}

fn Builder.emit(edit self, take action: Action, word_type: WordType, span: Span) -> Operand {
  spec instruction = Instruction { action: old action, word_type, span }

  proved require program.is_well_typed(@instructions)
  proved require instruction.can_follow(@instructions)
  claim @extends(old self)
    and @ends_with(result)
    and result is :result_of(_)
    and result.word_type(@instructions) == word_type
  claim every evaluation: Evaluation {
    @value(result, evaluation) == meaning.of_instruction(instruction, old @instructions, evaluation)
  }

  claim @instructions[@instructions.size - 1] == instruction
  claim if (old self).follows_promotion()
      and type_spec.follows_promotion(instruction, old @instructions, @typing) {
    @follows_promotion()
  }

  @instructions.push(Instruction { action, word_type, span })
  :result_of(@instructions.size - 1)
}
