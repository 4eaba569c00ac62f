// Why the instructions mean what the tree does.
part of compile

spec fn Builder.value(self, operand: Operand, evaluation: Evaluation) -> Int? {
  meaning.of_operand(operand, @instructions, evaluation)
}

// One side of an operator, as the operator reads it.
spec fn Builder.side_value(
  self,
  operator: Operator,
  side: Operand,
  other: Operand,
  evaluation: Evaluation,
) -> Int? {
  if operator is :bit_and
      and evaluation is :unlimited(_)
      and other.inverted(@instructions) is none
      and side.inverted(@instructions) is some(inverted) {
    return meaning.complement(@value(inverted, evaluation))
  }

  @value(side, evaluation)
}

// Whether each part so far has the type and the values of its node.
spec fn Builder.has_compiled(self, nodes: [Node], types: [WordType]) -> Bool {
  program.is_well_typed(@instructions)
    and @parts.size <= nodes.size == types.size
    and every index, part in @parts {
      part.word_type == types[index]
        and part.operand.word_type(@instructions) == part.word_type
        and every evaluation: Evaluation {
          @value(part.operand, evaluation)
            == meaning.of_node(index, nodes, types, evaluation, @typing.dialect)
        }
        and @inverts_as_node(part.operand, index, part.word_type, nodes, types)
    }
}

// Whether the operand comes from an unsigned `~` just if the node is one of this type, and they
// invert the same true value. There may be a promotion between them.
spec fn Builder.inverts_as_node(
  self,
  operand: Operand,
  index: Int,
  word_type: WordType,
  nodes: [Node],
  types: [WordType],
) -> Bool {
  inner = meaning.inverted_operand(index, word_type, nodes, types)
    else return operand.inverted(@instructions) is none
  operand.inverted(@instructions) is some(inverted)
    and inverted.word_type(@instructions) is not none
    and every evaluation: Evaluation {
      if evaluation is :unlimited(_) {
        @value(inverted, evaluation)
          == meaning.of_node(inner, nodes, types, evaluation, @typing.dialect)
      }
    }
}

spec fn Builder.follows_promotion(self) -> Bool {
  every index, instruction in @instructions {
    type_spec.follows_promotion(instruction, @instructions[..index], @typing)
  }
}

// Whether all that's new is instructions, which leave every older operand as it was.
spec fn Builder.extends(self, before: Builder) -> Bool {
  @typing == before.typing
    and @parts == before.parts
    and program.is_well_typed(@instructions)
    and every operand: Operand {
      if operand.word_type(before.instructions) is some(word_type) {
        operand.word_type(@instructions) == word_type
          and operand.inverted(@instructions) == operand.inverted(before.instructions)
          and every evaluation: Evaluation {
            @value(operand, evaluation) == before.value(operand, evaluation)
          }
      }
    }
}

spec fn Builder.ends_with(self, operand: Operand) -> Bool {
  if operand is :result_of(index) { index == @instructions.size - 1 } else { true }
}
