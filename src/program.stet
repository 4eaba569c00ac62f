// An expression as a list of instructions, in the order that they're carried out.
import ./operators { Operator }
import ./word { Word, WordType }

// A range of bytes in the expression's text.
pub data Span { start: Size, end: Size }

// `result_of` holds the index of an earlier instruction.
pub type Operand = constant(Word) | result_of(Size)

pub type Action = convert(Operand) | apply(Operator, Operand, Operand)

// An implied instruction is a conversion that the expression needs but doesn't spell out.
pub data Instruction { action: Action, word_type: WordType, span: Span, is_implied: Bool = false }

// None if the operand isn't the result of one of these instructions.
pub spec fn Operand.word_type(self, instructions: [Instruction]) -> WordType? {
  match self {
    :constant(constant) => constant.word_type
    :result_of(index) => instructions.get(index)?.word_type
  }
}

// Whether each instruction reads only earlier ones, and an operator's operands have its type. A
// count may have any.
pub spec fn is_well_typed(instructions: [Instruction]) -> Bool {
  every index, instruction in instructions { instruction.can_follow(instructions[..index]) }
}

pub spec fn Instruction.can_follow(self, earlier: [Instruction]) -> Bool {
  match @action {
    :convert(operand) => operand.word_type(earlier) is not none
    :apply(operator, left, right) => left.word_type(earlier) == @word_type
      and right.word_type(earlier) is some(found)
      and (operator.takes_count or found == @word_type)
  }
}
