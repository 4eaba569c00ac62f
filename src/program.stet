// An expression as a list of instructions, in the order that they're carried out.
import ./operators { Operator }
import ./word { Word, WordType }

// A range of bytes in the expression's text.
pub data Span { start: Size, end: Size }

// `result_of` holds the index of an earlier instruction.
pub type Operand = constant(Word) | result_of(Size)

pub type Action = convert(Operand) | apply(Operator, Operand, Operand)

// An implied instruction is a conversion that the expression needs but doesn't spell out.
pub data Instruction { action: Action, word_type: WordType, span: Span, is_implied: Bool = false }
