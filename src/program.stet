// An expression as a list of instructions, in the order that they're carried out.
import ./operators { Operator }
import ./word { Word, WordType }

// A range of bytes in the expression's text.
pub data Span { start: Size, end: Size }

// `result_of` holds the index of an earlier instruction. An input has its lowest value, which is
// all that an ordinary report needs, since there it has no other.
pub type Operand = constant(Word) | input(position: Size, lowest: Word) | result_of(Size)

pub type Action = convert(Operand) | apply(Operator, Operand, Operand)

// An unsigned `~` on one side of an `&`: the index of its instruction, and what it inverts.
pub data Mask { index: Size, inverted: Operand }

// An inversion is an unsigned `~`, whose action is an xor with all ones. A role only changes how
// the operands' true values are read.
pub type Role = plain | inversion | masked(Mask)

// An implied instruction is a conversion that the expression needs but doesn't spell out, and a
// promotion is one of those that takes a narrower operand to int. A complement is a `~` of either
// sign, and not a `^` that happens to do the same. One that follows C has no wrapped value at C's
// faults.
pub data Instruction {
  action: Action,
  word_type: WordType,
  span: Span,
  is_implied: Bool = false,
  is_promotion: Bool = false,
  is_complement: Bool = false,
  role: Role = :plain,
  follows_c: Bool = false,
}

pub fn Instruction.operands(self) -> List<Operand> {
  match @action {
    :convert(operand) => [operand]
    :apply(_, left, right) => [left, right]
  }
}

// A conversion's one operand counts as both.
pub spec fn Instruction.left(self) -> Operand {
  match @action {
    :convert(operand) | :apply(_, operand, _) => operand
  }
}

pub spec fn Instruction.right(self) -> Operand {
  match @action {
    :convert(operand) | :apply(_, _, operand) => operand
  }
}

// The instruction's mask, if that's what this operand is.
pub fn Instruction.mask_at(self, operand: Operand) -> read Mask? {
  if @role is :masked(mask) and operand is :result_of(index) and index == mask.index {
    mask
  } else {
    none
  }
}

// None if the operand isn't the result of one of these instructions.
pub spec fn Operand.word_type(self, instructions: [Instruction]) -> WordType? {
  match self {
    :constant(given) | :input(_, given) => given.word_type
    :result_of(index) => instructions.get(index)?.word_type
  }
}

// Whether each instruction reads only earlier ones and suits its role, and an operator's operands
// have its type. A count may have any.
pub spec fn is_well_typed(instructions: [Instruction]) -> Bool {
  every index, instruction in instructions { instruction.can_follow(instructions[..index]) }
}

pub spec fn Instruction.can_follow(self, earlier: [Instruction]) -> Bool {
  @suits_role(earlier) and match @action {
    :convert(operand) => operand.word_type(earlier) is not none
    :apply(operator, left, right) => left.word_type(earlier) == @word_type
      and right.word_type(earlier) is some(found)
      and (operator.takes_count or found == @word_type)
  }
}

// An inversion flips all of an unsigned word, and a masked `&` has an inversion on just one side.
spec fn Instruction.suits_role(self, earlier: [Instruction]) -> Bool {
  match @role {
    :plain => true
    :inversion => not @word_type.is_signed
      and @action is :apply(:bit_xor, _, :constant(ones))
      and ones.number.value() == @word_type.reduced(-1)
    :masked(mask) => @action is :apply(:bit_and, left, right)
      and (left == :result_of(mask.index)) != (right == :result_of(mask.index))
      and Operand.result_of(mask.index).inverted(earlier) == mask.inverted
  }
}

// What the operand inverts, if it's the result of an inversion.
pub spec fn Operand.inverted(self, instructions: [Instruction]) -> Operand? {
  :result_of(index) = self else return none
  instruction = try instructions.get(index)
  if instruction.role is :inversion and instruction.action is :apply(_, operand, _) {
    operand
  } else {
    none
  }
}
