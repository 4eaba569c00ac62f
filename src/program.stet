// An expression as a list of instructions, in the order that they're carried out.
import big { Integer }
import ./dialect { Dialect }
import ./exact { Exact }
import ./operators { Operator, Undefined }
import ./word { Word, WordType }

// A range of bytes in the expression's text.
pub data Span { start: Size, end: Size }

// `result_of` holds the index of an earlier instruction. An input has its lowest value, which is
// all that an ordinary report needs, since there it has no other.
pub type Operand = constant(Word) | input(position: Size, lowest: Word) | result_of(Size)

pub data Instruction { action: Action, word_type: WordType, span: Span }

pub type Action = convert(Conversion, Operand) | apply(Operation, Operand, Operand)

pub type Conversion =
  | cast        // x as u8
  | lone_value  // a number or a name by itself, which still gets a step to show it
  | implied     // one that the expression needs but doesn't spell out
  | promotion   // an implied one that takes a narrower operand to int

pub type Operation =
  | binary(Operator, Dialect)  // x + y and the like, including -x as 0 - x
  | complement                 // ~x of either sign, whose right operand is all ones
  | masked_and(Mask)           // an & that has a mask on one side

// An unsigned `~` on one side of an `&`: the index of its instruction, and what it inverts.
pub data Mask { index: Size, inverted: Operand }

// A complement and a masked `&` differ from these only in how their true operands are read.
pub fn Operation.operator(self) -> Operator {
  claim if self is :binary(written, _) { result == written }

  match self {
    :binary(operator, _) => operator
    :complement => :bit_xor
    :masked_and(_) => :bit_and
  }
}

// Why the operation has no result for these wrapped operands, if it has none.
pub spec fn Operation.obstacle(self, word_type: WordType, a: Int, b: Int) -> Undefined? {
  :binary(operator, dialect) = self else return none
  operator.obstacle(word_type, a, b) else dialect.fault(operator, word_type, a, b)
}

// A step's own result, from its wrapped operands. It's inline because a sweep calls it for every
// step of every combination.
pub inline fn Operation.apply(self, word_type: WordType, left: Integer, right: Integer) -> Exact {
  spec obstacle = @obstacle(word_type, left.value(), right.value())
  claim if obstacle is some(cause) { fails found and found == cause } else { succeeds }
  claim if succeeds {
    result.value() == @operator().plain_value(word_type, left.value(), right.value())
  }

  if self is :binary(operator, dialect)
      and dialect.find_fault(operator, word_type, left, right) is some(cause) {
    fail cause
  }

  @operator().apply(word_type, left, right)
}

pub fn Conversion.is_implied(self) -> Bool { self is :implied | :promotion }

pub fn Instruction.is_promotion(self) -> Bool { @action is :convert(:promotion, _) }

pub fn Instruction.is_unsigned_complement(self) -> Bool {
  @action is :apply(:complement, _, _) and not @word_type.is_signed
}

pub fn Instruction.operands(self) -> List<Operand> {
  match @action {
    :convert(_, operand) => [operand]
    :apply(_, left, right) => [left, right]
  }
}

// A conversion's one operand counts as both.
pub spec fn Instruction.left(self) -> Operand {
  match @action {
    :convert(_, operand) | :apply(_, operand, _) => operand
  }
}

pub spec fn Instruction.right(self) -> Operand {
  match @action {
    :convert(_, operand) | :apply(_, _, operand) => operand
  }
}

// Only a binary operation can meet a fault, so the other kinds are the same in either dialect.
pub spec fn Instruction.is_in(self, dialect: Dialect) -> Bool {
  if @action is :apply(:binary(_, own), _, _) { own == dialect } else { true }
}

// The instruction's mask, if that's what this operand is.
pub fn Instruction.mask_at(self, operand: Operand) -> read Mask? {
  if @action is :apply(:masked_and(mask), _, _)
      and operand is :result_of(index)
      and index == mask.index {
    mask
  } else {
    none
  }
}

// None if the operand isn't the result of one of these instructions.
pub spec fn Operand.word_type(self, instructions: [Instruction]) -> WordType? {
  match self {
    :constant(given) | :input(_, given) => given.word_type
    :result_of(index) => instructions.get(index)?.word_type
  }
}

// Whether each instruction reads only earlier ones, and an operation's operands suit it and have
// its type. A count may have any.
pub spec fn is_well_typed(instructions: [Instruction]) -> Bool {
  every index, instruction in instructions { instruction.can_follow(instructions[..index]) }
}

pub spec fn Instruction.can_follow(self, earlier: [Instruction]) -> Bool {
  match @action {
    :convert(_, operand) => operand.word_type(earlier) is not none
    :apply(operation, left, right) => operation.suits(@word_type, left, right, earlier)
      and left.word_type(earlier) == @word_type
      and right.word_type(earlier) is some(found)
      and (operation.operator().takes_count or found == @word_type)
  }
}

// A complement flips all of its word, and a masked `&` has its mask on just one side.
spec fn Operation.suits(
  self,
  word_type: WordType,
  left: Operand,
  right: Operand,
  earlier: [Instruction],
) -> Bool {
  match self {
    :binary(_, _) => true
    :complement => right is :constant(ones) and ones.number.value() == word_type.reduced(-1)
    :masked_and(mask) => (left == :result_of(mask.index)) != (right == :result_of(mask.index))
      and Operand.result_of(mask.index).inverted(earlier) == mask.inverted
  }
}

// What the operand inverts, if it's the result of an unsigned `~`.
pub spec fn Operand.inverted(self, instructions: [Instruction]) -> Operand? {
  :result_of(index) = self else return none
  instruction = try instructions.get(index)
  if instruction.is_unsigned_complement() { instruction.left() } else { none }
}
