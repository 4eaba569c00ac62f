// Whose rules an expression follows, and the two faults that C's add.
import big { Integer, power }
import ./operators { Operator, Undefined }
import ./word { WordType }

// --promote chooses C's rules. They change the types, which typing.stet covers, and they leave two
// operations with no wrapped value, though plain arithmetic has one: a `>>` by the width or more,
// and the lowest signed number `% -1`.
pub type Dialect = plain | c

// The fault that the operator meets with these wrapped operands, if any.
pub spec fn Dialect.fault(
  self,
  operator: Operator,
  word_type: WordType,
  a: Int,
  b: Int,
) -> Undefined? {
  if self is :plain { return none }
  match operator {
    :shift_right if b >= word_type.width => :long_right_shift
    :remainder if word_type.is_signed and a == -power(2, word_type.width - 1) and b == -1 =>
      :lowest_remainder
    else => none
  }
}

// This is inline for the same reason as `Operation.apply`, which calls it.
pub inline fn Dialect.find_fault(
  self,
  operator: Operator,
  word_type: WordType,
  left: Integer,
  right: Integer,
) -> Undefined? {
  claim result == @fault(operator, word_type, left.value(), right.value())

  if @longest_count(operator, word_type) is some(longest) and right.compare(longest) > 0 {
    return :long_right_shift
  }

  is_lowest_remainder = self is :c
    and operator is :remainder
    and word_type.is_signed
    and right.compare(Integer.from_int(-1)) == 0
    and left.compare(word_type.lowest()) == 0
  if is_lowest_remainder { :lowest_remainder } else { none }
}

// The highest count that isn't a fault, or none if the operator has no such limit.
pub fn Dialect.longest_count(self, operator: Operator, word_type: WordType) -> Integer? {
  if self is :c and operator is :shift_right { Integer.from_int(word_type.width - 1) } else { none }
}
