// The carries and flags that a processor would give. It sees only bits, so a sum has both flags
// whatever its type: the carry is about the unsigned reading, and the overflow the signed one.
part proofs/flags

import big { Integer, Nat, power }
import ./bitwise { Gate, bit }
import ./operators { Operator }
import ./word { Word }

pub data Flags { carry: Bool = false, overflow: Bool = false }

// `answer` is the wrapped result of the operation.
pub fn of(operator: Operator, left: Word, right: Word, answer: Word) -> Flags {
  count = right.number.magnitude
  top_bit = answer.word_type.width - 1
  match operator {
    :add | :subtract | :multiply => Flags {
      carry: spills(operator, left, right, is_signed: false),
      overflow: spills(operator, left, right, is_signed: true),
    }
    :divide => Flags {
      overflow: answer.word_type.is_signed and spills(operator, left, right, true),
    }
    :shift_left => Flags {
      carry: last_out_left(left, count),
      overflow: spills(operator, left, right, is_signed: true),
    }
    :shift_right => Flags { carry: last_out_right(left, count) }
    :rotate_left | :rotate_right => {
      went_left = (operator is :rotate_left) != right.number.negative
      last_around = answer.bits().has_bit(if went_left { 0 } else { top_bit })
      Flags { carry: last_around and not count.is_zero() }
    }
    :remainder | :bit_and | :bit_xor | :bit_or => Flags {}
  }
}

// Whether the result is out of range when the operands' bits are read this way.
fn spills(operator: Operator, left: Word, right: Word, is_signed: Bool) -> Bool {
  first = left.read_as(is_signed)
  second = if operator.takes_count { right } else { right.read_as(is_signed) }
  exact = operator.apply(first.word_type, first.number, second.number) catch _ {
    panic("an operation that had a result has one for either reading")
  }

  exact.shortfall(first.word_type) is not none
}

fn last_out_left(shifted: Word, count: Nat) -> Bool {
  width = shifted.word_type.width
  count.to_u64() is some(places)
    and 1 <= places <= u64(width)
    and shifted.bits().has_bit(width - Int(places))
}

fn last_out_right(shifted: Word, count: Nat) -> Bool {
  earlier_places = count.checked_sub(Nat.from_u64(1)) else return false
  operators.shift_right(shifted.number, earlier_places).magnitude.is_odd()
}

// What one column of a sum carries to the next, or one column of a difference borrows from it.
pub spec fn carry_out(subtracts: Bool, a: Int, b: Int, carry_in: Int) -> Int {
  if subtracts { Int(a - b - carry_in < 0) } else { Int(a + b + carry_in > 1) }
}

// The carry into a column, worked out from the lowest one up, as a ripple adder does.
pub spec fn carry_into(column: Int, subtracts: Bool, a: Int, b: Int) -> Int {
  claim 0 <= result <= 1
  decreases column

  if column <= 0 { return 0 }
  below = column - 1
  carry_out(subtracts, bit(a, below), bit(b, below), carry_into(below, subtracts, a, b))
}

// Whether the word has a bit for the carry into each column, and one for the carry out of the top.
pub spec fn are_carries(shown: Word, subtracts: Bool, left: Word, right: Word) -> Bool {
  shown.word_type.width == left.word_type.width + 1 and every column in 0..shown.word_type.width {
    bit(shown.number.value(), column)
      == carry_into(column, subtracts, left.number.value(), right.number.value())
  }
}

// The carry into each column of a sum, or the borrow from each column of a difference. It has one
// more bit than the operands, and that bit is the carry flag. Other operators have none.
pub fn carries(operator: Operator, left: Word, right: Word) -> Word? {
  claim (result is not none) == (operator is :add | :subtract)
  claim if result is some(row) and right.word_type == left.word_type {
    are_carries(row, operator is :subtract, left, right)
  }

  if operator is not :add | :subtract { return none }
  (first, second) = (left.bits().to_integer(), right.bits().to_integer())
  total = if operator is :add { first.add(second) } else { first.sub(second) }

  // Each bit of the total is the xor of the two above it and the carry into its column.
  mixed = Gate.just_one.apply(Gate.just_one.apply(total, first), second)
  row = word.unsigned(left.word_type.width + 1).wrap(mixed)
  proof if right.word_type == left.word_type {
    spec subtracts = operator is :subtract
    prove every column in 0..row.word_type.width {
      bit(row.number.value(), column)
        == carry_into(column, subtracts, left.number.value(), right.number.value())
    } by {
      bitwise.low_bit_is_kept(row.number.value(), mixed.value(), row.word_type.width, column)
      xor_leaves_the_carry(column, subtracts, first.value(), second.value())
      carry_needs_only_low_bits(
        column,
        subtracts,
        first.value(),
        left.number.value(),
        second.value(),
        right.number.value(),
        left.word_type.width,
      )
    }
  }

  row
}
