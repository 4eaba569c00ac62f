// The carries and flags that a processor would give. It sees only bits, so a sum has both flags
// whatever its type: the carry is about the unsigned reading, and the overflow the signed one.
part proofs/flags

import big { Integer, Nat, power }
import ./bitwise { Gate, bit }
import ./operators { Operator }
import ./word { Width, Word, WordType }

pub data Flags { carry: Bool = false, overflow: Bool = false }

// Whether these are the flags that the operation leaves.
pub spec fn Flags.are_for(self, operator: Operator, left: Word, right: Word) -> Bool {
  (word_type, a, b) = (left.word_type, left.number.value(), right.number.value())
  @carry == sets_carry(operator, word_type, a, b)
    and @overflow == sets_overflow(operator, word_type, a, b)
}

pub spec fn sets_carry(operator: Operator, word_type: WordType, a: Int, b: Int) -> Bool {
  width = word_type.width
  match operator {
    :add | :subtract => carry_into(width, operator is :subtract, a, b) == 1
    :multiply => is_out_of_range(operator, word.unsigned(width), a, b)
    :shift_left => 1 <= b <= width and bit(a, width - b) == 1
    :shift_right => b >= 1 and bit(a, b - 1) == 1
    :rotate_left => is_last_around_set(a, b, width)
    :rotate_right => is_last_around_set(a, -b, width)
    :divide | :remainder | :bit_and | :bit_xor | :bit_or => false
  }
}

pub spec fn sets_overflow(operator: Operator, word_type: WordType, a: Int, b: Int) -> Bool {
  (width, subtracts) = (word_type.width, operator is :subtract)
  signed = word.signed(width)
  match operator {
    :add | :subtract => carry_into(width, subtracts, a, b) != carry_into(width - 1, subtracts, a, b)
    :multiply => is_out_of_range(operator, signed, a, b)
    :divide => a == -power(2, width - 1) and b == -1
    :shift_left => not signed.holds(signed.reduced(a) * power(2, b))
    :remainder | :shift_right | :rotate_left | :rotate_right | :bit_and | :bit_xor | :bit_or =>
      false
  }
}

// Whether the result doesn't fit when both operands' bits are read as this type.
spec fn is_out_of_range(operator: Operator, reading: WordType, a: Int, b: Int) -> Bool {
  not reading.holds(operator.plain_value(reading, reading.reduced(a), reading.reduced(b)))
}

// The last bit to go around the word, in a rotation to the left.
spec fn is_last_around_set(number: Int, count: Int, width: Width) -> Bool {
  count != 0 and bit(number, (if count > 0 { -count } else { -count - 1 }).floor_mod(width)) == 1
}

// Whether the operands have types that the operator takes, and `answer` is its wrapped result.
pub spec fn is_operation(operator: Operator, left: Word, right: Word, answer: Word) -> Bool {
  (word_type, a, b) = (answer.word_type, left.number.value(), right.number.value())
  left.word_type == word_type
    and (operator.takes_count or right.word_type == word_type)
    and operator.obstacle(word_type, a, b) is none
    and answer.is_reduction_of(operator.plain_value(word_type, a, b))
}

// `answer` is the wrapped result of the operation.
pub fn of(operator: Operator, left: Word, right: Word, answer: Word) -> Flags {
  claim if is_operation(operator, left, right, answer) { result.are_for(operator, left, right) }

  // After a sum, a difference or a product, the flag for its type is set just if something was
  // lost.
  claim if is_operation(operator, left, right, answer)
      and operator is :add | :subtract | :multiply {
    exact = operator.plain_value(answer.word_type, left.number.value(), right.number.value())
    (if answer.word_type.is_signed { result.overflow } else { result.carry })
      == (answer.number.value() != exact)
  }

  proof if is_operation(operator, left, right, answer) {
    (word_type, a, b) = (answer.word_type, left.number.value(), right.number.value())
    top_carries_show_range(operator is :subtract, a, b, word_type.width)
    if operator is :divide { only_one_quotient_overflows(word_type, a, b) }
    if operator is :rotate_left {
      last_around_is_at_an_end(word_type, a, b, answer.number.value())
    }

    if operator is :rotate_right {
      last_around_is_at_an_end(word_type, a, -b, answer.number.value())
    }
  }

  count = right.number.magnitude
  top_bit = answer.word_type.width - 1
  match operator {
    :add | :subtract | :multiply => Flags {
      carry: spills(operator, left, right, is_signed: false),
      overflow: spills(operator, left, right, is_signed: true),
    }
    :divide => Flags {
      overflow: answer.word_type.is_signed and spills(operator, left, right, true),
    }
    :shift_left => Flags {
      carry: last_out_left(left, count),
      overflow: spills(operator, left, right, is_signed: true),
    }
    :shift_right => Flags { carry: last_out_right(left, count) }
    :rotate_left | :rotate_right => {
      went_left = (operator is :rotate_left) != right.number.negative
      last_around = answer.has_bit(if went_left { 0 } else { top_bit })
      Flags { carry: last_around and not count.is_zero() }
    }
    :remainder | :bit_and | :bit_xor | :bit_or => Flags {}
  }
}

// Whether the result is out of range when the operands' bits are read this way.
fn spills(operator: Operator, left: Word, right: Word, is_signed: Bool) -> Bool {
  spec reading = WordType { is_signed, width: left.word_type.width }
  claim if not operator.takes_count and right.word_type == left.word_type {
    result == is_out_of_range(operator, reading, left.number.value(), right.number.value())
  }

  claim if operator is :shift_left {
    result
      == not reading.holds(reading.reduced(left.number.value()) * power(2, right.number.value()))
  }

  first = left.read_as(is_signed)
  second = if operator.takes_count { right } else { right.read_as(is_signed) }
  exact = operator.apply(first.word_type, first.number, second.number) catch _ {
    panic("an operation that had a result has one for either reading")
  }

  exact.shortfall(first.word_type) is not none
}

fn last_out_left(shifted: Word, count: Nat) -> Bool {
  width = shifted.word_type.width
  count.to_u64() is some(places)
    and 1 <= places <= u64(width)
    and shifted.has_bit(width - Int(places))
}

fn last_out_right(shifted: Word, count: Nat) -> Bool {
  claim result == (count.value() >= 1 and bit(shifted.number.value(), count.value() - 1) == 1)

  proof bitwise.bit_is_parity_of_quotient(shifted.number.value(), count.value() - 1)
  earlier_places = count.checked_sub(Nat.from_u64(1)) else return false
  operators.shift_right(shifted.number, earlier_places).magnitude.is_odd()
}

// What one column of a sum carries to the next, or one column of a difference borrows from it.
pub spec fn carry_out(subtracts: Bool, a: Int, b: Int, carry_in: Int) -> Int {
  if subtracts { Int(a - b - carry_in < 0) } else { Int(a + b + carry_in > 1) }
}

// The carry into a column, worked out from the lowest one up, as a ripple adder does.
pub spec fn carry_into(column: Int, subtracts: Bool, a: Int, b: Int) -> Int {
  claim 0 <= result <= 1
  decreases column

  if column <= 0 { return 0 }
  lower = column - 1
  carry_out(subtracts, bit(a, lower), bit(b, lower), carry_into(lower, subtracts, a, b))
}

// Whether the word has a bit for the carry into each column, and one for the carry out of the top.
pub spec fn are_carries(shown: Word, subtracts: Bool, left: Word, right: Word) -> Bool {
  shown.word_type.width == left.word_type.width + 1 and every column in 0..shown.word_type.width {
    bit(shown.number.value(), column)
      == carry_into(column, subtracts, left.number.value(), right.number.value())
  }
}

// The carry into each column of a sum, or the borrow from each column of a difference. It has one
// more bit than the operands, and that bit is the carry flag. Other operators have none.
pub fn carries(operator: Operator, left: Word, right: Word) -> Word? {
  claim (result is not none) == (operator is :add | :subtract)
  claim if result is some(row) and right.word_type == left.word_type {
    are_carries(row, operator is :subtract, left, right)
  }

  if operator is not :add | :subtract { return none }
  (first, second) = (left.bits().to_integer(), right.bits().to_integer())
  total = if operator is :add { first.add(second) } else { first.sub(second) }

  // Each bit of the total is the xor of the two above it and the carry into its column.
  mixed = Gate.just_one.apply(Gate.just_one.apply(total, first), second)
  row = word.unsigned(word.width_or_stop(left.word_type.width + 1)).wrap(mixed)
  proof if right.word_type == left.word_type {
    spec subtracts = operator is :subtract
    prove every column in 0..row.word_type.width {
      bit(row.number.value(), column)
        == carry_into(column, subtracts, left.number.value(), right.number.value())
    } by {
      bitwise.low_bit_is_kept(row.number.value(), mixed.value(), row.word_type.width, column)
      xor_leaves_the_carry(column, subtracts, first.value(), second.value())
      carry_needs_only_low_bits(
        column,
        subtracts,
        first.value(),
        left.number.value(),
        second.value(),
        right.number.value(),
        left.word_type.width,
      )
    }
  }

  row
}
