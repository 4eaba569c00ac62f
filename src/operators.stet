// What each operator gives when nothing limits its result.
import big { Integer, Nat, power }
import ./bitwise { Gate }
import ./exact { Exact }
import ./word { Width, WordType }

// The operators bind as tightly as they do in C, and rotations as tightly as shifts. The right side
// of a shift or a rotation is a count, which needn't have the type of the left.
pub table Operator | symbol: Str | precedence: Int | takes_count: Bool {
  multiply         | "*"         | 6               | false
  divide           | "/"         | 6               | false
  remainder        | "%"         | 6               | false
  add              | "+"         | 5               | false
  subtract         | "-"         | 5               | false
  shift_left       | "<<"        | 4               | true
  shift_right      | ">>"        | 4               | true
  rotate_left      | "rotl"      | 4               | true
  rotate_right     | "rotr"      | 4               | true
  bit_and          | "&"         | 3               | false
  bit_xor          | "^"         | 2               | false
  bit_or           | "|"         | 1               | false
}

// Why an operation has no result.
pub table Undefined | reason: Str {
  division_by_zero  | "divides by zero"
  negative_shift    | "shifts by a negative count"
  too_wide          | "rotates a number that doesn't fit its word"
  too_far           | "shifts further than --max-shift"
}

// Only a rotation looks at `word_type`, since it needs a word to go around.
pub fn Operator.apply(self, word_type: WordType, left: Integer, right: Integer) -> Exact {
  claim if self is :add { succeeds and result.value() == left.value() + right.value() }
  claim if self is :subtract { succeeds and result.value() == left.value() - right.value() }
  claim if self is :multiply { succeeds and result.value() == left.value() * right.value() }
  claim if self is :shift_left and right.value() >= 0 {
    succeeds and result.value() == left.value() * power(2, right.value())
  }

  match self {
    :add => Exact { factor: left.add(right) }
    :subtract => Exact { factor: left.sub(right) }
    :multiply => Exact { factor: left.mul(right) }
    :divide => Exact { factor: divide(left, right).quotient }
    :remainder => Exact { factor: divide(left, right).remainder }
    :shift_left => Exact { factor: left, exponent: shift_count(right) }
    :shift_right => Exact { factor: shift_right(left, shift_count(right)) }
    :rotate_left => Exact { factor: rotate_left(word_type, left, right) }
    :rotate_right => Exact { factor: rotate_left(word_type, left, right.neg()) }
    :bit_and => Exact { factor: Gate.both.apply(left, right) }
    :bit_xor => Exact { factor: Gate.just_one.apply(left, right) }
    :bit_or => Exact { factor: Gate.either.apply(left, right) }
  }
}

fn divide(left: Integer, right: Integer) -> big.Division {
  left.div_rem_truncated(right) else fail Undefined.division_by_zero
}

fn shift_count(count: Integer) -> Nat {
  if count.compare(Integer.from_int(0)) < 0 { fail Undefined.negative_shift }
  count.magnitude
}

// Rounds down, so a negative number ends up at -1.
pub fn shift_right(number: Integer, count: Nat) -> Integer {
  length = number.magnitude.bit_length()
  if count.to_u64() is some(places) and places < u64(length) { return number.shr(Int(places)) }
  Integer.from_int(if number.negative { -1 } else { 0 })
}

fn rotate_left(word_type: WordType, number: Integer, count: Integer) -> Integer {
  rotated = word_type.wrap(number)
  if rotated.number != number { fail Undefined.too_wide }

  bits = rotated.bits().to_integer()
  places = places_around(word_type.width, count)
  word_type.wrap(bits.shl(places).add(bits.shr(word_type.width - places))).number
}

// Whole turns around a word change nothing, and a negative count goes the other way.
fn places_around(width: Width, count: Integer) -> Size {
  turns = count.div_rem_floor(Integer.from_int(width)) else panic("a width isn't zero")
  turns.remainder.to_int() else panic("a remainder is below the width")
}
