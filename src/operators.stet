// What each operator gives when nothing limits its result.
import big { Integer, Nat, power }
import ./bitwise { Gate, bit }
import ./exact { Exact }
import ./word { Width, WordType }

// The operators bind as tightly as they do in C, and rotations as tightly as shifts. The right side
// of a shift or a rotation is a count, which needn't have the type of the left.
pub table Operator | symbol: Str | precedence: Int | takes_count: Bool {
  multiply         | "*"         | 6               | false
  divide           | "/"         | 6               | false
  remainder        | "%"         | 6               | false
  add              | "+"         | 5               | false
  subtract         | "-"         | 5               | false
  shift_left       | "<<"        | 4               | true
  shift_right      | ">>"        | 4               | true
  rotate_left      | "rotl"      | 4               | true
  rotate_right     | "rotr"      | 4               | true
  bit_and          | "&"         | 3               | false
  bit_xor          | "^"         | 2               | false
  bit_or           | "|"         | 1               | false
}

// Why an operation has no result. The last two are C's faults, which only dialect.stet gives.
pub table Undefined  | reason: Str {
  division_by_zero   | "divides by zero"
  negative_shift     | "shifts by a negative count"
  too_wide_to_rotate | "rotates a number that doesn't fit its word"
  too_wide_to_invert | "inverts a number that doesn't fit its word"
  too_far            | "shifts further than --max-shift"
  long_right_shift   | "shifts by its width or more"
  lowest_remainder   | "divides its lowest number by -1"
}

// Why the operator has no result for these operands, if it has none.
pub spec fn Operator.obstacle(self, word_type: WordType, a: Int, b: Int) -> Undefined? {
  match self {
    :divide | :remainder if b == 0 => :division_by_zero
    :shift_left | :shift_right if b < 0 => :negative_shift
    :rotate_left | :rotate_right if not word_type.holds(a) => :too_wide_to_rotate
    else => none
  }
}

// The operator's result in plain arithmetic. It means nothing if there's an obstacle.
pub spec fn Operator.plain_value(self, word_type: WordType, a: Int, b: Int) -> Int {
  match self {
    :add => a + b
    :subtract => a - b
    :multiply => a * b
    :divide => if b == 0 { 0 } else { a / b }
    :remainder => if b == 0 { 0 } else { a % b }
    :shift_left => a * power(2, b)
    :shift_right => a.floor_div(power(2, b))
    :rotate_left => rotated(word_type, a, b)
    :rotate_right => rotated(word_type, a, -b)
    :bit_and => Gate.both.combined(a, b)
    :bit_xor => Gate.just_one.combined(a, b)
    :bit_or => Gate.either.combined(a, b)
  }
}

// The word rotated to the left.
pub spec fn rotated(word_type: WordType, number: Int, count: Int) -> Int {
  pattern = number.floor_mod(power(2, word_type.width))
  places = count.floor_mod(word_type.width)
  word_type.reduced(
    pattern * power(2, places) + pattern.floor_div(power(2, word_type.width - places))
  )
}

// A rotation moves each bit up by the count, and around the top of the word.
pub proof fn rotation_moves_each_bit(word_type: WordType, number: Int, count: Int, place: Int) {
  require 0 <= place < word_type.width
  claim bit(rotated(word_type, number, count), place)
    == bit(number, (place - count).floor_mod(word_type.width))

  width = word_type.width
  pattern = number.floor_mod(power(2, width))
  places = count.floor_mod(width)
  from = if place < places { place - places + width } else { place - places }
  prove from == (place - count).floor_mod(width)
  (top, rest) =
    (pattern.floor_div(power(2, width - places)), pattern.floor_mod(power(2, width - places)))
  big.exponents_add(2, places, width - places)

  // The bits that leave at the top are just enough to fill the places that open at the bottom.
  prove 0 <= top < power(2, places)
  bitwise.bit_of_joined(top, places, pattern, place)
  bitwise.bit_of_joined(rest, width - places, top, from)
  bitwise.low_bit_is_kept(pattern, number, width, from)

  // Cutting the result down to the word keeps this bit.
  bitwise.low_bit_is_kept(
    rotated(word_type, number, count),
    top + power(2, places) * pattern,
    width,
    place,
  )
}

// This is plain arithmetic, which has no faults. A step's wrapped value comes from
// `Operation.apply`. `word_type` only matters to a rotation, which needs a word to go around.
pub fn Operator.apply(self, word_type: WordType, left: Integer, right: Integer) -> Exact {
  spec obstacle = @obstacle(word_type, left.value(), right.value())
  claim if obstacle is some(cause) { fails found and found == cause } else { succeeds }
  claim if succeeds {
    result.value() == @plain_value(word_type, left.value(), right.value())
  }

  match self {
    :add => Exact { factor: left.add(right) }
    :subtract => Exact { factor: left.sub(right) }
    :multiply => Exact { factor: left.mul(right) }
    :divide => Exact { factor: divide(left, right).quotient }
    :remainder => Exact { factor: divide(left, right).remainder }
    :shift_left => Exact { factor: left, exponent: shift_count(right) }
    :shift_right => Exact { factor: shift_right(left, shift_count(right)) }
    :rotate_left => Exact { factor: rotate_left(word_type, left, right) }
    :rotate_right => Exact { factor: rotate_left(word_type, left, right.neg()) }
    :bit_and => Exact { factor: Gate.both.apply(left, right) }
    :bit_xor => Exact { factor: Gate.just_one.apply(left, right) }
    :bit_or => Exact { factor: Gate.either.apply(left, right) }
  }
}

fn divide(left: Integer, right: Integer) -> big.Division {
  claim fails == (right.value() == 0)
  claim if succeeds { result.quotient.value() == left.value() / right.value() }
  claim if succeeds { result.remainder.value() == left.value() % right.value() }

  left.div_rem_truncated(right) else fail Undefined.division_by_zero
}

fn shift_count(count: Integer) -> Nat {
  if count.compare(Integer.from_int(0)) < 0 { fail Undefined.negative_shift }
  count.magnitude
}

// Rounds down, so a negative number ends up at -1.
pub fn shift_right(number: Integer, count: Nat) -> Integer {
  claim result.value() == number.value().floor_div(power(2, count.value()))

  length = number.magnitude.bit_length()
  if count.to_u64() is some(places) and places < u64(length) { return number.shr(Int(places)) }
  Integer.from_int(if number.negative { -1 } else { 0 })
}

fn rotate_left(word_type: WordType, number: Integer, count: Integer) -> Integer {
  claim succeeds == word_type.holds(number.value())
  claim if succeeds {
    result.value() == rotated(word_type, number.value(), count.value())
  }

  before = word_type.wrap(number)
  proof number.equals_by_value(before.number)
  if before.number != number { fail Undefined.too_wide_to_rotate }

  bits = before.bits().to_integer()
  places = places_around(word_type.width, count)
  word_type.wrap(bits.shl(places).add(bits.shr(word_type.width - places))).number
}

// Whole turns around a word change nothing, and a negative count goes the other way.
fn places_around(width: Width, count: Integer) -> Size {
  claim result == count.value().floor_mod(width)

  turns = count.div_rem_floor(Integer.from_int(width)) else panic("a width isn't zero")
  turns.remainder.to_int() else panic("a remainder is below the width")
}
