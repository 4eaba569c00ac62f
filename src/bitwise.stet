// And, or and xor on numbers of any size. The big library has these too, but proves nothing about
// their results.
part proofs/bitwise

import big { Integer, Nat, limbs_value, place_value, power }

pub type Gate = both | either | just_one

// Bit `place` of a number, as 0 or 1. A negative number has endless ones at the top.
pub spec fn bit(number: Int, place: Int) -> Int {
  claim 0 <= result <= 1
  decreases place

  if place <= 0 { number.floor_mod(2) } else { bit(number.floor_div(2), place - 1) }
}

// The bits of `low`, with those of `high` above them.
pub proof fn bit_of_joined(low: Int, low_width: Int, high: Int, place: Int) {
  require low_width >= 0, 0 <= low < power(2, low_width), place >= 0
  claim bit(low + power(2, low_width) * high, place)
    == if place < low_width { bit(low, place) } else { bit(high, place - low_width) }
  decreases low_width

  if low_width > 0 and place > 0 { bit_of_joined(low / 2, low_width - 1, high, place - 1) }
}

pub proof fn bit_is_parity_of_quotient(number: Int, place: Int) {
  claim bit(number, place) == number.floor_div(power(2, place)).floor_mod(2)

  if place > 0 {
    bit_of_joined(
      number.floor_mod(power(2, place)),
      place,
      number.floor_div(power(2, place)),
      place,
    )
  }
}

// Reducing a number to a width keeps the bits within that width.
pub proof fn low_bit_is_kept(a: Int, b: Int, width: Int, place: Int) {
  require big.is_congruent(a, b, power(2, width)), 0 <= place < width
  claim bit(a, place) == bit(b, place)

  modulus = power(2, width)
  prove a.floor_mod(modulus) == b.floor_mod(modulus)
  bit_of_joined(a.floor_mod(modulus), width, a.floor_div(modulus), place)
  bit_of_joined(b.floor_mod(modulus), width, b.floor_div(modulus), place)
}

pub proof fn complement_flips_each_bit(number: Int, place: Int) {
  claim bit(-1 - number, place) == 1 - bit(number, place)
  decreases place

  if place > 0 { complement_flips_each_bit(number.floor_div(2), place - 1) }
}

// The gate's truth table.
pub spec fn Gate.output(self, a: Int, b: Int) -> Int {
  match self {
    :both => if a == 1 and b == 1 { 1 } else { 0 }
    :either => if a == 1 or b == 1 { 1 } else { 0 }
    :just_one => if a != b { 1 } else { 0 }
  }
}

// The number that the gate makes of two others, a bit at a time.
pub spec fn Gate.combined(self, a: Int, b: Int) -> Int {
  decreases (if a < 0 { -1 - a } else { a }) + (if b < 0 { -1 - b } else { b })

  lowest = @output(a.floor_mod(2), b.floor_mod(2))
  if -1 <= a <= 0 and -1 <= b <= 0 { return -lowest }
  lowest + 2 * @combined(a.floor_div(2), b.floor_div(2))
}

// Each bit of the result depends only on the two bits in its own column.
pub proof fn Gate.acts_on_each_bit(self, a: Int, b: Int, place: Int) {
  claim bit(@combined(a, b), place) == @output(bit(a, place), bit(b, place))
  decreases place

  if place > 0 { @acts_on_each_bit(a.floor_div(2), b.floor_div(2), place - 1) }
}

// The low bits of the result depend only on the low bits of the operands.
pub proof fn Gate.keeps_low_bits(self, a: Int, other_a: Int, b: Int, other_b: Int, width: Int) {
  require big.is_congruent(a, other_a, power(2, width)),
    big.is_congruent(b, other_b, power(2, width))
  claim big.is_congruent(@combined(a, b), @combined(other_a, other_b), power(2, width))
  decreases width

  if width > 0 {
    halves_are_congruent(a, other_a, power(2, width - 1))
    halves_are_congruent(b, other_b, power(2, width - 1))
    @keeps_low_bits(
      a.floor_div(2),
      other_a.floor_div(2),
      b.floor_div(2),
      other_b.floor_div(2),
      width - 1,
    )
    halves_are_congruent(@combined(a, b), @combined(other_a, other_b), power(2, width - 1))
  }
}

pub proof fn xor_with_ones_subtracts(number: Int, width: Int) {
  require width >= 0, 0 <= number < power(2, width)
  claim Gate.just_one.combined(number, power(2, width) - 1) == power(2, width) - 1 - number
  decreases width

  if width > 0 { xor_with_ones_subtracts(number / 2, width - 1) }
}

// An `&` with a number of this width can't tell what the other side has above it.
pub proof fn and_ignores_higher_bits(number: Int, other: Int, width: Int) {
  require width >= 0, 0 <= number < power(2, width)
  claim Gate.both.combined(number, other + power(2, width)) == Gate.both.combined(number, other)
  claim Gate.both.combined(other + power(2, width), number) == Gate.both.combined(other, number)
  decreases width

  if width > 0 {
    and_ignores_higher_bits(number / 2, other.floor_div(2), width - 1)
  } else {
    and_with_zero(other)
    and_with_zero(other + 1)
  }
}

// The limit is the big library's.
type LimbCount = Int where 0 <= it <= 1 << 48

pub fn Gate.apply(self, left: Integer, right: Integer) -> Integer {
  claim result.value() == @combined(left.value(), right.value())

  size = max(left.magnitude.limbs.size, right.magnitude.limbs.size)
  (first, second) = (twos_complement(left, size), twos_complement(right, size))
  limbs = List.filled_by(size, i => @on_limbs(first[i], second[i]))
  proof @acts_on_each_limb(first, sign_of(left), second, sign_of(right), limbs)

  // Above its limbs, each number has only copies of its sign bit.
  is_negative = @on_limbs(u64(left.negative), u64(right.negative)) == 1
  low = Nat.from_limbs(limbs).to_integer()
  if is_negative { low.sub(place_above(size)) } else { low }
}

fn Gate.on_limbs(self, a: u64, b: u64) -> u64 {
  match self {
    :both => a & b
    :either => a | b
    :just_one => a ^ b
  }
}

// The lowest `size` limbs of the number in two's complement.
fn twos_complement(number: Integer, size: LimbCount) -> List<u64> {
  require size >= number.magnitude.limbs.size
  claim result.size == size
  claim number.value() == limbs_value(result) + place_value(2 * size) * sign_of(number)

  proof big.value_upper_bound(number.magnitude.limbs)
  proof big.limb_place_value(number.magnitude.limbs.size)
  proof big.limb_place_value(size)
  proof big.power_of_two_is_monotonic(64 * number.magnitude.limbs.size, 64 * size)
  if not number.negative { return number.magnitude.low_limbs(size) }
  pattern = number.add(place_above(size))
  prove not number.magnitude.is_zero()
  pattern.magnitude.low_limbs(size)
}

fn place_above(limb_count: LimbCount) -> Integer {
  claim result.value() == place_value(2 * limb_count)

  Integer.from_int(1).shl(64 * limb_count)
}
