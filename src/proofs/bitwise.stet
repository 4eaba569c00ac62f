// Why a gate can be applied to 64 bits at a time.
part of bitwise

// What's left of a number above all of its limbs.
spec fn sign_of(number: Integer) -> Int {
  if number.negative { -1 } else { 0 }
}

proof fn Gate.acts_on_each_limb(self, a: [u64], above_a: Int, b: [u64], above_b: Int, out: [u64]) {
  require a.size == out.size, b.size == out.size
  require every i in 0..out.size { out[i] == @on_limbs(a[i], b[i]) }

  spec place = place_value(2 * out.size)
  claim @combined(limbs_value(a) + place * above_a, limbs_value(b) + place * above_b)
    == limbs_value(out) + place * @combined(above_a, above_b)

  decreases out.size

  if out.size > 0 {
    @acts_on_each_limb(a[1..], above_a, b[1..], above_b, out[1..])
    below = place_value(2 * (out.size - 1))
    prove place == 0x1_0000_0000 * 0x1_0000_0000 * below
    @acts_on_low_bits(
      a[0],
      limbs_value(a[1..]) + below * above_a,
      b[0],
      limbs_value(b[1..]) + below * above_b,
      64,
    )
  }
}

proof fn Gate.acts_on_low_bits(self, a: u64, above_a: Int, b: u64, above_b: Int, count: Int) {
  require count >= 0, a < power(2, count), b < power(2, count)
  claim @combined(a + power(2, count) * above_a, b + power(2, count) * above_b)
    == @on_limbs(a, b) + power(2, count) * @combined(above_a, above_b)
  decreases count

  if count > 0 {
    @acts_on_low_bits(a / 2, above_a, b / 2, above_b, count - 1)
    @splits_a_limb(a, b)
  }
}

proof fn Gate.splits_a_limb(self, a: u64, b: u64) {
  claim @on_limbs(a, b) == @output(a % 2, b % 2) + 2 * @on_limbs(a / 2, b / 2)
}

proof fn halves_are_congruent(a: Int, b: Int, modulus: Int) {
  require modulus > 0
  claim big.is_congruent(a, b, 2 * modulus)
    == (a.floor_mod(2) == b.floor_mod(2)
      and big.is_congruent(a.floor_div(2), b.floor_div(2), modulus))
}

proof fn and_with_zero(number: Int) {
  claim Gate.both.combined(0, number) == 0 and Gate.both.combined(number, 0) == 0
  decreases if number < 0 { -1 - number } else { number }

  if number < -1 or number > 0 { and_with_zero(number.floor_div(2)) }
}
