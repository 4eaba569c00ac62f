// Why arithmetic on whole numbers gives the carries of a ripple adder.
part of flags

spec fn total(subtracts: Bool, a: Int, b: Int, carry_in: Int) -> Int {
  if subtracts { a - b - carry_in } else { a + b + carry_in }
}

// The columns from `column` up make a sum of their own, with the carry that comes into them.
proof fn upper_columns_add_up(column: Int, subtracts: Bool, a: Int, b: Int) {
  require column >= 0
  claim above(total(subtracts, a, b, 0), column)
    == total(subtracts, above(a, column), above(b, column), carry_into(column, subtracts, a, b))
  decreases column

  if column > 0 {
    upper_columns_add_up(column - 1, subtracts, a, b)
    bit_is_lowest_above(a, column - 1)
    bit_is_lowest_above(b, column - 1)
  }
}

// The number without its lowest bits.
spec fn above(number: Int, places: Int) -> Int {
  decreases places

  if places <= 0 { number } else { above(number, places - 1).floor_div(2) }
}

proof fn bit_is_lowest_above(number: Int, place: Int) {
  claim bit(number, place) == above(number, place).floor_mod(2)
  claim place < 0 or above(number.floor_div(2), place) == above(number, place + 1)
}

proof fn xor_leaves_the_carry(column: Int, subtracts: Bool, a: Int, b: Int) {
  require column >= 0

  spec sum = total(subtracts, a, b, 0)
  claim bit(Gate.just_one.combined(Gate.just_one.combined(sum, a), b), column)
    == carry_into(column, subtracts, a, b)

  Gate.just_one.acts_on_each_bit(sum, a, column)
  Gate.just_one.acts_on_each_bit(Gate.just_one.combined(sum, a), b, column)
  upper_columns_add_up(column, subtracts, a, b)
  bit_is_lowest_above(a, column)
  bit_is_lowest_above(b, column)
  bit_is_lowest_above(sum, column)
}

proof fn carry_needs_only_low_bits(
  column: Int,
  subtracts: Bool,
  a: Int,
  other_a: Int,
  b: Int,
  other_b: Int,
  width: Int,
) {
  require column <= width
  require big.is_congruent(a, other_a, power(2, width)),
    big.is_congruent(b, other_b, power(2, width))
  claim carry_into(column, subtracts, a, b) == carry_into(column, subtracts, other_a, other_b)
  decreases column

  if column > 0 {
    carry_needs_only_low_bits(column - 1, subtracts, a, other_a, b, other_b, width)
    bitwise.low_bit_is_kept(a, other_a, width, column - 1)
    bitwise.low_bit_is_kept(b, other_b, width, column - 1)
  }
}
