// Why arithmetic on whole numbers gives the carries and flags of a processor.
part of flags

spec fn total(subtracts: Bool, a: Int, b: Int, carry_in: Int) -> Int {
  if subtracts { a - b - carry_in } else { a + b + carry_in }
}

// The columns from `column` up make a sum of their own, with the carry that comes into them.
proof fn upper_columns_add_up(column: Int, subtracts: Bool, a: Int, b: Int) {
  require column >= 0
  claim above(total(subtracts, a, b, 0), column)
    == total(subtracts, above(a, column), above(b, column), carry_into(column, subtracts, a, b))
  decreases column

  if column > 0 {
    upper_columns_add_up(column - 1, subtracts, a, b)
    bit_is_lowest_above(a, column - 1)
    bit_is_lowest_above(b, column - 1)
  }
}

// The number without its lowest bits.
spec fn above(number: Int, places: Int) -> Int {
  decreases places

  if places <= 0 { number } else { above(number, places - 1).floor_div(2) }
}

proof fn bit_is_lowest_above(number: Int, place: Int) {
  claim bit(number, place) == above(number, place).floor_mod(2)
  claim place < 0 or above(number.floor_div(2), place) == above(number, place + 1)
}

proof fn xor_leaves_the_carry(column: Int, subtracts: Bool, a: Int, b: Int) {
  require column >= 0

  spec sum = total(subtracts, a, b, 0)
  claim bit(Gate.just_one.combined(Gate.just_one.combined(sum, a), b), column)
    == carry_into(column, subtracts, a, b)

  Gate.just_one.acts_on_each_bit(sum, a, column)
  Gate.just_one.acts_on_each_bit(Gate.just_one.combined(sum, a), b, column)
  upper_columns_add_up(column, subtracts, a, b)
  bit_is_lowest_above(a, column)
  bit_is_lowest_above(b, column)
  bit_is_lowest_above(sum, column)
}

proof fn carry_needs_only_low_bits(
  column: Int,
  subtracts: Bool,
  a: Int,
  other_a: Int,
  b: Int,
  other_b: Int,
  width: Int,
) {
  require column <= width
  require big.is_congruent(a, other_a, power(2, width)),
    big.is_congruent(b, other_b, power(2, width))
  claim carry_into(column, subtracts, a, b) == carry_into(column, subtracts, other_a, other_b)
  decreases column

  if column > 0 {
    carry_needs_only_low_bits(column - 1, subtracts, a, other_a, b, other_b, width)

    // Both operands have the same bit as before in the column below.
    bitwise.low_bit_is_kept(a, other_a, width, column - 1)
    bitwise.low_bit_is_kept(b, other_b, width, column - 1)
  }
}

// The carry out says that the unsigned reading is out of range. If it differs from the carry into
// the top column, the signed reading is.
proof fn top_carries_show_range(subtracts: Bool, a: Int, b: Int, width: Width) {
  spec operator = if subtracts { Operator.subtract } else { :add }
  spec last = carry_into(width, subtracts, a, b)
  claim (last == 1) == is_out_of_range(operator, word.unsigned(width), a, b)
  claim (last != carry_into(width - 1, subtracts, a, b))
    == is_out_of_range(operator, word.signed(width), a, b)

  lower_columns_add_up(width - 1, subtracts, a, b)
  readings_differ_in_top_bit(a, width)
  readings_differ_in_top_bit(b, width)
}

// The number that the lowest bits make.
spec fn below(number: Int, places: Int) -> Int {
  claim 0 <= result < power(2, places)
  decreases places

  if places <= 0 { return 0 }
  below(number, places - 1) + if bit(number, places - 1) == 1 { power(2, places - 1) } else { 0 }
}

proof fn lower_columns_add_up(column: Int, subtracts: Bool, a: Int, b: Int) {
  spec sum = total(subtracts, below(a, column), below(b, column), 0)
  claim (carry_into(column, subtracts, a, b) == 1) == not (0 <= sum < power(2, column))

  decreases column

  if column > 0 { lower_columns_add_up(column - 1, subtracts, a, b) }
}

proof fn below_and_above_make_all(number: Int, places: Int) {
  claim number == below(number, places) + power(2, places) * above(number, places)
  decreases places

  if places > 0 {
    below_and_above_make_all(number, places - 1)
    bit_is_lowest_above(number, places - 1)
  }
}

proof fn readings_differ_in_top_bit(number: Int, width: Width) {
  spec top = if bit(number, width - 1) == 1 { power(2, width - 1) } else { 0 }
  claim word.unsigned(width).reduced(number) == below(number, width - 1) + top
  claim word.signed(width).reduced(number) == below(number, width - 1) - top

  below_and_above_make_all(number, width)
  prove number.floor_mod(power(2, width)) == below(number, width)
}

proof fn only_one_quotient_overflows(word_type: WordType, a: Int, b: Int) {
  require word_type.holds(a), word_type.holds(b), b != 0
  claim word_type.holds(a / b) == not (a == -power(2, word_type.width - 1) and b == -1)
}

// The last bit to go around is left at the end of the word where it came back in.
proof fn last_around_is_at_an_end(word_type: WordType, number: Int, count: Int, answer: Int) {
  require big.is_congruent(
    answer,
    operators.rotated(word_type, number, count),
    power(2, word_type.width),
  )

  spec end = if count > 0 { 0 } else { word_type.width - 1 }
  claim is_last_around_set(number, count, word_type.width) == (count != 0 and bit(answer, end) == 1)

  operators.rotation_moves_each_bit(word_type, number, count, end)
  bitwise.low_bit_is_kept(answer, operators.rotated(word_type, number, count), word_type.width, end)
}
