import ./word { signed, unsigned }

fn fault_in(
  dialect: Dialect,
  word_type: WordType,
  left: Int,
  operator: Operator,
  right: Int,
) -> Undefined? {
  dialect.find_fault(operator, word_type, Integer.from_int(left), Integer.from_int(right))
}

test "in C, a >> has to be by less than the width" {
  byte = each(unsigned(8), signed(8))
  expect fault_in(:c, byte, 1, :shift_right, 7) is none
  expect fault_in(:c, byte, 1, :shift_right, 8) == :long_right_shift
  expect fault_in(:c, byte, 1, :shift_left, 8) is none
}

test "in C, only the lowest signed number has no remainder by -1" {
  expect fault_in(:c, signed(8), -128, :remainder, -1) == :lowest_remainder
  expect fault_in(:c, signed(8), -127, :remainder, -1) is none
  expect fault_in(:c, signed(8), -128, :remainder, -2) is none
}

test "plain arithmetic has neither fault" {
  expect fault_in(:plain, signed(8), 1, :shift_right, 8) is none
  expect fault_in(:plain, signed(8), -128, :remainder, -1) is none
}
