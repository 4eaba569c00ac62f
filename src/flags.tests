import ./word { WordType, signed, unsigned }

fn word_of(word_type: WordType, number: Int) -> Word { word_type.wrap(Integer.from_int(number)) }

fn flags_for(word_type: WordType, left: Int, operator: Operator, right: Int) -> Flags {
  first = word_of(word_type, left)
  second = word_of(if operator.takes_count { signed(64) } else { word_type }, right)
  answer = operator.apply(word_type, first.number, second.number).wrapped(word_type)
  of(operator, first, second, answer)
}

test "arithmetic sets the same flags for signed and unsigned words" {
  byte = each(unsigned(8), signed(8))
  expect flags_for(byte, 0xff, :add, 1) == Flags { carry: true }
  expect flags_for(byte, 0x7f, :add, 1) == Flags { overflow: true }
  expect flags_for(byte, 0x80, :add, 0x80) == Flags { carry: true, overflow: true }
  expect flags_for(byte, 0, :subtract, 1) == Flags { carry: true }
  expect flags_for(byte, 0x80, :subtract, 1) == Flags { overflow: true }
  expect flags_for(byte, 0xff, :multiply, 0xff) == Flags { carry: true }
  expect flags_for(byte, 16, :multiply, 8) == Flags { overflow: true }
}

test "only the lowest signed number over -1 overflows a division" {
  expect flags_for(signed(8), -128, :divide, -1) == Flags { overflow: true }
  expect flags_for(signed(8), -127, :divide, -1) == Flags {}
  expect flags_for(unsigned(8), 0x80, :divide, 0xff) == Flags {}
}

test "a shift or a rotation carries the last bit that left" {
  expect flags_for(unsigned(8), 0x40, :shift_left, 1) == Flags { overflow: true }
  expect flags_for(unsigned(8), 0xc0, :shift_left, 1) == Flags { carry: true }
  expect flags_for(unsigned(8), 1, :shift_left, 8).carry
  expect not flags_for(unsigned(8), 0xff, :shift_left, 9).carry
  expect flags_for(unsigned(8), 0b100, :shift_right, 3).carry
  expect not flags_for(unsigned(8), 0xff, :shift_right, 9).carry
  expect flags_for(signed(8), -1, :shift_right, 9).carry
  expect flags_for(unsigned(8), 0x80, :rotate_left, 1).carry
  expect flags_for(unsigned(8), 1, :rotate_right, 1).carry
  expect flags_for(unsigned(8), 1, :rotate_left, -1).carry

  operator = each(Operator.all.filter(candidate => candidate.takes_count))
  expect flags_for(unsigned(8), 0xff, operator, 0) == Flags {}
}

// Works a column at a time, as on paper. The result begins with the carry out of the top.
fn ripple(left: [u8], right: [u8], subtracts: Bool) -> Text {
  var carries = "0", carry = 0
  for column in reverse 0..left.size {
    (a, b) = (Int(left[column] == '1'), Int(right[column] == '1'))
    carry = Int(if subtracts { a - b - carry < 0 } else { a + b + carry > 1 })
    carries.insert(0, "{carry}")
  }

  carries
}

test "the carries are a ripple adder's" (left: [u64; 4], right: [u64; 4], size: u8) {
  width = Int(size) + 1
  word_type = WordType { is_signed: each(false, true), width }
  operator = each(Operator.add, :subtract)
  first = word_type.wrap(Nat.from_limbs(left).to_integer())
  second = word_type.wrap(Nat.from_limbs(right).to_integer())
  expected = ripple(
    first.bits().to_radix(2).pad_start(width, '0'),
    second.bits().to_radix(2).pad_start(width, '0'),
    operator is :subtract,
  )

  found = carries(operator, first, second) else panic("a sum has carries")
  expect found.bits().to_radix(2).pad_start(width + 1, '0') == expected
  answer = operator.apply(word_type, first.number, second.number).wrapped(word_type)
  expect of(operator, first, second, answer).carry == expected.starts_with("1")
}
