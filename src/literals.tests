import ./word { signed, unsigned }

test "a number may be in any of four radixes, with underscores and a type" {
  number = Integer.from_int(171)
  digits = each("171", "0xab", "0XAB", "0o253", "0b1010_1011", "0x_00ab")
  is_decimal = digits == "171"
  expect parse_number(digits) == Literal { number, is_decimal, suffix: none }
  expect parse_number("{digits}u12") == Literal { number, is_decimal, suffix: unsigned(12) }
  expect parse_number("{digits}_i200") == Literal { number, is_decimal, suffix: signed(200) }
}

test "a number may have any length" {
  digits = "9".repeat(6000)
  expect "{parse_number(digits).number}" == digits
}

test "mistakes in numbers" {
  expect parse_number(each("0x", "0b2", "12a", "0x_", "0xu8", "1L")) fails :not_a_number
  expect parse_number(each("017", "00", "0_1")) fails :leading_zero
  expect parse_number(each("1u", "1ui8", "1u8x")) fails :not_a_type
}

test "mistakes in types" {
  expect parse_type(each("", "8", "f32", "u", "u-1", "u+1", "uint8_t")) fails :not_a_type
  expect parse_type("u0") fails :zero_width
  expect parse_type(each("u281474976710657", "i99999999999999999999999")) fails :vast_width
}
