import ./word { signed, unsigned }

fn scaled(factor: Int, exponent: u64) -> Exact {
  Exact { factor: Integer.from_int(factor), exponent: Nat.from_u64(exponent) }
}

fn needs(number: Exact, word_type: WordType) -> Text {
  if number.shortfall(word_type) is some(needed) { "{needed}" } else { "nothing" }
}

test "a result that doesn't fit names the type that it needs" {
  expect needs(scaled(255, 0), unsigned(8)) == "nothing"
  expect needs(scaled(256, 0), unsigned(8)) == "u9"
  expect needs(scaled(200, 0), signed(8)) == "i9"
  expect needs(scaled(-2, 0), unsigned(8)) == "i2"
  expect needs(scaled(-1, 7), signed(8)) == "nothing"
  expect needs(scaled(1, 7), signed(8)) == "i9"
}

test "a shift too far for any memory is still measured and wrapped" {
  far = scaled(3, u64.max_value())
  expect needs(far, unsigned(64)) == "u18446744073709551617"
  expect far.wrapped(unsigned(64)).number.is_zero()
  expect far.written_out(1000) is none
  expect needs(scaled(0, u64.max_value()), unsigned(1)) == "nothing"
}

test "an exponent acts as the shift that it stands for" (factor: i16, exponent: u8, width: u8) {
  word_type = WordType { is_signed: each(false, true), width: Int(width) + 1 }
  shifted = Exact { factor: Integer.from_int(factor).shl(exponent) }
  expect scaled(factor, exponent).wrapped(word_type) == shifted.wrapped(word_type)
  expect scaled(factor, exponent).shortfall(word_type) == shifted.shortfall(word_type)
}

test "numbers compare as they do in full" (a: i8, a_shift: u8, b: i8, b_shift: u8) {
  (first, second) = (a_shift % 12, b_shift % 12)
  expect scaled(a, first).compare(scaled(b, second))
    == ((Int(a) << first) - (Int(b) << second)).sign()
}

test "shifts too far for any memory are still compared" {
  far = u64.max_value()
  expect scaled(2, far - 1).compare(scaled(1, far)) == 0
  expect scaled(3, far - 1).compare(scaled(1, far)) == 1
  expect scaled(-1, far).compare(scaled(-1000, 0)) == -1
  expect scaled(0, far).compare(scaled(1, 0)) == -1
}
