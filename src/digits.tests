import ./word { WordType }

test "the digits are the big library's" (limbs: [u64; 4], size: u8, is_signed: Bool) {
  width = Int(size) + 1
  shown = WordType { is_signed, width }.wrap(Nat.from_limbs(limbs).to_integer())
  expect binary(shown) == shown.bits().to_radix(2).pad_start(width, '0')
  expect hexadecimal(shown) == shown.bits().to_radix(16).pad_start(width.ceil_div(4), '0')
}
