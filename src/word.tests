fn wrapped(word_type: WordType, number: Int) -> Int? {
  word_type.wrap(Integer.from_int(number)).number.to_int()
}

test "wrapping agrees with the machine's own types" (number: Int) {
  expect wrapped(unsigned(8), number) == Int(u8.wrap(number))
  expect wrapped(signed(8), number) == Int(i8.wrap(number))
  expect wrapped(unsigned(32), number) == Int(u32.wrap(number))
  expect wrapped(signed(32), number) == Int(i32.wrap(number))
  expect wrapped(signed(64), number) == number
}

test "a single bit holds 0 and 1, or 0 and -1" {
  expect [-2, -1, 0, 1, 2].filter_map(n => wrapped(unsigned(1), n)) == [0, 1, 0, 1, 0]
  expect [-2, -1, 0, 1, 2].filter_map(n => wrapped(signed(1), n)) == [0, -1, 0, -1, 0]
}

test "-1 is all ones at any width" {
  width = each(1, 12, 63, 64, 65, 128, 200)
  expect signed(width).wrap(Integer.from_int(-1)).bits().to_radix(2) == "1".repeat(width)
}

expect "{unsigned(12)} {signed(200)}" == "u12 i200"
