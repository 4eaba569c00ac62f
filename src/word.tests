fn wrapped(word_type: WordType, number: Int) -> Int? {
  word_type.wrap(Integer.from_int(number)).number.to_int()
}

test "wrapping agrees with the machine's own types" (number: Int) {
  expect wrapped(unsigned(8), number) == Int(u8.wrap(number))
  expect wrapped(signed(8), number) == Int(i8.wrap(number))
  expect wrapped(unsigned(32), number) == Int(u32.wrap(number))
  expect wrapped(signed(32), number) == Int(i32.wrap(number))
  expect wrapped(signed(64), number) == number
}

test "a single bit holds 0 and 1, or 0 and -1" {
  expect [-2, -1, 0, 1, 2].filter_map(n => wrapped(unsigned(1), n)) == [0, 1, 0, 1, 0]
  expect [-2, -1, 0, 1, 2].filter_map(n => wrapped(signed(1), n)) == [0, -1, 0, -1, 0]
}

test "-1 is all ones at any width" {
  width = each(1, 12, 63, 64, 65, 128, 200)
  expect signed(width).wrap(Integer.from_int(-1)).bits().to_radix(2) == "1".repeat(width)
}

expect "{unsigned(12)} {signed(200)}" == "u12 i200"

test "the smallest width changes at each power of two" {
  widths = [-129, -128, -2, -1, 0, 1, 127, 128].map(n => smallest_width(Integer.from_int(n), true))
  expect widths == [9, 8, 2, 1, 1, 2, 8, 9]
  expect [0, 1, 2, 255, 256].map(n => smallest_width(Integer.from_int(n), false)) == [1, 1, 2, 8, 9]
}

test "a type holds the numbers from its lowest to its highest" {
  numbers = [-129, -128, -1, 0, 127, 128, 255, 256]
  expect numbers.filter(n => signed(8).can_hold(Integer.from_int(n))) == [-128, -1, 0, 127]
  expect numbers.filter(n => unsigned(8).can_hold(Integer.from_int(n))) == [0, 127, 128, 255]
}

test "a type is widened only as far as the number needs" {
  types = [5, 300, -2, -300].map(n => unsigned(8).widened_for(Integer.from_int(n)).word_type)
  expect types == [unsigned(8), unsigned(9), signed(8), signed(10)]
}
