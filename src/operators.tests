import ./word { signed, unsigned }

fn applied(operator: Operator, left: Int, right: Int, word_type: WordType = signed(32)) -> Int {
  exact = operator.apply(word_type, Integer.from_int(left), Integer.from_int(right))
  exact.written_out(32)?.to_int() else panic("these tests have small results")
}

test "each operator agrees with the machine's" (left: i32, right: i32) {
  (a, b) = (Int(left), Int(right))
  expect applied(:add, a, b) == a + b
  expect applied(:subtract, a, b) == a - b
  expect applied(:multiply, a, b) == a * b
  expect applied(:bit_and, a, b) == a & b
  expect applied(:bit_xor, a, b) == a ^ b
  expect applied(:bit_or, a, b) == a | b
  if b != 0 {
    expect applied(:divide, a, b) == a / b
    expect applied(:remainder, a, b) == a % b
  }

  places = b.floor_mod(32)
  expect applied(:shift_left, a, places) == a * (1 << places)
  expect applied(:shift_right, a, places) == a >> places
  expect applied(:rotate_left, a, b) == left.rotate_left(places)
  expect applied(:rotate_right, a, b) == left.rotate_right(places)
}

test "a rotation goes around the stated width" {
  expect applied(:rotate_left, 0xabc, 4, unsigned(12)) == 0xbca
  expect applied(:rotate_right, 1, 1, signed(12)) == -2048
  expect applied(:rotate_left, 1, 5, unsigned(1)) == 1
}

test "a long shift right leaves only the sign" {
  expect applied(:shift_right, 5, Int.max_value()) == 0
  expect applied(:shift_right, -5, Int.max_value()) == -1
}

test "some operations have no result" {
  expect applied(each(Operator.divide, :remainder), 1, 0) fails :division_by_zero
  expect applied(each(Operator.shift_left, :shift_right), 1, -1) fails :negative_shift
  expect applied(:rotate_left, 256, 1, unsigned(8)) fails :too_wide_to_rotate
}
