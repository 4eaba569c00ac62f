fn number(limbs: [u64], is_negative: Bool) -> Integer {
  Integer.from_sign_and_magnitude(is_negative, Nat.from_limbs(limbs))
}

fn expect_same_as_library(left: Integer, right: Integer) {
  expect Gate.both.apply(left, right) == left.bit_and(right)
  expect Gate.either.apply(left, right) == left.bit_or(right)
  expect Gate.just_one.apply(left, right) == left.bit_xor(right)
}

test "each gate agrees with the big library's" (left: List<u64>, right: List<u64>) {
  expect_same_as_library(number(left, each(false, true)), number(right, each(false, true)))
}

test "a result may need more limbs than either operand" {
  left = number([u64.max_value()], is_negative: true)
  right = Integer.from_int(-2)
  expect Gate.both.apply(left, right) == number([0, 1], is_negative: true)
  expect_same_as_library(left, right)
}
