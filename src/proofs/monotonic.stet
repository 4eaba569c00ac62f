// Why an operator's results over two ranges lie between those at the four corners.
part of corners

spec fn is_monotonic_on(
  operator: Operator,
  word_type: WordType,
  left: Range,
  right: Range,
) -> Bool {
  (low, high) = (left.low.value(), left.high.value())
  if operator is :add | :subtract | :multiply | :divide | :shift_left | :shift_right { return true }
  is_complement = operator is :bit_xor
    and right.low.value() == word_type.reduced(-1)
    and word_type.holds(low)
    and word_type.holds(high)
  right.low.value() == right.high.value() and (low == high or is_complement)
}

// Whether every corner has a result, and the extent runs from the lowest of them to the highest.
spec fn spans_corners(
  extent: Extent,
  operation: Operation,
  word_type: WordType,
  left: Range,
  right: Range,
) -> Bool {
  operator = operation.operator()
  (a, b, c, d) = (left.low.value(), left.high.value(), right.low.value(), right.high.value())
  (ac, ad) = (operator.plain_value(word_type, a, c), operator.plain_value(word_type, a, d))
  (bc, bd) = (operator.plain_value(word_type, b, c), operator.plain_value(word_type, b, d))
  is_monotonic_on(operator, word_type, left, right)
    and not (operator is :divide and right.holds(0))
    and operation.obstacle(word_type, a, c) is none
    and operation.obstacle(word_type, a, d) is none
    and operation.obstacle(word_type, b, c) is none
    and operation.obstacle(word_type, b, d) is none
    and extent.low.value() == min(min(ac, ad), min(bc, bd))
    and extent.high.value() == max(max(ac, ad), max(bc, bd))
}

proof fn corners_are_extreme(
  extent: Extent,
  operation: Operation,
  word_type: WordType,
  left: Range,
  right: Range,
  x: Int,
  y: Int,
) {
  require spans_corners(extent, operation, word_type, left, right), left.holds(x), right.holds(y)
  claim operation.obstacle(word_type, x, y) is none
  claim extent.holds(operation.operator().plain_value(word_type, x, y))

  operator = operation.operator()
  (a, b, c, d) = (left.low.value(), left.high.value(), right.low.value(), right.high.value())
  is_monotonic_in_left(operator, word_type, left, right, x, y)
  is_monotonic_in_right(operator, word_type, a, c, y, d)
  is_monotonic_in_right(operator, word_type, b, c, y, d)
}

spec fn is_between(a: Int, x: Int, b: Int) -> Bool { a <= x <= b or b <= x <= a }

proof fn is_monotonic_in_left(
  operator: Operator,
  word_type: WordType,
  left: Range,
  right: Range,
  x: Int,
  y: Int,
) {
  spec a = left.low.value()
  spec b = left.high.value()

  require is_monotonic_on(operator, word_type, left, right), left.holds(x), right.holds(y)

  claim is_between(
    operator.plain_value(word_type, a, y),
    operator.plain_value(word_type, x, y),
    operator.plain_value(word_type, b, y),
  )

  match operator {
    :divide => if y != 0 { quotient_follows_dividend(a, x, b, y) }
    :shift_right => quotient_follows_dividend(a, x, b, power(2, y))
    :bit_xor => if a != b {
      complement_subtracts(a, word_type)
      complement_subtracts(x, word_type)
      complement_subtracts(b, word_type)
    }
    else => {}
  }
}

proof fn is_monotonic_in_right(
  operator: Operator,
  word_type: WordType,
  x: Int,
  c: Int,
  y: Int,
  d: Int,
) {
  require c <= y <= d, operator.obstacle(word_type, x, c) is none
  require c == d or operator is :add | :subtract | :multiply | :divide | :shift_left | :shift_right
  require not (operator is :divide and c <= 0 <= d)
  claim is_between(
    operator.plain_value(word_type, x, c),
    operator.plain_value(word_type, x, y),
    operator.plain_value(word_type, x, d),
  )

  match operator {
    :divide => quotient_follows_divisor(x, c, y, d)
    :shift_right => floor_follows_divisor(x, power(2, c), power(2, y), power(2, d))
    else => {}
  }
}

proof fn quotient_follows_dividend(a: Int, x: Int, b: Int, divisor: Int) {
  require a <= x <= b, divisor != 0
  claim is_between(a / divisor, x / divisor, b / divisor)
  claim is_between(a.floor_div(divisor), x.floor_div(divisor), b.floor_div(divisor))
}

proof fn quotient_follows_divisor(x: Int, c: Int, y: Int, d: Int) {
  require c <= y <= d, c > 0 or d < 0
  claim is_between(x / c, x / y, x / d)
}

proof fn floor_follows_divisor(x: Int, c: Int, y: Int, d: Int) {
  require 0 < c <= y <= d
  claim is_between(x.floor_div(c), x.floor_div(y), x.floor_div(d))
}

proof fn complement_subtracts(number: Int, word_type: WordType) {
  require word_type.holds(number)
  claim Gate.just_one.combined(number, word_type.reduced(-1)) == word_type.reduced(-1) - number

  if word_type.is_signed {
    xor_with_minus_one_subtracts(number)
  } else {
    bitwise.xor_with_ones_subtracts(number, word_type.width)
  }
}

proof fn xor_with_minus_one_subtracts(number: Int) {
  claim Gate.just_one.combined(number, -1) == -1 - number
  decreases if number < 0 { -1 - number } else { number }

  if number < -1 or number > 0 { xor_with_minus_one_subtracts(number.floor_div(2)) }
}
