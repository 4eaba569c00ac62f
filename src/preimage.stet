// Runs an operator backward: from a range of results to the values of one operand that give them.
// Those make a range too, since the operators here only rise or only fall with each operand.
//
// Each function is limited to the values `within` a range, and is empty if none of them gives an
// allowed result. A count there can't be negative, and a divisor can't be zero. A xor has to be
// with all ones.
import big { Integer }
import ./operators { Operator }
import ./range { Range }

// The numbers x for which `x operator right` is allowed.
pub fn of_left(operator: Operator, right: Integer, allowed: Range, within: Range) -> Range {
  within.overlap(match operator {
    :add => allowed.plus(right.neg())
    :subtract => allowed.plus(right)
    :bit_xor => allowed.negated().plus(right)
    :multiply => if right.is_zero() { times_zero(allowed, within) } else { factors(right, allowed) }
    :divide => dividends(right, allowed)
    :shift_left => Range {
      low: operators.shift_right(allowed.low.neg(), right.magnitude).neg(),
      high: operators.shift_right(allowed.high, right.magnitude),
    }
    :shift_right => {
      // Once every bit has gone, a longer shift gives the same.
      longest = max(within.low.magnitude.bit_length(), within.high.magnitude.bit_length())
      places = if right.to_int() is some(count) and 0 <= count < longest { count } else { longest }
      Range { low: allowed.low.shl(places), high: allowed.high.add_int(1).shl(places).sub_int(1) }
    }
    :remainder | :rotate_left | :rotate_right | :bit_and | :bit_or =>
      panic("this operator both rises and falls")
  })
}

// The numbers x for which `left operator x` is allowed.
pub fn of_right(operator: Operator, left: Integer, allowed: Range, within: Range) -> Range {
  within.overlap(match operator {
    :subtract => allowed.negated().plus(left)
    :divide => divisors(left, allowed, within)
    :shift_left => if left.is_zero() {
      times_zero(allowed, within)
    } else {
      exponents(factors(left, allowed))
    }
    :shift_right => right_counts(left, allowed, within)
    :add | :multiply | :bit_xor => of_left(operator, left, allowed, within)
    :remainder | :rotate_left | :rotate_right | :bit_and | :bit_or =>
      panic("this operator both rises and falls")
  })
}

fn times_zero(products: Range, within: Range) -> Range {
  if products.has(Integer.from_int(0)) { within } else { range.empty() }
}

fn factors(other: Integer, products: Range) -> Range {
  if other.negative { return factors(other.neg(), products.negated()) }
  Range { low: floor_div(products.low.neg(), other).neg(), high: floor_div(products.high, other) }
}

fn dividends(divisor: Integer, quotients: Range) -> Range {
  if divisor.negative { return dividends(divisor.neg(), quotients.negated()) }
  Range {
    low: highest_dividend(divisor, quotients.low.neg()).neg(),
    high: highest_dividend(divisor, quotients.high),
  }
}

// A division rounds toward zero, so a remainder only raises a dividend that isn't negative.
fn highest_dividend(divisor: Integer, quotient: Integer) -> Integer {
  if quotient.negative {
    quotient.mul(divisor)
  } else {
    quotient.add_int(1).mul(divisor).sub_int(1)
  }
}

fn divisors(dividend: Integer, quotients: Range, within: Range) -> Range {
  if within.low.negative {
    return divisors(dividend, quotients.negated(), within.negated()).negated()
  }

  if dividend.negative { return divisors(dividend.neg(), quotients.negated(), within) }
  if quotients.high.negative { return range.empty() }
  Range {
    low: floor_div(dividend, quotients.high.add_int(1)).add_int(1),
    high: if quotients.low.sign() > 0 {
      floor_div(dividend, quotients.low)
    } else {
      copy within.high
    },
  }
}

// A right shift divides by a power of two. It treats a negative number as it does its complement.
fn right_counts(number: Integer, results: Range, within: Range) -> Range {
  minus_one = Integer.from_int(-1)
  if number.negative {
    return right_counts(minus_one.sub(number), results.negated().plus(minus_one), within)
  }

  if results.high.negative { return range.empty() }
  Range {
    low: bit_length(floor_div(number, results.high.add_int(1))),
    high: if results.low.sign() > 0 {
      bit_length(floor_div(number, results.low)).sub_int(1)
    } else {
      copy within.high
    },
  }
}

// The numbers n for which 2^n is in the range.
fn exponents(powers: Range) -> Range {
  if powers.high.negative { return range.empty() }
  low = if powers.low.sign() > 0 { bit_length(powers.low.sub_int(1)) } else { Integer.from_int(0) }
  Range { low, high: bit_length(powers.high).sub_int(1) }
}

fn bit_length(number: Integer) -> Integer { Integer.from_int(number.magnitude.bit_length()) }

fn floor_div(dividend: Integer, divisor: Integer) -> Integer {
  dividend.div_rem_floor(divisor)?.quotient else panic("the callers rule out zero")
}
