import ./word

fn between(low: Int, high: Int) -> Range {
  Range { low: Integer.from_int(low), high: Integer.from_int(high) }
}

fn result_of(operator: Operator, left: Int, right: Int) -> Int {
  exact = operator.apply(word.signed(32), Integer.from_int(left), Integer.from_int(right))
  exact.written_out(32)?.to_int() else panic("the operands are small")
}

// Takes every allowed range whose ends are at or beside a result.
fn check_against_trying(operator: Operator, is_left: Bool, other: Int, low: Int, high: Int) {
  results = List.filled_by(high - low + 1, offset => {
    if is_left {
      result_of(operator, low + offset, other)
    } else {
      result_of(operator, other, low + offset)
    }
  })

  ends = Set.of(results.flat_map(found => [found - 1, found, found + 1])).keys()
  (fixed, within) = (Integer.from_int(other), between(low, high))
  for least in ends {
    for most in ends {
      first = results.find_where(found => least <= found <= most)
      last = results.find_last_where(found => least <= found <= most)
      found = if is_left {
        of_left(operator, fixed, between(least, most), within)
      } else {
        of_right(operator, fixed, between(least, most), within)
      }

      if (first, last) is (some(start), some(end)) {
        expect found == between(low + start, low + end)
      } else {
        expect found.is_empty()
      }
    }
  }
}

test "the operands of sums, differences and products" {
  operator = each(Operator.add, :subtract, :multiply)
  check_against_trying(operator, each(true, false), each(-3..4), -6, 6)
}

test "dividends, and divisors of each sign" {
  check_against_trying(:divide, true, each(-4, -3, -1, 1, 2, 5), -12, 12)
  for dividend in -20..=20 {
    check_against_trying(:divide, false, dividend, 1, 22)
    check_against_trying(:divide, false, dividend, -22, -1)
  }
}

test "shifted numbers and counts" {
  operator = each(Operator.shift_left, :shift_right)
  for count in 0..7 { check_against_trying(operator, true, count, -9, 8) }
  for number in -20..=20 { check_against_trying(operator, false, number, 0, 7) }
}

test "complements of each sign" {
  check_against_trying(:bit_xor, true, -1, -8, 7)
  check_against_trying(:bit_xor, true, 15, 0, 15)
}

test "a shift too far for any memory isn't carried out" {
  far = Integer.from_int(1).shl(200)
  expect of_left(:shift_left, far, between(-128, 127), between(-5, 5)) == between(0, 0)
  expect of_left(:shift_right, far, between(-1, -1), between(-5, 5)) == between(-5, -1)
}
