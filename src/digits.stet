// A word in binary, hexadecimal and decimal. The big library proves nothing about its digits in the
// first two, so they're worked out here.
import big { Nat, power }
import ./word { Word }

// Whether these are the digits of the word's bit pattern, and just enough to cover its width.
pub spec fn spell(digits: [u8], bits_per_digit: Int, shown: Word) -> Bool {
  (radix, width) = (power(2, bits_per_digit), shown.word_type.width)
  (digits.size - 1) * bits_per_digit < width <= digits.size * bits_per_digit
    and every digit in digits { digit_of(digit) < radix }
    and value_of_digits(digits, radix) == shown.number.value().floor_mod(power(2, width))
}

pub fn binary(shown: Word) -> Text {
  claim spell(result, 1, shown)

  low_digits(shown.bits(), 1, shown.word_type.width)
}

// Like the binary, this is the bit pattern, so it has no minus sign.
pub fn hexadecimal(shown: Word) -> Text {
  claim spell(result, 4, shown)

  count = shown.word_type.width.ceil_div(4)
  low_digits(shown.bits(), 4, count)
}

pub fn decimal(shown: Word) -> Text {
  claim result == signed_decimal(shown.number.value())

  shown.number.decimal()
}

inline fn low_digits(number: Nat, bits_per_digit: Int, count: Size) -> Text {
  require bits_per_digit == 1 or bits_per_digit == 4
  spec radix = power(2, bits_per_digit)
  spec is_covered = number.value() < power(2, bits_per_digit * count)
  claim result.size == count and every digit in result.bytes { digit_of(digit) < radix }
  claim if is_covered { value_of_digits(result, radix) == number.value() }

  // If memory can't hold the digits, this finds that out before any are written.
  var out = ""
  out.reserve(count)
  for index in reverse 0..count {
    invariant if is_covered {
      value_of_digits(out, radix) == number.value() / power(2, bits_per_digit * index)
    }

    digit = bits_at(number, bits_per_digit * index, bits_per_digit)
    out.push(u8(if digit < 10 { '0' + digit } else { 'a' + digit - 10 }))
  }

  out
}

// The number that `count` bits make, from bit `low` up.
inline fn bits_at(number: Nat, low: Size, count: Size) -> Int {
  claim 0 <= result < power(2, count)
  claim number.value() / power(2, low)
    == number.value() / power(2, low + count) * power(2, count) + result

  var value = 0
  for place in reverse low..low + count {
    invariant 0 <= value < power(2, low + count - place)
    invariant number.value() / power(2, place)
      == number.value() / power(2, low + count) * power(2, low + count - place) + value

    proof big.division_by_product(number.value(), power(2, place), 2)
    value = 2 * value + Int(number.has_bit(place))
  }

  value
}
