// Words of any width, and reducing a number to one.
import big { Integer, Nat, power }
import ./bitwise { bit }

// Only memory limits a width. A word is printed with a byte for each bit, and no memory holds more
// bytes than this.
pub const max_width = 1 << 48

pub type Width = Int where 1 <= it <= max_width

// For a width that's worked out, which may be more than any that the expression states.
pub fn width_or_stop(bits: Int) -> Width {
  require bits >= 1
  claim result == bits

  Width.of(bits) else out_of_memory()
}

// A type such as u12 or i200. Signed types use two's complement.
pub data WordType { is_signed: Bool, width: Width }

pub fn unsigned(width: Width) -> WordType { WordType { is_signed: false, width } }
pub fn signed(width: Width) -> WordType { WordType { is_signed: true, width } }

pub WordType is Shown {
  fn text(self) -> Text { "{if @is_signed { "i" } else { "u" }}{@width}" }
}

// Whether `width` bits can hold the number.
pub spec fn fits(number: Int, is_signed: Bool, width: Int) -> Bool {
  if is_signed {
    -power(2, width - 1) <= number < power(2, width - 1)
  } else {
    0 <= number < power(2, width)
  }
}

// What fits a width fits any wider one.
pub proof fn fits_wider(number: Int, is_signed: Bool, width: Int, wider: Int) {
  claim if width <= wider and fits(number, is_signed, width) { fits(number, is_signed, wider) }
}

pub spec fn WordType.holds(self, number: Int) -> Bool { fits(number, @is_signed, @width) }

// The one number of this type that differs from `number` by a multiple of 2^width.
pub spec fn WordType.reduced(self, number: Int) -> Int {
  claim @holds(result) and big.is_congruent(result, number, power(2, @width))

  pattern = number.floor_mod(power(2, @width))
  if @holds(pattern) { pattern } else { pattern - power(2, @width) }
}

// A number that fits its type.
pub type Word { pub readonly word_type: WordType, pub readonly number: Integer }
  claim @word_type.holds(@number.value())

// Whether the word is the number reduced to the word's width. A word can only be in range, so this
// is true of just one word of each type.
pub spec fn Word.is_reduction_of(self, number: Int) -> Bool {
  big.is_congruent(@number.value(), number, power(2, @word_type.width))
}

pub fn WordType.lowest(self) -> Integer {
  claim result.value() == if @is_signed { -power(2, @width - 1) } else { 0 }

  if @is_signed { Integer.from_int(-1).shl(@width - 1) } else { Integer.from_int(0) }
}

pub fn WordType.highest(self) -> Integer {
  claim result.value() == power(2, if @is_signed { @width - 1 } else { @width }) - 1

  Integer.from_int(1).shl(if @is_signed { @width - 1 } else { @width }).sub_int(1)
}

// Keeps the low bits of a number, as a register of this type would.
pub fn WordType.wrap(self, number: Integer) -> Word {
  claim result.word_type == self
  claim result.is_reduction_of(number.value())
  claim result.number.value() == @reduced(number.value())

  // Wrapping changes a number only if it doesn't fit.
  claim (result.number.value() == number.value()) == @holds(number.value())

  laps = number.sub(@lowest()).shr(@width)
  Word { word_type: self, number: number.sub(laps.shl(@width)) }
}

// The same bits, read as a signed or an unsigned number.
pub fn Word.read_as(self, is_signed: Bool) -> Word {
  WordType { is_signed, width: @word_type.width }.wrap(@number)
}

// The word's bit pattern.
pub fn Word.bits(self) -> Nat {
  claim result.value() == @number.value().floor_mod(power(2, @word_type.width))

  @read_as(is_signed: false).number.magnitude
}

pub fn Word.has_bit(self, place: Size) -> Bool {
  require place < @word_type.width
  claim result == (bit(@number.value(), place) == 1)

  pattern = @bits()
  proof bitwise.low_bit_is_kept(pattern.value(), @number.value(), @word_type.width, place)
  proof bitwise.bit_is_parity_of_quotient(pattern.value(), place)
  pattern.has_bit(place)
}

// The fewest bits that hold a number. Zero takes one.
pub fn smallest_width(number: Integer, is_signed: Bool) -> Int {
  require is_signed or not number.negative
  claim result >= 1 and fits(number.value(), is_signed, result)
  claim result == 1 or not fits(number.value(), is_signed, result - 1)

  if not is_signed { return max(number.magnitude.bit_length(), 1) }

  // There's room for one more number below zero than above it.
  distance = if number.negative { number.add_int(1) } else { number }
  distance.magnitude.bit_length() + 1
}

pub fn WordType.can_hold(self, number: Integer) -> Bool {
  claim result == @holds(number.value())

  if number.sign() < 0 and not @is_signed { return false }
  needed = smallest_width(number, @is_signed)
  proof fits_wider(number.value(), @is_signed, needed, @width)
  needed <= @width
}

// Puts a number in a word of this type, made just wide enough for it. The word is signed if the
// type is, or if the number is negative.
pub fn WordType.widened_for(self, number: Integer) -> Word {
  claim result.number.value() == number.value()

  is_signed = @is_signed or number.negative
  needed = smallest_width(number, is_signed)
  proof fits_wider(number.value(), is_signed, needed, @width)
  WordType { is_signed, width: width_or_stop(max(@width, needed)) }.wrap(number)
}
