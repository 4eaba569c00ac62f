// The result of one operation before it's wrapped, and the width that it needs.
import big { Integer, Nat, power }
import ./word { Word, WordType, fits }

// The number factor * 2^exponent. Only a left shift has an exponent. Keeping it apart lets a shift
// by a count that has itself wrapped, such as 2^64 - 1, be measured without being carried out.
pub data Exact { factor: Integer, exponent: Nat = Nat.zero() }

pub spec fn Exact.value(self) -> Int { @factor.value() * power(2, @exponent.value()) }

// The type that a result needs. Unlike a WordType, it may be too wide for any memory.
pub data NeededType { is_signed: Bool, width: Nat }

pub NeededType is Shown {
  fn text(self) -> Text { "{if @is_signed { "i" } else { "u" }}{@width}" }
}

// Whether this type holds the number and no narrower one does. It has to keep the sign of the
// stated type, unless the number is negative.
pub spec fn NeededType.is_smallest_for(self, number: Int, stated: WordType) -> Bool {
  width = @width.value()
  @is_signed == (stated.is_signed or number < 0)
    and width >= 1
    and fits(number, @is_signed, width)
    and every narrower in 1..width { not fits(number, @is_signed, narrower) }
}

// The number in full, or none if that would take a shift by more than `max_shift`.
pub fn Exact.written_out(self, max_shift: Size) -> Integer? {
  claim if result is some(number) { number.value() == @value() }
  claim (result is not none) == (@factor.value() == 0 or @exponent.value() <= max_shift)

  if @factor.is_zero() or @exponent.is_zero() { return @factor }
  shift = try @exponent.to_u64()
  if shift > u64(max_shift) { return none }
  @factor.shl(Int(shift))
}

// The number in full, or none if a word of this type can't hold it.
pub fn Exact.fitted(self, word_type: WordType) -> Integer? {
  claim (result is not none) == word_type.holds(@value())
  claim if result is some(number) { number.value() == @value() }

  proof @is_near_if_held(word_type)
  number = try @written_out(word_type.width)
  if word_type.can_hold(number) { number } else { none }
}

// Returns -1, 0 or 1, as `Integer.compare` does. No shift is longer than the other factor.
pub fn Exact.compare(self, other: Exact) -> Int {
  claim result == order(@value(), other.value())

  match @exponent.compare(other.exponent) {
    0 => @factor.compare(other.factor)
    1 => compare_to_less_shifted(self, other)
    else => -compare_to_less_shifted(other, self)
  }
}

spec fn order(a: Int, b: Int) -> Int {
  if a < b { -1 } else if a == b { 0 } else { 1 }
}

fn compare_to_less_shifted(far: Exact, near: Exact) -> Int {
  proved require far.exponent.value() > near.exponent.value()
  claim result == order(far.value(), near.value())

  exponent = far.exponent.checked_sub(near.exponent) else panic("the first is shifted further")
  proof big.exponents_add(2, exponent.value(), near.exponent.value())
  length = near.factor.magnitude.bit_length()
  proof if exponent.value() > length {
    shift_outgrows(far.factor.value(), exponent.value(), length)
  }

  if (Exact { factor: far.factor, exponent }).written_out(length) is some(number) {
    return number.compare(near.factor)
  }

  far.factor.sign()
}

// What a word of this type keeps of the number.
pub fn Exact.wrapped(self, word_type: WordType) -> Word {
  claim result.word_type == word_type
  claim result.is_reduction_of(@value())
  claim (result.number.value() == @value()) == word_type.holds(@value())

  match @written_out(word_type.width) {
    some(number) => word_type.wrap(number)
    none => {
      proof shifted_out(@factor.value(), @exponent.value(), word_type.width)
      word_type.wrap(Integer.from_int(0))
    }
  }
}

// The narrowest type that holds the number. It's unsigned only if `is_signed` is false and the
// number isn't negative.
pub fn Exact.smallest_type(self, is_signed: Bool) -> NeededType {
  claim result.is_signed == (is_signed or @value() < 0)
  claim result.width.value() >= 1 and fits(@value(), result.is_signed, result.width.value())
  claim result.width.value() == 1 or not fits(@value(), result.is_signed, result.width.value() - 1)

  needs_sign = is_signed or @factor.negative
  factor_width = Nat.from_u64(u64(word.smallest_width(@factor, needs_sign)))
  proof shift_adds_width(@factor.value(), @exponent.value(), needs_sign, factor_width.value())
  width = if @factor.is_zero() { factor_width } else { factor_width.add(@exponent) }
  NeededType { is_signed: needs_sign, width }
}

// The type that the number needs, or none if `word_type` holds it already.
pub fn Exact.shortfall(self, word_type: WordType) -> NeededType? {
  claim (result is none) == word_type.holds(@value())
  claim if result is some(needed) { needed.is_smallest_for(@value(), word_type) }

  needed = @smallest_type(word_type.is_signed)
  proof word.fits_wider(@value(), needed.is_signed, needed.width.value(), word_type.width)

  is_wider = needed.width.compare(Nat.from_u64(u64(word_type.width))) > 0
  if is_wider or needed.is_signed != word_type.is_signed { needed } else { none }
}

// A number that a word holds can be written out with a shift of at most the word's width.
pub proof fn Exact.is_near_if_held(self, word_type: WordType) {
  claim if word_type.holds(@value()) {
    @factor.value() == 0 or @exponent.value() <= word_type.width
  }

  if @factor.value() != 0 and @exponent.value() > word_type.width {
    shifted_out(@factor.value(), @exponent.value(), word_type.width)
  }
}

// A shift past the top of a word leaves only zeros in it, and a result that the word can't hold.
proof fn shifted_out(factor: Int, exponent: Int, width: Int) {
  require factor != 0, 1 <= width < exponent
  claim big.is_congruent(0, factor * power(2, exponent), power(2, width))
  claim not fits(factor * power(2, exponent), true, width)
  claim not fits(factor * power(2, exponent), false, width)
}

// Each place that a number is shifted left adds one bit to its smallest width, unless it's zero.
proof fn shift_adds_width(factor: Int, exponent: Int, is_signed: Bool, width: Int) {
  require exponent >= 0, width >= 1
  require fits(factor, is_signed, width), width == 1 or not fits(factor, is_signed, width - 1)
  claim fits(factor * power(2, exponent), is_signed, width + exponent)
  claim factor == 0
    or width + exponent == 1
    or not fits(factor * power(2, exponent), is_signed, width + exponent - 1)

  if exponent > 0 { shift_adds_width(factor, exponent - 1, is_signed, width) }
}

proof fn shift_outgrows(factor: Int, exponent: Int, length: Int) {
  require 0 <= length <= exponent
  claim if factor > 0 { factor * power(2, exponent) >= power(2, length) }
  claim if factor < 0 { factor * power(2, exponent) <= -power(2, length) }
}
