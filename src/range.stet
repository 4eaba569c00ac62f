// Ranges of whole numbers.
import big { Integer, Nat }
import ./exact { Exact, NeededType }
import ./word { WordType }

// The numbers from `low` to `high`, both included.
pub data Range { low: Integer, high: Integer }

pub spec fn Range.holds(self, number: Int) -> Bool { @low.value() <= number <= @high.value() }

pub spec fn are_in_order(ranges: [Range]) -> Bool {
  every range in ranges { range.low.value() <= range.high.value() }
}

// All the values of a type.
pub fn of_type(word_type: WordType) -> Range {
  Range { low: word_type.lowest(), high: word_type.highest() }
}

pub fn single(number: Integer) -> Range { Range { low: number, high: number } }

pub fn empty() -> Range {
  Range { low: Integer.from_int(1), high: Integer.from_int(0) }
}

pub fn Range.is_empty(self) -> Bool { @low.compare(@high) > 0 }

pub fn Range.has(self, number: Integer) -> Bool {
  @low.compare(number) <= 0 and number.compare(@high) <= 0
}

pub fn Range.is_single(self) -> Bool { @low.compare(@high) == 0 }

pub fn Range.negated(self) -> Range { Range { low: @high.neg(), high: @low.neg() } }

pub fn Range.plus(self, number: Integer) -> Range {
  Range { low: @low.add(number), high: @high.add(number) }
}

// The numbers that are in both ranges.
pub fn Range.overlap(self, other: Range) -> Range {
  Range {
    low: if @low.compare(other.low) > 0 { @low } else { other.low },
    high: if @high.compare(other.high) < 0 { @high } else { other.high },
  }
}

// Whether there are more than `limit` ways to choose a number from each range.
pub fn has_more_combinations(ranges: [Range], limit: Nat) -> Bool {
  proved require are_in_order(ranges)
  claim result == (combination_count(ranges) > limit.value())

  var count = Nat.from_u64(1)
  for done, range in ranges {
    invariant count.value() == combination_count(ranges[..done])

    proof count_only_grows(ranges, done)
    if count.compare(limit) > 0 { return true }
    count = count.mul(range.high.sub(range.low).add_int(1).magnitude)
  }

  count.compare(limit) > 0
}

pub spec fn combination_count(ranges: [Range]) -> Int {
  last = ranges.last() else return 1
  combination_count(ranges[..ranges.size - 1]) * (last.high.value() - last.low.value() + 1)
}

proof fn count_only_grows(ranges: [Range], done: Int) {
  require are_in_order(ranges), 0 <= done <= ranges.size
  claim 1 <= combination_count(ranges[..done]) <= combination_count(ranges)
  decreases ranges.size

  if ranges.size > 0 {
    count_only_grows(ranges[..ranges.size - 1], min(done, ranges.size - 1))
  }
}

// The lowest and the highest of a step's own results, which may be too long to write out.
pub data Extent { low: Exact, high: Exact }

pub spec fn Extent.holds(self, number: Int) -> Bool { @low.value() <= number <= @high.value() }

pub spec fn Extent.fits(self, word_type: WordType) -> Bool {
  @fits_in(word_type.is_signed, word_type.width)
}

pub spec fn Extent.fits_in(self, is_signed: Bool, width: Int) -> Bool {
  word.fits(@low.value(), is_signed, width) and word.fits(@high.value(), is_signed, width)
}

pub fn Extent.new(only: Exact) -> Extent { Extent { low: only, high: only } }

pub fn Range.extent(take self) -> Extent {
  Extent { low: Exact { factor: @low }, high: Exact { factor: @high } }
}

// The ends in full, or none if a word of this type can't hold them both.
pub fn Extent.fitted(self, word_type: WordType) -> Range? {
  claim (result is not none) == @fits(word_type)
  claim if result is some(ends) {
    ends.low.value() == @low.value() and ends.high.value() == @high.value()
  }

  Range { low: try @low.fitted(word_type), high: try @high.fitted(word_type) }
}

// An end is kept in the form that first reached it.
pub fn Extent.include(edit self, number: Exact) {
  claim @low.value() == min((old self).low.value(), number.value())
  claim @high.value() == max((old self).high.value(), number.value())

  if number.compare(@low) < 0 { @low = number }
  if number.compare(@high) > 0 { @high = number }
}

// The narrowest type that holds both ends. It keeps the stated sign unless one is negative.
pub fn Extent.smallest_type(self, stated: WordType) -> NeededType {
  proved require @low.value() <= @high.value()
  claim result.is_signed == (stated.is_signed or @low.value() < 0)
  claim result.width.value() >= 1 and @fits_in(result.is_signed, result.width.value())
  claim every narrower in 1..result.width.value() { not @fits_in(result.is_signed, narrower) }

  for_low = @low.smallest_type(stated.is_signed)
  for_high = @high.smallest_type(for_low.is_signed)
  proof wider_end_decides(self, for_low.is_signed, for_low.width.value(), for_high.width.value())
  if for_low.width.compare(for_high.width) > 0 { for_low } else { for_high }
}

proof fn wider_end_decides(extent: Extent, is_signed: Bool, for_low: Int, for_high: Int) {
  spec low = extent.low.value()
  spec high = extent.high.value()
  spec width = max(for_low, for_high)

  require word.fits(low, is_signed, for_low),
    for_low == 1 or not word.fits(low, is_signed, for_low - 1)
  require word.fits(high, is_signed, for_high),
    for_high == 1 or not word.fits(high, is_signed, for_high - 1)

  claim extent.fits_in(is_signed, width)
  claim every narrower in 1..width { not extent.fits_in(is_signed, narrower) } by {
    word.fits_wider(low, is_signed, narrower, for_low - 1)
  }
}
