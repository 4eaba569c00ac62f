// Ranges of whole numbers.
import big { Integer, Nat }
import ./exact { Exact, NeededType }
import ./word { WordType }

// The numbers from `low` to `high`, both included.
pub data Range { low: Integer, high: Integer }

// All the values of a type.
pub fn of_type(word_type: WordType) -> Range {
  Range { low: word_type.lowest(), high: word_type.highest() }
}

pub fn single(number: Integer) -> Range { Range { low: number, high: number } }

pub fn Range.has(self, number: Integer) -> Bool {
  @low.compare(number) <= 0 and number.compare(@high) <= 0
}

pub fn Range.is_single(self) -> Bool { @low.compare(@high) == 0 }

pub fn Range.negated(self) -> Range { Range { low: @high.neg(), high: @low.neg() } }

pub fn Range.plus(self, number: Integer) -> Range {
  Range { low: @low.add(number), high: @high.add(number) }
}

// The numbers that are in both ranges.
pub fn Range.overlap(self, other: Range) -> Range {
  Range {
    low: if @low.compare(other.low) > 0 { @low } else { other.low },
    high: if @high.compare(other.high) < 0 { @high } else { other.high },
  }
}

// Whether there are more than `limit` ways to choose a number from each range.
pub fn has_more_combinations(ranges: [Range], limit: Nat) -> Bool {
  var count = Nat.from_u64(1)
  for range in ranges {
    if count.compare(limit) > 0 { return true }
    count = count.mul(range.high.sub(range.low).add_int(1).magnitude)
  }

  count.compare(limit) > 0
}

// The lowest and the highest of a step's own results, which may be too long to write out.
pub data Extent { low: Exact, high: Exact }

pub fn Extent.new(only: Exact) -> Extent { Extent { low: only, high: only } }

pub fn Range.extent(take self) -> Extent {
  Extent { low: Exact { factor: @low }, high: Exact { factor: @high } }
}

// The ends in full, or none if a word of this type can't hold them both.
pub fn Extent.fitted(self, word_type: WordType) -> Range? {
  Range { low: try @low.fitted(word_type), high: try @high.fitted(word_type) }
}

// An end is kept in the form that first reached it.
pub fn Extent.include(edit self, number: Exact) {
  if number.compare(@low) < 0 { @low = number }
  if number.compare(@high) > 0 { @high = number }
}

// The narrowest type that holds both ends. It keeps the stated sign unless one is negative.
pub fn Extent.smallest_type(self, stated: WordType) -> NeededType {
  for_low = @low.smallest_type(stated.is_signed)
  for_high = @high.smallest_type(for_low.is_signed)
  if for_low.width.compare(for_high.width) > 0 { for_low } else { for_high }
}
