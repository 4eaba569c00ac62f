// Ranges of whole numbers.
import big { Integer }
import ./word { WordType }

// The numbers from `low` to `high`, both included.
pub data Range { low: Integer, high: Integer }

// All the values of a type.
pub fn of_type(word_type: WordType) -> Range {
  Range { low: word_type.lowest(), high: word_type.highest() }
}

pub fn Range.is_single(self) -> Bool { @low.compare(@high) == 0 }
