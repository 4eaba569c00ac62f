// The options that decide which types the parts of an expression get.
import ./word { WordType }

// A number that gets no type from the expression has the default one. With `promotes`, that type
// also plays the part of C's int.
pub data Typing { default_type: WordType, promotes: Bool = false }

pub fn Typing.is_below_int(self, word_type: WordType) -> Bool {
  @promotes and word_type.width < @default_type.width
}

// What an operator's type becomes.
pub fn Typing.promoted(self, word_type: WordType) -> WordType {
  if @is_below_int(word_type) { @default_type } else { word_type }
}
