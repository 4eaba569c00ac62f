// The options that decide which types the parts of an expression get.
import ./dialect { Dialect }
import ./literals { Literal }
import ./word { WordType }

// A number that gets no type from the expression has the default one. In C's dialect, that
// type also plays the part of C's int.
pub data Typing { default_type: WordType, dialect: Dialect }

pub fn Typing.is_below_int(self, word_type: WordType) -> Bool {
  @dialect is :c and word_type.width < @default_type.width
}

// What an operator's type becomes.
pub fn Typing.promoted(self, word_type: WordType) -> WordType {
  if @is_below_int(word_type) { @default_type } else { word_type }
}

// The type that C gives a number with no suffix, or int if it has none that's wide enough.
pub fn Typing.bare_type(self, literal: Literal) -> WordType {
  (int, number) = (@default_type, literal.number)
  for listed in [int, word.signed(32), word.signed(64)] {
    if listed != int and listed.width <= int.width { continue }
    if listed.can_hold(number) { return listed }
    unsigned = word.unsigned(listed.width)
    if not literal.is_decimal and unsigned.can_hold(number) { return unsigned }
  }

  int
}
