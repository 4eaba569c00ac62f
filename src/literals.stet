// Reads the words of an expression: numbers such as 0xfff_u12, types such as i24, and names.
import big { Integer, Nat }
import system
import ./word { Width, WordType }

pub data Literal { number: Integer, is_decimal: Bool, suffix: WordType? }

pub table Mistake | message: Str {
  not_a_type      | "expected a type such as u12 or i24"
  zero_width      | "a word needs at least one bit"
  vast_width      | "no memory could hold a word that wide"
  not_a_number    | "expected a number such as 200, 0xff, 0b101 or 5u12"
  leading_zero    | "a leading zero could mean octal, so write 0o17 for that, or leave it out"
}

pub fn parse_type(text: Str) -> WordType {
  digits = text.strip_prefix("u") else text.strip_prefix("i") else fail Mistake.not_a_type
  number = Nat.parse_decimal(digits, system.no_limit) else fail Mistake.not_a_type
  if number.is_zero() { fail Mistake.zero_width }
  count = number.to_integer().to_int() else fail Mistake.vast_width
  width = Width.of(count) else fail Mistake.vast_width
  WordType { is_signed: text.starts_with("i"), width }
}

pub const word_bytes = ascii_set_where(c => c is '0'..='9' | 'a'..='z' | 'A'..='Z' | '_')

// Whether an input may be called this. `u0` looks like a type, though it's refused as one.
pub fn is_name(text: Str) -> Bool {
  first = text.get(0) else return false
  looks_like_type =
    type_letters.has(first) and text.size > 1 and text.bytes[1..].all(c => c.is_digit())
  text.bytes.all(c => word_bytes.has(c))
    and not first.is_digit()
    and not looks_like_type
    and text is not "as" | "rotl" | "rotr"
}

// Neither letter is a digit in any radix that's allowed.
const type_letters = ascii_set("ui")

pub fn parse_number(text: Str) -> Literal {
  suffix_start = text.find_in(type_letters) else text.size
  bare = parse_digits(text[..suffix_start].lower_ascii())
  if suffix_start == text.size { return bare }
  Literal { ..bare, suffix: parse_type(text[suffix_start..]) }
}

fn parse_digits(text: Str) -> Literal {
  radix = match text.first_bytes(2) {
    "0x" => 16
    "0o" => 8
    "0b" => 2
    else => 10
  }

  digits = (if radix == 10 { text } else { text[2..] }).replace("_", "")
  number = Nat.parse_radix(digits, radix, system.no_limit) else fail Mistake.not_a_number
  if radix == 10 and digits.size > 1 and digits.starts_with("0") { fail Mistake.leading_zero }
  Literal { number: number.to_integer(), is_decimal: radix == 10, suffix: none }
}
