// The variables that --input declares, such as adc:u16=0..4095.
import big { Integer }
import ./literals
import ./range { Range }
import ./word { Word, WordType }

// With no `ends`, it takes all of its type's values. Those aren't worked out unless an expression
// names it, since they may be more than memory can hold.
pub type Input { pub readonly name: Text, pub readonly word_type: WordType, ends: Range? }
  claim if @ends is some(ends) {
    ends.low.value() <= ends.high.value()
      and @word_type.holds(ends.low.value())
      and @word_type.holds(ends.high.value())
  }

pub fn Input.range(self) -> Range {
  claim @has_range(result) and result.low.value() <= result.high.value()

  @ends else range.of_type(@word_type)
}

// Whether this is the range that was declared, or else that of the input's type.
pub spec fn Input.has_range(self, found: Range) -> Bool {
  if @ends is some(ends) { return found == ends }
  (low, high) = (found.low.value(), found.high.value())
  @word_type.holds(low)
    and @word_type.holds(high)
    and not @word_type.holds(low - 1)
    and not @word_type.holds(high + 1)
}

pub fn Input.lowest(self) -> Word {
  claim @starts_at(result)

  @word_type.wrap(if @ends is some(ends) { ends.low } else { @word_type.lowest() })
}

// Whether the word has the input's type and its lowest value.
pub spec fn Input.starts_at(self, word: Word) -> Bool {
  word.word_type == @word_type
    and if @ends is some(ends) {
      word.number.value() == ends.low.value()
    } else {
      not @word_type.holds(word.number.value() - 1)
    }
}

// Every type has at least two values.
pub fn Input.is_ranged(self) -> Bool { not (@ends is some(ends) and ends.is_single()) }

pub data BadDeclaration { declaration: Text, message: Text }

table Mistake   | message: Str {
  malformed     | "expected a declaration such as a:u8, vref:u16=3300 or adc:u16=0..4095"
  not_a_name    | "a name is letters, digits and _, and can't look like a number, a type or an operator"
  repeated_name | "that name is already declared"
  not_an_end    | "expected an end with no type, such as 200, -40 or 0xff"
  outside_type  | "an end doesn't fit the type"
  wrong_order   | "the lower end has to come first"
}

pub fn parse_all(declarations: [Text]) -> List<Input> {
  var inputs = List<Input>(), names = Set<Text>()
  for declaration in declarations {
    input = parse(declaration, names) catch e {
      message = match e {
        Mistake(mistake) => mistake.message
        literals.Mistake(mistake) => mistake.message
      }

      fail BadDeclaration { declaration, message }
    }

    names.add(input.name)
    inputs.push(input)
  }

  inputs
}

fn parse(declaration: Str, taken: Set<Text>) -> Input {
  (name, some(rest)) = declaration.cut(':') else fail Mistake.malformed
  if not literals.is_name(name) { fail Mistake.not_a_name }
  if taken.has(name) { fail Mistake.repeated_name }

  (type_name, values) = rest.cut('=')
  word_type = literals.parse_type(type_name)
  (first, second) = (values else return Input { name, word_type, ends: none }).cut_text("..")
  (low, high) = (parse_end(first, word_type), parse_end(second else first, word_type))
  if low.compare(high) > 0 { fail Mistake.wrong_order }
  Input { name, word_type, ends: Range { low, high } }
}

fn parse_end(text: Str, word_type: WordType) -> Integer {
  digits = text.trim_prefix("-")
  if digits.get(0) is not some('0'..='9') { fail Mistake.not_an_end }
  literal = literals.parse_number(digits) catch mistake {
    if mistake is :leading_zero { fail mistake }
    fail Mistake.not_an_end
  }

  if literal.suffix is not none { fail Mistake.not_an_end }
  end = if text.starts_with("-") { literal.number.neg() } else { literal.number }
  if not word_type.can_hold(end) { fail Mistake.outside_type }
  end
}
