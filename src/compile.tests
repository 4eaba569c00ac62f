import ./inputs

fn operand_text(operand: Operand) -> Text {
  match operand {
    :constant(constant) => "{constant.number}{constant.word_type}"
    :input(position, lowest) => "@{position}{lowest.word_type}"
    :result_of(index) => "#{index}"
  }
}

fn listing(
  text: Str,
  typing: Typing = Typing { default_type: word.signed(32), dialect: :plain },
) -> Text {
  declared = inputs.parse_all(["a:u8", "b:i12=-5"])
  lines = instructions(syntax.parse(text, declared), typing).map(instruction => {
    action = match instruction.action {
      :convert(conversion, operand) =>
        "{operand_text(operand)} {if conversion.is_implied() { "to" } else { "as" }}"
      :apply(operation, left, right) =>
        "{operand_text(left)} {operation.operator().symbol} {operand_text(right)} in"
    }

    "{action} {instruction.word_type}"
  })

  lines.join(", ")
}

test "a number with no type takes one from around it, or else the default" {
  expect listing("1 + 2") == "1i32 + 2i32 in i32"
  expect listing("(1 << 3) * 2u12") == "1u12 << 3u2 in u12, #0 * 2u12 in u12"
  expect listing("7") == "7i32 as i32"
}

test "a count and the operand of a cast keep types of their own" {
  expect listing("1u4 << 20") == "1u4 << 20u5 in u4"
  expect listing("1 << 2u8") == "1i32 << 2u8 in i32"
  expect listing("1u4 rotl 5 - 2") == "5i32 - 2i32 in i32, 1u4 rotl #0 in u4"
  expect listing("0x1_0000_0000 as u64") == "4294967296u33 as u64"
  expect listing("(300 / 2) as u8") == "300i32 / 2i32 in i32, #0 as u8"
}

test "mixed types meet in the wider one, or in the unsigned one" {
  expect listing("1u8 + 2i12") == "1u8 to i12, #0 + 2i12 in i12"
  expect listing("1u12 + 2i8") == "2i8 to u12, 1u12 + #0 in u12"
  expect listing("-1i8 / 2u8") == "-1i8 to u8, #0 / 2u8 in u8"
  expect listing("2u8 / -1i8") == "-1i8 to u8, 2u8 / #0 in u8"
}

test "a number that doesn't fit its type is converted by a step" {
  expect listing("300u8") == "300u9 to u8"
  expect listing("1u8 + -1") == "-1i8 to u8, 1u8 + #0 in u8"
  expect listing("-128i8 + 0") == "-128i8 + 0i8 in i8"
}

test "negating subtracts from zero, and inverting flips the stated bits" {
  expect listing("-(5i8)") == "0i8 - 5i8 in i8"
  expect listing("~5i8") == "5i8 ^ -1i8 in i8"
  expect listing("9u8 & ~1") == "1u8 ^ 255u8 in u8, 9u8 & #0 in u8"
}

test "a name acts as a number of its type" {
  expect listing("b") == "@1i12 as i12"
  expect listing("a * 3 + b") == "@0u8 * 3u8 in u8, #0 to i12, #1 + @1i12 in i12"
  expect listing("1 << a") == "1i32 << @0u8 in i32"
  expect listing("-a") == "0u8 - @0u8 in u8"
}

fn kinds(text: Str, typing: Typing) -> List<Text> {
  instructions(syntax.parse(text, []), typing).map(instruction => match instruction.action {
    :convert(conversion, _) => "{conversion.name}"
    :apply(:binary(operator, _), _, _) => "{operator.symbol}"
    :apply(:complement, _, _) => "complement"
    :apply(:masked_and(mask), _, _) => "masked by #{mask.index}"
  })
}

test "each instruction says what kind it is" {
  typing = Typing { default_type: word.signed(16), dialect: :c }
  expect kinds("7", typing) == ["lone_value"]
  expect kinds("-(1 as u8) + 1i32", typing) == ["cast", "promotion", "-", "implied", "+"]
  expect kinds("1u16 & ~2", typing) == ["complement", "masked by #0"]
  expect kinds("1i16 & ~2 ^ -1", typing) == ["complement", "&", "^"]
}

fn promoted(text: Str) -> Text {
  listing(text, Typing { default_type: word.signed(16), dialect: :c })
}

test "promoting does a narrow operator in int, and a bare number follows it" {
  operator = each("+", "-", "*", "/", "%", "&", "^", "|")
  expect promoted("a {operator} 300") == "@0u8 to i16, #0 {operator} 300i16 in i16"
  expect promoted("a {operator} b") == "@0u8 to i16, @1i12 to i16, #0 {operator} #1 in i16"
}

test "promoting covers the prefixes and the left side of a shift" {
  expect promoted("-a") == "@0u8 to i16, 0i16 - #0 in i16"
  expect promoted("~a") == "@0u8 to i16, #0 ^ -1i16 in i16"
  shift = each("<<", ">>")
  expect promoted("a {shift} b") == "@0u8 to i16, #0 {shift} @1i12 in i16"
}

test "a type that's as wide as int isn't promoted, and is converted to directly" {
  expect promoted("~1u16") == "1u16 ^ 65535u16 in u16"
  expect promoted("b + 1u16") == "@1i12 to u16, #0 + 1u16 in u16"
  expect promoted("(1 + 2) * 3i17") == "1i16 + 2i16 in i16, #0 to i17, #1 * 3i17 in i17"
}

test "a rotation and a cast keep their types, and their results are promoted" {
  rotation = each("rotl", "rotr")
  expect promoted("(a {rotation} 1) + 1")
    == "@0u8 {rotation} 1u1 in u8, #0 to i16, #1 + 1i16 in i16"
  expect promoted("-(a as u4)") == "@0u8 as u4, #0 to i16, 0i16 - #1 in i16"
  expect promoted("(1 rotl 9) + a") == "1i16 rotl 9u4 in i16, @0u8 to i16, #0 + #1 in i16"
}

test "a count, a cast's operand and the answer aren't promoted, but the operators in them are" {
  expect promoted("a") == "@0u8 as u8"
  expect promoted("1 << a + 1") == "@0u8 to i16, #0 + 1i16 in i16, 1i16 << #1 in i16"
  expect promoted("(a + 1) as u8") == "@0u8 to i16, #0 + 1i16 in i16, #1 as u8"
}

test "with promotion, a bare number counts as the first of C's types that holds it" {
  (number, type_name) = each(
    ("32767", "i16"),
    ("32768", "i32"),
    ("0x8000", "u16"),
    ("0o100000", "u16"),
    ("-0x8000", "i16"),
    ("-0x8001", "i32"),
    ("2147483648", "i64"),
    ("0x80000000", "u32"),
    ("0x8000000000000000", "u64"),
    ("9223372036854775808", "i16"),
  )
  expect promoted(number).ends_with(type_name)
}

test "a bare number and a signed ~ of bare numbers then take their operator's type" {
  expect promoted("a + 40000") == "@0u8 to i32, #0 + 40000i32 in i32"
  expect promoted("1u32 & ~~15")
    == "15u32 ^ 4294967295u32 in u32, #0 ^ 4294967295u32 in u32, 1u32 & #1 in u32"
  expect promoted("~40000 as u8") == "40000i32 ^ -1i32 in i32, #0 as u8"
}
