// The input's type and its ends, or else what's wrong with the last declaration.
fn declared(declarations: [Text]) -> Text {
  inputs = parse_all(declarations) catch e { return "{e.declaration}: {e.message}" }
  shown = inputs.map(input => {
    kind = if input.is_ranged() { "ranged" } else { "fixed" }
    "{input.name} {input.word_type} {input.range().low} {input.range().high} {kind}"
  })

  shown.join(", ")
}

fn is_refused(declaration: Text, message: Str) -> Bool {
  declared([declaration]) == "{declaration}: {message}"
}

test "an input takes a range, one value or all of its type's" {
  expect declared(["adc:u16=0..4095"]) == "adc u16 0 4095 ranged"
  expect declared(["a:u8", "b:i8", "c:i1"])
    == "a u8 0 255 ranged, b i8 -128 127 ranged, c i1 -1 0 ranged"
  expect declared([each("vref:u16=3300", "vref:u16=3300..0xce4")]) == "vref u16 3300 3300 fixed"
}

test "an end may be negative, and in any radix" {
  expect declared(["t:i8=-0x80..-0b1_1"]) == "t i8 -128 -3 ranged"
  expect declared(["t:u8=-0..0o17"]) == "t u8 0 15 ranged"
}

test "a name is letters, digits and underscores, and its case matters" {
  name = each("_", "u", "i", "U8", "u8x", "u_8", "ask", "AS", "rotl2", "x_9")
  expect declared(["{name}:u1"]) == "{name} u1 0 1 ranged"
  expect declared(["a:u1=0", "A:u1=1"]) == "a u1 0 0 fixed, A u1 1 1 fixed"
}

test "a name can't be a number, a type or an operator" {
  name =
    each("", "9a", "as", "rotl", "rotr", "u8", "i200", "u0", "u99999999999999999999", "é", "a b")
  expect is_refused("{name}:u8", Mistake.not_a_name.message)
}

test "malformed declarations" {
  expect is_refused(each("", "a", "a=5"), Mistake.malformed.message)
  expect is_refused(each("a:", "a:8", "a: u8", "a:u8:u8"), literals.Mistake.not_a_type.message)
  expect is_refused("a:u8=010", literals.Mistake.leading_zero.message)
}

test "malformed ends" {
  ends =
    each("", "..", "1..", "..1", "1...3", "1..2..3", "1..=2", "5u8", "+5", "--5", "_5", "1 ", "b")
  expect is_refused("a:u8={ends}", Mistake.not_an_end.message)
}

test "the ends have to fit the type, and be in order" {
  expect is_refused(each("a:u8=256", "a:u8=-1..5", "a:i8=0..0xff"), Mistake.outside_type.message)
  expect is_refused("a:i8=-1..-2", Mistake.wrong_order.message)
}

expect declared(["a:u8", "b:u8", "a:i4=1"]) == "a:i4=1: that name is already declared"
