// The expression with parentheses around every operation, or else its mistake.
fn grouped(text: Str) -> Text {
  declared = inputs.parse_all(["a:u8", "ask:i4", "_1:u8=7"])
  nodes = parse(text, declared) catch e { return "{e.offset}: {e.message}" }
  var shown = List<Text>()
  for node in nodes {
    shown.push(match node.form {
      :literal(literal) => "{literal.number}"
      :name(position, _) => declared[position].name
      :prefixed(prefix, operand) => "({prefix.name} {shown[operand]})"
      :cast(operand, target) => "({shown[operand]} as {target})"
      :binary(operator, left, right) => "({shown[left]} {operator.symbol} {shown[right]})"
    })
  }

  shown[shown.size - 1]
}

test "operators bind as in C, and from the left" {
  expect grouped("1|2^3&4<<5+6*7") == "(1 | (2 ^ (3 & (4 << (5 + (6 * 7))))))"
  expect grouped("1*2+3>>4&5^6|7") == "((((((1 * 2) + 3) >> 4) & 5) ^ 6) | 7)"
  expect grouped("1 - 2 + 3 - 4") == "(((1 - 2) + 3) - 4)"
  expect grouped("1 / 2 % 3 * 4") == "(((1 / 2) % 3) * 4)"
  expect grouped("1 rotl 2 << 3 rotr 4 + 5") == "(((1 rotl 2) << 3) rotr (4 + 5))"
  expect grouped(" ( 1 + 2 ) * ((3)) ") == "((1 + 2) * 3)"
}

test "a prefix binds before a cast, and a cast before the rest" {
  expect grouped("2 * ~1 as u8 as i4") == "(2 * (((invert 1) as u8) as i4))"
  expect grouped("-(1) * 2") == "((negate 1) * 2)"
}

test "a minus sign before a number is part of it" {
  expect grouped("-128i8") == "-128"
  expect grouped("1 - -2") == "(1 - -2)"
  expect grouped("1 -2") == "(1 - 2)"
  expect grouped("--2") == "(negate -2)"
}

test "any kind of blank may separate two tokens" {
  blank = each(" ", "\t", "\n", "\r\n", "\u{c}")
  expect grouped(["", "-", "1", "as", "u8", "rotl", "(", "2", ")", ""].join(blank))
    == "((-1 as u8) rotl 2)"
}

test "a node's span has its operands' parentheses, but not its own" {
  text = "((1 + 2) * ~(3))"
  sources = parse(text, []).map(node => "{text[node.span.start..node.span.end]}")
  expect sources == ["1", "2", "1 + 2", "3", "~(3)", "(1 + 2) * ~(3)"]
}

test "a mistake says where it is" {
  expect grouped("") == "0: expected a number"
  expect grouped("1 + é") == "4: expected a number"
  expect grouped("()") == "1: expected a number"
  expect grouped("1 2") == "2: expected an operator"
  expect grouped("1 rotl2") == "2: expected an operator"
  expect grouped("1 + (2") == "4: this ( is never closed"
  expect grouped("1 + 2)") == "5: this ) has no ("
  expect grouped("1 as int") == "5: expected a type such as u12 or i24"
  expect grouped("2 + 1u0") == "4: a word needs at least one bit"
}

test "a name is an operand, and a minus sign is never part of it" {
  expect grouped("a*ask+_1") == "((a * ask) + _1)"
  expect grouped("-a as i9 - -ask") == "(((negate a) as i9) - (negate ask))"
}

test "a name has to be declared" {
  name = each("b", "A", "aa", "a1", "asu8", "a_name_of_more_than_sixteen_bytes")
  expect grouped("a + {name}") == "4: expected a number or an input, but no --input declares {name}"
}

test "a word that can't be a name isn't taken for an undeclared input" {
  expect grouped("1 + {each("u8", "i0", "as", "rotl", "rotr")}") == "4: expected a number"
}

test "any text is parsed or refused" (text: Text) { expect not grouped(text).is_empty() }

expect Operator.all.all(operator => loosest < operator.precedence < tightest)
