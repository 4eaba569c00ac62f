// The grammar in README.md, which the parser's claims are written in. None of this is run.
//
// Each `past` function reads something at `from`, after any blanks. It gives the offset where that
// ends, or none if the text has something else there.
part of syntax

// Whether the whole text is the last node, and each node's span is that node.
pub spec fn is_spelled_by(nodes: [Node], text: Str, inputs: [Input]) -> Bool {
  whole = nodes.last() else return false
  past_operand(text, 0, whole, 0) is some(end)
    and token_start(text, end) == text.size
    and are_in_place(nodes, text, inputs)
}

spec fn are_in_place(nodes: [Node], text: Str, inputs: [Input]) -> Bool {
  every index, node in nodes {
    past_form(text, node.span.start, node.form, nodes[..index], inputs) == node.span.end
  }
}

// An operator's left side may bind as loosely as it does, but not its right, so they group from the
// left.
spec fn past_form(text: Str, from: Int, form: Form, earlier: [Node], inputs: [Input]) -> Int? {
  match form {
    :literal(literal) => past_literal(text, from, literal)
    :name(position, lowest) => past_name(text, from, try inputs.get(position), lowest)
    :prefixed(prefix, operand) => past_operand(
      text,
      try past_prefix(text, from, prefix),
      try earlier.get(operand),
      prefix_level,
    )
    :cast(operand, target) => {
      operand_end = try past_operand(text, from, try earlier.get(operand), cast_level)
      past_type(text, try past_token(text, operand_end, "as"), target)
    }
    :binary(operator, left, right) => {
      middle = try past_left_side(text, from, try earlier.get(left), operator)
      past_operand(text, middle, try earlier.get(right), level_of(operator) + 1)
    }
  }
}

spec fn past_left_side(text: Str, from: Int, left: Node, operator: Operator) -> Int? {
  past_token(text, try past_operand(text, from, left, level_of(operator)), operator.symbol)
}

// Reads the node inside any number of parentheses. With none, it has to bind as tightly as `level`.
spec fn past_operand(text: Str, from: Int, node: Node, level: Int) -> Int? {
  decreases text.size - from

  if token_start(text, from) == node.span.start {
    return if node.form.level() >= level { node.span.end } else { none }
  }

  inner_end = try past_operand(text, try past_token(text, from, "("), node, 0)
  past_token(text, inner_end, ")")
}

const prefix_level = 8
const cast_level = 7

spec fn Form.level(self) -> Int {
  match self {
    :literal(_) | :name(_, _) | :prefixed(_, _) => prefix_level
    :cast(_, _) => cast_level
    :binary(operator, _, _) => level_of(operator)
  }
}

spec fn level_of(operator: Operator) -> Int {
  match operator {
    :multiply | :divide | :remainder => 6
    :add | :subtract => 5
    :shift_left | :shift_right | :rotate_left | :rotate_right => 4
    :bit_and => 3
    :bit_xor => 2
    :bit_or => 1
  }
}

// A minus sign before a number is part of it, and not a prefix.
spec fn past_prefix(text: Str, from: Int, prefix: Prefix) -> Int? {
  if prefix is :invert { return past_token(text, from, "~") }
  end = try past_token(text, from, "-")
  if text.bytes.get(token_start(text, end)) is some('0'..='9') { none } else { end }
}

spec fn past_literal(text: Str, from: Int, literal: Literal) -> Int? {
  sign_end = past_token(text, from, "-")
  start = token_start(text, sign_end else from)
  digits = try word_at(text, start)
  is_right = literals.parse_number(digits) returns found
    and literal.is_decimal == found.is_decimal
    and literal.suffix == found.suffix
    and literal.number.value() == (if sign_end is none { 1 } else { -1 }) * found.number.value()
  if is_right { start + digits.size } else { none }
}

spec fn past_name(text: Str, from: Int, input: Input, lowest: Word) -> Int? {
  start = token_start(text, from)
  name = try word_at(text, start)
  if name == input.name and input.starts_at(lowest) { start + name.size } else { none }
}

spec fn past_type(text: Str, from: Int, target: WordType) -> Int? {
  start = token_start(text, from)
  name = try word_at(text, start)
  if literals.parse_type(name) returns found and found == target { start + name.size } else { none }
}

spec fn word_at(text: Str, start: Int) -> Str? {
  if 0 <= start <= text.size { text.slice(start, text.bytes.skip(start, word_bytes)) } else { none }
}

spec fn past_token(text: Str, from: Int, token: [u8]) -> Int? {
  start = token_start(text, from)
  if appears_at(text, token, start) { start + token.size } else { none }
}

spec fn token_start(text: Str, from: Int) -> Int {
  claim result >= from

  if 0 <= from <= text.size { text.bytes.skip(from, blanks) } else { from }
}
