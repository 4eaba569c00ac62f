// Parses an expression. It keeps its own stacks and doesn't recurse, so nesting has no limit.
part grammar, proofs/syntax

import scan
import ./inputs { Input }
import ./literals { Literal, word_bytes }
import ./operators { Operator }
import ./program { Span }
import ./word { Word, WordType }

pub type Prefix = negate | invert

// A name has its input's position and lowest value. Each other Size is the index of an earlier
// node.
pub type Form =
  | literal(Literal)
  | name(position: Size, lowest: Word)
  | prefixed(Prefix, Size)
  | cast(Size, WordType)
  | binary(Operator, Size, Size)

pub data Node { form: Form, span: Span }

pub spec fn Form.has_operand(self, node: Int) -> Bool {
  match self {
    :literal(_) | :name(_, _) => false
    :prefixed(_, operand) | :cast(operand, _) => node == operand
    :binary(_, left, right) => node == left or node == right
  }
}

// Whether the operands are different nodes, and all before `end`.
pub spec fn Form.uses_only_before(self, end: Int) -> Bool {
  match self {
    :literal(_) | :name(_, _) => true
    :prefixed(_, operand) | :cast(operand, _) => operand < end
    :binary(_, left, right) => left < right < end
  }
}

// Whether each node comes after its operands, and shares them with no other.
pub spec fn is_tree(nodes: [Node]) -> Bool {
  every index, node in nodes {
    node.form.uses_only_before(index) and every operand in 0..index {
      if node.form.has_operand(operand) { is_unused(operand, nodes[..index]) }
    }
  }
}

pub spec fn is_unused(operand: Int, nodes: [Node]) -> Bool {
  every node in nodes { not node.form.has_operand(operand) }
}

// A node that's waiting to be used. Its span takes in any parentheses around it.
data Parsed { node: Size, span: Span }

// Something that has been read, and is waiting for the operand on its right.
type Pending =
  | parenthesis(start: Size)
  | prefix(Prefix, start: Size)
  | infix(Operator, left: Parsed)

// `at` is the offset of the first byte that hasn't been read.
type Parser {
  text: Str,
  inputs: [Input],
  at: Size = 0,
  nodes: List<Node> = [],
  pending: List<Pending> = [],
}
  claim @at <= @text.size

const blanks = ascii_set(" \t\n\r\u{c}")

// Returns the nodes in the order that they're evaluated, so the whole expression is the last.
pub fn parse(text: Str, inputs: [Input]) -> List<Node> fails scan.ParseError {
  claim if succeeds { result.size > 0 and is_tree(result) }
  claim if succeeds { is_spelled_by(result, text, inputs) }

  var parser = Parser { text, inputs }
  var operand = parser.read_operand()
  while parser.skip_blanks() is not none {
    invariant parser.text == text
      and parser.inputs == inputs
      and parser.has_just_read(operand, tightest)
    invariant token_start(text, parser.at) == token_start(text, operand.span.end)

    if parser.eat("as") {
      operand = parser.read_cast(operand)
    } else if parser.eat(")") {
      operand = parser.close_parenthesis(operand)
    } else {
      operator = parser.read_operator()
      left = parser.apply_pending(operand, operator.precedence)
      parser.pending.push(:infix(operator, left))
      operand = parser.read_operand()
    }
  }

  _ = parser.apply_pending(operand, loosest)
  if parser.pending.last() is some(:parenthesis(start)) {
    fail parser.error_at(start, "this ( is never closed")
  }

  take parser.nodes
}

// The inputs that the expression names, in the order that they were declared.
pub fn named_inputs(text: Str, declared: [Input]) -> List<Input> fails scan.ParseError {
  claim if declared.size == 0 { succeeds and result.size == 0 }
  claim if parse(text, declared) returns _ { succeeds }

  // This saves parsing twice when there's nothing to find.
  if declared.is_empty() { return [] }

  var positions = Set<Int>(), named = List<Input>()
  for node in parse(text, declared) {
    if node.form is :name(position, _) { positions.add(position) }
  }

  for position, input in declared {
    if positions.has(position) { named.push(input) }
  }

  named
}

// These are below and above the precedence of every infix operator.
const loosest = 0
const tightest = 7

// Reads a number or a name, and sets aside the parentheses and prefixes before it.
fn Parser.read_operand(edit self) -> Parsed {
  proved require @wants_operand()
  claim if succeeds { @has_just_read(result, tightest) and @at == result.span.end }

  loop {
    invariant @wants_operand()

    _ = @skip_blanks()
    start = @at
    if @eat("(") {
      @pending.push(:parenthesis(start))
    } else if @eat("~") {
      @pending.push(:prefix(:invert, start))
    } else if @eat("-") {
      // The sign belongs to the number, or -128i8 would lose information on its way.
      if @is_at_number() { return @read_number(start, is_negative: true) }
      @pending.push(:prefix(:negate, start))
    } else if @is_at_number() {
      return @read_number(start, is_negative: false)
    } else {
      return @read_name()
    }
  }
}

fn Parser.is_at_number(edit self) -> Bool { @skip_blanks() is some('0'..='9') }

fn Parser.read_number(edit self, start: Size, is_negative: Bool) -> Parsed {
  proved require @is_in_order(@nodes.size)
    and @follows_text()
    and start == operand_start(@text, @pending, @nodes)
  proved require (past_token(@text, start, "-") is not none) == is_negative
  proved require @at == token_start(@text, past_token(@text, start, "-") else start)
  claim if succeeds { @has_just_read(result, tightest) and @at == result.span.end }

  var literal = literals.parse_number(@eat_word()) catch mistake {
    fail @error_at(start, mistake.message)
  }

  if is_negative { literal.number = literal.number.neg() }
  @add(:literal(literal), start, @at)
}

fn Parser.read_name(edit self) -> Parsed {
  proved require @wants_operand() and @at == token_start(@text, @at)
  claim if succeeds { @has_just_read(result, tightest) and @at == result.span.end }

  start = @at
  name = @eat_word()
  if not literals.is_name(name) { fail @error_at(start, "expected a number") }
  position = @inputs.find_where(input => input.name == name)
    else fail @error_at(start, "expected a number or an input, but no --input declares {name}")
  @add(:name(position, @inputs[position].lowest()), start, @at)
}

// A cast binds less tightly than a prefix, and more tightly than any infix operator.
fn Parser.read_cast(edit self, operand: Parsed) -> Parsed {
  proved require @has_just_read(operand, tightest)
    and past_token(@text, operand.span.end, "as") == @at
  claim if succeeds { @has_just_read(result, tightest) and @at == result.span.end }

  source = @apply_pending(operand, tightest)
  _ = @skip_blanks()
  start = @at
  target = literals.parse_type(@eat_word()) catch mistake { fail @error_at(start, mistake.message) }

  @add(:cast(source.node, target), source.span.start, @at)
}

fn Parser.read_operator(edit self) -> Operator {
  claim if succeeds {
    appears_at(@text, result.symbol, old @at) and @at == old @at + result.symbol.size
  }

  for operator in Operator.all {
    if @eat(operator.symbol) { return operator }
  }

  fail @error_at(@at, "expected an operator")
}

fn Parser.close_parenthesis(edit self, operand: Parsed) -> Parsed {
  proved require @has_just_read(operand, tightest)
    and past_token(@text, operand.span.end, ")") == @at
  claim if succeeds { @has_just_read(result, tightest) and @at == result.span.end }

  inner = @apply_pending(operand, loosest)
  end = @at
  some(:parenthesis(start)) = @pending.pop() else fail @error_at(end - 1, "this ) has no (")
  proof parentheses_enclose(@text, start, @nodes[inner.node], inner.span, end)
  Parsed { node: inner.node, span: Span { start, end } }
}

// Applies the waiting operators that bind at least as tightly as `precedence`.
fn Parser.apply_pending(edit self, last: Parsed, precedence: Int) -> Parsed {
  proved require loosest <= precedence <= tightest and @has_just_read(last, tightest)
  claim @has_just_read(result, precedence) and result.span.end == last.span.end
  claim level_wanted(@pending) <= precedence

  var operand = last
  loop {
    invariant @has_just_read(operand, precedence) and operand.span.end == last.span.end

    (form, start) = match @pending.last() {
      some(:prefix(prefix, from)) => (Form.prefixed(prefix, operand.node), from)
      some(:infix(operator, left)) if operator.precedence >= precedence =>
        (Form.binary(operator, left.node, operand.node), left.span.start)
      else => return operand
    }

    _ = @pending.pop()
    operand = @add(form, start, operand.span.end)
  }
}

fn Parser.add(edit self, take form: Form, start: Size, end: Size) -> Parsed {
  proved require @follows_text() and start == operand_start(@text, @pending, @nodes)
  proved require past_form(@text, start, form, @nodes, @inputs) == end
  claim @follows_text() and start == operand_start(@text, @pending, @nodes)
  claim @nodes == old @nodes + [Node { form, span: result.span }]
  claim result.node == @nodes.size - 1 and result.span == Span { start, end }

  span = Span { start, end }
  @nodes.push(Node { form, span })
  Parsed { node: @nodes.size - 1, span }
}

// Returns the next byte after any blanks, and leaves it unread.
fn Parser.skip_blanks(edit self) -> u8? {
  @at = @text.bytes.skip(@at, blanks)
  @text.get(@at)
}

// Reads the token if it comes next. One that's a word mustn't be just the start of a longer one.
fn Parser.eat(edit self, token: Str) -> Bool {
  require token.size > 0
  claim if result {
    appears_at(@text, token, old @at) and @at == old @at + token.size
  } else {
    @at == old @at
  }

  end = @at + token.size
  if not @text.bytes[@at..].starts_with(token) { return false }
  if word_bytes.has(token[0]) and @text.get(end) is some(next) and word_bytes.has(next) {
    return false
  }

  @at = end
  true
}

fn Parser.eat_word(edit self) -> Str {
  start = @at
  @at = @text.bytes.skip(start, word_bytes)
  @text.slice(start, @at) else panic("all that has been read is ASCII")
}

fn Parser.error_at(self, offset: Size, message: Str) -> scan.ParseError {
  scan.new(@text).error_at(offset, message)
}
