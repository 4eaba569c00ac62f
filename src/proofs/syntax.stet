// What the parser knows as it goes.
part of syntax

// Whether the nodes make trees, and the pending operators have different roots of them, all before
// `end`, as their left sides.
spec fn Parser.is_in_order(self, end: Int) -> Bool {
  is_tree(@nodes) and every at, waiting in @pending {
    if waiting is :infix(_, left) {
      left.node < end and is_unused(left.node, @nodes) and every lower in @pending[..at] {
        if lower is :infix(_, other) { other.node < left.node }
      }
    }
  }
}

// Whether the text begins with what's pending, and each operator there can be part of the operand
// that the one before it is waiting for.
spec fn Parser.follows_text(self) -> Bool {
  are_in_place(@nodes, @text, @inputs) and every at, waiting in @pending {
    waiting.start() == operand_start(@text, @pending[..at], @nodes)
      and waiting.end(@text, @nodes) is not none
      and if waiting is :infix(operator, _) {
        level_of(operator) >= level_wanted(@pending[..at])
      } else {
        true
      }
  }
}

spec fn Parser.wants_operand(self) -> Bool {
  @is_in_order(@nodes.size)
    and @follows_text()
    and token_start(@text, @at) == operand_start(@text, @pending, @nodes)
}

// Whether the operand is the last node, comes just after what's pending, and binds as tightly as
// `level` and as the last pending operator needs.
spec fn Parser.has_just_read(self, operand: Parsed, level: Int) -> Bool {
  operand.node == @nodes.size - 1
    and @is_in_order(operand.node)
    and @follows_text()
    and operand.span.start == operand_start(@text, @pending, @nodes)
    and past_operand(
      @text,
      operand.span.start,
      @nodes[operand.node],
      max(level, level_wanted(@pending)),
    ) == operand.span.end
}

spec fn Pending.start(self) -> Int {
  match self {
    :parenthesis(start) | :prefix(_, start) => start
    :infix(_, left) => left.span.start
  }
}

spec fn Pending.end(self, text: Str, nodes: [Node]) -> Int? {
  match self {
    :parenthesis(start) => past_token(text, start, "(")
    :prefix(prefix, start) => past_prefix(text, start, prefix)
    :infix(operator, left) =>
      past_left_side(text, left.span.start, try nodes.get(left.node), operator)
  }
}

spec fn operand_start(text: Str, pending: [Pending], nodes: [Node]) -> Int {
  last = pending.last() else return token_start(text, 0)
  token_start(text, last.end(text, nodes) else 0)
}

spec fn level_wanted(pending: [Pending]) -> Int {
  match pending.last() {
    some(:prefix(_, _)) => prefix_level
    some(:infix(operator, _)) => level_of(operator) + 1
    some(:parenthesis(_)) | none => 0
  }
}

// Whatever is in parentheses binds as tightly as anything needs.
proof fn parentheses_enclose(text: Str, start: Int, node: Node, inner: Span, end: Int) {
  require token_start(text, start) == start
  require past_token(text, start, "(") is some(opened) and token_start(text, opened) == inner.start
  require past_operand(text, inner.start, node, 0) == inner.end,
    past_token(text, inner.end, ")") == end
  claim every level in 0..=prefix_level { past_operand(text, start, node, level) == end }

  operand_is_ahead(text, inner.start, node)
}

proof fn operand_is_ahead(text: Str, from: Int, node: Node) {
  claim past_operand(text, from, node, 0) is none or from <= node.span.start
}
