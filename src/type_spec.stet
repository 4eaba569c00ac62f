// The rules for types, stated on the tree as README.md and NOTES.md have them. typing.stet has to
// meet these, and explains the terms. None of this is run.
import ./literals { Literal }
import ./program { Instruction }
import ./syntax { Node }
import ./typing { Typing }
import ./word { WordType }

// The type that a node counts as, from what's inside it. Bare numbers give none without promotion.
pub spec fn natural_type(nodes: [Node], index: Int, typing: Typing) -> WordType? {
  decreases index

  if not (0 <= index < nodes.size and nodes[index].form.uses_only_before(index)) { return none }
  match nodes[index].form {
    :literal(literal) if typing.dialect is :c =>
      literal.suffix else bare_type(literal, typing.default_type)
    :literal(literal) => literal.suffix
    :name(_, lowest) => lowest.word_type
    :prefixed(_, operand) => at_least_int(try natural_type(nodes, operand, typing), typing)
    :cast(_, target) => target
    :binary(operator, left, right) => {
      first = natural_type(nodes, left, typing)
      if operator is :rotate_left | :rotate_right { return first }
      second = if operator.takes_count { none } else { natural_type(nodes, right, typing) }
      at_least_int(try meeting(first, second), typing)
    }
  }
}

// The first type that holds the number, of int and then whichever of i32 and i64 are wider.
spec fn bare_type(literal: Literal, int: WordType) -> WordType {
  if holder(literal, int) is some(found) { return found }
  if int.width < 32 and holder(literal, word.signed(32)) is some(found) { return found }
  if int.width < 64 and holder(literal, word.signed(64)) is some(found) { return found }
  int
}

// Unless the number is decimal, a type is followed by the unsigned one of its width.
spec fn holder(literal: Literal, listed: WordType) -> WordType? {
  (number, unsigned) = (literal.number.value(), word.unsigned(listed.width))
  if listed.holds(number) { return listed }
  if not literal.is_decimal and unsigned.holds(number) { unsigned } else { none }
}

// Whether the node's type comes only from bare numbers.
pub spec fn is_bare(nodes: [Node], index: Int) -> Bool {
  decreases index

  if not (0 <= index < nodes.size and nodes[index].form.uses_only_before(index)) { return false }
  match nodes[index].form {
    :literal(literal) => literal.suffix is none
    :name(_, _) | :cast(_, _) => false
    :prefixed(_, operand) => is_bare(nodes, operand)
    :binary(operator, left, _) if operator.takes_count => is_bare(nodes, left)
    :binary(_, left, right) => is_bare(nodes, left) and is_bare(nodes, right)
  }
}

// The type that a node keeps whatever uses it, or none if it takes its operator's.
pub spec fn firm_type(nodes: [Node], index: Int, typing: Typing) -> WordType? {
  if_firm(natural_type(nodes, index, typing), nodes, index)
}

pub spec fn if_firm(natural: WordType?, nodes: [Node], index: Int) -> WordType? {
  found = try natural
  match (try nodes.get(index)).form {
    :literal(literal) if literal.suffix is none => none
    :prefixed(:invert, _) if found.is_signed and is_bare(nodes, index) => none
    else => found
  }
}

// With --promote, an operator whose type would have fewer bits than int has the type int instead.
spec fn at_least_int(word_type: WordType, typing: Typing) -> WordType {
  int = typing.default_type
  if typing.dialect is :plain or word_type.width >= int.width { word_type } else { int }
}

// Mixed types meet in the wider one, or in the unsigned one if they're as wide.
spec fn meeting(left: WordType?, right: WordType?) -> WordType? {
  (some(first), some(second)) = (left, right) else return left else right
  if rank(first) >= rank(second) { first } else { second }
}

spec fn rank(word_type: WordType) -> Int { 2 * word_type.width + Int(not word_type.is_signed) }

// Whether the instruction is a promotion just if it's an implied conversion of something narrower
// to int, and is itself narrower than int only if it's a cast, a conversion or a rotation. It has
// to be in the expression's dialect.
pub spec fn follows_promotion(
  instruction: Instruction,
  earlier: [Instruction],
  typing: Typing,
) -> Bool {
  int = typing.default_type
  if not instruction.is_in(typing.dialect) { return false }
  if typing.dialect is :plain { return not instruction.is_promotion() }
  match instruction.action {
    :convert(conversion, operand) => (conversion is :promotion)
      == (conversion is :implied | :promotion
        and instruction.word_type == int
        and operand.word_type(earlier) is some(found)
        and found.width < int.width)
    :apply(operation, _, _) => operation is :binary(:rotate_left | :rotate_right, _)
      or instruction.word_type.width >= int.width
  }
}

// Whether the node is narrower than int only if it's a value, a cast or a rotation.
pub spec fn is_wide_enough(node: Node, word_type: WordType, typing: Typing) -> Bool {
  typing.dialect is :plain
    or word_type.width >= typing.default_type.width
    or node.form is :literal(_)
      | :name(_, _)
      | :cast(_, _)
      | :binary(:rotate_left | :rotate_right, _, _)
}

// Whether each node has its firm type, or else the one that its user gives it.
pub spec fn are_types(types: [WordType], nodes: [Node], typing: Typing) -> Bool {
  last = nodes.size - 1
  types.size == nodes.size
    and every index in 0..nodes.size {
      types[index] == (firm_type(nodes, index, typing) else types[index])
    }
    and last >= 0
    and types[last] == (natural_type(nodes, last, typing) else typing.default_type)
    and every index in 0..nodes.size { gives_types(index, types, nodes, typing) }
}

// Whether the node's operands have the right types, given its own.
pub spec fn gives_types(index: Int, types: [WordType], nodes: [Node], typing: Typing) -> Bool {
  if not (0 <= index < nodes.size == types.size and nodes[index].form.uses_only_before(index)) {
    return false
  }

  match nodes[index].form {
    :literal(_) | :name(_, _) => true
    :prefixed(_, operand) => types[operand] == (firm_type(nodes, operand, typing) else types[index])
    :cast(operand, _) => is_type_apart(types[operand], nodes, operand, typing)
    :binary(operator, left, right) => types[left]
        == (firm_type(nodes, left, typing) else types[index])
      and if operator.takes_count {
        is_type_apart(types[right], nodes, right, typing)
      } else {
        types[right] == (firm_type(nodes, right, typing) else types[index])
      }
  }
}

// A count and the operand of a cast take no type from their user. A bare number there keeps its
// value, and anything else has the type that it would have alone.
spec fn is_type_apart(word_type: WordType, nodes: [Node], index: Int, typing: Typing) -> Bool {
  if nodes.get(index) is some(Node { form: :literal(literal), .. }) and literal.suffix is none {
    return word_type.holds(literal.number.value())
  }

  word_type == (natural_type(nodes, index, typing) else typing.default_type)
}
