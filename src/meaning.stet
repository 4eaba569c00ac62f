// What a parsed expression means, stated on its tree as README.md has it. None of this is run.
import ./syntax { Node }
import ./word { WordType }

// The type that a node gets from the suffixes and casts inside it, if any.
pub spec fn stated_type(nodes: [Node], index: Int) -> WordType? {
  decreases index

  if not (0 <= index < nodes.size and nodes[index].form.uses_only_before(index)) { return none }
  match nodes[index].form {
    :literal(literal) => literal.suffix
    :prefixed(_, operand) => stated_type(nodes, operand)
    :cast(_, target) => target
    :binary(operator, left, right) => {
      if operator.takes_count { return stated_type(nodes, left) }
      first = stated_type(nodes, left) else return stated_type(nodes, right)
      second = stated_type(nodes, right) else return first
      if rank(first) >= rank(second) { first } else { second }
    }
  }
}

// Mixed types meet in the wider one, or in the unsigned one if they're as wide.
spec fn rank(word_type: WordType) -> Int { 2 * word_type.width + Int(not word_type.is_signed) }

// Whether each node has the type that it states, or else the one that its user gives it.
pub spec fn are_types(types: [WordType], nodes: [Node], default_type: WordType) -> Bool {
  last = nodes.size - 1
  types.size == nodes.size
    and last >= 0
    and types[last] == (stated_type(nodes, last) else default_type)
    and every index in 0..nodes.size { gives_types(index, types, nodes, default_type) }
}

// Whether the node's operands have the right types, given its own.
pub spec fn gives_types(
  index: Int,
  types: [WordType],
  nodes: [Node],
  default_type: WordType,
) -> Bool {
  if not (0 <= index < nodes.size == types.size and nodes[index].form.uses_only_before(index)) {
    return false
  }

  match nodes[index].form {
    :literal(_) => true
    :prefixed(_, operand) => types[operand] == types[index]
    :cast(operand, _) => is_type_apart(types[operand], nodes, operand, default_type)
    :binary(operator, left, right) => types[left] == (stated_type(nodes, left) else types[index])
      and if operator.takes_count {
        is_type_apart(types[right], nodes, right, default_type)
      } else {
        types[right] == (stated_type(nodes, right) else types[index])
      }
  }
}

// A count and the operand of a cast take no type from their user. A bare number there keeps its
// value, and anything longer has the default type.
spec fn is_type_apart(
  word_type: WordType,
  nodes: [Node],
  index: Int,
  default_type: WordType,
) -> Bool {
  if stated_type(nodes, index) is some(stated) { return word_type == stated }
  some(Node { form: :literal(literal), .. }) =
    nodes.get(index) else return word_type == default_type
  word_type.holds(literal.number.value())
}
