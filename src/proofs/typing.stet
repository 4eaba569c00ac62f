// Why one pass down the tree gives every node its type.
part of typing

// No two nodes share an operand, so giving one node's operands their types disturbs no later node.
proof fn given_types_are_kept(
  done: Int,
  index: Int,
  before: [WordType],
  after: [WordType],
  nodes: [Node],
  typing: Typing,
) {
  require syntax.is_tree(nodes), 0 <= index < done < nodes.size, after.size == nodes.size
  require type_spec.gives_types(done, before, nodes, typing)
  require every at in 0..nodes.size { nodes[index].form.has_operand(at) or after[at] == before[at] }
  claim type_spec.gives_types(done, after, nodes, typing)
}
