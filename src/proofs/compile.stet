// Why the instructions mean what the tree does.
part of compile

// No two nodes share an operand, so giving one node's operands their types disturbs no later node.
proof fn given_types_are_kept(
  done: Int,
  index: Int,
  before: [WordType],
  after: [WordType],
  nodes: [Node],
  default_type: WordType,
) {
  require syntax.is_tree(nodes), 0 <= index < done < nodes.size, after.size == nodes.size
  require meaning.gives_types(done, before, nodes, default_type)
  require every at in 0..nodes.size { nodes[index].form.has_operand(at) or after[at] == before[at] }
  claim meaning.gives_types(done, after, nodes, default_type)

  prove every at in 0..done {
    if nodes[done].form.has_operand(at) { after[at] == before[at] }
  } by {
    prove nodes[..done][index] == nodes[index]
  }
}
