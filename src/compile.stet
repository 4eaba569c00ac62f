// Gives each part of a parsed expression a type, and turns the parts into instructions.
part proofs/compile

import big { Integer }
import ./meaning
import ./program { Action, Instruction, Operand, Span }
import ./syntax { Node }
import ./word { WordType }

// `nodes` comes from `syntax.parse`. The result has at least one instruction, and the last gives
// the value of the whole expression.
pub fn instructions(nodes: [Node], default_type: WordType) -> List<Instruction> {
  proved require nodes.size > 0 and syntax.is_tree(nodes)

  types = infer_types(nodes, default_type)
  var builder = Builder {}
  for index, node in nodes { builder.add(node, types[index]) }

  // A number by itself still gets a step to show it.
  if builder.instructions.is_empty() {
    _ = builder.emit(:convert(builder.parts[0].operand), types[0], nodes[0].span)
  }

  take builder.instructions
}

// As in C, but with no promotion to int: the wider type wins, and unsigned wins a tie.
fn common_type(left: WordType, right: WordType) -> WordType {
  if left.width > right.width or (left.width == right.width and right.is_signed) {
    left
  } else {
    right
  }
}

// The type that each node gets from the suffixes and casts inside it, if any.
fn stated_types(nodes: [Node]) -> List<WordType?> {
  proved require syntax.is_tree(nodes)
  claim result.size == nodes.size
  claim every index, found in result { found == meaning.stated_type(nodes, index) }

  var types = List<WordType?>()
  for node in nodes {
    types.push(match node.form {
      :literal(literal) => literal.suffix
      :prefixed(_, operand) => types[operand]
      :cast(_, target) => target
      :binary(operator, left, _) if operator.takes_count => types[left]
      :binary(_, left, right) => match (types[left], types[right]) {
        (some(first), some(second)) => common_type(first, second)
        (first, second) => first else second
      }
    })
  }

  types
}

// A node with no stated type takes that of the operation that uses it. A count and the operand of a
// cast don't, since their types have nothing to do with the result's.
fn infer_types(nodes: [Node], default_type: WordType) -> List<WordType> {
  proved require nodes.size > 0 and syntax.is_tree(nodes)
  claim meaning.are_types(result, nodes, default_type)

  stated = stated_types(nodes)
  var types = stated.map(found => found else default_type)
  for index, node in reverse nodes {
    invariant types.size == nodes.size
    invariant types[nodes.size - 1] == (stated[nodes.size - 1] else default_type)
    invariant every at in 0..nodes.size {
      if stated[at] is some(found) { types[at] == found }
    }

    invariant every done in index..nodes.size {
      meaning.gives_types(done, types, nodes, default_type)
    }

    spec before = types
    inherit = types[index]
    match node.form {
      :literal(_) => {}
      :prefixed(_, operand) => types[operand] = inherit
      :cast(operand, _) =>
        types[operand] = stated[operand] else own_type(nodes[operand], default_type)
      :binary(operator, left, right) => {
        types[left] = stated[left] else inherit
        types[right] = stated[right]
          else (if operator.takes_count { own_type(nodes[right], default_type) } else { inherit })
      }
    }

    prove every at in 0..nodes.size { node.form.has_operand(at) or types[at] == before[at] }
    prove meaning.gives_types(index, types, nodes, default_type)
    prove every done in index + 1..nodes.size {
      meaning.gives_types(done, types, nodes, default_type)
    } by {
      given_types_are_kept(done, index, before, types, nodes, default_type)
    }
  }

  types
}

// A bare number is taken as it is, so `1u4 << 20` and `0x1_0000_0000 as u64` mean what they say.
fn own_type(node: Node, default_type: WordType) -> WordType {
  :literal(literal) = node.form else return default_type
  word.unsigned(1).widened_for(literal.number).word_type
}

// A node that has been compiled.
data Part { operand: Operand, word_type: WordType, span: Span }

type Builder { instructions: List<Instruction> = [], parts: List<Part> = [] }

fn Builder.add(edit self, node: Node, word_type: WordType) {
  operand = match node.form {
    :literal(literal) => {
      written = word_type.widened_for(literal.number)
      @converted(
        Part { operand: :constant(written), word_type: written.word_type, span: node.span },
        word_type,
      )
    }
    :prefixed(:negate, inner) =>
      @emit(:apply(:subtract, constant(word_type, 0), @parts[inner].operand), word_type, node.span)
    :prefixed(:invert, inner) =>
      @emit(:apply(:bit_xor, @parts[inner].operand, constant(word_type, -1)), word_type, node.span)
    :cast(inner, _) => @emit(:convert(@parts[inner].operand), word_type, node.span)
    :binary(operator, left, right) => {
      first = @converted(@parts[left], word_type)
      second = if operator.takes_count {
        @parts[right].operand
      } else {
        @converted(@parts[right], word_type)
      }

      @emit(:apply(operator, first, second), word_type, node.span)
    }
  }

  @parts.push(Part { operand, word_type, span: node.span })
}

fn constant(word_type: WordType, number: Int) -> Operand {
  :constant(word_type.wrap(Integer.from_int(number)))
}

// A conversion is a step of its own, so that it takes the blame if it changes the value.
fn Builder.converted(edit self, source: Part, word_type: WordType) -> Operand {
  if source.word_type == word_type { return source.operand }
  @emit(:convert(source.operand), word_type, source.span, is_implied: true)
}

fn Builder.emit(
  edit self,
  take action: Action,
  word_type: WordType,
  span: Span,
  is_implied: Bool = false,
) -> Operand {
  @instructions.push(Instruction { action, word_type, span, is_implied })
  :result_of(@instructions.size - 1)
}
