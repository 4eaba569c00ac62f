// All the rules that give a type to each part of an expression. These are their terms:
//
// - A part's *stated* type is the one that it ends up with, and is evaluated in.
// - Its *natural* type is the one that it counts as, from what's inside it alone.
// - It's *bare* if that comes only from numbers with no suffix, as in `15` or `~(1 << n)`. In the
//   plain dialect, a bare part has no natural type.
// - A natural type is *firm* if the part keeps it whatever uses it. A bare number's isn't, and nor
//   is that of a bare signed `~`. A part with no firm type takes its operator's.
// - A count and the operand of a cast stand *apart*, and take no type from what uses them.
//
// "Own" isn't a kind of type. A step's own result is its value before that's cut down to its type.
part proofs/typing

import ./dialect { Dialect }
import ./literals { Literal }
import ./syntax { Form, Node }
import ./type_spec
import ./word { WordType }

// A number that gets no type from the expression has the default one. In C's dialect, that type
// also plays the part of int.
pub data Typing { default_type: WordType, dialect: Dialect }

// These go down the tree, since a node with no firm type takes that of the operation that uses it.
pub fn stated_types(nodes: [Node], typing: Typing) -> List<WordType> {
  proved require nodes.size > 0 and syntax.is_tree(nodes)
  claim type_spec.are_types(result, nodes, typing)
  claim every index, node in nodes { type_spec.is_wide_enough(node, result[index], typing) }

  // With promotion, only what's inside a binary operator decides its type.
  claim every index, node in nodes {
    if typing.dialect is :c and node.form is :binary(_, _, _) {
      type_spec.natural_type(nodes, index, typing) == result[index]
    }
  }

  natural = natural_types(nodes, typing)
  firm = firm_types(nodes, natural)
  var types = natural.map(found => found else typing.default_type)
  for index, node in reverse nodes {
    invariant types[nodes.size - 1] == (natural[nodes.size - 1] else typing.default_type)

    // The nodes that have been visited have given their operands the right types.
    invariant every done in index..nodes.size { type_spec.gives_types(done, types, nodes, typing) }

    // Only a bare number takes a type from its user that may be narrower than int.
    invariant every at, other in nodes {
      if firm[at] is some(found) {
        types[at] == found
      } else {
        typing.dialect is :plain
          or other.form is :literal(_)
          or types[at].width >= typing.default_type.width
      }
    }

    spec before = types
    inherit = types[index]
    match node.form {
      :literal(_) | :name(_, _) => {}
      :prefixed(_, operand) => types[operand] = firm[operand] else inherit
      :cast(operand, _) => types[operand] =
        firm[operand] else type_apart(nodes[operand], natural[operand] else typing.default_type)
      :binary(operator, left, right) => {
        types[left] = firm[left] else inherit
        types[right] = firm[right]
          else (if operator.takes_count {
            type_apart(nodes[right], natural[right] else typing.default_type)
          } else {
            inherit
          })
      }
    }

    prove every done in index + 1..nodes.size {
      type_spec.gives_types(done, types, nodes, typing)
    } by {
      given_types_are_kept(done, index, before, types, nodes, typing)
    }
  }

  types
}

// These go up the tree, from each node to the one that uses it.
fn natural_types(nodes: [Node], typing: Typing) -> List<WordType?> {
  proved require syntax.is_tree(nodes)
  claim result.size == nodes.size
  claim every index, found in result { found == type_spec.natural_type(nodes, index, typing) }
  claim if typing.dialect is :c {
    every found in result { found is not none }
  }

  var types = List<WordType?>()
  for node in nodes {
    found: WordType? = match node.form {
      :literal(literal) if typing.dialect is :c => literal.suffix else typing.bare_type(literal)
      :literal(literal) => literal.suffix
      :name(_, lowest) => lowest.word_type
      :prefixed(_, operand) => types[operand]
      :cast(_, target) => target
      :binary(operator, left, _) if operator.takes_count => types[left]
      :binary(_, left, right) => match (types[left], types[right]) {
        (some(first), some(second)) => common_type(first, second)
        (first, second) => first else second
      }
    }

    types.push(
      if is_promotable(node.form) and found is some(unpromoted) {
        typing.promoted(unpromoted)
      } else {
        found
      }
    )
  }

  types
}

// The natural types, less those that give way to an operator's: a bare number's, and that of a
// signed `~` whose type comes only from bare numbers.
fn firm_types(nodes: [Node], natural: [WordType?]) -> List<WordType?> {
  proved require syntax.is_tree(nodes) and natural.size == nodes.size
  claim result.size == nodes.size
  claim every index, found in result { found == type_spec.if_firm(natural[index], nodes, index) }

  var types = List<WordType?>(), bare = List<Bool>()
  for index, node in nodes {
    invariant bare.size == index
      and every at, found in bare { found == type_spec.is_bare(nodes, at) }

    is_bare = match node.form {
      :literal(literal) => literal.suffix is none
      :name(_, _) | :cast(_, _) => false
      :prefixed(_, operand) => bare[operand]
      :binary(operator, left, right) => bare[left] and (operator.takes_count or bare[right])
    }

    is_signed_complement = node.form is :prefixed(:invert, _) and natural[index]?.is_signed == true
    gives_way = is_bare and (node.form is :literal(_) or is_signed_complement)
    types.push(if gives_way { none } else { natural[index] })
    bare.push(is_bare)
  }

  types
}

// As in C, the wider type wins, and unsigned wins a tie.
fn common_type(left: WordType, right: WordType) -> WordType {
  if left.width > right.width or (left.width == right.width and right.is_signed) {
    left
  } else {
    right
  }
}

// A bare number is taken as it is, so `1u4 << 20` and `0x1_0000_0000 as u64` mean what they say.
fn type_apart(node: Node, type_alone: WordType) -> WordType {
  :literal(literal) = node.form else return type_alone
  word.unsigned(1).widened_for(literal.number).word_type
}

// The type that C gives a number with no suffix, or int if it has none that's wide enough.
fn Typing.bare_type(self, literal: Literal) -> WordType {
  (int, number) = (@default_type, literal.number)
  for listed in [int, word.signed(32), word.signed(64)] {
    if listed != int and listed.width <= int.width { continue }
    if listed.can_hold(number) { return listed }
    unsigned = word.unsigned(listed.width)
    if not literal.is_decimal and unsigned.can_hold(number) { return unsigned }
  }

  int
}

// Whether the node is one of the operators that C does in an int or something wider.
fn is_promotable(form: Form) -> Bool {
  match form {
    :literal(_) | :name(_, _) | :cast(_, _) | :binary(:rotate_left | :rotate_right, _, _) => false
    :prefixed(_, _) | :binary(_, _, _) => true
  }
}

// What such an operator's type becomes.
fn Typing.promoted(self, word_type: WordType) -> WordType {
  if @is_below_int(word_type) { @default_type } else { word_type }
}

// Whether a conversion that nobody wrote is a promotion.
pub fn Typing.is_promotion(self, source: WordType, target: WordType) -> Bool {
  target == @default_type and @is_below_int(source)
}

fn Typing.is_below_int(self, word_type: WordType) -> Bool {
  @dialect is :c and word_type.width < @default_type.width
}
