// What the tests of the two ways to survey an expression share.
import ./compile
import ./exact { Exact }
import ./inputs
import ./program { Instruction }
import ./range { Range }
import ./survey { Finding, Survey }
import ./syntax
import ./typing { Typing }
import ./word

pub data Problem { instructions: List<Instruction>, inputs: List<Range> }

// The declarations are separated by spaces.
pub fn problem(declarations: Str, source: Str) -> Problem {
  declared = inputs.parse_all(declarations.words().map(each_one => "{each_one}"))
  Problem {
    instructions: compile.instructions(syntax.parse(source, declared), Typing {
      default_type: word.signed(32),
      dialect: :plain,
    }),
    inputs: declared.map(input => input.range()),
  }
}

pub fn outline(finding: Finding) -> Text { "{outline_of(finding.survey)} at {finding.first_at}" }

pub fn outline_of(found: Survey) -> Text {
  extents = found.extents.map(extent => "{end_text(extent.low)}..{end_text(extent.high)} ")
  "{extents.join("")}{found.ending}"
}

fn end_text(end: Exact) -> Text {
  if end.written_out(1000) is some(number) { "{number}" } else { "{end.factor} << {end.exponent}" }
}

// An expression that needs no trying, on three small inputs. The first goes through two operators,
// on either side, and the others come in as their other operands.
pub data Sample { spreads: [Spread; 3], layers: [Layer; 2], is_reversed: Bool }
pub data Spread { low: Low, size: Small }
pub data Layer { operator: Steady, is_on_left: Bool, prefix: Prefix }
pub type Low = Int where -12 <= it <= 12
pub type Small = Int where 0 <= it <= 7
pub type Prefix = bare | negate | invert

pub table Steady | symbol: Str {
  add            | "+"
  subtract       | "-"
  multiply       | "*"
  divide         | "/"
  shift_left     | "<<"
  shift_right    | ">>"
}

pub fn Sample.problem(self) -> Problem {
  var source = "x0"
  for index, layer in @layers {
    (operator, name) = (layer.operator.symbol, "x{index + 1}")
    is_on_left = layer.is_on_left or (layer.operator is :divide and index > 0)
    source = if is_on_left {
      "({source} {operator} {name})"
    } else {
      "({name} {operator} {source})"
    }

    source = match layer.prefix {
      :bare => source
      :negate => "-{source}"
      :invert => "~{source}"
    }
  }

  var declarations = List<Text>()
  for index, spread in @spreads {
    declarations.push("x{index}:i6={spread.low}..{spread.low + spread.size}")
  }

  if @is_reversed { declarations.reverse() }
  problem(declarations.join(" "), "{source} as u4")
}
