// What the tests of the two ways to survey an expression share.
import ./compile
import ./inputs
import ./program { Instruction }
import ./range { Range }
import ./survey { Finding }
import ./syntax
import ./word

pub data Problem { instructions: List<Instruction>, inputs: List<Range> }

// The declarations are separated by spaces.
pub fn problem(declarations: Str, source: Str) -> Problem {
  declared = inputs.parse_all(declarations.words().map(each_one => "{each_one}"))
  Problem {
    instructions: compile.instructions(syntax.parse(source, declared), word.signed(32)),
    inputs: declared.map(input => input.range()),
  }
}

pub fn outline(finding: Finding) -> Text {
  extents = finding.survey.extents.map(extent => {
    ends = [extent.low, extent.high].map(end => end.written_out(1000) else panic("it's too far"))
    "{ends[0]}..{ends[1]} "
  })

  "{extents.join("")}{finding.survey.ending} at {finding.first_at}"
}
