// Puts a survey into words: each step's range, and then the answer or the first trouble.
import big { Integer, Nat }
import ./compile
import ./grid
import ./inputs { Input }
import ./numbering { Numbering }
import ./phrases
import ./program { Instruction }
import ./range { Range }
import ./survey { Finding }
import ./surveyor
import ./syntax
import ./trace { Gap }
import ./typing { Typing }
import ./verdict { Verdict }

pub type RangeReport {
  source: Str,
  inputs: List<Input>,
  ranges: List<Range>,
  instructions: List<Instruction>,
  finding: Finding,
  pub readonly numbering: Numbering,
  max_shift: Size,
}
  claim @instructions.size > 0 and @ranges.size == @inputs.size
  claim every position, input in @inputs { input.has_range(@ranges[position]) }
  claim @finding.is_true_of(@instructions, @ranges)
  claim @numbering.shown.size == @finding.survey.step_count()
  claim every i, is_shown in @numbering.shown {
    is_shown
      == (i == @numbering.shown.size - 1 or @instructions[i].action is not :convert(:promotion, _))
  }

// `inputs` are just those that the expression names, in the order that they were declared.
pub fn RangeReport.new(
  source: Str,
  typing: Typing,
  max_shift: Size,
  take inputs: List<Input>,
  max_cases: Nat,
) -> RangeReport {
  claim if succeeds and syntax.parse(source, old inputs) returns nodes {
    result.instructions == compile.instructions(nodes, typing) and result.inputs == old inputs
  }

  // What's left out is a promotion that no combination loses anything at.
  claim if succeeds {
    every i, is_shown in result.numbering.shown {
      is_shown
        or (typing.dialect is :c and every values: List<Integer> {
          if survey.is_combination(values, result.ranges) {
            survey.is_intact(result.instructions, i, values)
          }
        })
    }
  }

  instructions = compile.instructions(syntax.parse(source, inputs), typing)
  ranges = inputs.map(input => input.range())
  finding = surveyor.find(instructions, ranges, max_cases)

  // A promotion gets no step, unless the survey stops there because it changes some value.
  count = finding.survey.step_count()
  numbering =
    Numbering(List.filled_by(count, i => not instructions[i].is_promotion() or i == count - 1))
  RangeReport { source, inputs, ranges, instructions, finding, numbering, max_shift }
}

pub fn RangeReport.verdict(self) -> Verdict {
  spec last = @finding.survey.step_count() - 1

  // A script that sees 0 can trust every step, for every combination. Otherwise it can still trust
  // those before the last that's reported.
  claim every values: List<Integer> {
    if survey.is_combination(values, @ranges) {
      every index in 0..(if result.exit_code == 0 { @instructions.size } else { last }) {
        survey.is_intact(@instructions, index, values)
      }
    }
  }

  // No alarm is false, and a step that's blamed for a loss always has a value.
  claim if result.exit_code != 0 { not survey.is_intact(@instructions, last, @finding.first_at) }
  claim (result.exit_code == 2) == any values: List<Integer> {
    survey.is_combination(values, @ranges)
      and survey.own_result(@instructions, last, values) is none
  }

  match @finding.survey.ending {
    :intact => :intact
    :loss => :lossy
    :no_value(_) => :no_answer
  }
}

pub fn RangeReport.step_count(self) -> Size { @finding.survey.step_count() }

pub fn RangeReport.step_text(self, index: Size) -> Text {
  require index < @step_count()

  word_type = @instructions[index].word_type
  line = if @finding.survey.extents.get(index) is some(extent) {
    "{@range_text(index)}, needs {extent.smallest_type(word_type)}, has {word_type}"
  } else {
    @gap_text()
  }

  var out = "Step {@numbering.number(index)}: {phrases.title(@source, @instructions[index])}\n"
  grid.add_line(edit out, "range", line)
  out
}

pub fn RangeReport.summary(self) -> Text {
  last = @step_count() - 1
  stated = @instructions[last].word_type
  match @finding.survey.ending {
    :intact => "Answer:     {@range_text(last)} ({stated})\nFirst loss: none\n"
    :no_value(_) => "Answer:     {@gap_text()}\nFirst at:   {@first_at_text()}\n"
    :loss => """
      First loss: step {@numbering.number(last)}: {phrases.title(@source, @instructions[last])}
      Its range:  {@range_text(last)}, which doesn't fit in {stated}
      It needs:   {phrases.needed_text(@finding.survey.extents[last].smallest_type(stated), stated)}
      First at:   {@first_at_text()}

      """
  }
}

fn RangeReport.range_text(self, index: Size) -> Text {
  require index < @finding.survey.extents.size

  (extent, word_type) = (@finding.survey.extents[index], @instructions[index].word_type)
  low = phrases.exact_text(extent.low, word_type, @max_shift)
  "{low} to {phrases.exact_text(extent.high, word_type, @max_shift)}"
}

fn RangeReport.gap_text(self) -> Text {
  :no_value(cause) = @finding.survey.ending else panic("only a step with no value has no range")
  phrases.gap_text(Gap { step: @finding.survey.extents.size, cause }, @numbering)
}

fn RangeReport.first_at_text(self) -> Text {
  var settings = List<Text>()
  for position, input in @inputs {
    if input.is_ranged() {
      settings.push("{input.name} = {@finding.first_at[position]}")
    }
  }

  settings.join(", ")
}
