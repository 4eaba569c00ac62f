// Puts an evaluation into words: each step, and then the two answers and the first loss.
part wording

import big { Integer }
import ./compile
import ./flags { Flags }
import ./grid { Row }
import ./meaning
import ./program { Instruction, Operand }
import ./syntax
import ./trace { Evaluation, Gap, Outcome, Step }
import ./word { Word, WordType }

pub type Report {
  source: Str,
  instructions: List<Instruction>,
  pub readonly steps: List<Step>,
  max_shift: Size,
}
  claim @steps.size == @instructions.size > 0 and program.is_well_typed(@instructions)
  claim every i in 0..@steps.size {
    @steps[i].carries_out(@instructions[i], @steps[..i], @max_shift)
  }
  claim trace.departs_at_first_loss(@steps)

pub fn Report.new(source: Str, default_type: WordType, max_shift: Size) -> Report {
  // The two answers are those of the parsed expression.
  claim if succeeds and syntax.parse(source) returns nodes {
    types = compile.infer_types(nodes, default_type)
    every evaluation in [Evaluation.wrapped, :unlimited(max_shift)] {
      result.answer().value(evaluation).known()
        == meaning.of_node(nodes.size - 1, nodes, types, evaluation)
    }
  }

  instructions = compile.instructions(syntax.parse(source), default_type)
  steps = trace.evaluate(instructions, max_shift)
  proof meaning.steps_follow_instructions(steps, instructions, max_shift, steps.size - 1, :wrapped)
  proof meaning.steps_follow_instructions(
    steps,
    instructions,
    max_shift,
    steps.size - 1,
    :unlimited(max_shift),
  )
  Report { source, instructions, steps, max_shift }
}

// The step that gives the value of the whole expression.
pub fn Report.answer(self) -> read Step { @steps[@steps.size - 1] }

// How an expression turned out. A worse verdict has a higher code.
pub table Verdict | exit_code: u8 {
  intact          | 0
  lossy           | 1
  no_answer       | 2
}

pub fn Report.verdict(self) -> Verdict {
  claim (result.exit_code == 2) == (@answer().wrapped is :missing(_))
  claim (result.exit_code == 1)
    == (@answer().wrapped is :known(_) and any step in @steps { step.is_loss() })

  // A script that sees 0 can trust the answer, and every value on the way to it.
  claim if result.exit_code == 0 {
    every step in @steps { step.agrees() }
  }

  if @answer().wrapped is :missing(_) { return :no_answer }
  if trace.first_loss(@steps) is none { :intact } else { :lossy }
}

// A long expression would otherwise be repeated in the heading of each of its steps.
const max_excerpt_size = 64

pub fn Report.step_text(self, index: Size) -> Text {
  step = @steps[index]
  var rows = @operand_rows(@instructions[index]), notes = List<(Str, Text)>()
  truth: Integer? = if step.unlimited is :known(number) { number } else { none }
  var is_truth_shown = false

  match step.wrapped {
    :known(outcome) => {
      rows.push(Row { label: "=", word: outcome.word })
      is_truth_shown = truth == outcome.word.number
      if outcome.needed is not none {
        match @own_result(outcome) {
          some(own) if truth == own => {}
          some(own) =>
            rows.push(Row { label: "own", word: outcome.word.word_type.widened_for(own) })
          none => notes.push(("own", @own_result_text(outcome)))
        }
      }
    }
    :missing(gap) => notes.push(("=", gap_text(gap)))
  }

  match step.unlimited {
    :known(_) if is_truth_shown => {}
    :known(number) =>
      rows.push(Row { label: "true", word: @instructions[index].word_type.widened_for(number) })
    :missing(gap) => notes.push(("true", gap_text(gap)))
  }

  var out = "Step {index + 1}: {@title(index)}\n"
  grid.add(edit out, rows)
  for (label, note) in notes { grid.add_line(edit out, label, note) }
  if step.wrapped is :known(outcome) { @add_findings(edit out, @instructions[index], outcome) }
  out
}

// An operand that has no value has no row.
fn Report.operand_rows(self, instruction: Instruction) -> List<Row> {
  var rows = List<Row>()
  match instruction.action {
    :convert(operand) => if @word_of(operand) is some(word) { rows.push(Row { label: "", word }) }
    :apply(operator, left, right) => {
      (first, second) = (@word_of(left), @word_of(right))
      if (first, second) is (some(a), some(b)) and flags.carries(operator, a, b) is some(word) {
        label = if operator is :add { "carry" } else { "borrow" }
        rows.push(Row { label, word, is_number: false })
      }

      if first is some(word) { rows.push(Row { label: "", word }) }
      if second is some(word) { rows.push(Row { label: operator.symbol, word }) }
    }
  }

  rows
}

fn Report.add_findings(self, edit out: Text, instruction: Instruction, outcome: Outcome) {
  set = match instruction.action {
    :convert(_) => Flags {}
    :apply(operator, left, right) => {
      (some(first), some(second)) =
        (@word_of(left), @word_of(right)) else panic("a step that has a value has operands")
      flags.of(operator, first, second, outcome.word)
    }
  }

  grid.add_line(edit out, "flags", "carry {Int(set.carry)}, overflow {Int(set.overflow)}")
  if outcome.needed is some(needed) {
    grid.add_line(edit out, "lost", "doesn't fit in {outcome.word.word_type}, needs {needed}")
  }
}

pub fn Report.summary(self) -> Text {
  claim result
    == "Wrapped:    ".bytes
      + wrapped_wording(@answer())
      + "\nTrue:       "
      + true_wording(@answer())
      + "\nFirst loss: "
      + @blame()
      + "\n"

  last = @answer()
  wrapped = match last.wrapped {
    :known(outcome) => "{outcome.word.number} ({outcome.word.word_type})"
    :missing(gap) => gap_text(gap)
  }

  truth = match last.unlimited {
    :known(number) => "{number}"
    :missing(gap) => gap_text(gap)
  }

  "Wrapped:    {wrapped}\nTrue:       {truth}\nFirst loss: {@blame()}\n"
}

fn Report.blame(self) -> Text {
  claim if every step in @steps { not step.is_loss() } { result == "none" }
  claim every i, step in @steps {
    if step.is_loss() and every earlier in @steps[..i] { not earlier.is_loss() } {
      step.wrapped is :known(outcome)
        and result
          == "step ".bytes
            + signed_decimal(i + 1)
            + ": "
            + @title(i)
            + loss_wording(outcome, @max_shift)
    }
  }

  index = trace.first_loss(@steps) else return "none"
  :known(outcome) = @steps[index].wrapped else panic("a loss has a value")
  needed = outcome.needed else panic("a loss needs another type")
  stated = outcome.word.word_type
  bits = if needed.width.to_u64() == 1 { "1 bit" } else { "{needed.width} bits" }
  sign = if needed.is_signed != stated.is_signed { ", signed" } else { "" }
  """
    step {index + 1}: {@title(index)}
    Its result: {@own_result_text(outcome)}, which doesn't fit in {stated}
    It needs:   {bits}{sign} ({needed})
    """
}

fn Report.word_of(self, operand: Operand) -> Word? {
  trace.word_of(operand, @steps) catch Gap { .. } { return none }
}

fn Report.own_result(self, outcome: Outcome) -> Integer? {
  outcome.exact.written_out(max(@max_shift, outcome.word.word_type.width))
}

fn Report.own_result_text(self, outcome: Outcome) -> Text {
  claim result == own_wording(outcome, @max_shift)

  if @own_result(outcome) is some(number) { return "{number}" }
  "{outcome.exact.factor} * 2^{outcome.exact.exponent}"
}

fn Report.title(self, index: Size) -> Text {
  instruction = @instructions[index]
  text = excerpt(@source[instruction.span.start..instruction.span.end])
  if instruction.is_implied { "{text}, converted to {instruction.word_type}" } else { text }
}

// One line, without its middle if it's long.
fn excerpt(text: Str) -> Text {
  half = max_excerpt_size / 2
  ends = if text.size > max_excerpt_size {
    "{text.first_bytes(half)} ... {text.last_bytes(half)}"
  } else {
    "{text}"
  }

  ends.words().list().join(" ")
}

fn gap_text(gap: Gap) -> Text { "no value, as step {gap.step + 1} {gap.cause.reason}" }
