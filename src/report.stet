// Puts an evaluation into words: each step, and then the two answers and the first loss.
part wording

import big { Integer }
import ./compile
import ./flags { Flags }
import ./grid { Row }
import ./inputs { Input }
import ./meaning
import ./numbering { Numbering }
import ./phrases
import ./program { Instruction, Operand }
import ./syntax
import ./trace { Evaluation, Gap, Outcome, Step }
import ./type_spec
import ./typing { Typing, stated_types }
import ./verdict { Verdict }
import ./word { Word, WordType }

pub type Report {
  source: Str,
  instructions: List<Instruction>,
  pub readonly steps: List<Step>,
  pub readonly numbering: Numbering,
  max_shift: Size,
}
  claim @steps.size == @instructions.size > 0 and program.is_well_typed(@instructions)
  claim every i in 0..@steps.size {
    @steps[i].carries_out(@instructions[i], @steps[..i], @max_shift)
  }
  claim trace.departs_at_first_loss(@steps)
  claim @numbering.shown.size == @steps.size
  claim every i, step in @steps {
    @numbering.shown[i]
      == (step.is_loss() or @instructions[i].action is not :convert(:promotion, _))
  }

// An input counts as its lowest value.
pub fn Report.new(source: Str, typing: Typing, max_shift: Size, inputs: [Input] = []) -> Report {
  from source

  // The two answers are those of the parsed expression.
  claim if succeeds and syntax.parse(source, inputs) returns nodes {
    types = stated_types(nodes, typing)
    every evaluation in [Evaluation.wrapped, :unlimited(max_shift)] {
      result.answer().value(evaluation).known()
        == meaning.of_node(nodes.size - 1, nodes, types, evaluation, typing.dialect)
    }
  }

  claim if succeeds
      and syntax.parse(source, inputs) returns nodes
      and result.answer().wrapped is :known(outcome) {
    outcome.word.word_type
      == (type_spec.natural_type(nodes, nodes.size - 1, typing) else typing.default_type)
  }

  // What's left out only widens: it has the values of its operand.
  claim if succeeds {
    every i, is_shown in result.numbering.shown {
      is_shown or (typing.dialect is :c and result.only_widens(i))
    }
  }

  // C's faults count just if there's promotion.
  claim if succeeds {
    every instruction in result.instructions { instruction.is_in(typing.dialect) }
  }

  // Only the parser refuses an expression.
  claim if syntax.parse(source, inputs) returns _ { succeeds }

  instructions = compile.instructions(syntax.parse(source, inputs), typing)
  steps = trace.evaluate(instructions, max_shift)
  proof meaning.steps_follow_instructions(steps, instructions, max_shift, steps.size - 1, :wrapped)
  proof meaning.steps_follow_instructions(
    steps,
    instructions,
    max_shift,
    steps.size - 1,
    :unlimited(max_shift),
  )

  // A promotion gets no step, unless an unsigned int makes it change a negative number.
  numbering = Numbering(
    List.filled_by(steps.size, i => not instructions[i].is_promotion() or steps[i].loses())
  )

  report = Report { source, instructions, steps, numbering, max_shift }
  prove every i, is_shown in report.numbering.shown {
    is_shown or (typing.dialect is :c and report.only_widens(i))
  } by {
    report.promotion_only_widens(i, typing)
  }

  report
}

// The step that gives the value of the whole expression.
pub fn Report.answer(self) -> read Step { @steps[@steps.size - 1] }

pub fn Report.verdict(self) -> Verdict {
  spec has_fault = any step in @steps { step.is_faulty() }
  claim (result.exit_code == 2) == (@answer().wrapped is :missing(_) or has_fault)
  claim (result.exit_code == 1) == (result.exit_code != 2 and any step in @steps { step.is_loss() })

  // A script that sees 0 can trust the answer, and every value on the way to it.
  claim if result.exit_code == 0 {
    every step in @steps { step.agrees() }
  }

  // A fault leaves the answer without a value too, but the exit code doesn't rely on that.
  if @answer().wrapped is :missing(_) or @steps.any(step => step.has_fault()) { return :no_answer }
  if trace.first_loss(@steps) is none { :intact } else { :lossy }
}

pub fn Report.step_text(self, index: Size) -> Text {
  require index < @steps.size

  var out = "Step {@numbering.number(index)}: {@title(index)}\n"
  grid.add(edit out, @operand_rows(index) + @result_rows(index))
  for (label, note) in @notes(index) { grid.add_line(edit out, label, note) }
  out
}

// An operand that has no value has no row.
fn Report.operand_rows(self, index: Size) -> List<Row> {
  require index < @steps.size
  claim @shows_operands(result, index)

  var rows = List<Row>()
  match @instructions[index].action {
    :convert(_, operand) => if @word_of(operand) is some(word) {
      rows.push(Row { label: "", word })
    }
    :apply(operation, left, right) => {
      operator = operation.operator()
      (first, second) = (@word_of(left), @word_of(right))
      proof @operands_are_typed(index)
      if (first, second) is (some(a), some(b)) and flags.carries(operator, a, b) is some(word) {
        label = if operator is :add { "carry" } else { "borrow" }
        rows.push(Row { label, word, is_number: false })
      }

      if first is some(word) { rows.push(Row { label: "", word }) }
      if second is some(word) { rows.push(Row { label: operator.symbol, word }) }
    }
  }

  rows
}

// A value that an earlier row has isn't repeated, except that `true` takes the place of `own`.
fn Report.result_rows(self, index: Size) -> List<Row> {
  require index < @steps.size
  claim shows_results(result, @steps[index])

  (step, word_type) = (@steps[index], @instructions[index].word_type)
  var rows = List<Row>()
  if step.wrapped is :known(outcome) {
    rows.push(Row { label: "=", word: outcome.word })
    if outcome.needed is not none
        and @own_result(outcome) is some(own)
        and not is_true_value(own, step) {
      rows.push(Row { label: "own", word: word_type.widened_for(own) })
    }

    if is_true_value(outcome.word.number, step) { return rows }
  }

  if step.unlimited is :known(number) {
    rows.push(Row { label: "true", word: word_type.widened_for(number) })
  }

  rows
}

fn is_true_value(number: Integer, step: Step) -> Bool {
  claim result == (step.unlimited is :known(truth) and truth.value() == number.value())

  :known(truth) = step.unlimited else return false
  proof truth.equals_by_value(number)
  truth == number
}

// The lines below the rows, each as a label and a text.
fn Report.notes(self, index: Size) -> List<(Str, Text)> {
  require index < @steps.size
  claim (@steps[index].wrapped is :known(_)) == any note in result { note.0 == "flags" }
  claim every note in result {
    if note.0 == "flags" { @shows_flags(note.1, index) }
  }

  claim @steps[index].is_loss() == any note in result { note.0 == "lost" }

  step = @steps[index]
  var notes = List<(Str, Text)>()
  match step.wrapped {
    :known(outcome) => if @own_result(outcome) is none {
      notes.push(("own", @own_result_text(outcome)))
    }
    :missing(gap) => notes.push(("=", phrases.gap_text(gap, @numbering)))
  }

  if step.unlimited is :missing(gap) { notes.push(("true", phrases.gap_text(gap, @numbering))) }
  :known(outcome) = step.wrapped else return notes
  notes.push(("flags", @flags_text(index, outcome)))
  if outcome.needed is some(needed) {
    notes.push(("lost", "doesn't fit in {outcome.word.word_type}, needs {needed}"))
  }

  notes
}

fn Report.flags_text(self, index: Size, outcome: Outcome) -> Text {
  proved require index < @steps.size and @steps[index].wrapped == :known(outcome)
  claim @shows_flags(result, index)

  set = match @instructions[index].action {
    :convert(_, _) => Flags {}
    :apply(operation, left, right) => {
      operator = operation.operator()
      (some(first), some(second)) =
        (@word_of(left), @word_of(right)) else panic("a step that has a value has operands")
      proof @operands_are_typed(index)
      prove flags.is_operation(operator, first, second, outcome.word)
      flags.of(operator, first, second, outcome.word)
    }
  }

  "carry {Int(set.carry)}, overflow {Int(set.overflow)}"
}

pub fn Report.summary(self) -> Text {
  claim result
    == "Wrapped:    ".bytes
      + wrapped_wording(@answer(), @numbering)
      + "\nTrue:       "
      + true_wording(@answer(), @numbering)
      + "\nFirst loss: "
      + @blame()
      + "\n"

  last = @answer()
  wrapped = match last.wrapped {
    :known(outcome) => "{outcome.word.number} ({outcome.word.word_type})"
    :missing(gap) => phrases.gap_text(gap, @numbering)
  }

  truth = match last.unlimited {
    :known(number) => "{number}"
    :missing(gap) => phrases.gap_text(gap, @numbering)
  }

  "Wrapped:    {wrapped}\nTrue:       {truth}\nFirst loss: {@blame()}\n"
}

fn Report.blame(self) -> Text {
  claim if every step in @steps { not step.is_loss() } { result == "none" }
  claim every i, step in @steps {
    if step.is_loss() and every earlier in @steps[..i] { not earlier.is_loss() } {
      step.wrapped is :known(outcome)
        and result
          == "step ".bytes
            + signed_decimal(@numbering.position(i))
            + ": "
            + @title(i)
            + loss_wording(outcome, @max_shift)
    }
  }

  index = trace.first_loss(@steps) else return "none"
  :known(outcome) = @steps[index].wrapped else panic("a loss has a value")
  needed = outcome.needed else panic("a loss needs another type")
  stated = outcome.word.word_type
  """
    step {@numbering.number(index)}: {@title(index)}
    Its result: {@own_result_text(outcome)}, which doesn't fit in {stated}
    It needs:   {phrases.needed_text(needed, stated)}
    """
}

fn Report.word_of(self, operand: Operand) -> Word? {
  claim result == @wrapped_word(operand)

  trace.word_of(operand, @steps) catch Gap { .. } { return none }
}

fn Report.own_result(self, outcome: Outcome) -> Integer? {
  outcome.exact.written_out(max(@max_shift, outcome.word.word_type.width))
}

fn Report.own_result_text(self, outcome: Outcome) -> Text {
  claim result == own_wording(outcome, @max_shift)

  phrases.exact_text(outcome.exact, outcome.word.word_type, @max_shift)
}

fn Report.title(self, index: Size) -> Text {
  require index < @steps.size

  phrases.title(@source, @instructions[index])
}
