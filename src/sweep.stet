// Surveys any expression, by trying each combination of its inputs in turn.
part proofs/sweep

import big { Integer }
import ./exact { Exact }
import ./program { Instruction, Operand }
import ./range { Extent, Range }
import ./survey {
  Ending, Finding, Survey, covers, is_before, is_before_from, is_combination, own_result,
}

// `inputs` has the range of each input, by its position.
pub fn find(instructions: [Instruction], inputs: [Range]) -> Finding {
  proved require program.is_well_typed(instructions) and range.are_in_order(inputs)
  claim result.is_true_of(instructions, inputs) and result.is_first(instructions, inputs)

  var values = inputs.map(input => input.low)
  first = trial(instructions, instructions.size, values)
  extents = first.results.map(own => Extent(own))
  var finding = Finding { survey: Survey { extents, ending: first.ending }, first_at: values }
  proof lowest_is_a_start(finding, first, instructions, inputs)
  loop {
    // The finding is right about the combinations that have been tried so far.
    invariant is_combination(values, inputs)
      and is_true_up_to(values, finding, instructions, inputs)

    spec last = values
    spec before = finding
    if not advance(edit values, inputs) { return finding }
    tried = trial(instructions, finding.survey.extents.size, values)
    include(edit finding, tried, values)
    proof next_is_taken_in(last, values, tried, before, finding, instructions, inputs)
  }
}

// Counts like an odometer, whose last wheel is the fastest. Returns false when it has gone around.
fn advance(edit values: List<Integer>, inputs: [Range]) -> Bool {
  proved require is_combination(values, inputs)
  claim is_combination(values, inputs)

  // No combination is skipped, or left at the end.
  claim every other: List<Integer> {
    if is_combination(other, inputs) and is_before(old values, other) {
      result and not is_before(other, values)
    }
  }

  spec start = values
  for position, input in reverse inputs {
    invariant values.size == inputs.size and has_turned(position, start, values, inputs)

    if values[position].compare(input.high) < 0 {
      values[position] = values[position].add_int(1)
      prove every other: List<Integer> {
        if is_combination(other, inputs) and is_before(start, other) {
          not is_before(other, values)
        }
      } by {
        nothing_is_between(start, other, values, inputs, position, 0)
      }

      return true
    }

    values[position] = input.low
  }

  false
}

// The trial stopped where the survey does, if not before. So any trouble in it is earlier than the
// survey's, unless both are a loss at the same step.
fn include(edit finding: Finding, tried: Trial, values: [Integer]) {
  proved require tried.results.size <= finding.survey.extents.size
  claim is_merged(finding, old finding, tried, values)

  edit found = finding.survey
  for index, own in tried.results { found.extents[index].include(own) }

  if tried.ending is :intact { return }
  if found.ending is :loss and tried.results.size == found.extents.size { return }

  found.extents.truncate(tried.results.size)
  found.ending = tried.ending
  finding.first_at = values
}

// Each step's own result for one combination, as far as its first trouble.
pub data Trial { results: List<Exact>, ending: Ending }

// Runs the first `count` steps.
pub fn trial(instructions: [Instruction], count: Size, values: [Integer]) -> Trial {
  proved require program.is_well_typed(instructions) and count <= instructions.size
  claim result.is_run_of(instructions, count, values)

  // A result that fits is written out, so that later steps can read it as its factor.
  var results = List<Exact>()
  results.reserve(count)
  for index in 0..count {
    invariant results.size == index and are_written_out(results, instructions, values)

    instruction = instructions[index]
    proof operand_is_written_out(instruction.left(), results, instructions, values)
    proof operand_is_written_out(instruction.right(), results, instructions, values)
    own = match instruction.action {
      :convert(_, operand) => Exact { factor: value_of(operand, results, values) }
      :apply(operation, left, right) => operation.apply(
        instruction.word_type,
        value_of(left, results, values),
        value_of(right, results, values),
      ) catch cause {
        return Trial { results, ending: :no_value(cause) }
      }
    }

    prove own_result(instructions, index, values) == own.value()
    factor = own.fitted(instruction.word_type) else {
      results.push(own)
      return Trial { results, ending: :loss }
    }

    results.push(Exact { factor })
  }

  Trial { results, ending: :intact }
}

pub spec fn Trial.is_run_of(
  self,
  instructions: [Instruction],
  count: Int,
  values: [Integer],
) -> Bool {
  size = @results.size
  (match @ending {
    :intact => size == count
    :loss => 1 <= size <= count
    :no_value(_) => size < count
  })
    and (@ending is :intact or @ending.happens(size, instructions, values))
    and every index, own in @results { own_result(instructions, index, values) == own.value() }
    and every index in 0..size - Int(@ending is :loss) {
      survey.is_intact(instructions, index, values)
    }
}

fn value_of(operand: Operand, results: [Exact], values: [Integer]) -> read Integer {
  proved require if operand is :result_of(index) { index < results.size }

  match operand {
    :constant(constant) => constant.number
    :input(position, _) => values.get(position) else panic("each input has a value")
    :result_of(index) => results[index].factor
  }
}
