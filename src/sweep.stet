// Surveys any expression, by trying each combination of its inputs in turn.
import big { Integer }
import ./exact { Exact }
import ./program { Instruction, Operand }
import ./range { Extent, Range }
import ./survey { Ending, Finding, Survey }

// `inputs` has the range of each input, by its position.
pub fn find(instructions: [Instruction], inputs: [Range]) -> Finding {
  var values = inputs.map(input => input.low)
  first = trial(instructions, values)
  extents = first.results.map(own => Extent(own))
  var finding = Finding { survey: Survey { extents, ending: first.ending }, first_at: values }
  while advance(edit values, inputs) {
    include(edit finding, trial(instructions[..finding.survey.extents.size], values), values)
  }

  finding
}

// Counts like an odometer, whose last wheel is the fastest. Returns false when it has gone around.
fn advance(edit values: [Integer], inputs: [Range]) -> Bool {
  for position, input in reverse inputs {
    if values[position].compare(input.high) < 0 {
      values[position] = values[position].add_int(1)
      return true
    }

    values[position] = input.low
  }

  false
}

// The trial stopped where the survey does, if not before. So any trouble in it is earlier than the
// survey's, unless both are a loss at the same step.
fn include(edit finding: Finding, tried: Trial, values: [Integer]) {
  edit found = finding.survey
  for index, own in tried.results { found.extents[index].include(own) }
  if tried.ending is :intact { return }
  if found.ending is :loss and tried.results.size == found.extents.size { return }

  found.extents.truncate(tried.results.size)
  found.ending = tried.ending
  finding.first_at = values
}

// Each step's own result for one combination, as far as its first trouble.
pub data Trial { results: List<Exact>, ending: Ending }

pub fn trial(instructions: [Instruction], values: [Integer]) -> Trial {
  // A result that fits is written out, so that later steps can read it as its factor.
  var results = List<Exact>()
  results.reserve(instructions.size)
  for instruction in instructions {
    own = match instruction.action {
      :convert(operand) => Exact { factor: value_of(operand, results, values) }
      :apply(operator, left, right) => operator.apply(
        instruction.word_type,
        value_of(left, results, values),
        value_of(right, results, values),
      ) catch cause {
        return Trial { results, ending: :no_value(cause) }
      }
    }

    factor = own.fitted(instruction.word_type) else {
      results.push(own)
      return Trial { results, ending: :loss }
    }

    results.push(Exact { factor })
  }

  Trial { results, ending: :intact }
}

fn value_of(operand: Operand, results: [Exact], values: [Integer]) -> read Integer {
  match operand {
    :constant(constant) => constant.number
    :input(position, _) => values.get(position) else panic("each input has a value")
    :result_of(index) => results[index].factor
  }
}
