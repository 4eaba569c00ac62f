// Why a sweep misses no combination, and what it knows as it goes.
part of sweep

spec fn are_written_out(results: [Exact], instructions: [Instruction], values: [Integer]) -> Bool {
  every index, own in results {
    own.exponent.value() == 0
      and own_result(instructions, index, values) == own.factor.value()
      and survey.is_intact(instructions, index, values)
  }
}

// Whether each wheel from `position` on has gone from its highest value to its lowest.
spec fn has_turned(position: Int, before: [Integer], after: [Integer], inputs: [Range]) -> Bool {
  0 <= position and before.size == after.size == inputs.size and every at in position..inputs.size {
    before[at].value() == inputs[at].high.value() and after[at].value() == inputs[at].low.value()
  }
}

proof fn nothing_is_between(
  before: [Integer],
  other: [Integer],
  after: [Integer],
  inputs: [Range],
  position: Int,
  from: Int,
) {
  require 0 <= from <= position < inputs.size, is_combination(other, inputs)
  require has_turned(position + 1, before, after, inputs)
  require after[position].value() == before[position].value() + 1
  require every at in 0..position { after[at] == before[at] }
  claim not (is_before_from(before, other, from) and is_before_from(other, after, from))
  decreases position - from

  if from < position {
    nothing_is_between(before, other, after, inputs, position, from + 1)
  }
}

proof fn order_is_total(a: [Integer], b: [Integer], from: Int) {
  require a.size == b.size, from >= 0
  require not is_before_from(a, b, from), not is_before_from(b, a, from)
  claim every at in from..a.size { a[at] == b[at] }
  decreases a.size - from

  if from < a.size {
    a[from].equals_by_value(b[from])
    order_is_total(a, b, from + 1)
  }
}

// All that's claimed of a finding, except that it only covers the combinations up to `last`.
spec fn is_true_up_to(
  last: [Integer],
  finding: Finding,
  instructions: [Instruction],
  inputs: [Range],
) -> Bool {
  found = finding.survey
  found.is_complete(instructions)
    and survey.are_reached(found.extents, instructions, inputs)
    and is_combination(finding.first_at, inputs)
    and (found.ending is :intact or found.has_trouble(instructions, finding.first_at))
    and finding.is_first(instructions, inputs)
    and every values: List<Integer> {
      if is_combination(values, inputs) and not is_before(last, values) {
        covers(found.extents, instructions, values)
      }
    }
}

spec fn is_widened(after: Extent, before: Extent, own: Exact) -> Bool {
  after.low.value() == min(before.low.value(), own.value())
    and after.high.value() == max(before.high.value(), own.value())
}

spec fn is_merged(after: Finding, before: Finding, tried: Trial, values: [Integer]) -> Bool {
  (extents, old_extents) = (after.survey.extents, before.survey.extents)
  is_earlier = tried.ending is not :intact
    and (before.survey.ending is not :loss or tried.results.size < old_extents.size)
  (if is_earlier {
    extents.size == tried.results.size
      and after.survey.ending == tried.ending
      and after.first_at == values
  } else {
    extents.size == old_extents.size
      and after.survey.ending == before.survey.ending
      and after.first_at == before.first_at
  })
    and tried.results.size <= old_extents.size
    and every at, own in tried.results { is_widened(extents[at], old_extents[at], own) }
}

proof fn lowest_is_a_start(
  finding: Finding,
  first: Trial,
  instructions: [Instruction],
  inputs: [Range],
) {
  spec lowest = finding.first_at
  spec extents = finding.survey.extents

  require is_combination(lowest, inputs), every at, input in inputs { lowest[at] == input.low }
  require first.is_run_of(instructions, instructions.size, lowest)
  require finding.survey.ending == first.ending, extents.size == first.results.size
  require every at, own in first.results { extents[at].low == own and extents[at].high == own }

  claim is_true_up_to(lowest, finding, instructions, inputs)

  prove every other: List<Integer> {
    if is_combination(other, inputs) { not is_before(other, lowest) }
  }

  prove every other: List<Integer> {
    if is_combination(other, inputs) and not is_before(lowest, other) { other == lowest }
  } by {
    order_is_total(lowest, other, 0)
  }
}

proof fn next_is_taken_in(
  last: [Integer],
  next: List<Integer>,
  tried: Trial,
  before: Finding,
  after: Finding,
  instructions: [Instruction],
  inputs: [Range],
) {
  require is_true_up_to(last, before, instructions, inputs), is_combination(next, inputs)
  require every other: List<Integer> {
    if is_combination(other, inputs) and is_before(last, other) { not is_before(other, next) }
  }

  require tried.is_run_of(instructions, before.survey.extents.size, next)
  require is_merged(after, before, tried, next)
  claim is_true_up_to(next, after, instructions, inputs)

  extents = after.survey.extents
  prove extents.size == tried.results.size
  prove after.survey.is_complete(instructions)
  prove every other: List<Integer> {
    if is_combination(other, inputs) and not is_before(next, other) {
      covers(extents, instructions, other)
    }
  } by {
    if not is_before(other, next) { order_is_total(next, other, 0) }
  }

  prove every other: List<Integer> {
    if is_combination(other, inputs) and is_before(other, after.first_at) {
      after.survey.spares(instructions, other)
    }
  } by {
    if is_before(other, next) { prove covers(before.survey.extents, instructions, other) }
  }
}

proof fn operand_is_written_out(
  operand: Operand,
  results: [Exact],
  instructions: [Instruction],
  values: [Integer],
) {
  require are_written_out(results, instructions, values)
  claim if operand is :result_of(index) and index < results.size {
    survey.operand_value(operand, instructions, results.size, values)
      == results[index].factor.value()
  }
}
