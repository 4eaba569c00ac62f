// Chooses how to survey an expression, and does it. Going by the corners takes ranges of any size,
// but only suits some expressions. The others have each combination tried.
import big { Integer, Nat }
import ./corners
import ./narrowing
import ./program { Instruction }
import ./range { Range }
import ./survey { Finding, Survey }
import ./sweep { Trial }

pub type TooManyCases {}

// `inputs` has the range of each input, by its position.
pub fn find(instructions: [Instruction], inputs: [Range], max_cases: Nat) -> Finding {
  proved require program.is_well_typed(instructions) and range.are_in_order(inputs)
  claim if succeeds { result.is_true_of(instructions, inputs) }
  claim if succeeds and not corners.can_survey(instructions, inputs) {
    result.is_first(instructions, inputs)
  }

  claim fails
    == (range.combination_count(inputs) > max_cases.value()
      and not corners.can_survey(instructions, inputs))

  if corners.can_survey(instructions, inputs) { return find_from_corners(instructions, inputs) }
  if range.has_more_combinations(inputs, max_cases) { fail TooManyCases {} }
  sweep.find(instructions, inputs)
}

// The corners give the ranges, narrowing gives the first combination in trouble, and a trial of
// that combination gives the ending. A step may lack a value for two causes, and only the trial
// knows which of them is met there.
fn find_from_corners(instructions: [Instruction], inputs: [Range]) -> Finding {
  proved require program.is_well_typed(instructions) and range.are_in_order(inputs)
  proved require corners.is_read_once(instructions, inputs)
  claim result.is_true_of(instructions, inputs)

  whole = corners.survey(instructions, inputs)
  first_at = narrowing.first_at(instructions, inputs, whole)

  // Narrowing isn't proved, so its answer is checked before it's shown.
  if not is_within(first_at, inputs) { panic("narrowing stays within the ranges") }
  tried = sweep.trial(instructions, instructions.size, first_at)
  if not ends_alike(tried, whole) { panic("narrowing finds the trouble") }

  Finding { survey: Survey { extents: take whole.extents, ending: tried.ending }, first_at }
}

fn is_within(values: [Integer], inputs: [Range]) -> Bool {
  claim result == survey.is_combination(values, inputs)

  if values.size != inputs.size { return false }
  for position, input in inputs {
    if not input.has(values[position]) { return false }
  }

  true
}

// Whether both stop at the same step, with the same kind of trouble or with none.
fn ends_alike(tried: Trial, whole: Survey) -> Bool {
  tried.ending.is_like(whole.ending) and tried.results.size == whole.extents.size
}
