// Finds the first combination that has a survey's trouble, without trying the others. It settles
// one input at a time, at the lowest value that still lets the trouble happen.
import big { Integer }
import ./corners
import ./preimage
import ./program { Instruction, Operand }
import ./range { Range }
import ./survey { Survey }

// `whole` comes from `corners.survey`, for the same instructions and inputs.
pub fn first_at(instructions: [Instruction], inputs: [Range], whole: Survey) -> List<Integer> {
  proved require whole.is_complete(instructions)

  if whole.ending is :intact { return inputs.map(input => input.low) }

  steps = instructions[..whole.step_count()]
  var narrowed = copy inputs
  for position, input in inputs {
    if input.is_single() { continue }
    narrowed[position] = range.single(input.low)
    at_lowest = corners.survey(steps, narrowed)
    if at_lowest.ending.is_like(whole.ending) { continue }

    // The input's safe values begin at its lowest, so the trouble begins just past them.
    safe = safe_values(
      position,
      steps,
      Scene { inputs, survey: whole },
      Scene { inputs: narrowed, survey: at_lowest },
    )
    narrowed[position] = range.single(safe.high.add_int(1))
  }

  narrowed.map(settled => settled.low)
}

// Some ranges for the inputs, and what the steps then do.
data Scene { inputs: [Range], survey: read Survey }

fn Scene.range_of(self, operand: Operand) -> Range {
  corners.range_of(operand, @survey.extents, @inputs)
}

// The values of an input that keep the last step out of trouble, whatever the others do in
// `narrowed`. It works back from that step, along the one path that leads there from the input.
fn safe_values(position: Size, steps: [Instruction], whole: Scene, narrowed: Scene) -> Range {
  require steps.size > 0

  var path = path_from(position, steps)
  var safe = if whole.survey.ending is :no_value(_) {
    last = path.pop() else panic("the input matters")
    with_a_value(last.reader, whole.range_of(last.operand))
  } else {
    range.of_type(steps[steps.size - 1].word_type)
  }

  for link in reverse path {
    within = whole.range_of(link.operand)

    // What's safe at both ends of the other operand is safe between them.
    safe = match link.reader.action {
      :convert(_) => safe.overlap(within)
      :apply(operator, left, right) if left == link.operand => {
        other = narrowed.range_of(right)
        preimage.of_left(operator, other.low, safe, within)
          .overlap(preimage.of_left(operator, other.high, safe, within))
      }
      :apply(operator, left, _) => {
        other = narrowed.range_of(left)
        preimage.of_right(operator, other.low, safe, within)
          .overlap(preimage.of_right(operator, other.high, safe, within))
      }
    }
  }

  safe
}

// The counts that give a shift a value, or else the divisors that have yet to rise to zero.
fn with_a_value(step: Instruction, within: Range) -> Range {
  zero = Integer.from_int(0)
  match step.action {
    :apply(:shift_right, _, _) if step.follows_c => Range {
      low: zero,
      high: Integer.from_int(step.word_type.width - 1),
    }
    :apply(:shift_left | :shift_right, _, _) => Range { low: zero, high: within.high }
    else => Range { low: within.low, high: Integer.from_int(-1) }
  }
}

// A step that depends on an input, and the operand that it does so through.
data Link { reader: read Instruction, operand: Operand }

fn path_from(position: Size, steps: [Instruction]) -> List<Link> {
  var path = List<Link>(), latest: Size? = none
  for index, reader in steps {
    for operand in reader.operands() {
      is_on_path = match operand {
        :constant(_) => false
        :input(found, _) => found == position
        :result_of(step) => step == latest
      }

      if is_on_path {
        path.push(Link { reader, operand })
        latest = index
      }
    }
  }

  path
}
