// Finds the first combination that has a survey's trouble, without trying the others. It settles
// one input at a time, at the lowest value that still lets the trouble happen.
//
// The steps that lead to the trouble make a tree. Getting from one input to the next only takes
// working out the steps between them, so inputs that come in their written order cost one walk
// around that tree.
import big { Integer }
import ./corners { Source }
import ./preimage
import ./program { Instruction, Operand, Operation }
import ./range { Extent, Range }
import ./survey { Ending, Survey }
import ./word { WordType }

// `whole` comes from `corners.survey`, for the same instructions and inputs.
pub fn first_at(instructions: [Instruction], inputs: [Range], whole: Survey) -> List<Integer> {
  proved require whole.is_complete(instructions)

  steps = instructions[..whole.step_count()]
  if whole.ending is :intact or ending_at_lowest(steps, inputs).is_like(whole.ending) {
    return inputs.map(input => input.low)
  }

  var walk = Walk(steps, inputs, whole)
  for position, input in inputs {
    if not input.is_single() { walk.settle(position) }
  }

  walk.inputs.map(settled => settled.low)
}

// Trying this first may save writing out the ends of a type that's too wide for memory.
fn ending_at_lowest(steps: [Instruction], inputs: [Range]) -> Ending {
  corners.survey(steps, inputs.map(input => range.single(input.low))).ending
}

// A step, and those of its results that keep the last step out of trouble, whatever the inputs
// outside it do. `safe` is none for a last step whose trouble is having no result.
data Visit { step: Size, safe: Range? }

// `path` leads from the last step down to the one that read the latest input. The extents of the
// steps on it may be too wide, since they're only narrowed as the walk leaves them.
type Walk {
  steps: [Instruction],
  readers: Map<Source, Size>,
  inputs: List<Range>,
  extents: List<Extent>,
  path: List<Visit>,
}

fn Walk.new(steps: [Instruction], inputs: [Range], whole: Survey) -> Walk {
  from steps
  require steps.size > 0

  last = steps.size - 1
  safe: Range? = if whole.ending is :loss { range.of_type(steps[last].word_type) } else { none }
  Walk {
    steps,
    readers: readers_in(steps),
    inputs,
    extents: whole.extents,
    path: [Visit { step: last, safe }],
  }
}

// The step that reads each input and each result that the last step depends on.
fn readers_in(steps: [Instruction]) -> Map<Source, Size> {
  var readers = Map<Source, Size>()
  for index, step in reverse steps {
    if index < steps.size - 1 and not readers.has(:step(index)) { continue }
    for operand in step.operands() {
      if source_of(operand) is some(source) { readers[source] = index }
    }
  }

  readers
}

fn source_of(operand: Operand) -> Source? {
  match operand {
    :constant(_) => none
    :input(position, _) => Source.input(position)
    :result_of(index) => Source.step(index)
  }
}

fn Walk.settle(edit self, position: Size) {
  reader = @readers.get(:input(position)) else return
  @go_to(reader)
  safe = @safe_values(:input(position))

  // If the input's safe values begin at its lowest, the trouble begins just past them.
  edit input = @inputs.get(position) else panic("each input has a range")
  input = range.single(if safe.has(input.low) { safe.high.add_int(1) } else { copy input.low })
}

// Goes up to where the two steps' paths meet, and down again. A step's reader comes after it, so
// the earlier of the two is never that place.
fn Walk.go_to(edit self, target: Size) {
  var descent = List<Size>(), above = target
  while @here().step != above {
    if @here().step < above {
      @leave()
    } else {
      descent.push(above)
      above = @readers.get(:step(above)) else panic("the target leads to the last step")
    }
  }

  for step in reverse descent { @path.push(Visit { step, safe: @safe_values(:step(step)) }) }
}

fn Walk.leave(edit self) {
  (index, step) = (@here().step, @instruction())
  narrowed = match step.action {
    :convert(_, operand) => @range_of(operand)
    :apply(operation, left, right) => {
      own = corners.at_corners(
        operation,
        step.word_type,
        @range_of(left),
        @range_of(right),
      ) catch _ {
        panic("only the last step has no value")
      }

      own.fitted(step.word_type) else panic("only the last step loses anything")
    }
  }

  edit extent = @extents.get(index) else panic("each step before the last has an extent")
  extent = narrowed.extent()
  _ = @path.pop()
}

// The values of one of this step's operands that keep the last step out of trouble.
fn Walk.safe_values(self, source: Source) -> Range {
  (step, safe) = (@instruction(), @here().safe)
  :apply(operation, left, right) =
    step.action else return safe else panic("a conversion has a value")
  is_left = source_of(left) == source
  (within, other) =
    (@range_of(if is_left { left } else { right }), @range_of(if is_left { right } else { left }))

  // It's a divisor or a count that leaves a step with no value, whatever is on its left.
  allowed = safe
    else return if is_left {
      range.empty()
    } else {
      with_a_value(operation, step.word_type, within)
    }

  if allowed.is_empty() { return allowed }

  // What's safe at both ends of the other operand is safe between them.
  operator = operation.operator()
  if is_left {
    preimage.of_left(operator, other.low, allowed, within)
      .overlap(preimage.of_left(operator, other.high, allowed, within))
  } else {
    preimage.of_right(operator, other.low, allowed, within)
      .overlap(preimage.of_right(operator, other.high, allowed, within))
  }
}

// The counts that give a shift a value, or else the divisors that have yet to rise to zero.
fn with_a_value(operation: Operation, word_type: WordType, within: Range) -> Range {
  match operation {
    :binary(operator, dialect) if operator is :shift_left | :shift_right => Range {
      low: Integer.from_int(0),
      high: dialect.longest_count(operator, word_type) else within.high,
    }
    :binary(:divide, _) => Range { low: within.low, high: Integer.from_int(-1) }
    else => panic("can_survey lets an input through no other step that may lack a value")
  }
}

fn Walk.here(self) -> read Visit {
  @path.last() else panic("the walk never leaves the last step")
}

fn Walk.instruction(self) -> read Instruction {
  @steps.get(@here().step) else panic("the path is made of steps")
}

fn Walk.range_of(self, operand: Operand) -> Range { corners.range_of(operand, @extents, @inputs) }
