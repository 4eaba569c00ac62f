// What a report has to say, in terms of the proved values. None of this is run.
part of report

// Whether these are a row for each operand that has a value, below the carries if there are any.
spec fn Report.shows_operands(self, rows: [Row], index: Size) -> Bool {
  instruction = @instructions.get(index) else return false
  numbers = rows.filter(row => row.is_number).map(row => row.word)
  match instruction.action {
    :convert(_, operand) => rows.size == numbers.size and numbers == @known_words(operand)
    :apply(operation, left, right) => {
      operator = operation.operator()
      if numbers != @known_words(left) + @known_words(right) { return false }
      if numbers.size < 2 or operator is not :add | :subtract { return rows.size == numbers.size }
      rows.size == 3
        and rows[0].label == (if operator is :add { "carry" } else { "borrow" })
        and flags.are_carries(rows[0].word, operator is :subtract, rows[1].word, rows[2].word)
    }
  }
}

// Whether each row has the value that its label names, and no value is left out.
spec fn shows_results(rows: [Row], step: Step) -> Bool {
  every row in rows {
    row.is_number and labeled_value(row.label, step) == row.word.number.value()
  }
    and (step.wrapped is :missing(_) or any row in rows { row.label == "=" })
    and (step.unlimited is :missing(_) or step.agrees() or any row in rows { row.label == "true" })
}

spec fn labeled_value(label: Str, step: Step) -> Int? {
  if label == "true" {
    return if step.unlimited is :known(number) { number.value() } else { none }
  }

  :known(outcome) = step.wrapped else return none
  if label == "=" {
    outcome.word.number.value()
  } else if label == "own" {
    outcome.exact.value()
  } else {
    none
  }
}

spec fn Report.shows_flags(self, text: [u8], index: Size) -> Bool {
  instruction = @instructions.get(index) else return false
  :apply(operation, left, right) = instruction.action else return text == "carry 0, overflow 0"
  (some(first), some(second)) = (@wrapped_word(left), @wrapped_word(right)) else return false
  (word_type, a, b) = (instruction.word_type, first.number.value(), second.number.value())
  text
    == "carry ".bytes
      + signed_decimal(Int(flags.sets_carry(operation.operator(), word_type, a, b)))
      + ", overflow "
      + signed_decimal(Int(flags.sets_overflow(operation.operator(), word_type, a, b)))
}

spec fn Report.wrapped_word(self, operand: Operand) -> Word? {
  match operand {
    :constant(given) | :input(_, given) => given
    :result_of(index) => if (try @steps.get(index)).wrapped is :known(outcome) {
      outcome.word
    } else {
      none
    }
  }
}

spec fn Report.known_words(self, operand: Operand) -> [Word] {
  if @wrapped_word(operand) is some(word) { [word] } else { [] }
}

// Whether the step takes its operand to a wider type, and both of its values stay as they were.
spec fn Report.only_widens(self, index: Size) -> Bool {
  (some(instruction), some(step)) = (@instructions.get(index), @steps.get(index)) else return false
  instruction.action is :convert(_, operand)
    and operand.word_type(@instructions[..index]) is some(own)
    and own.width < instruction.word_type.width
    and every evaluation in [Evaluation.wrapped, :unlimited(@max_shift)] {
      step.value(evaluation) == trace.operand_value(operand, @steps[..index], evaluation)
    }
}

proof fn Report.promotion_only_widens(self, index: Size, typing: Typing) {
  require index < @steps.size
  require type_spec.follows_promotion(@instructions[index], @instructions[..index], typing)
  claim @numbering.shown[index] or (typing.dialect is :c and @only_widens(index))
}

// An operator's operands come from earlier steps, and have the types that it takes.
proof fn Report.operands_are_typed(self, index: Size) {
  require index < @steps.size

  spec instruction = @instructions[index]
  claim if instruction.action is :apply(operation, left, right)
      and @wrapped_word(left) is some(a)
      and @wrapped_word(right) is some(b) {
    a.word_type == instruction.word_type
      and (operation.operator().takes_count or b.word_type == instruction.word_type)
      and trace.operand_value(left, @steps[..index], :wrapped) == :number(a.number.value())
      and trace.operand_value(right, @steps[..index], :wrapped) == :number(b.number.value())
  }
}

spec fn wrapped_wording(step: Step, numbering: Numbering) -> [u8] {
  match step.wrapped {
    :known(outcome) =>
      signed_decimal(outcome.word.number.value()) + " (" + stated_name(outcome) + ")"
    :missing(gap) => gap_wording(gap, numbering)
  }
}

spec fn true_wording(step: Step, numbering: Numbering) -> [u8] {
  match step.unlimited {
    :known(number) => signed_decimal(number.value())
    :missing(gap) => gap_wording(gap, numbering)
  }
}

spec fn gap_wording(gap: Gap, numbering: Numbering) -> [u8] {
  "no value, as step ".bytes + signed_decimal(numbering.position(gap.step)) + " " + gap.cause.reason
}

// An Outcome's claims say that `needed` is the smallest type for its own result.
spec fn loss_wording(outcome: Outcome, max_shift: Size) -> [u8] {
  needed = outcome.needed else return []
  width = needed.width.value()
  "\nIts result: ".bytes
    + own_wording(outcome, max_shift)
    + ", which doesn't fit in "
    + stated_name(outcome)
    + "\nIt needs:   "
    + signed_decimal(width)
    + (if width == 1 { " bit" } else { " bits" })
    + (if needed.is_signed and not outcome.word.word_type.is_signed { ", signed" } else { "" })
    + " ("
    + type_name(needed.is_signed, width)
    + ")"
}

spec fn own_wording(outcome: Outcome, max_shift: Size) -> [u8] {
  (factor, exponent) = (outcome.exact.factor.value(), outcome.exact.exponent.value())
  if factor == 0 or exponent <= max_shift or exponent <= outcome.word.word_type.width {
    signed_decimal(outcome.exact.value())
  } else {
    signed_decimal(factor) + " * 2^" + signed_decimal(exponent)
  }
}

spec fn stated_name(outcome: Outcome) -> [u8] {
  type_name(outcome.word.word_type.is_signed, outcome.word.word_type.width)
}

spec fn type_name(is_signed: Bool, width: Int) -> [u8] {
  (if is_signed { "i" } else { "u" }).bytes + signed_decimal(width)
}
