// What the summary has to say, in terms of the proved values. None of this is run.
part of report

spec fn wrapped_wording(step: Step) -> [u8] {
  match step.wrapped {
    :known(outcome) =>
      signed_decimal(outcome.word.number.value()) + " (" + stated_name(outcome) + ")"
    :missing(gap) => gap_wording(gap)
  }
}

spec fn true_wording(step: Step) -> [u8] {
  match step.unlimited {
    :known(number) => signed_decimal(number.value())
    :missing(gap) => gap_wording(gap)
  }
}

spec fn gap_wording(gap: Gap) -> [u8] {
  "no value, as step ".bytes + signed_decimal(gap.step + 1) + " " + gap.cause.reason
}

// An Outcome's claims say that `needed` is the smallest type for its own result.
spec fn loss_wording(outcome: Outcome, max_shift: Size) -> [u8] {
  needed = outcome.needed else return []
  width = needed.width.value()
  "\nIts result: ".bytes
    + own_wording(outcome, max_shift)
    + ", which doesn't fit in "
    + stated_name(outcome)
    + "\nIt needs:   "
    + signed_decimal(width)
    + (if width == 1 { " bit" } else { " bits" })
    + (if needed.is_signed and not outcome.word.word_type.is_signed { ", signed" } else { "" })
    + " ("
    + type_name(needed.is_signed, width)
    + ")"
}

spec fn own_wording(outcome: Outcome, max_shift: Size) -> [u8] {
  (factor, exponent) = (outcome.exact.factor.value(), outcome.exact.exponent.value())
  if factor == 0 or exponent <= max_shift or exponent <= outcome.word.word_type.width {
    signed_decimal(outcome.exact.value())
  } else {
    signed_decimal(factor) + " * 2^" + signed_decimal(exponent)
  }
}

spec fn stated_name(outcome: Outcome) -> [u8] {
  type_name(outcome.word.word_type.is_signed, outcome.word.word_type.width)
}

spec fn type_name(is_signed: Bool, width: Int) -> [u8] {
  (if is_signed { "i" } else { "u" }).bytes + signed_decimal(width)
}
