// Chooses an expression's report: the one for ranges if it names a ranged input, or else the
// ordinary one.
import big { Nat }
import ./inputs { Input }
import ./range_report { RangeReport }
import ./report { Report }
import ./syntax
import ./typing { Typing }
import ./verdict { Verdict }

// The options, once they've been checked.
pub data Settings { typing: Typing, max_shift: Size, inputs: List<Input>, max_cases: Nat }

pub type Explanation = values(Report) | ranges(RangeReport)

pub fn Explanation.new(source: Str, settings: Settings) -> Explanation {
  claim if syntax.named_inputs(source, settings.inputs) returns named {
    if named.any(input => input.is_ranged()) {
      if succeeds { result is :ranges(_) }
    } else if Report(source, settings.typing, settings.max_shift, named) returns expected {
      succeeds and result == :values(expected)
    } else {
      fails
    }
  } else {
    fails
  }

  (typing, max_shift) = (settings.typing, settings.max_shift)
  named = syntax.named_inputs(source, settings.inputs)
  if named.any(input => input.is_ranged()) {
    :ranges(RangeReport(source, typing, max_shift, named, settings.max_cases))
  } else {
    :values(Report(source, typing, max_shift, named))
  }
}

pub fn Explanation.step_count(self) -> Size {
  match self {
    :values(ordinary) => ordinary.steps.size
    :ranges(ranged) => ranged.step_count()
  }
}

// None for a promotion that isn't shown.
pub fn Explanation.step_text(self, index: Size) -> Text? {
  require index < @step_count()

  match self {
    :values(ordinary) => if ordinary.numbering.shown[index] {
      ordinary.step_text(index)
    } else {
      none
    }
    :ranges(ranged) => if ranged.numbering.shown[index] { ranged.step_text(index) } else { none }
  }
}

pub fn Explanation.summary(self) -> Text {
  claim if self is :values(ordinary) { result == ordinary.summary() }

  match self {
    :values(ordinary) => ordinary.summary()
    :ranges(ranged) => ranged.summary()
  }
}

pub fn Explanation.verdict(self) -> Verdict {
  claim if self is :values(ordinary) { result == ordinary.verdict() }
  claim if self is :ranges(ranged) { result == ranged.verdict() }

  match self {
    :values(ordinary) => ordinary.verdict()
    :ranges(ranged) => ranged.verdict()
  }
}
