// The words that both kinds of report use.
import ./exact { Exact, NeededType }
import ./numbering { Numbering }
import ./program { Instruction }
import ./trace { Gap }
import ./word { WordType }

// What a step is called, in its heading and when it's blamed.
pub fn title(source: Str, instruction: Instruction) -> Text {
  span = instruction.span
  text = excerpt(source.slice(span.start, span.end) else panic("a span is in the source"))
  is_implied = instruction.action is :convert(conversion, _) and conversion.is_implied()
  if is_implied { "{text}, converted to {instruction.word_type}" } else { text }
}

// A long expression would otherwise be repeated in the heading of each of its steps.
const max_excerpt_size = 64

// One line, without its middle if it's long.
fn excerpt(text: Str) -> Text {
  half = max_excerpt_size / 2
  ends = if text.size > max_excerpt_size {
    "{text.first_bytes(half)} ... {text.last_bytes(half)}"
  } else {
    "{text}"
  }

  ends.words().list().join(" ")
}

// A very long shift is left as a power of two.
pub fn exact_text(exact: Exact, word_type: WordType, max_shift: Size) -> Text {
  if exact.written_out(max(max_shift, word_type.width)) is some(number) { return "{number}" }
  "{exact.factor} * 2^{exact.exponent}"
}

pub fn needed_text(needed: NeededType, stated: WordType) -> Text {
  bits = if needed.width.to_u64() == 1 { "1 bit" } else { "{needed.width} bits" }
  sign = if needed.is_signed != stated.is_signed { ", signed" } else { "" }
  "{bits}{sign} ({needed})"
}

pub fn gap_text(gap: Gap, numbering: Numbering) -> Text {
  "no value, as step {numbering.number(gap.step)} {gap.cause.reason}"
}
