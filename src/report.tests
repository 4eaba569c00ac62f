import ./operators { Operator }

// The text of the last step, and the summary.
fn ending(source: Str) -> (Text, Text) {
  report = Report(source, Typing { default_type: word.signed(32), dialect: :plain }, 100)
  (report.step_text(report.steps.size - 1), report.summary())
}

test "a sum shows its carries, its flags and its true value" {
  (step, summary) = ending("200u8 + 100")
  expect step.lines() == [
    "Step 1: 200u8 + 100",
    "  carry  1 1000 0000",
    "           1100 1000   0xc8  200  u8",
    "  +        0110 0100   0x64  100  u8",
    "  =        0010 1100   0x2c   44  u8",
    "  true   1 0010 1100  0x12c  300  u9",
    "  flags  carry 1, overflow 0",
    "  lost   doesn't fit in u8, needs u9",
  ]

  expect summary.lines() == [
    "Wrapped:    44 (u8)",
    "True:       300",
    "First loss: step 1: 200u8 + 100",
    "Its result: 300, which doesn't fit in u8",
    "It needs:   9 bits (u9)",
  ]
}

test "a flag by itself isn't a loss" {
  (step, summary) = ending("1i4 - 2")
  expect step.lines() == [
    "Step 1: 1i4 - 2",
    "  borrow 1 1100",
    "           0001  0x1   1  i4",
    "  -        0010  0x2   2  i4",
    "  =        1111  0xf  -1  i4",
    "  flags  carry 1, overflow 0",
  ]

  expect summary == "Wrapped:    -1 (i4)\nTrue:       -1\nFirst loss: none\n"
}

test "a later loss shows its own result beside the true one" {
  (step, summary) = ending("(3u4 - 5) * 2")
  expect step.lines().last_items(5) == [
    "  =        1100   0xc  12  u4",
    "  own    1 1100  0x1c  28  u5",
    "  true     1100   0xc  -4  i4",
    "  flags  carry 1, overflow 0",
    "  lost   doesn't fit in u4, needs u5",
  ]

  expect summary.lines().last_items(3) == [
    "First loss: step 1: 3u4 - 5",
    "Its result: -2, which doesn't fit in u4",
    "It needs:   2 bits, signed (i2)",
  ]
}

test "a division by a wrapped zero still has a true value, and a step to blame" {
  (step, summary) = ending("9u4 / (4 * 4)")
  expect step.contains("  =      no value, as step 2 divides by zero\n")
  expect summary.lines().first_items(3) == [
    "Wrapped:    no value, as step 2 divides by zero",
    "True:       0",
    "First loss: step 1: 4 * 4",
  ]
}

test "a far shift is written as a power of two" {
  (step, summary) = ending("3u8 << 0xffff_ffff")
  expect step.contains("  own    3 * 2^4294967295\n")
  expect summary.lines() == [
    "Wrapped:    0 (u8)",
    "True:       no value, as step 1 shifts further than --max-shift",
    "First loss: step 1: 3u8 << 0xffff_ffff",
    "Its result: 3 * 2^4294967295, which doesn't fit in u8",
    "It needs:   4294967297 bits (u4294967297)",
  ]
}

test "a conversion that nobody wrote is named" {
  expect ending("-1i8 / 2u8").1.lines().last_items(3) == [
    "First loss: step 1: -1i8, converted to u8",
    "Its result: -1, which doesn't fit in u8",
    "It needs:   1 bit, signed (i1)",
  ]
}

// Something to do to a running value. A mask names the bits of a difference, which may be negative.
type Change = add(u8) | subtract(u8) | multiply(u8) | mask_after(u8, u8) | mask_before(u8, u8)

test "sums, products and masks truly give what a wide enough type does" (changes: [Change; 6]) {
  var source = "250"
  for change in changes {
    source = match change {
      :add(n) => "({source} + {n})"
      :subtract(n) => "({source} - {n})"
      :multiply(n) => "({source} * {n})"
      :mask_after(a, b) => "({source} & ~({a} - {b}))"
      :mask_before(a, b) => "(~({a} - {b}) & {source})"
    }
  }

  narrow = Report(source, Typing { default_type: word.unsigned(8), dialect: :plain }, 0)
  wide = Report(source, Typing { default_type: word.signed(64), dialect: :plain }, 0)
  expect wide.verdict() is :intact
  expect wide.answer().wrapped is :known(outcome)
    and narrow.answer().unlimited == :known(outcome.word.number)
}

test "with promotion, an operator on bare numbers gives the same wherever it stands" (
  left: u32,
  inner: Operator,
  right: i8,
  outer: Operator,
  is_on_left: Bool,
) {
  typing = Typing { default_type: word.signed(16), dialect: :c }
  (part, other) =
    ("({left} {inner.symbol} {right})", each("3", "3u8", "3u16", "3u32", "3i70", "0xffffffff"))
  whole = if is_on_left {
    "{part} {outer.symbol} {other}"
  } else {
    "{other} {outer.symbol} ~{part}"
  }

  alone = Report(part, typing, 0).steps
  expect Report(whole, typing, 0).steps[..alone.size] == alone
}
