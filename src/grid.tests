import big { Integer, Nat }
import ./word { WordType, signed, unsigned }

fn row(label: Str, word_type: WordType, number: Int, is_number: Bool = true) -> Row {
  Row { label, word: word_type.wrap(Integer.from_int(number)), is_number }
}

fn shown(rows: [Row]) -> Text {
  var out = ""
  add(edit out, rows)
  out
}

test "narrow words take a line each" {
  rows = [
    row("carry", unsigned(13), 0x1ffe, is_number: false),
    row("+", signed(12), -1),
    row("=", unsigned(5), 3),
  ]

  expect shown(rows).lines() == [
    "  carry  1 1111 1111 1110",
    "  +        1111 1111 1111  0xfff  -1  i12",
    "  =                0 0011   0x03   3  u5",
  ]
}

test "wide words are cut into bands" {
  expect shown([row("a", signed(65), -2), row("b", unsigned(10), 513)]).lines() == [
    "  bit 64",
    "  a                                                                            1",
    "  bits 63 to 0",
    "  a      11111111 11111111 11111111 11111111 11111111 11111111 11111111 11111110",
    "  b                                                                  10 00000001",
    "  hexadecimal",
    "  a      0x1fffffffffffffffe",
    "  b                    0x201",
    "  decimal",
    "  a       -2  i65",
    "  b      513  u10",
  ]
}

test "the three forms read back as the same value" (limbs: [u64; 4], size: u8, is_signed: Bool) {
  width = Int(size) + 1
  value = WordType { is_signed, width }.wrap(Nat.from_limbs(limbs).to_integer())
  text = shown([Row { label: "x", word: value }, row("other", unsigned(each(1, 300)), 1)])
  cells = text.lines().filter_map(line => line.strip_prefix("  x ")).join(" ")
  (bits, some(rest)) = cells.cut_text("0x") else panic("there's no hexadecimal")
  [hex, decimal, type_name] = rest.words().list() else panic("a column is missing")

  digits = bits.replace(" ", "")
  pattern = Integer.parse_radix(digits, 2, 256) else panic("that isn't binary")
  is_negative = is_signed and digits.starts_with("1")
  read = if is_negative { pattern.sub(Integer.from_int(1).shl(width)) } else { pattern }
  expect digits.size == width and read == value.number
  expect Integer.parse_radix(hex, 16, 64) == pattern
  expect Integer.parse_decimal(decimal) == value.number
  expect type_name == "{value.word_type}"
}
