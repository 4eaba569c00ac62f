// Lays out words in binary, hexadecimal and decimal, with their bits in columns.
import ./digits { binary, decimal, hexadecimal }
import ./word { Width, Word }

// A row of carries isn't a number, so it's only shown in binary.
pub data Row { label: Str, word: Word, is_number: Bool = true }

// These keep the lines of bits within about 80 columns.
const max_narrow_width = 36
const band_width = 64
const label_width = 6

pub fn add(edit out: Text, rows: [Row]) {
  widest = rows.map(row => row.word.word_type.width).max() else return
  if widest <= max_narrow_width {
    add_narrow(edit out, rows)
  } else {
    add_bands(edit out, rows, widest)
    add_wide_numbers(edit out, rows)
  }
}

pub fn add_line(edit out: Text, label: Str, text: Str) {
  out.add("  {label.pad_end(label_width)} {text}\n")
}

// One line for each row.
fn add_narrow(edit out: Text, rows: [Row]) {
  binaries = right_aligned(rows.map(row => grouped(binary(row.word), 4)))
  hexes =
    right_aligned(rows.map(row => if row.is_number { "0x{hexadecimal(row.word)}" } else { "" }))
  decimals = right_aligned(rows.map(row => if row.is_number { decimal(row.word) } else { "" }))
  for i, row in rows {
    numbers = if row.is_number { "  {hexes[i]}  {decimals[i]}  {row.word.word_type}" } else { "" }
    add_line(edit out, row.label, "{binaries[i]}{numbers}")
  }
}

// The bits are cut into bands, highest first, so that a column still lines up in a terminal.
fn add_bands(edit out: Text, rows: [Row], widest: Width) {
  binaries = rows.map(row => binary(row.word))
  full_band = min(widest, band_width)
  line_size = full_band + (full_band - 1) / 8
  for band in reverse 0..widest.ceil_div(band_width) {
    low = band * band_width
    high = min(low + band_width, widest) - 1
    out.add(if high == low { "  bit {low}\n" } else { "  bits {high} to {low}\n" })
    for i, digits in binaries {
      if digits.size <= low { continue }
      piece = digits[max(digits.size - 1 - high, 0)..digits.size - low]
      add_line(edit out, rows[i].label, grouped(piece, 8).pad_start(line_size))
    }
  }
}

fn add_wide_numbers(edit out: Text, rows: [Row]) {
  numbers = rows.filter(row => row.is_number)
  out.add("  hexadecimal\n")
  for i, digits in right_aligned(numbers.map(row => "0x{hexadecimal(row.word)}")) {
    add_line(edit out, numbers[i].label, digits)
  }

  out.add("  decimal\n")
  for i, digits in right_aligned(numbers.map(row => decimal(row.word))) {
    add_line(edit out, numbers[i].label, "{digits}  {numbers[i].word.word_type}")
  }
}

// Puts a space between groups of digits, counting from the right.
fn grouped(digits: Str, group_size: Width) -> Text {
  var out = ""
  for i, digit in digits.bytes {
    if i > 0 and (digits.size - i) % group_size == 0 { out.push(' ') }
    out.push_char(Char(digit))
  }

  out
}

fn right_aligned(cells: [Text]) -> List<Text> {
  longest = cells.map(cell => cell.size).max() else return []
  cells.map(cell => cell.pad_start(longest))
}
