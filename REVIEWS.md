# Reviews

## 2027-01-06: the whole program, after `--promote`

**No bug found.**

What was tried, on the built program:
- A model written afresh for this review, with random `--type`s, half of them with `--promote`. It agreed on 900,000 expressions with fixed inputs (wrapped answer, step numbers and blamed step). It also agreed on each range, each width and `First at`, for 1,100,000 expressions over small ranges, trying every combination, and 240,000 over ranges of up to 200 bits.
- `--promote` against `gcc -fwrapv`, on 7,647 expressions whose values all had types, with counts below 32. Every wrapped answer and its type matched.
- Odd numbers, declarations and options, arguments that start with `-`, CR LF, a byte order mark, bad UTF-8, a full disk, closed streams, and its own report as input.
- An 8,000,000-bit sum, 3,000,000 nested parentheses, an 80 MB line, 200,000 lines, 4,096 inputs, and 1,048,576 combinations at 4,096 bits. Those that were timed took under 4 s. A width of 2^48 ends promptly with code 102.

### For the owner to decide
These follow the written rules, but each exits with 0 where a user could be hurt. The worst is first.

1. **`--promote` misses C's overflow among bare numbers.** `--promote --type i16 --input t:u32=0..1000 't + 60 * 1000'` reports no loss, since `60 * 1000` takes the u32 of `t`. On an AVR, C does that product in a 16-bit `int`, and it overflows. Likewise `--promote '1000000 * 5000 + 1u64'` gives 5000000001, where gcc gives 705032705. Writing `60i16` or `1000000i32` finds the loss. The ticket keeps this rule for bare numbers, but the help says that the flag "computes as C does". Should an operator on bare numbers alone be an `int` under `--promote`, or should the help and README.md warn of it?
2. **A right shift by the width or more passes.** `--promote '0x80000000u32 >> 32'` gives 0 and no loss. C leaves it undefined, and gcc's build gave 2147483648 here. NOTES.md says that a count isn't reduced, but the report gives no hint. Should it?
3. **`-h` is the help, even if `h` is an input.** `--input h:i8 -h` prints the help and exits with 0, while `--input h:i8 -- -h` finds the loss at -128. README.md advises `--`, but its example, `-temp`, is refused without it, and this one isn't.
