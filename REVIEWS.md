# Reviews

## 2027-01-06: the whole program, after `--promote`

**No bug found.**

What was tried, on the built program:
- A model written afresh for this review, with random `--type`s, half of them with `--promote`. It agreed on 900,000 expressions with fixed inputs (wrapped answer, step numbers and blamed step). It also agreed on each range, each width and `First at`, for 1,100,000 expressions over small ranges, trying every combination, and 240,000 over ranges of up to 200 bits.
- `--promote` against `gcc -fwrapv`, on 7,647 expressions whose values all had types, with counts below 32. Every wrapped answer and its type matched.
- Odd numbers, declarations and options, arguments that start with `-`, CR LF, a byte order mark, bad UTF-8, a full disk, closed streams, and its own report as input.
- An 8,000,000-bit sum, 3,000,000 nested parentheses, an 80 MB line, 200,000 lines, 4,096 inputs, and 1,048,576 combinations at 4,096 bits. Those that were timed took under 4 s. A width of 2^48 ends promptly with code 102.

### For the owner to decide
These follow the written rules, but each exits with 0 where a user could be hurt. The worst is first.

1. **`--promote` misses C's overflow among bare numbers.** `--promote --type i16 --input t:u32=0..1000 't + 60 * 1000'` reports no loss, since `60 * 1000` takes the u32 of `t`. On an AVR, C does that product in a 16-bit `int`, and it overflows. Likewise `--promote '1000000 * 5000 + 1u64'` gives 5000000001, where gcc gives 705032705. Writing `60i16` or `1000000i32` finds the loss. The ticket keeps this rule for bare numbers, but the help says that the flag "computes as C does". Should an operator on bare numbers alone be an `int` under `--promote`, or should the help and README.md warn of it?
2. **A right shift by the width or more passes.** `--promote '0x80000000u32 >> 32'` gives 0 and no loss. C leaves it undefined, and gcc's build gave 2147483648 here. NOTES.md says that a count isn't reduced, but the report gives no hint. Should it?
3. **`-h` is the help, even if `h` is an input.** `--input h:i8 -h` prints the help and exits with 0, while `--input h:i8 -- -h` finds the loss at -128. README.md advises `--`, but its example, `-temp`, is refused without it, and this one isn't.

## 2027-01-06: again, where the review above didn't look

**One bug, of speed. No wrong answer found.**

### Bug: a loss among many inputs takes minutes to report
This asks whether the sum of a 16 KB page of bytes fits a 16-bit checksum:

```
n=16384
echo "($(seq -f x%g -s + $n)) as u16" | tmp/main --promote $(seq -f --input=x%g:u8 $n)
```

- **The right answer** is a loss at the cast, which needs u22, within seconds. Each input is named once and goes only through `+` and a cast, and README.md says that such an expression is "answered promptly", with no limit on the number of inputs. With `as u32`, where nothing is lost, it takes 1 s.
- **The program** gave that answer, with the right `First at`, after 113 s. Twice the inputs take over four times as long, so only an expression that a script writes will meet this.

| Inputs | `as u16` | `as u32` |
|-|-|-|
| 4,096 | 6 s | |
| 8,192 | 25 s | |
| 16,384 | 113 s | 1 s |
| 32,768 | 482 s | 5 s |

A dot product of 4,096 pairs of i8 inputs, cast to i24, likewise took 45 s.

### What else was tried
- Each step's printed rows, where the last review compared summaries. A fresh model agreed on the binary, hexadecimal, decimal, carries, flags and `lost` line of 212,000 single operations. They used every binary operator, at 1 to 69 bits and on each side of multiples of 64 up to 262,145 bits, with long runs of ones and zeros and values beside powers of ten.
- A terminal: a mistake among good lines, an arrow key, Ctrl-D within a line, and Ctrl-C while idle and busy. Also SIGTERM, SIGHUP, and non-blocking pipes with a slow reader and input a byte at a time.
- The ends of `--max-shift` and `--max-cases`, and C's comments, suffixes and `&&`.
- 500,000 good and bad lines under `STET_MEMORY=16M`, and running out of memory after an earlier line's loss.
- An FNV hash of 1,500 bytes, a 4,000,000-bit division, a number of a million digits, and 16,777,216 combinations, each in under 5 s. A 32-bit reversal over 1,048,576 combinations took 14 s.

### For the owner to decide
1. **The lowest int `% -1` passes, and crashes in C.** `--promote -- '-2147483648i32 % -1i32'` gives 0 with clear flags and exits with 0, and ranges that include that pair exit with 0 too. That follows the written rules, since 0 fits. But C leaves it undefined, and gcc's build died of SIGFPE here. The same pair with `/` is blamed. Should `--promote` warn of it?
2. **Bare numbers under `--promote` also hide two common mistakes with masks.** This adds to the first question of the review above. `'1u64 | (1 << 31)'` gives 2147483649 and no loss, where gcc extends the sign and gives 18446744071562067969. `'0x100000000u64 & ~0x80000000'` gives 4294967296 and no loss, where gcc clears the upper half and gives 0.
3. **README.md's "about 12 bytes of memory for each bit" holds for small operands.** `1u4000000 + 1` peaked at 53 MB, but `~0u4000000 + ~0` at 85 MB, which is 21 bytes a bit. Under `STET_MEMORY=80M` it stops cleanly with code 102. Should README.md give the higher figure?
