# anywidth

A programmer's calculator for any word width. It evaluates an expression in its stated widths and without limits, shows every step, and names the first one that lost information.

Build it with `stet build -o tmp/anywidth`. Then:

```
$ tmp/anywidth '(3000u12 + 2000) >> 1'
Step 1: 3000u12 + 2000
  carry  1 1111 1110 0000
           1011 1011 1000   0xbb8  3000  u12
  +        0111 1101 0000   0x7d0  2000  u12
  =        0011 1000 1000   0x388   904  u12
  true   1 0011 1000 1000  0x1388  5000  u13
  flags  carry 1, overflow 0
  lost   doesn't fit in u12, needs u13

Step 2: (3000u12 + 2000) >> 1
         0011 1000 1000  0x388   904  u12
  >>                  1    0x1     1  u1
  =      0001 1100 0100  0x1c4   452  u12
  true   1001 1100 0100  0x9c4  2500  u12
  flags  carry 0, overflow 0

Wrapped:    452 (u12)
True:       2500
First loss: step 1: 3000u12 + 2000
Its result: 5000, which doesn't fit in u12
It needs:   13 bits (u13)
```

`=` is the wrapped result, and `true` is the value without limits, where that differs. `own` is a step's result from its wrapped operands before it's cut down, where that differs from both. Words of more than 36 bits are shown in bands of 64.

```
tmp/anywidth '~0u200 * 3 + 1'
tmp/anywidth --type i24 '4096 * 2048 / 3'
tmp/anywidth '(0xabc_u12 rotl 4) as i12 >> 2'
printf '7i4 + 1\n-6i8 / 2u8\n' | tmp/anywidth
```

With no expression, it reads one from each line of standard input. It exits with 0 if nothing was lost, 1 if something was, and 2 if an expression can't be read or has no wrapped value.

## Expressions

- **Types** are `uN` and `iN` (two's complement), for any N from 1.
- **Numbers** are `171`, `0xab`, `0o253` or `0b1010_1011`, and may end in a type, as in `171u12`. One with no type takes that of what it's combined with, or else `--type`, which is i32 by default.
- **Operators,** from the tightest: `-x ~x`, then `x as u8`, `* / %`, `+ -`, `<< >> rotl rotr`, `&`, `^` and `|`. Parentheses group.
- **Mixed types** meet in the wider one, or in the unsigned one if they're as wide. Unlike in C, nothing is promoted to int. Each conversion is a step that can be blamed.
- **Flags** are a processor's. For `+ - *` the carry says that the unsigned reading didn't fit, and the overflow that the signed one didn't, so a flag can be set when nothing is lost.
- **A very long left shift,** past both the word's width and `--max-shift` (65,536 by default), is wrapped, measured and blamed as usual, but its true value isn't worked out.

NOTES.md has the finer points.

## What's proved

These hold for every list of steps that the evaluator finishes, at every width. They rely on the claims of the `big` library.

- Each wrapped sum, difference, product, left shift or cast is the exact result of its wrapped operands, reduced to the step's width. If an expression has only sums, differences, products and casts, all of one width, each wrapped value is also the true one reduced to that width.
- The blamed step is the first whose own result didn't fit its type.
- Every step before it has the same value wrapped as without limits, or has no value either way, and the blamed step differs. If no step is blamed, that goes for all of them.
- The suggested width holds that result, and no smaller one of the same signedness does.

## What's only tested

- Parsing an expression, choosing its types and turning it into steps.
- The values of `/ % >> rotl rotr & ^ | ~` before they're wrapped.
- The carries, the flags, and all that's printed.

test/model.py compares the rows, flags and blame with a plain model, for each binary operator on all operands of 1 to 4 bits, and for 6,000 random expressions of up to 200 bits. test/large.sh runs million-bit words and 100,000 steps. Indexes and sizes are checked at run time, and a word that's too wide for memory ends the program with code 102.
