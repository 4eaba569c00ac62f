# anywidth

anywidth is a programmer's calculator for any word width. It's for people who write firmware or other low-level code, and want to know what an expression really does in 12, 24 or 200 bits. It evaluates the expression both in its stated widths and without limits, shows every step, and names the first one that lost information.

Build it with `stet build -o tmp/anywidth`. The three main uses come first below, then [the rules](#the-rules), and then [what's proved](#whats-proved) and [what's only tested](#whats-only-tested).

## See where an expression goes wrong

Give a number its type with a suffix, such as `u12` for 12 unsigned bits or `i24` for 24 signed ones. This average of two readings overflows on its way:

```
$ tmp/anywidth '(3000u12 + 2000) >> 1'
Step 1: 3000u12 + 2000
  carry  1 1111 1110 0000
           1011 1011 1000   0xbb8  3000  u12
  +        0111 1101 0000   0x7d0  2000  u12
  =        0011 1000 1000   0x388   904  u12
  true   1 0011 1000 1000  0x1388  5000  u13
  flags  carry 1, overflow 0
  lost   doesn't fit in u12, needs u13

Step 2: (3000u12 + 2000) >> 1
         0011 1000 1000  0x388   904  u12
  >>                  1    0x1     1  u1
  =      0001 1100 0100  0x1c4   452  u12
  true   1001 1100 0100  0x9c4  2500  u12
  flags  carry 0, overflow 0

Wrapped:    452 (u12)
True:       2500
First loss: step 1: 3000u12 + 2000
Its result: 5000, which doesn't fit in u12
It needs:   13 bits (u13)
```

`=` is the wrapped result, and `true` is the value without limits, where that differs. `own` is a step's result from its wrapped operands before it's cut down, where that differs from both. A step with a row of more than 36 bits is shown in bands of 64.

## Check every value of a variable

To ask whether an expression is safe for every value of its variables, declare each with `--input`. The report gives each step's exact range, and the first values that go wrong:

```
$ tmp/anywidth --input adc:u16=0..4095 'adc * 3300 / 4095'
Step 1: adc * 3300
  range  0 to 13513500, needs u24, has u16

First loss: step 1: adc * 3300
Its range:  0 to 13513500, which doesn't fit in u16
It needs:   24 bits (u24)
First at:   adc = 20
```

Run it again with `--input adc:u16=20` to see the bits at that value. With `'adc as u32 * 3300 / 4095'`, it reports that no reading loses anything.

## Check an expression from a C program

Use `--promote` whenever the expression comes from C. C widens narrow values to `int` before it computes with them, and by default anywidth doesn't. So without the flag, it blames `200u8 + 100`, which is 300 in C. It also passes `t + 60 * 1000` for a u32 `t`, though that product overflows a 16-bit `int`.

The type that `--type` names plays the part of `int`, and is i32 by default. For an AVR, use i16:

```
$ tmp/anywidth --promote --type i16 '200u8 * 200'
Step 1: 200u8 * 200
           0000 0000 1100 1000   0x00c8     200  i16
  *        0000 0000 1100 1000   0x00c8     200  i16
  =        1001 1100 0100 0000   0x9c40  -25536  i16
  true   0 1001 1100 0100 0000  0x09c40   40000  i17
  flags  carry 0, overflow 1
  lost   doesn't fit in i16, needs i17

Wrapped:    -25536 (i16)
True:       40000
First loss: step 1: 200u8 * 200
Its result: 40000, which doesn't fit in i16
It needs:   17 bits (i17)
```

The flag works with `--input` too.

## Use it from a script

With no expression, it reads one from each line of standard input:

```
printf '7i4 + 1\n(0xabc_u12 rotl 4) as i12 >> 2\n~0u200 * 3 + 1\n' | tmp/anywidth
```

The options hold for every line. It exits with 0 if nothing was lost, 1 if something was, and 2 if an expression is refused or has no wrapped value, if an option is wrong, or if reading or writing fails. An expression that's too big for memory ends it with 102.

## The rules

[NOTES.md](NOTES.md) has the finer points that aren't here.

### Expressions

- **Types** are `uN` and `iN` (two's complement), for any N from 1.
- **Numbers** are `171`, `0xab`, `0o253` or `0b1010_1011`, and may end in a type, as in `171u12`. One with no type takes that of what it's combined with, or else `--type`, which is i32 by default. [Promotion](#promotion) has C's rule instead.
- **Operators,** from the tightest: `-x ~x`, then `x as u8`, `* / %`, `+ -`, `<< >> rotl rotr`, `&`, `^` and `|`. Parentheses group.
- **Mixed types** meet in the wider one, or in the unsigned one if they're as wide. Unlike in C, nothing is promoted to int, unless you ask for [promotion](#promotion). Each conversion is a step that can be blamed.
- **Flags** are a processor's. For `+ - *` the carry says that the unsigned reading didn't fit, and the overflow that the signed one didn't, so a flag can be set when nothing is lost.
- **A very long left shift,** past both the word's width and `--max-shift` (65,536 by default), is wrapped, measured and blamed as usual, but its true value isn't worked out.

### Inputs

- **A declaration** gives a range with both ends included, as above, or all of a type's values, as in `a:u8`, or one value, as in `vref:u16=3300`. An input with one value is *fixed*, and any other is *ranged*. An end is a number in any radix, perhaps negative, without a type. Inputs that an expression doesn't name are ignored.
- **A name** is ASCII letters, digits and `_`, and case matters. It can't start with a digit, be `as`, `rotl` or `rotr`, or look like a type. It acts as a number of its type, except that `-x` is always `0 - x`. Put `--` before an argument such as `-temp`, which would look like the option `-t`. If an input `h` is declared, an argument `-h` is refused unless it's after `--`, and `--help` gives the help.
- **The report** is the ordinary one if no ranged input is named. Otherwise each step has its lowest and highest own result over all combinations of the inputs, and the smallest type that holds both. It stops after the earliest step that, for any combination, has no value or doesn't fit. It exits with 2 if that step ever has no value, or else with 1, or with 0 if there's no such step.
- **`First at`** is the first combination with that trouble at that step. The lowest value of the input that was declared first wins, then that of the second, and so on.
- **Ranges of any size** are answered promptly if each ranged input is named only once, and whatever depends on one goes only through `+ - * << >>`, `-x`, `~x`, casts and conversions, or through a `/` whose divisor is a lone name or depends on no ranged input. NOTES.md has two limits that matter with thousands of inputs.
- **Any other expression** has each combination tried. If there are more than `--max-cases`, which is 1,048,576 by default, it's refused with exit code 2 and no report. That many take a second or two for ten steps.

### Promotion

These rules apply only with `--promote`.

- **An operator** whose type would have fewer bits than `int` has the type `int` instead. That goes for `+ - * / % & ^ | << >>`, `-x` and `~x`, and a bare number that takes its operator's type takes this one. A type with as many bits as `int`, or more, stays, whatever its sign. Promoting an operand gets no step, unless it changes the value.
- **A bare number** counts as the first type that holds it, of `int` and then whichever of i32 and i64 are wider. Unless it's decimal, each of those is followed by the unsigned type of that width. If none holds it, it counts as `int`. Its operator's type is chosen as if that type were written, so the product in `t + 60 * 1000` is an `int`, whatever `t` is. The number then takes its operator's type, with no step if it fits. Alone, it has the type that it counts as, and as a count or a cast's operand it's taken as it is.
- **A rotation** keeps the type of its left side, and **a cast** has the type that it names. Their results are promoted like any other operand.
- **A count, a cast's operand and the final answer** aren't promoted, though the operators inside them follow these rules. So `200u8` alone stays u8.
- **Two faults** that C leaves undefined have a true value but no wrapped one: a `>>` by its type's width or more, and a signed `%` of its type's lowest number by -1. The type is the promoted one, so `0x80u8 >> 31` and `-128i8 % -1i8` are 0. As after a division by zero, the steps that use it have no wrapped value, and the exit code is 2. A `<<` is judged only by whether its result fits.

### Masks and `~`

- **A mask** is one side of an unsigned `&` that's a `~` of the `&`'s own type, where the other side isn't such a `~` too. It clears from the other side's true value each bit that's set in the true value of the `~`'s operand. Every other bit stays, however high, so `(250u8 + 15) & ~15` is truly 256.
- **An unsigned `~`** flips the bits of its stated width. If its operand's true value doesn't fit that type, as in `~(200u8 + 100)`, it has no true value. Nor have the steps that use it, except an `&` whose mask it is, so `0xffu8 & ~(1 << 9)` is truly 255. A signed `~x` is always `-x - 1`.

### Memory

A sum takes about 21 bytes of memory for each bit of its width if its operands fill the word, as in `~0u4000000 + ~0`, and about 12 if they're small. An expression is stopped with code 102 when it nears all the memory of the machine or its container, or the limit in a variable such as `STET_MEMORY=2G`.

## What's proved

The compiler proves these at every width, for every run that finishes:

- The wrapped answer and the true answer are those of the expression that you typed, and the carries and flags are a processor's.
- The blamed step is the first whose result didn't fit, and the suggested width is the smallest that holds that result.
- Every range is exact, and a report for ranges exits with 0 only if no combination of the inputs loses anything.
- With `--promote`, a report never exits with 0 if a step meets one of [C's two faults](#promotion).

The proofs rely on the claims of Stet's standard library and of `big`, and they have gaps. It's only tested that every operator and conversion gets a step. If one didn't, a loss there that's later undone could go unreported. Reading your options, declarations and digits, and laying out the page, are only tested too. So is most of the way from what you typed to a report for ranges, and on large ranges, that `First at` is the very first.

The rest of this section has the details, and the files that hold the claims. A step's *own result* is what its wrapped operands give, before it's cut down to its type.

**The expression** (src/grammar.stet, src/type_spec.stet, src/meaning.stet)
- An expression that's accepted is read in full, with the precedence above, and each part gets its type by the rules. In an ordinary report, a name has its input's type and value.
- An expression that names no ranged input is refused only if it can't be parsed.
- Masks and an unsigned `~` have just the true values that the rules give.

**Each step** (src/operators.stet, src/program.stet, src/promises.stet, src/trace.stet, src/flags.stet)
- Its wrapped value is its own result reduced to its width, and its true value is the exact result of its operands' true values.
- It lacks either value in just the cases that the rules give, and names the right step and cause.
- Wrapping keeps the low bits true. If a step has both values, and its operands' wrapped and true values agree in their lowest N bits, then so do its own, up to its width. That goes for `+ - * & ^ |`, casts and the left side of `<<`, and a mask's operand stands in for the mask. Any other operand has to agree in full.
- Every step before the blamed one, or every step if none is blamed, has the same value wrapped as without limits, or none either way, unless a fault leaves it no wrapped value. The blamed step differs.
- After `+ - *`, the flag for the step's type (overflow if it's signed, and otherwise carry) is set just when the step lost something.

**Promotion** (src/typing.stet, src/dialect.stet, src/report.stet, src/range_report.stet)
- With `--promote`, only casts, conversions, rotations and a lone value have a type narrower than `int`, and only what's inside a binary operator decides its type. That one on bare numbers alone has the same values wherever it stands is only tested.
- Without `--promote`, there are no faults, and no step is hidden.
- An ordinary report hides just the promotions that lose nothing, and its summary's step numbers don't count them. A report for ranges never hides a step at which some combination loses anything. What's proved is the choice of steps to hide. Printing just the others is only tested.

**Ranges** (src/combinations.stet, src/surveyor.stet, src/range_report.stet, src/range.stet)

These are proved of the steps and the inputs that a report for ranges is given. It's only tested that an expression with a ranged input gets such a report, that your options reach it, and that each name in it stands for the right input.

- Both ends of every range occur, and nothing lies outside them. The type that it needs is the smallest that holds it.
- Every step before the last that's reported has a value and loses nothing, for every combination. The exit code is 0 only if all the steps do. Otherwise it's 2 if that last step ever has no value, and 1 if it always has one.
- Where the combinations are tried, `First at` is the first with the reported trouble. Taking the inputs in the order that you declared them is only tested.
- Where they aren't tried, it's checked on every call that `First at` has that trouble. That it's the first is only tested.
- An expression is refused for `--max-cases` only if it has more combinations than that.

**What's shown** (src/wording.stet, src/digits.stet, src/main.stet)
- In an ordinary report, a step's rows hold its operands, its carries and the values that their labels name, and its line of flags has its flags.
- A word's binary and hexadecimal digits spell its bit pattern, and its decimal spells its value.
- An expression's output ends with its summary. In an ordinary report, that has exactly the two answers, the blamed step's number, its result and the width that it needs.
- A refused expression's exit code is 2. An ordinary report's is 2 if it has no wrapped value or meets a fault, or else 1 if a step is blamed, or else 0.
- The program's exit code is at least that of each expression that it ran, and is 1 only if one of those is. It's never 0 or 1 after standard input couldn't be read or a report couldn't be finished.

## What's only tested

No proof covers the following:

- What a number's digits and a type's name are worth, whether a number is decimal, and the table of the operators' symbols and of which ones take a count. The claims take these as they find them.
- That every valid text is accepted, and what's said about a mistake.
- That there are no extra steps, and the steps' order and headings.
- Putting a step's rows and digits on the page, in columns and bands, when an `own` row appears, the operator that labels a row, the type that a result's row is shown in, and the words of a step's `lost` line and of each cause of `no value`.
- Which inputs an expression names, which expressions are answered at any size, that an expression has the same steps when its inputs are fixed, and putting a report for ranges into words.
- Reading the options, refusing `-h`, and reading the declarations, the arguments and the lines of standard input.

`stet test --scripts` runs the tests. The end-to-end ones are in src/main.tests and, by feature, in src/command/. The scripts in test/ try the built program, and most need python3:

- expressions.py compares some 99,000 texts with a plain model, model.py, that has its own parser. It checks which are refused, every heading, row, column, flag and summary of the rest, and the exit code of one in 40. They include each binary operator on all operands of 1 to 4 bits, and random expressions of up to 200 bits, with and without `--promote`.
- c_rules.py compares the wrapped answer and its type under `--promote` with the C standard's rules, for 20,000 random expressions and a 16-bit or a 32-bit `int`.
- ranges.py checks the whole report, or the refusal, for some 4,800 random expressions with inputs. It runs the model on every combination of small ranges, and on the ends of wide ones. Then it fixes the inputs at `First at`, and looks for the same trouble in the ordinary report.
- large.sh runs million-bit words, 100,000 steps, 16,384 inputs and 1,048,576 combinations. many.py times `First at` among 4,096 inputs, memory.sh runs out of memory in several ways, and run.sh checks the exit codes.

## What's checked at run time

Every index, size and sum in src/ is proved safe, apart from the count of input lines. A few assumptions, such as that a step's heading lies within the source, or that a step whose range is taken from its operands' ends only rises or only falls with them, are checked as it runs, and a failure would end it with code 101. `stet check -v` lists them.
