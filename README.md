# anywidth

A programmer's calculator for any word width. It evaluates an expression in its stated widths and without limits, shows every step, and names the first one that lost information.

Build it with `stet build -o tmp/anywidth`. Then:

```
$ tmp/anywidth '(3000u12 + 2000) >> 1'
Step 1: 3000u12 + 2000
  carry  1 1111 1110 0000
           1011 1011 1000   0xbb8  3000  u12
  +        0111 1101 0000   0x7d0  2000  u12
  =        0011 1000 1000   0x388   904  u12
  true   1 0011 1000 1000  0x1388  5000  u13
  flags  carry 1, overflow 0
  lost   doesn't fit in u12, needs u13

Step 2: (3000u12 + 2000) >> 1
         0011 1000 1000  0x388   904  u12
  >>                  1    0x1     1  u1
  =      0001 1100 0100  0x1c4   452  u12
  true   1001 1100 0100  0x9c4  2500  u12
  flags  carry 0, overflow 0

Wrapped:    452 (u12)
True:       2500
First loss: step 1: 3000u12 + 2000
Its result: 5000, which doesn't fit in u12
It needs:   13 bits (u13)
```

`=` is the wrapped result, and `true` is the value without limits, where that differs. `own` is a step's result from its wrapped operands before it's cut down, where that differs from both. A step with a row of more than 36 bits is shown in bands of 64.

```
tmp/anywidth '~0u200 * 3 + 1'
tmp/anywidth --type i24 '4096 * 2048 / 3'
tmp/anywidth '(0xabc_u12 rotl 4) as i12 >> 2'
printf '7i4 + 1\n-6i8 / 2u8\n' | tmp/anywidth
```

With no expression, it reads one from each line of standard input. It exits with 0 if nothing was lost, 1 if something was, and 2 if an expression is refused or has no wrapped value, if an option is wrong, or if reading or writing fails. An expression that's too big for memory ends it with 102.

## Expressions

- **Types** are `uN` and `iN` (two's complement), for any N from 1.
- **Numbers** are `171`, `0xab`, `0o253` or `0b1010_1011`, and may end in a type, as in `171u12`. One with no type takes that of what it's combined with, or else `--type`, which is i32 by default. [Promotion](#promotion) has C's rule instead.
- **Operators,** from the tightest: `-x ~x`, then `x as u8`, `* / %`, `+ -`, `<< >> rotl rotr`, `&`, `^` and `|`. Parentheses group.
- **Mixed types** meet in the wider one, or in the unsigned one if they're as wide. Unlike in C, nothing is promoted to int, unless you ask for [promotion](#promotion). Each conversion is a step that can be blamed.
- **Flags** are a processor's. For `+ - *` the carry says that the unsigned reading didn't fit, and the overflow that the signed one didn't, so a flag can be set when nothing is lost.
- **A mask** is one side of an unsigned `&`, left or right, that's a `~` and needs no conversion to the `&`'s type, where the other side isn't such a `~` too. Parentheses make no difference. The `&`'s true value is the other side's, with each bit cleared that's set in the true value of the `~`'s operand. Every other bit stays, however high, so `(250u8 + 15) & ~15` is truly 256. Negative numbers are two's complement without end, so `(3u8 - 5) & ~3` is truly -4. If the other side or that operand has no true value, nor has the `&`.
- **Any other `&`** uses the true values of its two sides. So a mask that's reached any other way, such as through a conversion, a cast or another operator, has only the bits of its stated width, and `0x1234u16 & ~15u8` is 48 both ways.
- **An unsigned `~`** flips the bits of its stated width. If its operand's true value doesn't fit that type, as in `~(200u8 + 100)`, it has no true value. Nor have the steps that use it, except an `&` whose mask it is, so `0xffu8 & ~(1 << 9)` is truly 255. A signed `~x` is always `-x - 1`.
- **A very long left shift,** past both the word's width and `--max-shift` (65,536 by default), is wrapped, measured and blamed as usual, but its true value isn't worked out.

## Promotion

C widens narrow values to `int` before it computes with them. `--promote` does the same, and the type that `--type` names plays the part of `int`. That's i32 by default, where `200u8 + 100` is 300 and `0x80u8 << 24` overflows. For an AVR, use i16:

```
$ tmp/anywidth --promote --type i16 '200u8 * 200'
Step 1: 200u8 * 200
           0000 0000 1100 1000   0x00c8     200  i16
  *        0000 0000 1100 1000   0x00c8     200  i16
  =        1001 1100 0100 0000   0x9c40  -25536  i16
  true   0 1001 1100 0100 0000  0x09c40   40000  i17
  flags  carry 0, overflow 1
  lost   doesn't fit in i16, needs i17

Wrapped:    -25536 (i16)
True:       40000
First loss: step 1: 200u8 * 200
Its result: 40000, which doesn't fit in i16
It needs:   17 bits (i17)
```

- **An operator** whose type would have fewer bits than `int` has the type `int` instead. That goes for `+ - * / % & ^ | << >>`, `-x` and `~x`, and a bare number that takes its operator's type takes this one. A type with as many bits as `int`, or more, stays, whatever its sign.
- **A bare number** counts as the first type that holds it, of `int` and then whichever of i32 and i64 are wider. Unless it's decimal, each of those is followed by the unsigned type of that width. If none holds it, it counts as `int`. Its operator's type is chosen as if that type were written, so the product in `t + 60 * 1000` is an `int`, whatever `t` is. The number then takes its operator's type, with no step if it fits. Alone, it has the type that it counts as, and as a count or a cast's operand it's taken as it is.
- **A `~`** whose type is signed, and comes only from bare numbers, likewise counts as that type and then takes its operator's. So `reg & ~15` and `reg & ~(1 << n)` are masks for a u32 `reg`. But `~0x80000000` is a u32, and clears the upper half of a u64.
- **A narrower operand** is promoted when its operator's type is `int`. That gets no step, and its row just shows it as an `int`. A conversion to any other type is still a step, straight from the operand's own type, and so is a number that doesn't fit its type, such as `300u8`.
- **A rotation** keeps the type of its left side, and **a cast** has the type that it names. Their results are promoted like any other operand.
- **A count, a cast's operand and the final answer** aren't promoted, though the operators inside them follow these rules. So `200u8` alone stays u8.
- **If `int` is unsigned,** promoting a negative operand changes its value. That's a loss, so it does get a step, such as `-3i8, converted to u16`. In a report for ranges, it gets one if the operand is ever negative.
- **Two faults** that C leaves undefined have a true value but no wrapped one: a `>>` by its type's width or more, and a signed `%` of its type's lowest number by -1. The type is the promoted one, so `0x80u8 >> 31` and `-128i8 % -1i8` are 0. As after a division by zero, the steps that use it have no wrapped value, and the exit code is 2. A `<<` is judged only by whether its result fits.

The flag holds for every line of standard input, for named inputs, and in the report for ranges.

## Inputs

To ask whether an expression is safe for every value of its variables, declare each with `--input`:

```
$ tmp/anywidth --input adc:u16=0..4095 'adc * 3300 / 4095'
Step 1: adc * 3300
  range  0 to 13513500, needs u24, has u16

First loss: step 1: adc * 3300
Its range:  0 to 13513500, which doesn't fit in u16
It needs:   24 bits (u24)
First at:   adc = 20
```

- **A declaration** gives a range with both ends included, as above, or all of a type's values, as in `a:u8`, or one value, as in `vref:u16=3300`. An input with one value is *fixed*, and any other is *ranged*. An end is a number in any radix, perhaps negative, without a type. Declarations hold for every line of standard input, and those that an expression doesn't name are ignored.
- **A name** is ASCII letters, digits and `_`, and case matters. It can't start with a digit, be `as`, `rotl` or `rotr`, or look like a type. It acts as a number of its type, except that `-x` is always `0 - x`. Put `--` before an argument such as `-temp`, which would look like the option `-t`. If an input `h` is declared, an argument `-h` is refused unless it's after `--`, and `--help` gives the help.
- **The report** is the ordinary one if no ranged input is named. Otherwise each step has its lowest and highest own result over all combinations of the inputs, and the smallest type that holds both. It stops after the earliest step that, for any combination, has no value or doesn't fit. It exits with 2 if that step ever has no value, or else with 1, or with 0 if there's no such step.
- **`First at`** is the first combination with that trouble at that step. The lowest value of the input that was declared first wins, then that of the second, and so on. Fix the inputs at those values to see the bits.
- **Ranges of any size** are answered promptly if each ranged input is named only once, and whatever depends on one goes only through `+ - * << >>`, `-x`, `~x`, casts and conversions, or through a `/` whose divisor is a lone name or depends on no ranged input.
- **Thousands of inputs** are answered promptly within two limits. A loss in a sum of 16,384 takes about a second, if they're declared in the order that the expression names them, or in reverse. In another order, finding `First at` can take the number of inputs times the expression's depth, which is about 20 seconds for that sum with its declarations shuffled. And looking up the names takes time that grows with the square of their number, so 65,536 take about 15 seconds, with or without a loss.
- **Any other expression** has each combination tried. If there are more than `--max-cases`, which is 1,048,576 by default, it's refused with exit code 2 and no report. That many take a second or two for ten steps.

NOTES.md has the finer points.

## What's proved

These hold at every width, for every run that finishes. They rely on the claims of std and the `big` library. A step's *own result* is what its wrapped operands give, before it's cut down to its type.

The rules about losses share one gap: it's only tested that every operator and conversion gets a step. If one didn't, a loss there that's later undone could go unreported.

**The expression** (src/grammar.stet, src/type_spec.stet, src/meaning.stet)
- An expression that's accepted is read in full, with the operators, parentheses and precedence above. In an ordinary report, a name has its input's type and value.
- An expression that names no ranged input is refused only if it can't be parsed.
- Each part gets its type by the rules above, including bare numbers, the default type and promotion.
- The wrapped answer, its type and the true answer are those of the expression as it was typed.
- The masks are just those described above. Each clears the bits that it names from the true value, and no others.
- An unsigned `~` has a true value just when its operand has one that fits, and it's then the type's highest number minus the operand's.

**Promotion** (src/compile.stet, src/report.stet, src/range_report.stet, src/numbering.stet)
- With `--promote`, only casts, conversions, rotations and a lone value have a type narrower than `int`.
- With `--promote`, only what's inside a binary operator decides its type. That one on bare numbers alone has the same values wherever it stands is tested.
- With `--promote`, an ordinary report exits with 2 if any step meets one of the two faults, and a report for ranges doesn't exit with 0 if any combination does. Without it, neither is a fault.
- An ordinary report hides just the promotions that lose nothing. Each goes to a wider type, and keeps its operand's wrapped and true values.
- A report for ranges never hides a step at which some combination loses anything.
- Without `--promote`, no step is hidden.
- The step numbers in an ordinary report's summary don't count hidden steps.
- What's proved here is the choice of steps to hide. Printing just the others is only tested.

**Each step** (src/operators.stet, src/promises.stet)
- Its wrapped value is the exact result of its wrapped operands, reduced to its width, and its true value is the exact result of their true values. That goes for every operator and for casts. `& ^ |` and the rotations are proved bit by bit. A mask counts as the true value of the `~`'s operand, with every bit flipped.
- It has no value just when it divides by zero, shifts by a negative count, rotates a number that doesn't fit, or uses a step that has none. The step and the cause that it names are the right ones.
- A wrapped value is missing in just two more cases, which are the faults under `--promote`.
- A true value is missing in just two more cases: a very long left shift of anything but zero, and an unsigned `~` of a number that doesn't fit. An `&` with that `~` as its mask can still have one.
- Wrapping keeps the low bits true. Say that a step has a true value, and its operands' wrapped and true values agree in their lowest N bits. Then so do the step's, up to its width, unless a fault leaves it no wrapped value. That goes for `+ - * & ^ |`, casts and the left side of `<<`, and a mask's operand stands in for the mask. A count, and the operands of any other operator, have to agree in full.

**The blame** (src/trace.stet, src/exact.stet)
- The blamed step is the first whose own result didn't fit its type.
- Every step before it has the same value wrapped as without limits, or has no value either way, or has no wrapped value because of one of the two faults. The blamed step differs. If no step is blamed, that goes for all of them.
- The suggested width holds that result, and no smaller one of the same signedness does.

**Carries and flags** (src/flags.stet)
- Every carry or borrow is the one that a ripple adder gives, and both flags of every operator follow the rules here and in NOTES.md.
- After `+ - *`, the flag for the step's type (overflow if it's signed, and otherwise carry) is set just when the step lost something.

**Ranges** (src/combinations.stet, src/surveyor.stet, src/range_report.stet, src/range.stet)

These are proved of the steps and the inputs that a report for ranges is given. It's only tested that an expression with a ranged input gets such a report, that your options reach it, and that each name in it stands for the right input.

- Every range is exact, whether or not the combinations are tried: both ends occur, and no combination gives an own result outside them.
- The type that a range needs is the smallest that holds it, and keeps the step's sign unless an end is negative.
- The exit code is 0 only if, for every combination, every step has a value and loses nothing.
- Otherwise that's still true of every step before the last that's reported. The code is 2 if that last step ever has no value, and 1 if it always has one.
- Where the combinations are tried, `First at` is the first with the reported trouble at that step, and a missing value counts whatever its cause. Taking the inputs in the order that you declared them is only tested.
- Where they aren't tried, it's checked on every call that `First at` has that trouble. That it's the first is only tested.
- An expression is refused for `--max-cases` only if it has more combinations than that.

**What's shown** (src/wording.stet, src/digits.stet, src/main.stet)
- In an ordinary report, a step's rows hold its operands, its carries and the values that their labels name, and its line of flags has its flags.
- A word's binary and hexadecimal digits spell its bit pattern, and its decimal spells its value.
- An expression's output ends with its summary. In an ordinary report, that has exactly the two answers, the blamed step's number, its result and the width that it needs.
- A refused expression's exit code is 2. An ordinary report's is 2 if it has no wrapped value or meets a fault, or else 1 if a step is blamed, or else 0.
- The program's exit code is at least that of each expression that it ran, and is 1 only if one of those is. It's never 0 or 1 after standard input couldn't be read or a report couldn't be finished.

## What's only tested

- What a number's digits and a type's name are worth, whether a number is decimal, and the table of the operators' symbols and of which ones take a count. The claims take these as they find them.
- That every valid text is accepted, and what's said about a mistake.
- That there are no extra steps, and the steps' order and headings.
- Putting a step's rows and digits on the page, in columns and bands, when an `own` row appears, the operator that labels a row, the type that a result's row is shown in, and the words of a step's `lost` line and of each cause of `no value`.
- Which inputs an expression names, which expressions are answered at any size, that an expression has the same steps when its inputs are fixed, and putting a report for ranges into words.
- Reading the options, refusing `-h`, and reading the declarations, the arguments and the lines of standard input.

test/model.py, which needs python3, compares the built program with a plain model that has its own parser. For some 99,000 texts it checks which are refused, and every heading, row, column, flag and summary of the rest. It runs one in 40 by itself, to check the exit code. The texts include each binary operator on all operands of 1 to 4 bits, every three operators in a row, all short strings of a few tokens, masks and their lookalikes on each side of `&` and `|`, shifts on each side of `--max-shift`, and 10,000 random expressions of up to 200 bits, in every radix and with several `--type`s. With `--promote`, they include each operator on types on both sides of a signed and an unsigned `int`, bare numbers on each side of each type that they may count as, and 4,800 more random expressions. A generated test checks that sums, products and masks in u8 truly give what they do in i64.

test/c_rules.py compares the wrapped answer and its type under `--promote` with the C standard's rules, for 20,000 random expressions and a 16-bit or a 32-bit `int`.

test/ranges.py checks the whole report, or the refusal, for some 4,800 random expressions with inputs, over a third of them with `--promote`. It runs that model on every combination of small ranges, and on the ends of ranges of up to 200 bits. Then it fixes the inputs at `First at`, and looks for the same trouble in the ordinary report. test/large.sh runs million-bit words and inputs, 100,000 steps or promotions, 16,384 inputs and 1,048,576 combinations. test/many.py times `First at` in six shapes of 4,096 inputs, and test/memory.sh runs out of memory in several ways.

## What's checked at run time

Every index, size and sum in src/ is proved safe, apart from the count of input lines. A few assumptions, such as that a step's heading lies within the source, or that a step whose range is taken from its operands' ends only rises or only falls with them, are checked as it runs, and a failure would end it with code 101. `stet check -v` lists them.

A step takes about 12 bytes of memory for each bit of a sum's width. An expression is stopped with code 102 when it nears all the memory of the machine or its container, or the limit in a variable such as `STET_MEMORY=2G`.
