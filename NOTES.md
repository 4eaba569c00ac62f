# Notes

## Open questions
None.

## Rules that must always hold
1. Each wrapped sum, difference or product equals the true one reduced to the stated width. "The true one" is the exact result of the step's wrapped operands. It's also the value without limits while both are true in the step's width.
2. A step is blamed only if its own result didn't fit.
3. The suggested width is the smallest that holds that result, or the whole of a range. It keeps the step's sign, unless a result is negative, so `100i8 + 100` needs i9 and `3u8 - 5` needs i2.
4. No loss goes unreported, for any combination of the inputs. Every step before the blamed one has its true value, and if none is blamed, so has the answer. Only a fault of rule 5 may leave such a step with a true value but no wrapped one.
5. With `--promote`, no expression exits with 0 if any combination meets one of C's two faults: a `>>` by the width or more, and the lowest number `% -1`.
6. The carries and flags are those that a processor of that width would give.
7. The binary, the hexadecimal and the decimal on a row all show the same value.
8. A mask clears only the bits that it names from the true value.
9. Every range is exact: both ends occur, and nothing lies outside them.
10. Fixing the inputs at a report's `First at` values gives the same trouble at the same step.
11. Declaring inputs changes nothing for an expression that has no names.
12. With `--promote`, only casts, conversions, rotations and a lone value can have a type narrower than `int`. Without it, nothing is promoted.
13. With `--promote`, a binary operator on bare numbers alone has the same type and value, whatever it's combined with.

## Other rules

### Numbers and types
- A decimal number with a leading zero is refused, since C would read it as octal.
- A minus sign just before a number is part of it, so `-128i8` loses nothing, and `-1u8` doesn't fit its type even with `--promote`. Any other `-x` is shown as `0 - x`, and `~x` as an xor with all ones.
- A width above 2^48 is refused, since no memory could hold its digits. Below that, only memory limits a width.
- A shift or a rotation has the type of its left side, unless `--promote` makes the shift an `int`. A bare number that's a count or the operand of a cast is taken as it is, and a longer expression there has the type that it would have alone.

### Operators
- `/` rounds toward zero, `%` has the sign of its left side, and `>>` keeps the sign of a signed word.
- No shift is refused for its length, and its count isn't reduced to the width, as some processors do, so `1u8 << 8` is 0. A rotation by a negative count goes the other way.
- After `-`, the carry flag means a borrow. After a shift or a rotation, it's the last bit that left. `<<` overflows if its signed reading doesn't fit, and `/` only for the lowest signed number over -1. Casts, `%` and the bitwise operators clear both flags.

### Steps and losses
- Steps run from left to right, innermost first. The conversions for mixed types come just before their operator.
- A step's heading leaves out the middle of a source that's longer than 64 characters.
- Bits that `>>`, `/` or `&` drop aren't a loss, since the true value drops them too.
- A cast that changes the value is a loss, even if it keeps the bits, as `-1i8 as u8` does. So is a number that doesn't fit its type, such as `0xffi8`.
- The first loss is blamed even if a later step undoes it, as in `3u8 - 5 + 10`.
- Binary and hexadecimal show the bit pattern in the type at the end of the row, and only the decimal has a sign.

### Masks
- A mask may be on either side of its `&`, and parentheses make no difference. Negative numbers are two's complement without end, so `(3u8 - 5) & ~3` is truly -4. If the other side or the `~`'s operand has no true value, nor has the `&`.
- Any other `&` uses the true values of its two sides. So a mask that's reached any other way, such as through a conversion, a cast or another operator, has only the bits of its stated width, and `0x1234u16 & ~15u8` is 48 both ways.

### Missing values
- A division by zero or a shift by a negative count has no value, and nor have the steps that use it. The other steps, and the other evaluation, go on.
- A rotation of a true value that doesn't fit its word has no true value, as in `(0x9e37u16 * 3) rotl 5`.
- If both operands have no value, the step gives the left one's cause. For a true value, a mask's cause is that of its `~`'s operand.

### With `--promote`
- A narrower operand is promoted when its operator's type is `int`. That gets no step, and its row just shows it as an `int`. A conversion to any other type is still a step, straight from the operand's own type, and so is a number that doesn't fit its type, such as `300u8`.
- If `int` is unsigned, promoting a negative operand changes its value. That's a loss, so it does get a step, such as `-3i8, converted to u16`. In a report for ranges, it gets one if the operand is ever negative.
- A rotation of a bare number goes around the type that the number counts as, so `(1 rotl 9) + 1u64` goes around an `int`.
- A `~` whose type is signed, and comes only from bare numbers, counts as that type and then takes its operator's, as a bare number does. So `reg & ~15` and `reg & ~(1 << n)` are masks for a u32 `reg`. But `~0x80000000` is a u32, and clears the upper half of a u64.
- A type comes only from bare numbers if the part has no suffix, name or cast outside its counts. So `~(1 << n)` takes its operator's type, and `~(1 + n)` doesn't. A signed `~` of bare numbers that stands alone, or is a count or a cast's operand, has the type that it counts as.

### Inputs and ranges
- A declaration has no blanks, and its ends are written as an expression's numbers are, so `010` is refused there too.
- Any `u` or `i` with only digits after it looks like a type, so `u0` can't be a name. `u`, `U8` and `u8x` can.
- A divisor is still a lone name in parentheses, or after a conversion or a promotion that nobody wrote. So `a / (b)` is answered at any size, even if `b` is narrower than `a`, and `a / (b as u64)` and `a / -b` aren't.
- Whether an expression is refused for `--max-cases` goes by how it's written, and not by its values. So `a ^ -1` is refused where `~a` isn't, and so is `(a + b) ^ 1`, though its report would stop at the sum.
- Thousands of inputs are answered promptly within two limits. A loss in a sum of 16,384 takes about a second, if they're declared in the order that the expression names them, or in reverse. In another order, finding `First at` can take the number of inputs times the expression's depth, which is about 20 seconds for that sum with its declarations shuffled. And looking up the names takes time that grows with the square of their number, so 65,536 take about 15 seconds, with or without a loss.
- A range with one value is written with both ends, as in `5 to 5`.
- If two very long shifts give the same end of a range, as `2 * 2^70000` and `1 * 2^70001` do, it's written as the first combination gives it.
- If a step loses information for some combinations and has no value for others, `First at` gives the first that has no value. If it lacks a value for two causes, `First at` is the first combination with either, and the report gives the cause there.

### Input and output
- On standard input, blank lines are skipped, a mistake doesn't stop the later lines, and the exit code is the highest of them all. Running out of memory does stop them, and so does a failed read or write.
- A closed pipe, as after `| head`, ends it quietly with code 141.
