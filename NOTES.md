# Notes

## Open questions
- **Does "the smallest width" keep the step's sign?** Here it does, so `100i8 + 100` needs i9, although u8 would hold 200. A negative result is the exception, since no unsigned width holds it: `3u8 - 5` needs i2.
- **What are `~` and a rotation without limits?** Both only mean something in a word. Here `~` flips the bits of the stated width, so a mask is never blamed, and a rotation of a true value that doesn't fit its word has no true value.

## Rules that must always hold
1. Each wrapped sum, difference or product equals the true one reduced to the stated width.
2. A step is blamed only if its own result didn't fit.
3. The suggested width is the smallest that holds that result.
4. No loss goes unreported: every step before the blamed one has its true value, and if none is blamed, so has the answer.
5. The carries and flags are those that a processor of that width would give.
6. The binary, the hexadecimal and the decimal on a row all show the same value.
