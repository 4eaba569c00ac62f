#!/bin/sh
# Runs $PROGRAM on very wide words, very long expressions and very deep nesting.
set -eu

# Takes a line that the summary has to have, and reads the expression from standard input.
expect() {
  "$PROGRAM" | tail -n 6 > summary
  grep -qxF -- "$1" summary || { echo "expected '$1', but got:"; cut -c 1-200 summary; exit 1; }
}

repeat() { yes "$1" | head -n "$2" | tr -d '\n'; }

echo '~0u1000000 * ~0' | expect 'It needs:   2000000 bits (u2000000)'
{ repeat '1u16+' 100000; echo 1; } | expect 'Its result: 65536, which doesn'"'"'t fit in u16'
{ repeat '~(' 100000; printf 7; repeat ')' 100000; echo; } | expect 'Wrapped:    7 (i32)'
echo '1u64 << ~0u64' | expect 'It needs:   18446744073709551616 bits (u18446744073709551616)'
echo '((~0u1000000 + 15) & ~15) >> 999999' | expect 'True:       2'
{ printf '(250u8 + 15)'; repeat '&~15' 50000; echo; } | expect 'True:       256'
