#!/bin/sh
# Runs $PROGRAM on very wide words, very long expressions, very deep nesting and very many inputs.
set -eu
. "$(dirname "$0")/helpers.sh"

# Takes a line that the summary has to have and any options, and reads the expression from standard
# input.
expect() {
  line=$1
  shift
  "$PROGRAM" "$@" | tail -n 6 > summary
  grep -qxF -- "$line" summary || { echo "expected '$line', but got:"; cut -c 1-200 summary; exit 1; }
}

echo '~0u1000000 * ~0' | expect 'It needs:   2000000 bits (u2000000)'
{ repeat '1u16+' 100000; echo 1; } | expect 'Its result: 65536, which doesn'"'"'t fit in u16'
{ repeat '~(' 100000; printf 7; repeat ')' 100000; echo; } | expect 'Wrapped:    7 (i32)'
echo '1u64 << ~0u64' | expect 'It needs:   18446744073709551616 bits (u18446744073709551616)'
echo '((~0u1000000 + 15) & ~15) >> 999999' | expect 'True:       2'
{ printf '(250u8 + 15)'; repeat '&~15' 50000; echo; } | expect 'True:       256'

# These have far too many combinations to try.
echo 'a * b' | expect 'It needs:   2000000 bits (u2000000)' --input a:u1000000 --input b:u1000000
echo 'a << b' | expect 'First at:   a = 1, b = 1000000' --input a:u1000000 --input b:u1000000
{ printf '(a'; repeat '+1' 100000; echo ') as u32'; } |
  expect 'First at:   a = 4294867296' --input a:u64=0..0xffff_ffff
seq -f 'x%g as u41' -s + 1000 | expect 'It needs:   42 bits (u42)' $(seq -f '--input x%g:u32' 1000)

# By default, 1,048,576 combinations are tried and no more.
echo '(a ^ b) + a' | expect 'Answer:     0 to 2046 (u11)' --input a:u11=0..1023 --input b:u10
echo 'a ^ 1' | "$PROGRAM" --input a:u21=0..1048576 2>&1 | grep -qF -- '--max-cases'

# A promotion has no step, however many there are and however wide int is.
{ repeat '1u1+' 100000; echo 1; } | expect 'Its result: 65536, which doesn'"'"'t fit in u16' --promote -t u16
{ repeat '1u1+' 100000; echo '1 / 0u1'; } |
  expect 'Wrapped:    no value, as step 100000 divides by zero' --promote
echo '~0u1 * ~0u1' | expect 'It needs:   2000000 bits (u2000000)' --promote -t u1000000
echo 'a * b' | expect 'It needs:   1999999 bits (i1999999)' --promote -t i1000000 --input a:u999999 --input b:u999999
echo '(a ^ b) + a' | expect 'Answer:     0 to 2046 (i32)' --promote --input a:u10 --input b:u10

# A page's sum doesn't fit its checksum. The limit is in seconds of processor time.
(
  ulimit -t 15
  echo "($(seq -f x%g -s + 16384)) as u16" |
    expect 'It needs:   22 bits (u22)' --promote $(seq -f --input=x%g:u8 16384)
)
