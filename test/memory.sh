#!/bin/sh
# Gives $PROGRAM more than memory can hold. It has to stop by itself, with code 102.
set -eu
. "$(dirname "$0")/helpers.sh"

# Takes the program's arguments.
expect_out_of_memory() {
  code=0
  timeout 10 "$PROGRAM" "$@" > /dev/null 2> errors || code=$?
  if [ "$code" != 102 ]; then
    echo "$*: expected exit code 102, but got $code and:"
    head -n 4 errors
    exit 1
  fi
}

# STET_MEMORY stands in for a small machine. Each of these grows in a different way.
export STET_MEMORY=64M
expect_out_of_memory '1u30000000 + 1'
expect_out_of_memory --type i30000000 1
expect_out_of_memory '1 as u30000000'
expect_out_of_memory --max-shift 1000000000 '(1 << 1000000000) & 0'
{ repeat '1+' 500000; echo 1; } | expect_out_of_memory

# What does fit there still gets its answer.
"$PROGRAM" '1u1000000 + 1' | grep -qxF 'True:       2'

# A word that no machine could show is given up at once, and not after memory has filled.
unset STET_MEMORY
expect_out_of_memory 1u200000000000000
expect_out_of_memory 1i200000000000000

# The widest word that's accepted has a row of carries that's wider still.
expect_out_of_memory '1u281474976710656 + 1'
expect_out_of_memory '-(1u281474976710656)'

# An input's range is only worked out for an expression that names it.
expect_out_of_memory --input a:u200000000000000 'a + 1'
