#!/bin/sh
# Tests the output and exit codes of the built program, $PROGRAM. It runs in an empty folder.
set -eu

# Takes an exit code, a line that has to be printed, and the program's arguments.
expect() {
  expected_code=$1
  line=$2
  shift 2
  code=0
  "$PROGRAM" "$@" > out 2>&1 || code=$?
  if [ "$code" != "$expected_code" ] || ! grep -qxF -- "$line" out; then
    echo "$*: expected exit code $expected_code and '$line', but got $code and:"
    tail -n 8 out | cut -c 1-200
    exit 1
  fi
}

expect 0 'Wrapped:    3018 (u12)' '0xabc_u12 rotl 4'
expect 1 'It needs:   25 bits (i25)' --type i24 '4096 * 2048'
expect 1 'It needs:   201 bits (u201)' '~0u200 + 1'
expect 1 'First loss: step 1: 0u64 - 1' '1u64 << (0u64 - 1)'
expect 2 "anywidth: column 1, at '(1': this ( is never closed" '(1'
expect 2 "anywidth: \"standard input\": it's a folder" < .

# A report that can't be written isn't an answer, whether its expression is an argument or a line.
for arguments in 1 '255u8+1' ''; do
  code=0
  echo 1 | "$PROGRAM" $arguments > /dev/full 2> out || code=$?
  if [ "$code" != 2 ] || ! grep -qxF 'anywidth: "standard output": the disk is full' out; then
    echo "'$arguments' on a full disk: expected exit code 2, but got $code and:"
    cat out
    exit 1
  fi
done
