#!/bin/sh
# Tests the output and exit codes of the built program, $PROGRAM. It runs in an empty folder.
set -eu

# Runs a command, saves what it prints in the files out and err, and checks its exit code.
expect_exit() {
  expected_code=$1
  shift
  code=0
  "$@" > out 2> err || code=$?
  if [ "$code" != "$expected_code" ]; then
    echo "$*: expected exit code $expected_code, but got $code: $(cat err)"
    exit 1
  fi
}

expect_text() {
  grep -qF -- "$2" "$1" || { echo "expected '$2' in $1, but got: $(cat "$1")"; exit 1; }
}

# Any bytes make a grid, however rough.
seq 1 9000 | head -c 24000 > rough.raw
expect_exit 0 "$PROGRAM" pack rough.raw rough.lens --columns 100 --rows 60
expect_exit 0 "$PROGRAM" unpack rough.lens restored.raw
cmp rough.raw restored.raw

cat rough.raw | "$PROGRAM" pack - - --columns 100 --rows 60 | "$PROGRAM" unpack - - | cmp - rough.raw

head -c 1000 rough.lens > short.lens
expect_exit 1 "$PROGRAM" unpack short.lens restored.raw
expect_text err 'damaged or cut short'
cmp rough.raw restored.raw

expect_exit 2 "$PROGRAM" pack - restored.raw --columns 100 --rows 60 < restored.raw
expect_text err 'the output would replace the input'
cmp rough.raw restored.raw

expect_exit 2 "$PROGRAM" unpack missing restored.raw
expect_text err 'no such file or folder'

expect_exit 0 "$PROGRAM" --help
expect_text out usage
