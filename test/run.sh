#!/bin/sh
# Tests the output and exit codes of the built program, $PROGRAM. It runs in an empty folder.
set -eu

# Runs a command, saves what it prints in the files out and err, and checks its exit code.
expect_exit() {
  expected_code=$1
  shift
  code=0
  "$@" > out 2> err || code=$?
  if [ "$code" != "$expected_code" ]; then
    echo "$*: expected exit code $expected_code, but got $code: $(cat err)"
    exit 1
  fi
}

expect_text() {
  grep -qF -- "$2" "$1" || { echo "expected '$2' in $1, but got: $(cat "$1")"; exit 1; }
}

echo '1. The fund has $1.5 million.' > en
echo '1. Le fonds dispose de 1 500 000 $.' > fr
expect_exit 0 "$PROGRAM" en fr
expect_text out 'The figures agree.'

echo '1. Le fonds dispose de 1 500 001 $.' > fr
expect_exit 1 "$PROGRAM" en fr
expect_text out 'English, line 1: The fund has $1.5 million.'
expect_text out 'French, line 1: Le fonds dispose de 1 500 001 $.'

# A report that's lost must never pass for a verdict.
if [ -w /dev/full ]; then
  expect_exit 2 sh -c '"$PROGRAM" en fr > /dev/full'
fi

expect_exit 2 "$PROGRAM" en missing
expect_text err 'no such file or folder'

expect_exit 0 "$PROGRAM" --help
expect_text out usage
