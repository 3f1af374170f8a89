#!/bin/sh
# Tests the output and exit codes of the built program, $PROGRAM. It runs in an empty folder.
set -eu

# Runs a command, saves what it prints in the files out and err, and checks its exit code.
expect_exit() {
  expected_code=$1
  shift
  code=0
  "$@" > out 2> err || code=$?
  if [ "$code" != "$expected_code" ]; then
    echo "$*: expected exit code $expected_code, but got $code: $(cat err)"
    exit 1
  fi
}

expect_text() {
  grep -qF -- "$2" "$1" || { echo "expected '$2' in $1, but got: $(cat "$1")"; exit 1; }
}

echo 'A [cloud | !rainbow] joins other clouds.' > passage
expect_exit 0 "$PROGRAM" make passage --sheets 1
expect_text out 'A (1)______________ joins other (1)______________.'
expect_text out '1. cloud'

code=$(sed -n 's/^Sheet 1 *Code: //p' out)
printf 'Name: Ada\nCode: %s\n1. Clouds\n' "$code" > answers
expect_exit 0 "$PROGRAM" score passage answers
expect_text out 'Ada: 1/1'

expect_exit 2 "$PROGRAM" make missing
expect_text err 'no such file or folder'

expect_exit 0 "$PROGRAM" --help
expect_text out usage
