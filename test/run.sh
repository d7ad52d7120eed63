#!/bin/sh
# Tests the output and exit codes of the built program, $PROGRAM. It runs in an empty folder.
set -eu

# Runs the program, saves what it prints in the files out and err, and checks its exit code.
expect_exit() {
  expected_code=$1
  shift
  code=0
  "$PROGRAM" "$@" > out 2> err || code=$?
  if [ "$code" != "$expected_code" ]; then
    echo "$*: expected exit code $expected_code, but got $code: $(head err)"
    exit 1
  fi
}

expect_line() {
  grep -qxE -- "$2" "$1" || { echo "expected '$2' in $1, but got: $(head "$1")"; exit 1; }
}

printf 'M1 method 1\nA1 accuracy 1 needs M1\nA2 accuracy 2 needs M1 follows A1\n' > scheme
printf 'M1 correct\nA1 wrong\nA2 follows A1\n' > student
expect_exit 0 score scheme student
expect_line out 'A2 +2/2  given: follows through correctly from A1'
expect_line out 'Total +3/4'

printf 'M1 correct\nA1 correct\nA2 follows A1\n' > student
expect_exit 1 score scheme student
expect_line err 'marks: student: A2 follows A1, but no wrong value was observed there'
test ! -s out

expect_exit 2 check missing
expect_line err 'marks: missing: no such file or folder'
