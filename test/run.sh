#!/bin/sh
# Tests the output and exit codes of the built program, $PROGRAM. It runs in an empty folder.
set -e

# Runs a command, saves what it prints in the files out and err, and checks its exit code.
expect_exit() {
  expected_code=$1
  shift
  code=0
  "$@" > out 2> err || code=$?
  if [ "$code" != "$expected_code" ]; then
    echo "$*: expected exit code $expected_code, but got $code: $(cat err)"
    exit 1
  fi
}

expect_text() {
  grep -qF -- "$2" "$1" || { echo "expected '$2' in $1, but got: $(cat "$1")"; exit 1; }
}

printf '0: step 1 took 5 s\n1: step 1 took 6 s\n' > in
echo 'step 1  said       2  0-1: step 1 took [5..6] s' > expected
expect_exit 0 "$PROGRAM" in
diff expected out

expect_exit 2 "$PROGRAM" missing
expect_text err 'no such file or folder'

# A folder can be opened, but not read.
expect_exit 2 "$PROGRAM" < .

if [ -w /dev/full ]; then
  expect_exit 3 sh -c '"$PROGRAM" in > /dev/full'
  expect_text err 'output was lost'
fi

expect_exit 0 "$PROGRAM" --help
expect_text out usage
