#!/bin/sh
# Tests the output and exit codes of the built program, $PROGRAM. It runs in an empty folder.
set -eu

# Runs a command, saves what it prints in the files out and err, and checks its exit code.
expect_exit() {
  expected_code=$1
  shift
  code=0
  "$@" > out 2> err || code=$?
  if [ "$code" != "$expected_code" ]; then
    echo "$*: expected exit code $expected_code, but got $code: $(cat err)"
    exit 1
  fi
}

expect_text() {
  grep -qF -- "$2" "$1" || { echo "expected '$2' in $1, but got: $(cat "$1")"; exit 1; }
}

expect_exit 0 "$PROGRAM" kiln.mem new --max-steps 4
expect_exit 0 "$PROGRAM" kiln.mem add Bisküvi ramp:950@60 hold:10 ramp:100@80
expect_exit 0 "$PROGRAM" kiln.mem add Çini ramp:900@150 hold:10 ramp:100@80
expect_text out 'Slots in use: 4 of 4.'

expect_exit 1 "$PROGRAM" kiln.mem add Sır hold:5
expect_text err 'need 5 step slots'

# An edit is saved even if its output is lost.
if [ -w /dev/full ]; then
  expect_exit 3 sh -c '"$PROGRAM" kiln.mem remove Çini > /dev/full'
  expect_text err 'the output is incomplete'
  expect_exit 1 "$PROGRAM" kiln.mem show Çini
fi

expect_exit 2 "$PROGRAM" missing list
expect_text err 'no such file or folder'

expect_exit 0 "$PROGRAM" --help
expect_text out usage
