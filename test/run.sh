#!/bin/sh
# Tests the output and exit codes of the built program, $PROGRAM. It runs in an empty folder.
set -eu

# Runs a command on the store, saves what it prints in out and err, and checks its exit code.
expect_exit() {
  expected_code=$1
  shift
  code=0
  "$PROGRAM" scan "$@" > out 2> err || code=$?
  if [ "$code" != "$expected_code" ]; then
    echo "$*: expected exit code $expected_code, but got $code: $(cat err)"
    exit 1
  fi
}

expect_output() {
  printf "$1" | diff - out
}

expect_exit 1 volumes
expect_exit 2 create 8 4
expect_exit 0 create 8 4 2 --block 4
expect_exit 0 add skull 'left jaw'
expect_output '1\n2\n'
expect_exit 0 volumes
expect_output '0\t64\trock\n1\t0\tskull\n2\t0\tleft jaw\n'

# Every command that prints says so in the same way if it can't.
expect_exit 0 paint 1 box 0-7 0 0
for command in volumes blocks check 'slice z 0' 'add claw' fold 'export -' \
  'cut 1 snout --through 3,0,0 --toward 1,0,0'
do
  code=0
  "$PROGRAM" scan $command >&- 2> err || code=$?
  if [ "$code" != 3 ] || ! grep -q '^fossil: "standard output"' err; then
    echo "$command: with its output closed, it exited with $code: $(cat err)"
    exit 1
  fi
done

# A file is imported, but the same bytes from a pipe aren't.
expect_exit 0 export out.nrrd
expect_exit 0 import out.nrrd
cat out.nrrd | expect_exit 3 import /dev/stdin

printf x >> scan/labels
expect_exit 3 volumes
