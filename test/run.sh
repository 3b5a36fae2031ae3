#!/bin/sh
# Tests the output and exit codes of the built program, $PROGRAM. It runs in an empty folder.
set -eu

# Runs a command, saves what it prints in the files out and err, and checks its exit code.
expect_exit() {
  expected_code=$1
  shift
  code=0
  "$@" > out 2> err || code=$?
  if [ "$code" != "$expected_code" ]; then
    echo "$*: expected exit code $expected_code, but got $code: $(cat err)"
    exit 1
  fi
}

expect_text() {
  grep -qF -- "$2" "$1" || { echo "expected '$2' in $1, but got: $(cat "$1")"; exit 1; }
}

printf 'project,Chat,1\nstudent,Ann,Chat\nstudent,Bo,Chat\n' > class.csv
expect_exit 0 "$PROGRAM" odds class.csv
expect_text out '50.0%  1/2'

expect_exit 2 "$PROGRAM" odds missing
expect_text err 'no such file or folder'

printf 'project,Caf\351,1\n' > latin1.csv
expect_exit 2 "$PROGRAM" odds latin1.csv
expect_text err "it isn't UTF-8 text"

expect_exit 2 "$PROGRAM" draw class.csv --seed "$(printf 'Caf\351')"
expect_text err "isn't UTF-8 text"
expect_exit 0 "$PROGRAM" draw class.csv --seed 'Café'

# Not every system has a device that's always full.
if [ -w /dev/full ]; then
  expect_exit 3 sh -c '"$PROGRAM" lottery class.csv > /dev/full'
  expect_text err 'the output is incomplete'
fi

expect_exit 0 "$PROGRAM" --help
expect_text out usage
