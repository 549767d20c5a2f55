#!/bin/sh
# Tests the output and exit codes of the built program, $PROGRAM. It runs in an empty folder.
set -e
set -u

# Runs a command, saves what it prints in the files out and err, and checks its exit code.
expect_exit() {
  expected_code=$1
  shift
  code=0
  "$@" > out 2> err || code=$?
  if [ "$code" != "$expected_code" ]; then
    echo "$*: expected exit code $expected_code, but got $code: $(cat err)"
    exit 1
  fi
}

expect_text() {
  grep -qF -- "$2" "$1" || { echo "expected '$2' in $1, but got: $(cat "$1")"; exit 1; }
}

printf 'UNH M 1\nUNT M 1\n' > table
printf "%s'" UNB+UNOA:3+A+B+270106:0900+I UNH+M+CUSDEC:D:96B:UN UNT+2+M UNZ+1+I > good
expect_exit 0 "$PROGRAM" --table table good
expect_text out 'good: valid, 1 declaration'

sed 's/UNT+2/UNT+3/' good > bad
expect_exit 1 "$PROGRAM" --table table bad
expect_text out "bad:1:52: error: UNT's count"

expect_exit 2 "$PROGRAM" --table table missing
expect_text err 'no such file or folder'

expect_exit 0 "$PROGRAM" --help
expect_text out usage
expect_text out '-w, --wrapped'
