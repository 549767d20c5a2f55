#!/bin/sh
# Runs the built program, $PROGRAM, on a wrapped message of 999,999 segments. It takes a few seconds,
# unless each error's place is searched for from the start of the file.
set -e

printf 'UNH M 1\nMOA C 999999\nUNT M 1\nlayout MOA\n  amount M n..6\n' > table

# Every amount is $1, and the one long line is cut every $2 columns.
message() {
  {
    printf "%s'" UNB+UNOA:3+A+B+270106:0900+I UNH+M+CUSDEC:D:96B:UN
    yes "MOA+$1'" | head -n 999997 | tr -d '\n'
    printf "%s'" UNT+999999+M UNZ+1+I
  } | fold -b -w "$2"
}

message 1840.50 80 | timeout 100 "$PROGRAM" --table table --wrapped - > out
[ "$(tail -n 1 out)" = '-: valid, 1 declaration' ]
[ "$(grep -cF 'MOA "1840.50"' out)" = 999997 ]

# With one byte on each line, the last MOA follows 51 lines of headers and 6 for each other MOA.
code=0
message X 1 | timeout 100 "$PROGRAM" --table table --wrapped --quiet - > out || code=$?
[ "$code $(tail -n 1 out)" = '1 -: invalid, 999,997 errors' ]
tail -n 3 out | grep -q "^-:$((51 + 6 * 999996 + 1)):1: error: MOA's amount"
