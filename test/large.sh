#!/bin/sh
# Runs the built program, $PROGRAM, on the largest messages that a count can describe before syntax
# version 4. Each takes a few seconds, unless the search for the groups has stopped being linear.
set -e

cat > table <<'END'
UNH M 1
group ITEM M 9999
  CST M 1
  FTX M 1
  group DOCUMENT C 99
    DOC M 1
    DTM C 1
  DTM C 1
group PARTY C 9999
  NAD M 1
  DTM C 5
  group VISIT C 1  # NAD DTM NAD DTM can be one party or two.
    DTM M 1
    NAD C 1
    DTM C 1
UNT M 1
END

# Puts the segments on standard input, one on each line, in their envelopes.
wrap() {
  awk -v q="'" '
    BEGIN { print "UNB+UNOA:3+A+B+270106:0900+I" q; print "UNH+M+CUSDEC:D:96B:UN" q }
    { print $0 q }
    END { print "UNT+" NR + 2 "+M" q; print "UNZ+1+I" q }'
}

# 999,997 segments, which with UNH and UNT make 999,999.
items() {
  awk 'BEGIN {
    for (item = 1; item <= 9999; item++) {
      print "CST+" item; print "FTX+AAA+++NUTS ?+ BOLTS"
      for (n = 0; n < 49; n++) { print "DOC+380"; print "DTM+137" }
      if (item <= 97) print "DTM+2"
    }
  }'
}

expect_verdict() {
  code=0
  timeout 100 "$PROGRAM" --table table - > out || code=$?
  verdict="$code $(tail -n 1 out)"
  [ "$verdict" = "$1" ] || { echo "expected '$1', but got '$verdict'"; exit 1; }
}

items | wrap | expect_verdict '0 -: valid, 1 declaration'
grep -q ' 999999 *UNT' out

# With each description swapped for a CST, there are 19,998 items that lack one, which is also too
# many. Each of these errors can be read in more than one way.
items | sed 's/^FTX.*/CST+0/' | wrap | expect_verdict '1 -: invalid, 19,999 errors'

awk 'BEGIN { print "CST"; print "FTX"; for (n = 0; n < 9999; n++) print "NAD\nDTM" }' \
  | wrap | expect_verdict '0 -: valid, 1 declaration'
grep -qF 'PARTY[9999]' out
