#!/bin/sh
# Runs the built program, $PROGRAM, on the largest messages that a count can describe before syntax
# version 4. Each takes a few seconds, unless the search for the groups has stopped being linear.
set -e

cat > table <<'END'
UNH M 1
group ITEM M 9999
  CST M 1
  FTX M 1
  group DOCUMENT C 99
    DOC M 1
    DTM C 1
  DTM C 1
group PARTY C 9999
  NAD M 1
  DTM C 5
  group VISIT C 1  # NAD DTM NAD DTM can be one party or two.
    DTM M 1
    NAD C 1
    DTM C 1
UNT M 1
END

# Puts the segments on standard input, one on each line, in their envelopes.
wrap() {
  awk -v q="'" '
    BEGIN { print "UNB+UNOA:3+A+B+270106:0900+I" q; print "UNH+M+CUSDEC:D:96B:UN" q }
    { print $0 q }
    END { print "UNT+" NR + 2 "+M" q; print "UNZ+1+I" q }'
}

# 999,997 segments, which with UNH and UNT make 999,999.
items() {
  awk 'BEGIN {
    for (item = 1; item <= 9999; item++) {
      print "CST+" item; print "FTX+AAA+++NUTS ?+ BOLTS"
      for (n = 0; n < 49; n++) { print "DOC+380"; print "DTM+137" }
      if (item <= 97) print "DTM+2"
    }
  }'
}

expect_verdict() {
  code=0
  timeout 100 "$PROGRAM" --table table - > out || code=$?
  verdict="$code $(tail -n 1 out)"
  [ "$verdict" = "$1" ] || { echo "expected '$1', but got '$verdict'"; exit 1; }
}

items | wrap | expect_verdict '0 -: valid, 1 declaration'
grep -q ' 999999 *UNT' out

# With each description swapped for a CST, there are 19,998 items that lack one, which is also too
# many. Each of these errors can be read in more than one way.
items | sed 's/^FTX.*/CST+0/' | wrap | expect_verdict '1 -: invalid, 19,999 errors'

# Without the first CST, every later segment is read both with the guess and without it.
items | sed 1d | wrap | expect_verdict '1 -: invalid, 1 error'
grep -qF 'ITEM[1] is missing its required segment CST' out
grep -qF 'ITEM[9999]' out

# With layouts, every segment between UNH and UNT has one, and every date is looked up.
cp table bare_table
cat >> table <<'END'
layout CST
  item M n..5
layout FTX in ITEM
  subject M a3
  function C an..3
  reference C an..3
  text M an..12
layout DOC in ITEM
  kind M n3
layout DTM
  composite M
    qualifier M an..3
    date C an..35 dated
    form C an..3
END
items | sed 's/^DTM.*/&:202701060900:203/' | wrap | expect_verdict '0 -: valid, 1 declaration'
items | sed 's/^DTM.*/&:20271306:102/' | wrap | expect_verdict '1 -: invalid, 490,048 errors'
mv bare_table table

# Only the last of these interchanges repeats a reference. Comparing each pair would take hours.
awk -v q="'" 'BEGIN {
  for (n = 0; n <= 150000; n++) {
    print "UNB+UNOA:3+A+B+270106:0900+" n % 150000 q "UNH+M+CUSDEC:D:96B:UN" q
    print "CST" q "FTX" q "UNT+4+M" q "UNZ+1+" n % 150000 q
  }
}' | expect_verdict '1 -: invalid, 1 error'

# One item, and then this many pairs of NAD and DTM.
parties() {
  awk -v pairs="$1" 'BEGIN { print "CST\nFTX"; for (n = 0; n < pairs; n++) print "NAD\nDTM" }'
}

parties 9999 | wrap | expect_verdict '0 -: valid, 1 declaration'
grep -qF 'PARTY[9999]' out

# With more pairs than the limit, there's a reading for each number of parties that have a visit.
# Following them all would take hours.
parties 14998 | wrap | expect_verdict '0 -: valid, 1 declaration'
[ "$(grep -c VISIT out)" = 4999 ]
parties 19998 | wrap | expect_verdict '0 -: valid, 1 declaration'
parties 19999 | wrap | expect_verdict '1 -: invalid, 1 error'
{ parties 14998; echo XYZ; } | wrap | expect_verdict '1 -: invalid, 1 error'

# Here each NAD can be a new party or a new contact. Working back from the end, there's a ceiling
# for each way to divide them, so this is slow if all of those are kept.
cat > table <<'END'
UNH M 1
CST M 1
FTX M 1
group PARTY C 9999
  NAD M 1
  group CONTACTS C 1
    DTM M 1
    group CONTACT C 9999
      NAD M 1
      DTM C 1
group STOP C 9999
  LOC M 1
  DTM C 1
  group VISIT C 1
    DTM M 1
    LOC C 1
    DTM C 1
UNT M 1
END
{ parties 5000; yes NAD | head -n 12000; parties 14998 | sed '1,2d; s/NAD/LOC/'; } \
  | wrap | expect_verdict '0 -: valid, 1 declaration'
