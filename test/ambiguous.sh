#!/bin/sh
# Runs the built program, $PROGRAM, on messages whose first reading depends on one large limit, with
# small ones inside it. Each takes under a second, or minutes if the search tries each count in turn.
set -e

# The arguments are the four small limits.
write_table() {
  cat > table <<END
UNH M 1
group ITEM C 999
  DTM M 1
  group G1 C $1
    NAD M 1
    DTM C $2
    group G2 C $3
      DTM M 1
      NAD C $4
UNT M 1
END
}

# Checks a message of $1 items. $2 is one item, with D for DTM and N for NAD.
expect_valid() {
  awk -v count="$1" -v item="$2" -v q="'" 'BEGIN {
    total = count * length(item) + 2
    gsub(/./, "&" q, item); gsub("D" q, "DTM" q, item); gsub("N" q, "NAD" q, item)
    print "UNB+UNOA:3+A+B+270106:0900+I" q "UNH+M+CUSDEC:D:96B:UN" q
    for (n = 0; n < count; n++) print item
    print "UNT+" total "+M" q "UNZ+1+I" q
  }' > message
  timeout 20 "$PROGRAM" --table table message > out \
    || { echo "exit code $? for $1 items of $2, under this table:"; cat table; exit 1; }
}

write_table 9 9 5 5
expect_valid 800 DNDDNNNNNDNNNNNDNNNNNDNNNNNDNNNNN
grep -qF 'ITEM[999]' out
expect_valid 999 DNDDDDDDDDDDNNNNNDDDDDDDDDDNNNN
grep -qF 'ITEM[999]' out

# Draws the small limits, and an item that keeps them. In many of these, the reading that's
# preferred at first would have too many items.
awk '
  function below(n) { seed = seed * 16807 % 2147483647; return seed % n }
  function run(letter, size, text) { while (size-- > 0) text = text letter; return text }
  BEGIN {
    for (seed = draws = 1; draws <= 30; draws++) {
      g1 = 5 + below(5); dates = 5 + below(5); g2 = 5 + below(5); names = 5 + below(5)
      item = "DN" run("D", below(2) ? below(2) : dates)
      for (n = g2 - below(2); n > 0; n--) item = item "D" run("N", names - below(2))
      print g1, dates, g2, names, item
    }
  }' > draws
while read -r g1 dates g2 names item; do
  write_table "$g1" "$dates" "$g2" "$names"
  expect_valid 999 "$item"
done < draws
