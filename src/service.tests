import ./reader

// The errors in the input's last segment.
fn errors(input: Str) -> List<Text> {
  segments = reader.read_segments(input).segments
  check_layout(segments[segments.size - 1]).map(each => each.message)
}

test "service segments with every value filled in are accepted" {
  input = each(
    "UNB+UNOC:3+A:ZZ:R+B:ZZ:R+270106:0900+REF+PASS:AA+APP+A+1+DEAL+1'",
    "UNB+UNOC:4:40100:1+A:ZZ:R:S+B:ZZ:R:S+20270106:0900+REF'",
    "UNG+CUSDEC+A:ZZ+B:ZZ+270106:0900+REF+UN+D:96B:NL01+PASS'",
    "UNB+UNOC:4'UNG+++++REF'",
    "UNH+12345678901234+CUSDEC:D:96B:UN:NL01+ACCESS+1:C'",
    "UNB+UNOW:4'UNH+{"é".repeat(14)}+CUSDEC:D:96B:UN:NL01:1:SUB+++A:1:2:UN+B+C'",
    "UNT+999999+REF:+'",
    "BGM+any:thing+at+all'",
  )
  expect errors(input).is_empty()
}

// Each service segment with all of its values, each given as its greatest length. Those after a #
// are digits, and all ones, so that they also make a date and a time.
const version_3_lengths: List<Text> = [
  "UNB+UNOC:3+35:4:14+35:4:14+#6:#4+14+14:2+14+1+#1+35+#1",
  "UNG+6+35:4+35:4+#6:#4+14+2+3:3:6+14",
  "UNH+14+6:3:3:2:6+35+#2:1",
  "UNS+1",
  "UNT+#6+14",
  "UNE+#6+14",
  "UNZ+#6+14",
]

const version_4_lengths: List<Text> = [
  "UNB+UNOC:4:6:3:2+35:4:35:35+35:4:35:35+#8:#4+14+14:2+14+1+#1+35+#1",
  "UNG+6+35:4+35:4+#8:#4+14+3+3:3:6+14",
  "UNH+14+6:3:3:3:6:6:6+35+#2:1+14:3:3:3+14:3:3:3+14:3:3:3",
  "UNS+1",
  "UNT+#10+14",
  "UNE+#6+14",
  "UNZ+#6+14",
]

// Returns the segment with each value at its greatest length, and then a version of it for each
// value, in which that one is a character too long.
fn filled_in(lengths: Str) -> (Text, List<Text>) {
  start = if lengths.starts_with("UNB") { "UNB+UNOC:3".size } else { "UNH".size }
  var full = copy lengths[..start], ends = List<Size>(), at = start
  while at < lengths.size {
    end = lengths.skip(at + 1, ascii_set("#0123456789"))
    length = lengths[at + 1..end].trim_prefix("#").to_int() else panic("each value has a length")
    full.add(lengths[at..=at] + (if lengths[at + 1] == '#' { "1" } else { "A" }).repeat(length))
    ends.push(full.size)
    at = end
  }

  ("{full}'", ends.map(end => "{full[..end]}{full[end - 1..]}'"))
}

test "each value that the standard gives a service segment is allowed, up to its length" {
  (version, all_lengths) = each((3, version_3_lengths), (4, version_4_lengths))
  for lengths in all_lengths {
    (full, too_long) = filled_in(lengths)
    expect errors("UNB+UNOC:{version}'{full}").is_empty()
    for input in too_long { expect errors("UNB+UNOC:{version}'{input}").size == 1 }
  }
}

test "a type or an agency that version 4 doesn't require isn't missing if it's padded" {
  expect errors("UNB+UNOC:4'UNG+ ++++REF+ '").is_empty()
}

test "a UNB can give its syntax release" {
  expect errors("UNB+UNOC:4:40101::01+A+B+20270106:0900+REF'").is_empty()
}

fn errors_when_sent(tag: Str, version: Int, date: Str, time_of_day: Str) -> List<Text> {
  header = if tag == "UNB" { "UNB+UNOC:{version}" } else { "UNB+UNOC:{version}'UNG+CUSDEC" }
  errors("{header}+A+B+{date}:{time_of_day}+REF{if tag == "UNB" { "" } else { "+UN+D:96B" }}'")
}

test "a date is accepted just if it's in the calendar" {
  set_time_limit(120s)
  tag = each("UNB", "UNG")
  (version, year, february) = each(
    (1, "00", 29),
    (2, "99", 28),
    (3, "28", 29),
    (4, "2000", 29),
    (4, "2027", 28),
    (4, "2100", 28),
  )
  lengths = [0, 31, february, 31, 30, 31, 30, 31, 31, 30, 31, 30, 31, 0]
  for month, length in lengths {
    for day in 0..=32 {
      date = "{year}{month.zero_pad(2)}{day.zero_pad(2)}"
      error = "{tag}'s date (element 4, component 1) is \"{date}\", but there's no such date"
      expect errors_when_sent(tag, version, date, "0900").join("\n")
        == if 1 <= day <= length { "" } else { error }
    }
  }
}

test "the calendar starts with the year 1" {
  expect errors_when_sent("UNB", 4, "00010101", "0000").is_empty()
  expect errors_when_sent("UNB", 4, "00001231", "0000")
    == [`UNB's date (element 4, component 1) is "00001231", but there's no such date`]
}

test "a time is accepted just if it's on the clock" {
  set_time_limit(120s)
  tag = each("UNB", "UNG")
  (version, date) = each((3, "270106"), (4, "20270106"))
  for hour in 0..=24 {
    for minute in 0..=60 {
      sent = "{hour.zero_pad(2)}{minute.zero_pad(2)}"
      error = "{tag}'s time (element 4, component 2) is \"{sent}\", but there's no such time"
      expect errors_when_sent(tag, version, date, sent).join("\n")
        == if hour < 24 and minute < 60 { "" } else { error }
    }
  }
}

test "a date or time that's missing or breaks its format gets no second error" {
  tag = each("UNB", "UNG")
  for date in ["", "2713", "27139X", "20271399"] {
    expect errors_when_sent(tag, 3, date, "0900") is [error] and not error.contains("no such")
  }

  for sent in ["", "999", "-100", "99999"] {
    expect errors_when_sent(tag, 3, "270106", sent) is [error] and not error.contains("no such")
  }
}

test "a service segment's numbers have no minus or decimal mark" {
  count = each("-2", "2.0", "2,0")
  expect errors("UNT+{count}+1'")
    == ["UNT's count (element 1) is \"{count}\", but its format is n..6"]
}

test errors {
  "UNB+UNOA:3+A++270106:0900+1'"      => ["UNB's recipient (element 3, component 1) is missing"]
  "UNB+UNOA:3+A+B+20270106:0900+1'"   => [`UNB's date (element 4, component 1) is "20270106", but its format is n6`]
  "UNB+UNOA:4+A+B+270106:0900+1'"     => [`UNB's date (element 4, component 1) is "270106", but its format is n8`]
  "UNB+UNOA:3+A+B+270106:0900+1+:AA'" => ["UNB's password (element 6, component 1) is missing"]
  "UNZ+1+123456789012345'"            => [`UNZ's reference (element 2) is "123456789012345", but its format is an..14`]
  "UNT+X+1'"                          => [`UNT's count (element 1) is "X", but its format is n..6`]
  "UNS+1'"                            => [`UNS's section (element 1) is "1", but its format is a1`]
  "UNT+2'"                            => ["UNT's reference (element 2) is missing"]
  "UNT+2:3+1'"                        => ["UNT's element 1 has more than 1 component"]
  "UNE+2+1++X'"                       => ["UNE's elements go on past number 2, which has to be the last"]
}
