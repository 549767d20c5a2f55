import ./reader

// The errors in the input's last segment.
fn errors(input: Str) -> List<Text> {
  segments = reader.read_segments(input).segments
  check_layout(segments[segments.size - 1]).map(each => each.message)
}

test "service segments with every value filled in are accepted" {
  input = each(
    "UNB+UNOC:3+A:ZZ:R+B:ZZ:R+270106:0900+REF+PASS:AA+APP+A+1+DEAL+1'",
    "UNB+UNOC:4:40100:1+A:ZZ:R:S+B:ZZ:R:S+20270106:0900+REF'",
    "UNG+CUSDEC+A:ZZ+B:ZZ+270106:0900+REF+UN+D:96B:NL01+PASS'",
    "UNB+UNOC:4'UNG+++++REF'",
    "UNH+12345678901234+CUSDEC:D:96B:UN:NL01+ACCESS+1:C'",
    "UNB+UNOW:4'UNH+{"é".repeat(14)}+CUSDEC:D:96B:UN:NL01:1:SUB+++A:1:2:UN+B+C'",
    "UNT+999999+REF:+'",
    "BGM+any:thing+at+all'",
  )
  expect errors(input).is_empty()
}

test "a UNB can give its syntax release" {
  expect errors("UNB+UNOC:4:40101::01+A+B+20270106:0900+REF'").is_empty()
}

test errors {
  "UNB+UNOA:3+A++270106:0900+1'"      => ["UNB's recipient (element 3, component 1) is missing"]
  "UNB+UNOA:3+A+B+20270106:0900+1'"   => [`UNB's date (element 4, component 1) is "20270106", but its format is n6`]
  "UNB+UNOA:4+A+B+270106:0900+1'"     => [`UNB's date (element 4, component 1) is "270106", but its format is n8`]
  "UNB+UNOA:3+A+B+270106:0900+1+:AA'" => ["UNB's password (element 6, component 1) is missing"]
  "UNZ+1+123456789012345'"            => [`UNZ's reference (element 2) is "123456789012345", but its format is an..14`]
  "UNT+X+1'"                          => [`UNT's count (element 1) is "X", but its format is n..6`]
  "UNS+1'"                            => [`UNS's section (element 1) is "1", but its format is a1`]
  "UNT+2'"                            => ["UNT's reference (element 2) is missing"]
  "UNT+2:3+1'"                        => ["UNT's element 1 has more than 1 component"]
  "UNE+2+1++X'"                       => ["UNE's elements go on past number 2, which has to be the last"]
}
