import ./helpers { described }

// Each segment's first value.
fn values(input: Str) -> List<Text> {
  read_segments(input).segments.map(each => each.value(1).utf8_lossy())
}

fn problems_in(input: [u8]) -> List<Text> { described(read_segments(input).problems) }

test values {
  "UNB+A'\r\nFTX+B?'C'\n\nUNZ+D??'"           => ["A", "B'C", "D?"]
  "UNA|*,# ~UNB*A|B~FTX*+'?#~~"               => ["A", "+'?~"]
  "UNA:+.  'UNB+A B?'FTX+C'"                  => ["A B?", "C"]
  "UNA:+.? \nUNB+A'B\nFTX+C\n"                => ["A'B", "C"]
  "UNB\u{1d}A+B\u{1f}C\u{1c}FTX\u{1d}?\u{1c}" => ["A+B", "?"]
  "UNB+A'FTX+B?'UNA|*,# ~'UNZ+C'"             => ["A", "B'UNA|*,# ~", "C"]
}

test "each interchange has its own separators" {
  input = "UNA|*,# ~UNB*A~UNZ*B~UNB+C*'UNZ+D'UNA;=.! $UNB=E+$"
  expect values(input) == ["A", "B", "C*", "D", "E+"]
  expect problems_in(input).is_empty()
}

test problems_in {
  "UNB+A'UNZ+B"      => ["6: the file ends before this segment's terminator"]
  "UNB+A'UNZ+B?'"    => ["6: the file ends before this segment's terminator"]
  "UNB+A'UNZ+B?"     => ["6: the file ends before this segment's terminator"]
  "UNB+A'\n  UNZ+B'" => ["7: only line breaks may come between segments"]
  "\u{feff}UNB+A'"   => ["0: the file starts with a byte order mark"]
  "UNA:+.? '"        => ["0: UNA has to be followed by UNB"]
  "UNA:+.? 'UNH+1'"  => ["0: UNA has to be followed by UNB"]
}

test "a UNA that can't be used ends the reading" {
  (advice, reason) = each(
    ("UNA:+.", "has fewer than six characters"),
    ("UNA::.? 'UNB:A'", "gives one character two jobs"),
    ("UNA:+.' 'UNB+A'", "gives one character two jobs"),
    ("UNA.+.? 'UNB+A'", "gives one character two jobs"),
    ("UNA:+.?+'UNB+A'", "gives one character two jobs"),
    ("UNA:+.?'UNB+A'", "makes a letter, a digit or a space a separator"),
    ("UNA: .?*'UNB A'", "makes a letter, a digit or a space a separator"),
  )
  expect values("UNZ+X'{advice}") == ["X"]
  expect problems_in("UNZ+X'{advice}") == ["6: UNA {reason}, so the rest of the file can't be read"]
}
