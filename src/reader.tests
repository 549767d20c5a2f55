import ./helpers { described }

// Each segment's first value.
fn values(input: Str) -> List<Text> {
  read_segments(input).segments.map(each => each.value(1).utf8_lossy())
}

fn problems_in(input: [u8]) -> List<Text> { described(read_segments(input).problems) }

test values {
  "UNB+A'\r\nFTX+B?'C'\n\nUNZ+D??'"           => ["A", "B'C", "D?"]
  "UNA|*,# ~UNB*A|B~FTX*+'?#~~"               => ["A", "+'?~"]
  "UNA:+.  'UNB+A B?'FTX+C'"                  => ["A B?", "C"]
  "UNA:+.? \nUNB+A'B\nFTX+C\n"                => ["A'B", "C"]
  "UNB\u{1d}A+B\u{1f}C\u{1c}FTX\u{1d}?\u{1c}" => ["A+B", "?"]
  "UNB+A'FTX+B?'UNA|*,# ~'UNZ+C'"             => ["A", "B'UNA|*,# ~", "C"]
}

test "each interchange has its own separators" {
  input = "UNA|*,# ~UNB*UNOA|3~UNZ*B+~UNB+UNOB:3'UNZ+D*'UNA;=.! $UNB=UNOC;3$"
  expect values(input) == ["UNOA", "B+", "UNOB", "D*", "UNOC"]
  expect problems_in(input).is_empty()
}

test "each interchange has its own dialect" {
  input = "BGM'UNB+UNOY:4'BGM'UNA:+.?^'UNB+UNOC:4'UNA:+.? 'UNB+UNOB:4'UNB+UNOA:3'"
  expect read_segments(input).segments.map(each => each.dialect) == [
    Dialect {},
    Dialect { charset: :utf8, is_version_4: true, repetition: '*' },
    Dialect { charset: :utf8, is_version_4: true, repetition: '*' },
    Dialect { charset: :latin_1, is_version_4: true, repetition: '^' },
    Dialect { charset: :level_b, is_version_4: true },
    Dialect { charset: :level_a },
  ]
}

test problems_in {
  "BGM+A'UNZ+B"          => ["6: the file ends before this segment's terminator"]
  "BGM+A'UNZ+B?'"        => ["6: the file ends before this segment's terminator"]
  "BGM+A'UNZ+B?"         => ["6: the file ends before this segment's terminator"]
  "BGM+A'\n  UNZ+B'"     => ["7: only line breaks may come between segments"]
  "\u{feff}BGM+A'"       => ["0: the file starts with a byte order mark"]
  "UNA:+.? '"            => ["0: UNA has to be followed by UNB"]
  "UNA:+.? 'UNH+1'"      => ["0: UNA has to be followed by UNB"]
  "UNA:+;? 'UNB+UNOA:3'" => ["0: UNA's decimal mark has to be a point or a comma"]
  "UNA:+.?*'UNB+UNOA:3'" => ["0: UNA's fifth character has to be a space before syntax version 4"]
  "UNB+UNOA:5'"          => [`0: the syntax version is "5", and has to be 1, 2, 3 or 4`]
  "UNB+UNOX:3'"          => [`0: the character set "UNOX" isn't one of UNOA to UNOK, UNOW or UNOY`]
}

test "a UNA that can't be used ends the reading just where an interchange is due" {
  (advice, reason) = each(
    ("UNA:+.", "has fewer than six characters"),
    ("UNA::.? 'UNB:A'", "gives one character two jobs"),
    ("UNA:+.' 'UNB+A'", "gives one character two jobs"),
    ("UNA.+.? 'UNB+A'", "gives one character two jobs"),
    ("UNA:+.?+'UNB+A'", "gives one character two jobs"),
    ("UNA:+.?'UNB+A'", "makes a letter, a digit or a space a separator"),
    ("UNA: .?*'UNB A'", "makes a letter, a digit or a space a separator"),
  )
  expect values("UNZ+X'{advice}") == ["X"]
  expect problems_in("UNZ+X'{advice}") == ["6: UNA {reason}, so the rest of the file can't be read"]
  expect values(advice).is_empty()
  expect problems_in(advice) == ["0: UNA {reason}, so the rest of the file can't be read"]
  expect values("UNT+X'{advice}'UNZ+Y'").last() == "Y"
  expect problems_in("UNT+X'{advice}'UNZ+Y'")
    == problems_in("UNT+X'{advice.replace("UNA", "ABC")}'UNZ+Y'")
}
