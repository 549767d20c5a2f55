import random
import ./report
import ./samples { rules, valid }
import ./validation { validate }

fn as_one_line(file: Str) -> Text { join_lines(file).utf8_lossy() }

test as_one_line {
  ""                      => ""
  "BGM+9'"                => "BGM+9'"
  "B\nG\rM\r\n\r\n+9'\n"  => "BGM+9'"
  "FTX+A \n B\t\n'\n DTM" => "FTX+A  B\t' DTM"
  "FTX+A?\n'B'"           => "FTX+A?'B'"
  "\r\n\nB\nGM"           => "\r\n\nBGM"
  "\n\n"                  => "\n\n"
}

test "a byte that follows a break is found after it, not on it" {
  expect offsets_in_file("AB\r\n\nC \nD\n", [0, 1, 2, 2, 4]) == [0, 1, 5, 5, 8]
  expect offsets_in_file("\r\nA\nB", [0, 2, 3]) == [0, 2, 4]
}

test "an empty file's error stays at its start" {
  expect offsets_in_file(each("", "\n", "\r\n\r\n"), [0]) == [0]
}

fn plain_report(file: [u8]) -> Text {
  findings = validate(rules.table, file, rules.layouts)
  report.structure(findings) + report.errors_and_verdict("f", findings)
}

fn wrapped_report(file: [u8]) -> Text {
  text = join_lines(file)
  findings = validate(rules.table, text, rules.layouts)
  report.structure(findings) + report.errors_and_verdict("f", findings, file)
}

test "the valid sample has the same report at any width, even if a character is cut in two" {
  file = valid.replace("UNOC", "UNOY").replace("Keep dry", "Crème brûlée")
  (line, expected) = (file.replace("\n", ""), plain_report(file))
  expect expected.ends_with("f: valid, 1 declaration\n")

  line_break = each("\n", "\r\n", "\r")
  for width in 1..=80 {
    var wrapped = List<u8>()
    for part in line.chunks(width) { wrapped.extend(concat([part, line_break])) }
    expect wrapped_report(wrapped) == expected
  }
}

test "the wrapped sample is the valid one, and needs its lines joined" {
  expect wrapped_report(samples.wrapped) == plain_report(valid)
  expect plain_report(samples.wrapped).contains("f: invalid")
}

const damages: List<Text> = ["", "'", "''", "' ", "?", "+", ":", "x", "\t", "UNA", "'UNA:+;? '"]

// The valid sample on one line, with a few mistakes.
fn damaged_line(edit rng: random.Rng) -> List<u8> {
  var line = concat([if rng.below(8) == 0 { "\u{feff}" } else { "" }, valid.replace("\n", "")])
  for _ in 0..=rng.below(8) {
    at = rng.below(line.size)
    line.replace_range(at, at + 1, copy damages[rng.below(damages.size)].bytes)
  }

  if rng.below(4) == 0 { line.truncate(1 + rng.below(line.size)) }
  line
}

// How many lines a break ends, and the column after it, in a file that has no other kind.
table Break | text: Str | lines: Int | column: Int {
  lf        | "\n"      | 1          | 1
  cr        | "\r"      | 1          | 1
  cr_lf     | "\r\n"    | 1          | 1
  cr_cr_lf  | "\r\r\n"  | 1          | 1
  lf_cr     | "\n\r"    | 1          | 2
  three_lf  | "\n\n\n"  | 3          | 1
  two_cr    | "\r\r"    | 2          | 1
}

test "an error keeps its words and its character, wherever the lines are cut" (
  seed: u64,
  cut: Break,
) {
  var rng = random.new(seed)
  (whole, usual_width) = (damaged_line(edit rng), [1, 3, 80][rng.below(3)])
  var file = List<u8>(), places = List<Text>(), line = 1, column = 1
  for byte in whole {
    file.push(byte)
    places.push("f:{line}:{column}")
    column += 1
    if rng.below(usual_width) == 0 {
      file.extend(cut.text)
      line += cut.lines
      column = cut.column
    }
  }

  var expected = ""
  for printed in plain_report(whole).lines() {
    if printed.strip_prefix("f:1:")?.cut(':') is some((digits, some(words))) {
      expected.add("{places[(digits.to_int() else panic("a column is a number")) - 1]}:{words}\n")
    } else {
      expected.add("{printed}\n")
    }
  }

  expect wrapped_report(file) == expected
}

// In any order, these leave every line break outside the segments and the UNAs.
table Piece       | text: Str {
  lf              | "\n"
  cr              | "\r"
  space           | " "
  tab             | "\t"
  advice          | "UNA:+,? '"
  unusable_advice | "UNA::.? '"
  headers         | "UNB+UNOA:3+A+B+270106:0900+I'UNH+1+CUSDEC:D:96B:UN'"
  content         | "BGM+9?'a'"
  empty           | "'"
  marked          | "\u{feff}BGM'"
  trailers        | "UNT+3+1'UNZ+1+I'"
}

test "breaks between segments give the same report, joined or not" (pieces: List<Piece>) {
  file = pieces.map(piece => piece.text).join("")
  expect wrapped_report(file) == plain_report(file)
}

test "so do breaks at the start of a file" {
  file = each("", "\n", "\r\n\n", "\n \n") + each("", "\u{feff}BGM'", "BGM")
  expect wrapped_report(file) == plain_report(file)
  expect wrapped_report("\u{feff}{file}") == plain_report("\u{feff}{file}")
}
