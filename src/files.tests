// Generates whole files that keep every rule, for the checks that proofs don't reach: that a good
// file's syntax isn't refused, and that an error is reported where it is.
import random
import ./helpers { table_of }
import ./report
import ./validation { validate }

const lines: Str = "group ITEM M 9/ CST M 1/ FTX C 1"

const charsets: List<Text> = [
  "UNOA", "UNOB", "UNOC", "UNOD", "UNOE", "UNOF", "UNOG", "UNOH", "UNOI", "UNOJ", "UNOK", "UNOW",
  "UNOY",
]

// CR CR LF comes of converting a file's line breaks twice.
const line_breaks: List<Text> = ["\n", "\r\n", "\r", "\r\r\n"]

data Line { text: Text, is_trailer: Bool = false }

// `marks` are the component and element separators, the release character and the terminator.
type Writer { lines: List<Line> = [], marks: Text = "" }

fn Writer.add(edit self, elements: [List<Text>], is_trailer: Bool = false) {
  text = elements
    .map(element => element.map(value => @escape(value)).join(@marks[0..1]))
    .join(@marks[1..2])
  @lines.push(Line { text: text + @marks[3..], is_trailer })
}

fn Writer.escape(self, value: Str) -> Text {
  var text = ""
  for character in value.char_list() {
    if "{@marks}*".contains("{character}") { text.add(@marks[2..3]) }
    text.push_char(character)
  }

  text
}

fn Writer.add_trailer(edit self, tag: Str, count: Int, reference: Str) {
  @add([[tag], ["{count}"], [reference]], is_trailer: true)
}

fn awkward_text(edit rng: random.Rng) -> Text {
  pieces = ["A", "7", " ", ":", "+", "?", "'", "*", "!", "%", "&", ";"]
  List.filled_by(rng.below(8), _ => pieces[rng.below(pieces.size)]).join("")
}

fn Writer.add_messages(edit self, edit rng: random.Rng, count: Int) {
  for number in 0..count {
    (start, reference) = (@lines.size, "{number}{awkward_text(edit rng)}")
    @add([["UNH"], [reference], ["CUSDEC", "D", "96B", "UN"]])
    for _ in 0..=rng.below(3) {
      @add([["CST"]])
      if rng.below(2) == 0 {
        @add([["FTX"], [awkward_text(edit rng), awkward_text(edit rng)]])
      }
    }

    @add_trailer("UNT", @lines.size - start + 1, reference)
  }
}

fn Writer.add_interchange(edit self, edit rng: random.Rng, serial: Int) {
  version = 1 + rng.below(4)
  @marks = [":+?'", "!%&;", "+:'?"][rng.below(3)]
  if @marks != ":+?'" or rng.below(2) == 0 {
    @lines.push(Line {
      text: "UNA{@marks[..2]}.{@marks[2..3]}{if version == 4 { "*" } else { " " }}{@marks[3..]}",
    })
  }

  sent: List<Text> = [if version == 4 { "20270106" } else { "270106" }, "0900"]
  (reference, count) = ("I{serial}{awkward_text(edit rng)}", 1 + rng.below(3))
  @add([
    ["UNB"],
    [charsets[rng.below(charsets.size)], "{version}"],
    ["A"],
    ["B"],
    sent,
    [reference],
  ])
  if rng.below(2) == 0 {
    @add_messages(edit rng, count)
  } else {
    for number in 0..count {
      (group, messages) = ("{number}{awkward_text(edit rng)}", 1 + rng.below(3))
      @add([["UNG"], ["CUSDEC"], ["A"], ["B"], sent, [group], ["UN"], ["D", "96B"]])
      @add_messages(edit rng, messages)
      @add_trailer("UNE", messages, group)
    }
  }

  @add_trailer("UNZ", count, reference)
}

fn random_file(edit rng: random.Rng) -> List<Line> {
  var writer = Writer {}
  for serial in 0..=rng.below(2) { writer.add_interchange(edit rng, serial) }
  writer.lines
}

// The line and column of each error.
fn error_places(file: [Line], line_break: Str) -> List<Text> {
  input = file.map(line => line.text).join(line_break)
  report.errors_and_verdict("f", validate(table_of(lines), input))
    .lines()
    .filter(line => line.starts_with("f:") and line.contains(": error: "))
    .map(line => copy line.cut(' ').0)
}

test "a file that keeps the rules has no errors" (seed: u64) {
  var rng = random.new(seed)
  file = random_file(edit rng)
  for line_break in line_breaks + [""] { expect error_places(file, line_break).is_empty() }
}

test "a wrong count or reference is one error, at its trailer" (seed: u64) {
  var rng = random.new(seed)
  var file = random_file(edit rng)
  trailers = List.filled_by(file.size, at => at).filter(at => file[at].is_trailer)
  at = trailers[rng.below(trailers.size)]

  // A digit goes before the count, or after the reference.
  file[at].text.insert(if rng.below(2) == 0 { 4 } else { file[at].text.size - 1 }, "1")
  for line_break in line_breaks { expect error_places(file, line_break) == ["f:{at + 1}:1:"] }
  expect error_places(file, "") == ["f:1:{file[..at].sum(line => line.text.size) + 1}:"]
}

test "a stray word in a message is blamed only there and in the count" (seed: u64) {
  var rng = random.new(seed)
  var file = random_file(edit rng)
  items = List.filled_by(file.size, at => at).filter(at => file[at].text.starts_with("CST"))
  at = items[rng.below(items.size)]
  (start, rest) = (
    ["UNA", "UNB", "UNE", "UNG", "UNH", "UNS", "UNT", "UNZ", "CST"][rng.below(9)],
    ["A", "LEACHED", "7", " MARIA"][rng.below(4)],
  )
  file.insert(at, Line { text: file[at].text.replace("CST", start + rest) })
  trailer = at + (file[at..].find_where(line => line.is_trailer) else panic("a message has UNT"))
  expect error_places(file, "\n") == ["f:{at + 1}:1:", "f:{trailer + 1}:1:"]
}

test "a UNA that can't be used inside an interchange is reported like any other word" (seed: u64) {
  var rng = random.new(seed)
  file = random_file(edit rng)
  inside = List
    .filled_by(file.size, at => at)
    .filter(at => not file[at].text.starts_with("UNA") and not file[at].text.starts_with("UNB"))
  at = inside[rng.below(inside.size)]
  (separator, terminator) = (file[at].text[3..4], file[at].text[file[at].text.size - 1..])
  rest = ["", ", ROSSO", "-A", "......", "{separator}1"][rng.below(5)]
  [with_una, with_other] = ["UNA", "ABC"].map(word => {
    stray = Line { text: "{word}{rest}{terminator}" }
    input = (file[..at] + [stray] + file[at..]).map(line => line.text).join("\n")
    findings = validate(table_of(lines), input)
    report.structure(findings) + report.errors_and_verdict("f", findings)
  }) else panic("there are two words")

  expect with_una.replace("UNA", "ABC") == with_other and with_una.contains("f: invalid")
}

test "any shuffle of a file's lines gets a report, whose errors are in the file" (seed: u64) {
  var rng = random.new(seed)
  var file = random_file(edit rng)
  for _ in 0..=rng.below(file.size) { file.swap(rng.below(file.size), rng.below(file.size)) }

  input = file.map(line => line.text).join("\n")
  findings = validate(table_of(lines), input)
  expect findings.problems.all(problem => problem.offset < input.size)
  expect error_places(file, "\n").size == findings.problems.size
  expect report.structure(findings).lines().size
    == findings.segments.size + findings.rows.sum(row => row.headings.size)
}
