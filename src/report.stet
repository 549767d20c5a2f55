// Words what was found in a file, for the terminal.
import ./outline { Row }
import ./segment { Segment }
import ./validation { Findings }
import ./wrapping

// One line for each segment, under a heading for each envelope and group. The margin has the
// segment's number in its message, after a ! if it has an error.
pub fn structure(findings: Findings) -> Text {
  var is_faulty = List.filled(findings.segments.size, false), text = ""
  for problem in findings.problems {
    if segment_at(findings.segments, problem.offset) is some(at) { is_faulty[at] = true }
  }

  for at, row in findings.rows {
    for level, heading in row.headings {
      text.add(line(false, none, row.depth - row.headings.size + level, heading))
    }

    text.add(line(is_faulty[at], row.number, row.depth, shown(findings.segments[at])))
  }

  text
}

fn line(is_faulty: Bool, number: Size?, depth: Int, content: Str) -> Text {
  margin = if number is some(n) { "{n}" } else { "" }
  "{if is_faulty { "!" } else { " " }}{margin.pad_start(6)}  {"  ".repeat(depth)}{content}\n"
}

// Every value is in quotes, so that a separator can't be mistaken for text.
fn shown(each: Segment) -> Text {
  var elements =
    each.elements().map(element => element.map(value => each.dialect.charset.quote(value)))
  if segment.is_tag(each.tag) { elements[0][0] = each.tag.utf8_lossy() }
  elements.map(element => element.join(":")).join(" ")
}

// Each error with its line and column, and then the verdict. If a file's lines were joined to check
// it, `wrapped` is the file as it was given, which is where the errors have to be found.
pub fn errors_and_verdict(name: Str, findings: Findings, wrapped: [u8]? = none) -> Text {
  file = wrapped else findings.input
  moved = wrapped.map(bytes => {
    wrapping.offsets_in_file(bytes, findings.problems.map(problem => problem.offset))
  })

  var text = "", position = Position(file), trail = Trail {}
  for index, problem in findings.problems {
    position.advance(file, if moved is some(offsets) { offsets[index] } else { problem.offset })
    text.add("{name}:{position.line}:{position.column()}: error: {problem.message}\n")
    at = segment_at(findings.segments, problem.offset) else continue
    trail.advance(findings.rows, at)
    if trail.headings.is_empty() { continue }
    number = if findings.rows[at].number is some(n) { ", segment {n}" } else { "" }
    text.add("  in {trail.headings.join(" > ")}{number}\n")
  }

  verdict = if findings.is_valid() {
    "valid, {findings.message_count.with_noun("declaration", "declarations")}"
  } else {
    "invalid, {findings.problems.size.with_noun("error", "errors")}"
  }

  text + "{name}: {verdict}\n"
}

// The segment that this byte is in, if any.
fn segment_at(segments: [Segment], offset: Size) -> Size? {
  at = try Size.of(segments.partition_point(each => each.offset <= offset) - 1)
  if offset <= segments[at].end() { at } else { none }
}

// A place in the file, which only moves forward.
type Position { line_end: u8, offset: Size = 0, line: Int = 1, line_start: Size = 0 }

// CR only ends lines in a file that has no LF, so that a stray one doesn't shift later lines.
fn Position.new(input: [u8]) -> Position {
  Position { line_end: if input.has('\n') { '\n' } else { '\r' } }
}

fn Position.advance(edit self, input: [u8], to: Size) {
  for at in @offset..to {
    if input[at] == @line_end {
      @line += 1
      @line_start = at + 1
    }
  }

  @offset = to
}

fn Position.column(self) -> Int { @offset - @line_start + 1 }

// The headings that a segment is under, which also only moves forward.
type Trail { next_row: Size = 0, headings: List<Text> = [] }

fn Trail.advance(edit self, rows: [Row], to: Size) {
  for row in rows[@next_row..=to] {
    @headings.truncate(row.depth - row.headings.size)
    @headings.extend(row.headings)
  }

  @next_row = to + 1
}
