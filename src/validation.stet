// Runs every check on one file.
import ./controls
import ./declaration
import ./grammar { Grammar }
import ./nesting
import ./outline { Row }
import ./problem { Problem }
import ./reader
import ./segment { Segment }
import ./service
import ./syntax

// There's one row for each segment, and the problems are in the order of the file.
pub data Findings {
  input: [u8],
  segments: List<Segment>,
  rows: List<Row>,
  message_count: Size,
  problems: List<Problem>,
}

pub fn Findings.is_valid(self) -> Bool { @problems.is_empty() }

pub fn validate(table: Grammar, input: [u8]) -> Findings {
  // In a valid file, every closing count and reference agrees with the contents.
  claim result.segments == reader.read_segments(input).segments
  claim if result.is_valid() {
    every end in 0..result.segments.size { controls.agrees_with_contents(result.segments, end) }
  }

  // No trailer is missing from a valid file, and its envelopes are properly nested.
  claim if result.is_valid() {
    nesting.is_well_nested(result.segments) and nesting.is_every_header_closed(result.segments)
  }

  contents = reader.read_segments(input)
  segments = contents.segments
  var problems = contents.problems
  if segments.is_empty() and problems.is_empty() {
    problems.push(Problem { offset: 0, message: "the file is empty" })
  }

  for each in segments {
    problems.append(syntax.check_syntax(each))
    problems.append(service.check_layout(each))
    problems.append(declaration.check_group_header(each))
  }

  envelopes = outline.outline_of(segments)
  problems.extend(envelopes.problems)
  var rows = envelopes.rows
  for message in envelopes.messages {
    (start, end) = (message.start, message.end)
    problems.append(
      declaration.check_declaration(table, segments[start..end], edit rows[start..end])
    )
  }

  problems.append(controls.check_controls(segments))
  proof if problems.is_empty() { nesting.no_trailer_is_missing(segments) }
  problems.sort_by_int(each => each.offset)
  Findings { input, segments, rows, message_count: envelopes.messages.size, problems }
}
