// Runs every check on one file.
import ./conformance
import ./contents
import ./controls
import ./declaration
import ./duplicates
import ./grammar { Grammar }
import ./identifier
import ./layout { Layouts }
import ./nesting
import ./outline { Message, Row }
import ./problem { Problem }
import ./reader
import ./segment { Segment }
import ./service
import ./syntax

// There's one row for each segment, and the problems are in the order of the file.
pub data Findings {
  input: [u8],
  segments: List<Segment>,
  rows: List<Row>,
  message_count: Size,
  problems: List<Problem>,
}

pub fn Findings.is_valid(self) -> Bool { @problems.is_empty() }

// The segments `start..end` run from a UNH to its UNT.
pub spec fn is_message(segments: [Segment], start: Int, end: Int) -> Bool {
  0 <= start
    and start + 1 < end <= segments.size
    and segments[end - 1].tag == "UNT".bytes
    and controls.are_paired(segments, start, end - 1, "UNH", "UNT")
}

// The rules about a file's segments as a whole.
pub spec fn is_in_order(table: Grammar, segments: [Segment]) -> Bool {
  segments.size > 0
    and controls.all_agree(segments)
    and nesting.is_well_nested(segments)
    and duplicates.has_no_interchange_twice(segments)
    and has_only_declarations(table, segments)
}

pub spec fn has_only_declarations(table: Grammar, segments: [Segment]) -> Bool {
  every end in 0..=segments.size {
    every start in 0..end {
      if is_message(segments, start, end) {
        declaration.is_declaration(table, segments[start..end])
      }
    }
  }
}

pub spec fn has_right_groups(table: Grammar, segments: [Segment], rows: [Row]) -> Bool {
  every end in 0..=segments.size {
    every start in 0..end {
      if is_message(segments, start, end) { has_right_rows(table, segments, rows, start, end) }
    }
  }
}

pub spec fn has_right_rows(
  table: Grammar,
  segments: [Segment],
  rows: [Row],
  start: Int,
  end: Int,
) -> Bool {
  0 <= start <= end <= segments.size == rows.size
    and conformance.is_structure(table, segments[start..end], rows[start..end])
    and conformance.is_first_structure(table, segments[start..end], rows[start..end])
}

pub fn validate(table: Grammar, input: [u8], layouts: Layouts = Map()) -> Findings {
  claim result.segments == reader.read_segments(input).segments

  // A file is refused if it breaks a rule, and only then.
  claim result.is_valid()
    == (reader.read_segments(input).problems.is_empty()
      and every each in result.segments { check_segment(each).is_empty() }
      and is_in_order(table, result.segments)
      and contents.all_keep_layouts(table, layouts, result.segments, result.rows))

  // In a valid file, every closing count and reference agrees with the contents.
  claim if result.is_valid() {
    every end in 0..result.segments.size { controls.agrees_with_contents(result.segments, end) }
  }

  // No trailer is missing from a valid file, and each of its segments is in the right group.
  claim if result.is_valid() { nesting.is_every_header_closed(result.segments) }
  claim if result.is_valid() { has_right_groups(table, result.segments, result.rows) }

  // No functional group in a valid file says that it holds other messages than it does.
  claim if result.is_valid() { identifier.every_ung_agrees_with_cusdec(result.segments) }

  // Layouts never move a segment, and never hide an error.
  claim result.rows == check_without_layouts(table, input).rows
  claim every problem in check_without_layouts(table, input).problems {
    result.problems.has(problem)
  }

  var findings = check_without_layouts(table, input)
  findings.problems.append(
    contents.check_contents(table, layouts, findings.segments, findings.rows)
  )

  // The sort is stable, so a segment's layout errors follow its errors of structure.
  findings.problems.sort_by_int(each => each.offset)
  findings
}

// This is never given the layouts, so they can't move a segment or hide an error. Its problems
// aren't sorted yet.
pub fn check_without_layouts(table: Grammar, input: [u8]) -> Findings {
  claim result.segments == reader.read_segments(input).segments
  claim result.is_valid()
    == (reader.read_segments(input).problems.is_empty()
      and every each in result.segments { check_segment(each).is_empty() }
      and is_in_order(table, result.segments))
  claim if result.is_valid() {
    nesting.is_every_header_closed(result.segments)
      and has_right_groups(table, result.segments, result.rows)
      and identifier.every_ung_agrees_with_cusdec(result.segments)
  }

  file = reader.read_segments(input)
  segments = file.segments
  var problems = file.problems
  if segments.is_empty() and problems.is_empty() {
    problems.push(Problem { offset: 0, message: "the file is empty" })
  }

  problems.append(check_segments(segments))
  problems.append(duplicates.check_interchanges(segments))
  envelopes = outline.outline_of(segments)
  problems.extend(envelopes.problems)
  var rows = envelopes.rows
  problems.append(check_messages(table, segments, envelopes.messages, edit rows))
  problems.append(controls.check_controls(segments))
  proof if problems.is_empty() { nesting.no_trailer_is_missing(segments) }
  Findings { input, segments, rows, message_count: envelopes.messages.size, problems }
}

fn check_segments(segments: [Segment]) -> List<Problem> {
  claim result.is_empty() == every each in segments { check_segment(each).is_empty() }
  claim if result.is_empty() {
    every each in segments { segment.is_tag(each.tag) }
  }

  claim if result.is_empty() { identifier.every_ung_agrees_with_cusdec(segments) }

  var problems = List<Problem>()
  for each in segments { problems.append(check_segment(each)) }
  problems
}

// The rules that a segment has to keep by itself. Most of these are only tested.
pub fn check_segment(each: Segment) -> List<Problem> {
  claim if result.is_empty() { segment.is_tag(each.tag) }
  claim if result.is_empty() and each.tag == "UNG".bytes { identifier.agrees_with_cusdec(each) }

  var problems = syntax.check_syntax(each)
  problems.append(service.check_layout(each))
  problems.append(identifier.check_group_header(each))
  problems
}

fn check_messages(
  table: Grammar,
  segments: [Segment],
  messages: [Message],
  edit rows: [Row],
) -> List<Problem> {
  require rows.size == segments.size

  // Other checks report broken envelopes and malformed tags.
  spec are_list_and_tags_right = outline.lists_messages(segments, segments.size, messages)
    and every each in segments { segment.is_tag(each.tag) }
  claim if are_list_and_tags_right { result.is_empty() == has_only_declarations(table, segments) }
  claim if are_list_and_tags_right and result.is_empty() { has_right_groups(table, segments, rows) }

  var problems = List<Problem>()
  for at, message in messages {
    invariant if are_list_and_tags_right {
      problems.is_empty() == every each in messages[..at] {
        declaration.is_declaration(table, segments[each.start..each.end])
      }
    }

    invariant if are_list_and_tags_right and problems.is_empty() {
      every each in messages[..at] { has_right_rows(table, segments, rows, each.start, each.end) }
    }

    (start, end) = (message.start, message.end)

    problems.append(
      declaration.check_declaration(table, segments[start..end], edit rows[start..end])
    )
  }

  prove if are_list_and_tags_right {
    every each in messages { is_message(segments, each.start, each.end) }
  }

  problems
}
