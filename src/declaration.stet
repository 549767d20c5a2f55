// Checks one message against the broker's table, and puts its segments in their groups.
import ./grammar { Grammar }
import ./outline { Row }
import ./problem { Problem }
import ./search
import ./segment { Segment }
import ./walk { Cursor, Fault }

// `message` starts with UNH, and `rows` are its segments' rows in the outline.
pub fn check_declaration(table: Grammar, message: [Segment], edit rows: [Row]) -> List<Problem> {
  require 0 < message.size == rows.size

  header = message[0]
  identifier = concat([
    header.value(2, 0),
    ":",
    header.value(2, 1),
    ":",
    header.value(2, 2),
    ":",
    header.value(2, 3),
  ])
  if identifier != "CUSDEC:D:96B:UN".bytes {
    reason = "the message is {header.quote(identifier)} and not CUSDEC:D:96B:UN, so the table wasn't applied"
    return [header.problem_at(0, reason)]
  }

  place_segments(table, message, edit rows) + check_sections(message)
}

fn place_segments(table: Grammar, message: [Segment], edit rows: [Row]) -> List<Problem> {
  message_depth = rows[0].depth
  var cursor = Cursor(), problems = List<Problem>()
  for index, chosen in search.best_moves(table, message[1..].map(each => each.tag)) {
    each = message[index + 1]
    edit row = rows[index + 1]
    if chosen is some(move) {
      for fault in cursor.faults(table, move) {
        problems.push(each.problem_at(0, describe(fault, table, cursor)))
      }

      cursor.apply(table, move)
      if cursor.frames.size > move.depth + 1 { row.heading = cursor.label(table, move.depth + 1) }
    } else if segment.is_tag(each.tag) {  // A malformed tag has already been reported.
      problems.push(each.problem_at(0, describe_stray(each.tag.utf8_lossy(), table, cursor)))
    }

    row.depth = message_depth + cursor.frames.size - 1
  }

  problems
}

fn describe(fault: Fault, table: Grammar, cursor: Cursor) -> Text {
  match fault {
    :missing(depth, entry) =>
      "{cursor.label(table, depth)} is missing its required {entry.title()} before this segment"
    :too_many(depth, entry) => "{cursor.label(table, depth)} has {entry.title()} more than {entry.limit.with_noun("time", "times")}"
  }
}

fn describe_stray(tag: Str, table: Grammar, cursor: Cursor) -> Text {
  if table.groups.any(group => group.entries.any(entry => entry.tag == tag)) {
    "{tag} is out of place after {cursor.entry(table).tag}"
  } else {
    "{tag} isn't in the table"
  }
}

// A table only has tags, so it can't tell the UNS that starts the details from the summary's.
fn check_sections(message: [Segment]) -> List<Problem> {
  var problems = List<Problem>(), allowed: Str = "DS"
  for each in message {
    if each.tag != "UNS".bytes { continue }
    section = each.value(1)
    if section is [letter] and allowed.find(letter) is some(at) {
      allowed = allowed[at + 1..]
    } else if not section.is_empty() {  // A missing one is reported with UNS's layout.
      reason =
        "UNS can't start section {each.quote(section)} here: D comes before S, and each only once"
      problems.push(each.problem_at(0, reason))
    }
  }

  problems
}

// A UNG says which messages are in its group, though in syntax version 4 it needn't.
pub fn check_group_header(each: Segment) -> List<Problem> {
  var problems = List<Problem>()
  if each.tag != "UNG".bytes { return problems }
  for (value, expected) in [
    (each.value(1), "CUSDEC"),
    (each.value(7, 0), "D"),
    (each.value(7, 1), "96B"),
  ] {
    if not value.is_empty() and value != expected.bytes {
      problems.push(
        each.problem_at(
          0,
          "UNG has {each.quote(value)} where a group of declarations has {expected}",
        )
      )
    }
  }

  problems
}
