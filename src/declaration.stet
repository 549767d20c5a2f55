// Checks one message against the broker's table, and puts its segments in their groups.
import ./conformance { frames_at, is_first_structure, is_structure, keeps_table, shows_move }
import ./grammar { Grammar, Token }
import ./identifier { names_cusdec }
import ./outline { Row }
import ./problem { Problem }
import ./readings { first_reading, fits, start }
import ./search
import ./sections { are_sections_in_order, tokens_after_unh }
import ./segment { Segment }
import ./walk { Cursor, Fault, Guess, Move }

pub spec fn is_declaration(table: Grammar, message: [Segment]) -> Bool {
  message.size > 0
    and names_cusdec(message[0])
    and keeps_table(table, message)
    and are_sections_in_order(message)
}

// Other checks report a missing UNT and a malformed tag.
pub spec fn has_unt_and_valid_tags(message: [Segment]) -> Bool {
  message.size > 1
    and message[message.size - 1].tag == "UNT".bytes
    and every each in message { segment.is_tag(each.tag) }
}

// `message` starts with UNH, and `rows` are its segments' rows in the outline.
pub fn check_declaration(table: Grammar, message: [Segment], edit rows: [Row]) -> List<Problem> {
  require 0 < message.size == rows.size
  claim if has_unt_and_valid_tags(message) { result.is_empty() == is_declaration(table, message) }
  claim if has_unt_and_valid_tags(message) and result.is_empty() {
    is_structure(table, message, rows) and is_first_structure(table, message, rows)
  }

  if identifier.check_message_header(message[0]) is some(problem) { return [problem] }

  problems = place_segments(table, message, edit rows)
  proof conformance.what_keeps_it_fits(table, message)
  proof if has_unt_and_valid_tags(message) and problems.is_empty() {
    conformance.first_is_structure(table, message, rows)
  }

  problems + sections.check_sections(message)
}

fn place_segments(table: Grammar, message: [Segment], edit rows: [Row]) -> List<Problem> {
  require 0 < message.size == rows.size
  claim if fits(table, start(), tokens_after_unh(message)) {
    result.is_empty() and is_first_structure(table, message, rows)
  }

  claim if has_unt_and_valid_tags(message) and result.is_empty() {
    fits(table, start(), tokens_after_unh(message))
  }

  message_depth = rows[0].depth
  tokens = sections.tokenize(message)
  chosen = search.best_steps(table, tokens)
  var cursor = Cursor(), problems = List<Problem>()
  for index in 0..tokens.size {
    invariant if first_reading(table, start(), tokens) is some(moves) {
      problems.is_empty()
        and cursor.frames == frames_at(table, moves, index)
        and index <= moves.size
        and every at in 0..index {
          shows_move(table, frames_at(table, moves, at), moves[at], message_depth, rows[at + 1])
        }
    }

    invariant if has_unt_and_valid_tags(message)
        and problems.is_empty()
        and fits(table, cursor.frames, tokens[index..]) {
      fits(table, start(), tokens)
    }

    invariant if problems.is_empty() { readings.keeps_limits(table, cursor.frames) }

    proof if first_reading(table, start(), tokens) is some(moves) {
      conformance.reading_at(table, tokens, moves, index)
    }

    token = tokens[index]
    edit row = rows[index + 1]
    mistakes = match chosen[index] {
      :move(move) => place(table, edit cursor, token, move, message_depth, edit row)
      :guess(guess) => place_after_gap(table, edit cursor, token, guess, message_depth, edit row)
      :leave_out => {
        row.depth = message_depth + cursor.frames.size - 1
        row.group = 0

        // A malformed tag has already been reported.
        if segment.is_tag(token.tag) { [describe_stray(token, table, cursor)] } else { [] }
      }
    }

    problems.append(mistakes.map(mistake => message[index + 1].problem_at(0, mistake)))
  }

  proof if first_reading(table, start(), tokens) is some(moves) {
    conformance.reading_at(table, tokens, moves, tokens.size)
  }

  problems
}

// Returns what's wrong with making the move.
fn place(
  table: Grammar,
  edit cursor: Cursor,
  token: Token,
  move: Move,
  message_depth: Size,
  edit row: Row,
) -> List<Text> {
  // Nothing is proved of the search for what to blame, so its moves are checked.
  require cursor.offers(table, token, move)
  claim cursor.frames == readings.frames_after(table, old cursor.frames, move)
  claim shows_move(table, old cursor.frames, move, message_depth, row)
  claim if readings.keeps_limits(table, old cursor.frames) {
    result.is_empty() == readings.legal(table, old cursor.frames, token).has(move)
      and if result.is_empty() { readings.keeps_limits(table, cursor.frames) }
  }

  proof readings.when_legal(table, cursor.frames, token, move)
  mistakes = cursor.faults(table, move).map(fault => describe(fault, table, cursor))
  cursor.apply(table, move)
  row.depth = message_depth + cursor.frames.size - 1
  row.group = cursor.frames[cursor.frames.size - 1].group
  row.headings = if cursor.frames.size > move.depth + 1 {
    [cursor.label(table, move.depth + 1)]
  } else {
    []
  }

  mistakes
}

fn place_after_gap(
  table: Grammar,
  edit cursor: Cursor,
  token: Token,
  guess: Guess,
  message_depth: Size,
  edit row: Row,
) -> List<Text> {
  // A guess never makes a message pass.
  claim not result.is_empty()

  cursor.apply(table, guess.opening)
  depth = guess.opening.depth + 1
  lost = describe(:missing(depth, cursor.entry(table)), table, cursor)
  others = place(table, edit cursor, token, guess.move, message_depth, edit row)
  row.headings.insert(0, cursor.label(table, depth))
  [lost] + others
}

fn describe(fault: Fault, table: Grammar, cursor: Cursor) -> Text {
  match fault {
    :missing(depth, entry) =>
      "{cursor.label(table, depth)} is missing its required {entry.title()} before this segment"
    :too_many(depth, entry) => "{cursor.label(table, depth)} has {entry.title()} more than {entry.limit.with_noun("time", "times")}"
  }
}

// A UNS is named with its letter only if that had a say in its place.
fn describe_stray(token: Token, table: Grammar, cursor: Cursor) -> Text {
  var name = token.tag.utf8_lossy()
  for group in table.groups {
    entry = group.entries.first_where(each => each.accepts(token)) else continue
    if token.section is some(section) and entry.section == section { name.add("+{section.letter}") }
    return "{name} is out of place after {cursor.entry(table).tag}"
  }

  "{name} isn't in the table"
}
