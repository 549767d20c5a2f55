// What it means for a message to keep the broker's table. This follows the table as it's written,
// group by group, and knows nothing of cursors or of the search. Only proofs use it.
part proofs/conformance

import ./grammar { Entry, Grammar, Token }
import ./outline { Row }
import ./readings {
  can_take, entries_of, first_reading, frames_after, legal, legal_from, next_index, start,
  times_used,
}
import ./sections { tokens_after_unh }
import ./segment { Segment }
import ./walk { Frame, Move }

// The segments after UNH, with the rows that put them in groups. `depth` is the message's.
pub spec data Body { table: Grammar, tokens: [Token], rows: [Row], depth: Int }

pub spec fn body_of(table: Grammar, message: [Segment], rows: [Row]) -> Body {
  require rows.size > 0

  Body { table, tokens: tokens_after_unh(message), rows: rows[1..], depth: rows[0].depth }
}

// There's some way to put the message's segments in groups that the table allows.
pub spec fn keeps_table(table: Grammar, message: [Segment]) -> Bool {
  any rows: List<Row> { is_structure(table, message, rows) }
}

// These rows are such a way.
pub spec fn is_structure(table: Grammar, message: [Segment], rows: [Row]) -> Bool {
  0 < message.size == rows.size
    and fills(body_of(table, message, rows), 0, 1, 0, rows[0].depth, 0, message.size - 1)
}

// Whether the segments `from..to` are exactly the rest of a group: any more repeats of its entry
// `index`, which has been used `used` times, and then the entries after that.
pub spec fn fills(
  body: Body,
  group: Int,
  index: Int,
  used: Int,
  depth: Int,
  from: Int,
  to: Int,
) -> Bool {
  decreases (max(to - from, 0), max(entries_of(body.table, group).size - index, 0))

  entry = entries_of(body.table, group).get(index) else return from == to
  if (used > 0 or not entry.is_required) and fills(body, group, index + 1, 0, depth, from, to) {
    return true
  }

  if used >= entry.limit
      or from >= to
      or not starts_entry(body, group, entry, used + 1, depth, from) {
    return false
  }

  inner = entry.group else return fills(body, group, index, used + 1, depth, from + 1, to)
  any end in from + 1..=to {
    fills(body, inner, 1, 0, depth + 1, from + 1, end)
      and fills(body, group, index, used + 1, depth, end, to)
  }
}

// The segment `at` can take the entry. If the entry is a group, it's that group's first segment,
// and is one level further in, under the group's name and number.
pub spec fn starts_entry(
  body: Body,
  group: Int,
  entry: Entry,
  number: Int,
  depth: Int,
  at: Int,
) -> Bool {
  body.tokens.get(at) is some(token)
    and can_take(token, entry)
    and body.rows.get(at) is some(row)
    and is_row(body.table, group, entry, number, depth, row)
}

// `group` is the one that has the entry.
pub spec fn is_row(
  table: Grammar,
  group: Int,
  entry: Entry,
  number: Int,
  depth: Int,
  row: Row,
) -> Bool {
  inner = entry.group
    else return row.group is some(own)
      and own == group
      and row.depth == depth
      and row.headings.size == 0
  row.group == inner
    and row.depth == depth + 1
    and row.headings is [heading]
    and table.groups.get(inner) is some(opened)
    and heading.bytes == opened.name.bytes + ['['] + signed_decimal(number) + [']']
}

// Whether this is the row of a segment that makes this move.
pub spec fn shows_move(table: Grammar, frames: [Frame], move: Move, depth: Int, row: Row) -> Bool {
  frame = frames.get(move.depth) else return false
  entry = entries_of(table, frame.group).get(move.index) else return false
  is_row(table, frame.group, entry, times_used(frame, move.index) + 1, depth + move.depth, row)
}

// The frames after the first `count` of these moves.
pub spec fn frames_at(table: Grammar, moves: [Move], count: Int) -> [Frame] {
  if 0 < count <= moves.size {
    frames_after(table, frames_at(table, moves, count - 1), moves[count - 1])
  } else {
    start()
  }
}

// Of all the structures that a message may have, the rows are the one that readings.stet prefers.
pub spec fn is_first_structure(table: Grammar, message: [Segment], rows: [Row]) -> Bool {
  first_reading(table, start(), tokens_after_unh(message)) is some(moves)
    and rows.size == message.size == moves.size + 1
    and every at, move in moves {
      shows_move(table, frames_at(table, moves, at), move, rows[0].depth, rows[at + 1])
    }
}

// The two ways to state the table's rules agree.
pub proof fn first_is_structure(table: Grammar, message: [Segment], rows: [Row]) {
  require is_first_structure(table, message, rows),
    message.size > 1,
    message[message.size - 1].tag == "UNT".bytes

  claim is_structure(table, message, rows)

  spec body = body_of(table, message, rows)
  if first_reading(table, start(), body.tokens) is some(moves) { reading_finishes(body, moves, 0) }
  prove goes_on(body, start(), 0, 1, 0)
}

pub proof fn what_keeps_it_fits(table: Grammar, message: [Segment]) {
  require message.size <= 1 << 48

  claim if keeps_table(table, message) { readings.fits(table, start(), tokens_after_unh(message)) }

  prove every rows: List<Row> {
    if is_structure(table, message, rows) {
      readings.fits(table, start(), tokens_after_unh(message))
    }
  } by {
    finishing_fits(body_of(table, message, rows), start(), 0)
  }
}

// Each move of the first reading is legal, and is followed by the first reading of the rest.
pub proof fn reading_at(table: Grammar, tokens: [Token], moves: [Move], at: Int) {
  require first_reading(table, start(), tokens) == moves, 0 <= at <= tokens.size

  claim at <= moves.size
    and first_reading(table, frames_at(table, moves, at), tokens[at..]) == moves[at..]
  claim if at < tokens.size {
    at < moves.size and legal(table, frames_at(table, moves, at), tokens[at]).has(moves[at])
  } else {
    at == moves.size
  }

  if at > 0 { reading_at(table, tokens, moves, at - 1) }
}
