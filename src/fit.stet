// Finds the first reading of a message that breaks none of the table's rules, if it has one.
//
// A tag alone doesn't always settle a segment's place. In a table where DTM may end a group and is
// also required after it, the right place for a DTM depends on whether another follows. So the
// readings are followed together, in order of preference, and the choice is made at the end.
import ./ceilings { Ceilings }
import ./grammar { Grammar }
import ./history { History }
import ./walk { Cursor, Move }

data Reading { cursor: Cursor, history: History<Move> }

// It's undecided if all the readings that were followed came to an end, but some weren't followed.
type Outcome = fits(List<Move>) | does_not_fit | undecided

// This is enough for most messages. It only affects the speed.
const first_width = 8

// `tags` are those after UNH. Each takes the innermost and then the earliest place from which the
// rest still fit.
pub fn first_fit(table: Grammar, tags: [[u8]], take width: Size = first_width) -> List<Move>? {
  var limits: Ceilings? = none
  loop {
    match take follow(table, tags, width, limits) {
      :fits(moves) => return moves
      :does_not_fit => return none
      :undecided => if limits is none {
        limits = ceilings.find(table, tags)
      } else {
        width = 2 * width + 1
      }
    }
  }
}

// Follows at most `width` readings at a time. Those that it drops are less preferred than all that
// it keeps, so a reading that reaches the end is still the first.
fn follow(table: Grammar, tags: [[u8]], width: Size, limits: Ceilings?) -> Outcome {
  var readings: List<Reading> = [Reading { cursor: Cursor(), history: History() }]
  var has_dropped = false
  for at, tag in tags {
    readings = advance(table, readings, tag, at + 1, limits)
    if readings.size > width {
      readings.truncate(width)
      has_dropped = true
    }

    if readings.is_empty() {
      return if has_dropped { :undecided } else { :does_not_fit }
    }
  }

  :fits(readings[0].history.list())
}

// A reading is of no use if an earlier one has as much room, since the rest fits that one too.
fn advance(
  table: Grammar,
  readings: [Reading],
  tag: [u8],
  next_at: Size,
  limits: Ceilings?,
) -> List<Reading> {
  var kept = List<Reading>()
  for from in readings {
    for move in from.cursor.legal_moves(table, tag) {
      cursor = from.cursor.after(table, move)
      if limits is some(known) and not known.allow(next_at, cursor) { continue }
      if kept.any(earlier => earlier.cursor.is_within(cursor)) { continue }
      kept.push(Reading { cursor, history: from.history.then(move) })
    }
  }

  kept
}
