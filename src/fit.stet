// Finds the first reading of a message that breaks none of the table's rules, if it has one.
//
// A tag alone doesn't always settle a segment's place. In a table where DTM may end a group and is
// also required after it, the right place for a DTM depends on whether another follows. So the
// readings are followed together, in order of preference, and the choice is made at the end.
part proofs/fit

import ./ceilings { Ceilings }
import ./grammar { Grammar, Token }
import ./history { History }
import ./readings { first_reading, fits, start }
import ./walk { Cursor, Frame, Move }

data Reading { cursor: Cursor, history: History<Move> }

// It's undecided if all the readings that were followed came to an end, but some weren't followed.
type Outcome = found(List<Move>) | does_not_fit | undecided

// This is enough for most messages. It only affects the speed.
const first_width = 8

// `tokens` are those after UNH. Each takes the innermost and then the earliest place from which the
// rest still fit. If `width` readings aren't enough, it finds the ceilings, and only then widens.
// It widens the ceilings too. Some messages have few readings and many ceilings, and others have
// the opposite, so it's done as soon as there's room for either.
pub fn first_fit(table: Grammar, tokens: [Token], take width: Size = first_width) -> List<Move>? {
  claim result == first_reading(table, start(), tokens)

  var limits: Ceilings? = none
  loop {
    match take follow(table, tokens, width, limits) {
      :found(moves) => return moves
      :does_not_fit => return none
      :undecided => {
        if limits.take() is not none { width = 2 * width + 1 }
        limits = ceilings.find(table, tokens, width)
      }
    }
  }
}

// Follows at most `width` readings at a time. Those that it drops are less preferred than all that
// it keeps, so a reading that reaches the end is still the first.
fn follow(table: Grammar, tokens: [Token], width: Size, limits: Ceilings?) -> Outcome {
  proved require suit(limits, table, tokens)
  claim if result is :found(moves) { first_reading(table, start(), tokens) == moves }
  claim if result is :does_not_fit { not fits(table, start(), tokens) }

  var kept: List<Reading> = [Reading { cursor: Cursor(), history: History() }], has_dropped = false
  for at in 0..tokens.size {
    invariant first_finished(table, kept, tokens[at..]) == first_reading(table, start(), tokens)
      or (has_dropped and first_finished(table, kept, tokens[at..]) is none)

    kept = advance(table, kept, tokens, at, limits)
    if kept.size > width {
      // If any that's kept fits, the first of them is still the answer.
      proof later_ones_can_go(table, kept, width, tokens[at + 1..])
      kept.truncate(width)
      has_dropped = true
    }

    if kept.is_empty() {
      return if has_dropped { :undecided } else { :does_not_fit }
    }
  }

  proof later_ones_can_go(table, kept, 1, tokens[tokens.size..])
  :found(kept[0].history.list())
}

// A reading is of no use if an earlier one has as much room, since the rest fits that one too.
fn advance(
  table: Grammar,
  before: [Reading],
  tokens: [Token],
  at: Size,
  limits: Ceilings?,
) -> List<Reading> {
  require at < tokens.size
  proved require suit(limits, table, tokens) and are_known(limits, at, before)
  claim first_finished(table, result, tokens[at + 1..])
    == first_finished(table, before, tokens[at..])
  claim are_known(limits, at + 1, result)

  var kept = List<Reading>()
  for done, from in before {
    invariant are_known(limits, at + 1, kept)
    invariant first_finished(table, kept, tokens[at + 1..])
      == first_finished(table, before[..done], tokens[at..])

    moves = from.cursor.legal_moves(table, tokens[at])
    for tried, move in moves {
      invariant first_finished(table, kept, tokens[at + 1..])
        == first_so_far(table, before[..done], tokens[at..], from, moves[..tried])

      proof why_dropped(table, tokens, at, limits, kept, from.cursor.frames, move)
      cursor = from.cursor.after(table, move)
      if limits is some(known) and not known.allow(at + 1, cursor) { continue }
      if kept.any(earlier => earlier.cursor.is_within(cursor)) { continue }
      kept.push(Reading { cursor, history: from.history.then(move) })
    }
  }

  kept
}
