// Finds the first reading of a message that breaks none of the table's rules, if it has one.
//
// A tag alone doesn't always settle a segment's place. In a table where DTM may end a group and is
// also required after it, the right place for a DTM depends on whether another follows. So the
// readings are followed together, in order of preference, and the choice is made at the end.
part proofs/fit

import ./ceilings { Ceilings }
import ./grammar { Grammar, Token }
import ./history { History }
import ./readings { first_reading, fits, start }
import ./walk { Cursor, Frame, Move }

data Reading { cursor: Cursor, history: History<Move> }

// It's undecided if all the readings that were followed came to an end, but some weren't followed.
type Outcome = found(List<Move>) | does_not_fit | undecided

// This is enough for most messages. It only affects the speed.
const first_budget = 8

// `tokens` are those after UNH. Each takes the innermost and then the earliest place from which the
// rest still fit.
//
// Some messages have few readings and many ceilings, and others have the opposite. So one `budget`
// bounds both the readings that are followed and the ceilings at each entry, and it's doubled until
// there's room for either.
pub fn first_fit(table: Grammar, tokens: [Token], take budget: Size = first_budget) -> List<Move>? {
  claim result == first_reading(table, start(), tokens)

  // Most messages need no ceilings, so the first try doesn't spend time on them.
  var outcome = follow(table, tokens, max_readings: budget, ceilings: none)
  while outcome is :undecided {
    // These can be large, so each try's are freed before the next try's are found.
    ceilings = Ceilings.find(table, tokens, max_per_entry: budget)
    outcome = follow(table, tokens, max_readings: budget, ceilings: ceilings)
    budget = 2 * budget + 1
  }

  if take outcome is :found(moves) { moves } else { none }
}

// The readings that it drops are less preferred than all that it keeps, so one that reaches the end
// is still the first.
fn follow(table: Grammar, tokens: [Token], max_readings: Size, ceilings: Ceilings?) -> Outcome {
  proved require suit(ceilings, table, tokens)
  claim if result is :found(moves) { first_reading(table, start(), tokens) == moves }
  claim if result is :does_not_fit { not fits(table, start(), tokens) }

  var kept: List<Reading> = [Reading { cursor: Cursor(), history: History() }], has_dropped = false
  for at in 0..tokens.size {
    invariant first_finished(table, kept, tokens[at..]) == first_reading(table, start(), tokens)
      or (has_dropped and first_finished(table, kept, tokens[at..]) is none)

    kept = advance(table, kept, tokens, at, ceilings)
    if kept.size > max_readings {
      // If any that's kept fits, the first of them is still the answer.
      proof later_ones_can_go(table, kept, max_readings, tokens[at + 1..])
      kept.truncate(max_readings)
      has_dropped = true
    }

    if kept.is_empty() {
      return if has_dropped { :undecided } else { :does_not_fit }
    }
  }

  proof later_ones_can_go(table, kept, 1, tokens[tokens.size..])
  :found(kept[0].history.list())
}

// A reading is of no use if an earlier one has as much room, since the rest fits that one too.
fn advance(
  table: Grammar,
  before: [Reading],
  tokens: [Token],
  at: Size,
  ceilings: Ceilings?,
) -> List<Reading> {
  require at < tokens.size
  proved require suit(ceilings, table, tokens) and are_known(ceilings, at, before)
  claim first_finished(table, result, tokens[at + 1..])
    == first_finished(table, before, tokens[at..])
  claim are_known(ceilings, at + 1, result)

  var kept = List<Reading>()
  for done, from in before {
    invariant are_known(ceilings, at + 1, kept)
    invariant first_finished(table, kept, tokens[at + 1..])
      == first_finished(table, before[..done], tokens[at..])

    moves = from.cursor.legal_moves(table, tokens[at])
    for tried, move in moves {
      invariant first_finished(table, kept, tokens[at + 1..])
        == first_so_far(table, before[..done], tokens[at..], from, moves[..tried])

      proof why_dropped(table, tokens, at, ceilings, kept, from.cursor.frames, move)
      cursor = from.cursor.after(table, move)
      if ceilings is some(known) and not known.allow(at + 1, cursor) { continue }
      if kept.any(earlier => earlier.cursor.is_within(cursor)) { continue }
      kept.push(Reading { cursor, history: from.history.then(move) })
    }
  }

  kept
}
