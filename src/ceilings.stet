// Works back from the end of a message, to find how full its groups can be at each segment if the
// rest is to fit. Where a run of segments can be one repeat of a group or two, there's a reading
// for each count of repeats. This tells early which of them will run into the group's limit.
part proofs/ceilings

import ./grammar { Grammar, Token }
import ./readings { fits, frames_after, is_within, legal }
import ./walk { Cursor, Frame, Move }

// For each token, and for the end, some cursors. A reading that's within none of them can't be
// finished.
pub type Ceilings { before: List<List<Cursor>>, entries: ProofOnly<List<List<Cursor>>> }

pub spec fn Ceilings.are_for(self, table: Grammar, tokens: [Token]) -> Bool {
  @entries.size == tokens.size + 1
    and @before.size == tokens.size + 1
    and every at in 0..tokens.size {
      lists_next(table, @entries[at], tokens[at], @entries[at + 1])
    }
    and every at in 0..tokens.size {
      covers_entries(table, @entries[at], tokens[at], @before[at + 1], @before[at])
    }
    and is_unlimited(@entries[tokens.size], @before[tokens.size])
}

// Whether the frames are at an entry that can be reached before this token.
pub spec fn Ceilings.know(self, at: Int, frames: [Frame]) -> Bool {
  0 <= at < @entries.size and is_listed(@entries[at], frames)
}

pub spec fn Ceilings.cover(self, at: Int, frames: [Frame]) -> Bool {
  0 <= at < @before.size and is_covered(@before[at], frames)
}

pub proof fn Ceilings.know_the_next(
  self,
  table: Grammar,
  tokens: [Token],
  at: Int,
  frames: [Frame],
  move: Move,
) {
  require @are_for(table, tokens), 0 <= at < tokens.size, @know(at, frames)
  require legal(table, frames, tokens[at]).has(move)

  claim @know(at + 1, frames_after(table, frames, move))

  stays_listed(table, @entries[at], tokens[at], @entries[at + 1], frames, move)
}

// The ceilings never rule out a reading that can be finished.
pub proof fn Ceilings.cover_what_fits(
  self,
  table: Grammar,
  tokens: [Token],
  at: Int,
  frames: [Frame],
) {
  require @are_for(table, tokens), 0 <= at <= tokens.size, @know(at, frames)
  require fits(table, frames, tokens[at..])
  decreases tokens.size - at

  claim @cover(at, frames)

  if at < tokens.size and readings.first_reading(table, frames, tokens[at..]) is some(moves) {
    @know_the_next(table, tokens, at, frames, moves[0])
    @cover_what_fits(table, tokens, at + 1, frames_after(table, frames, moves[0]))
    stays_covered(table, @entries[at], tokens[at], @before[at + 1], @before[at], frames, moves[0])
  }
}

pub fn Ceilings.allow(self, at: Size, cursor: Cursor) -> Bool {
  claim result == @cover(at, cursor.frames)

  @before[at].any(ceiling => cursor.is_within(ceiling))
}

// If one entry has more than `max_per_entry` ceilings they're merged, which only lets some hopeless
// readings go on for longer. None is merged once that's the product of the limits of an entry and
// the groups around it, leaving out the largest.
pub fn Ceilings.find(table: Grammar, tokens: [Token], max_per_entry: Size) -> Ceilings {
  claim result.are_for(table, tokens) and result.know(0, readings.start())

  // Each list starts as the entries that can be reached there, and is then replaced.
  var before: List<List<Cursor>> = [[Cursor()]]
  for at, token in tokens {
    invariant before.size == at + 1 and is_listed(before[0], readings.start())

    before.push(entries_after(table, before[at], token))
  }

  spec entries = before
  before[tokens.size] = before[tokens.size].map(cursor => cursor.with_counts(Int.max_value()))
  for at in reverse 0..tokens.size {
    invariant every i in 0..at { before[i] == entries[i] }
    invariant every i in at..tokens.size {
      covers_entries(table, entries[i], tokens[i], before[i + 1], before[i])
    }

    before[at] = ceilings_before(table, before[at], tokens[at], before[at + 1], max_per_entry)
  }

  Ceilings { before, entries: proof_only(entries) }
}

// An entry is given as the emptiest cursor that's at it.
fn entries_after(table: Grammar, entries: [Cursor], token: Token) -> List<Cursor> {
  claim lists_next(table, entries, token, result)

  var found = List<Cursor>()
  for at, from in entries {
    moves = from.legal_moves(table, token)
    for index, move in moves {
      invariant lists_next(table, entries[..at], token, found)
      invariant lists_moves(table, from, moves[..index], found)

      found.push_unique(from.after(table, move).with_counts(1))
    }
  }

  found
}

fn ceilings_before(
  table: Grammar,
  entries: [Cursor],
  token: Token,
  goals: [Cursor],
  max_per_entry: Size,
) -> List<Cursor> {
  claim covers_entries(table, entries, token, goals, result)

  var found = List<Cursor>()
  for at, from in entries {
    moves = from.legal_moves(table, token)
    for index, move in moves {
      invariant covers_entries(table, entries[..at], token, goals, found)

      spec earlier = found
      add_for_move(edit found, table, from, move, goals, max_per_entry)
      proof still_covers_entries(table, entries[..at], token, goals, earlier, found)
      proof still_covers_moves(table, from, moves[..index], goals, earlier, found)
    }
  }

  found
}

fn add_for_move(
  edit ceilings: List<Cursor>,
  table: Grammar,
  from: Cursor,
  move: Move,
  goals: [Cursor],
  max_per_entry: Size,
) {
  claim is_raised(old ceilings, ceilings) and covers_move(table, from, move, goals, ceilings)

  emptiest = from.after(table, move)
  for at, goal in goals {
    invariant is_raised(old ceilings, ceilings)
      and covers_move(table, from, move, goals[..at], ceilings)

    if not emptiest.is_within(goal) { continue }
    spec earlier = ceilings
    add(edit ceilings, from.fullest_before(table, move, goal), max_per_entry)
    proof still_covers(table, from, move, goals[..at], earlier, ceilings)
  }
}

fn add(edit ceilings: List<Cursor>, take ceiling: Cursor, max_per_entry: Size) {
  claim is_raised(old ceilings, ceilings) and is_covered(ceilings, (old ceiling).frames)

  if ceilings.any(other => ceiling.is_within(other)) { return }
  ceilings.retain(other => not other.is_within(ceiling))
  if ceilings.count(other => other.is_at_same_entry(ceiling)) >= max_per_entry
      and ceilings.find_last_where(other => other.is_at_same_entry(ceiling)) is some(last) {
    ceilings[last] = ceilings[last].with_room_for(ceiling)
  } else {
    ceilings.push(ceiling)
  }
}
