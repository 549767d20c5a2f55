// Why reading a message one segment at a time agrees with reading it group by group.
part of conformance

// The segments from `from` on fill what's left of each open group, from the innermost out.
spec fn finishes(body: Body, frames: [Frame], from: Int) -> Bool {
  decreases (frames.size, 0)

  if frames.size == 0 { return from == body.tokens.size }
  goes_on(body, frames, frames.size - 1, next_index(frames[frames.size - 1]), from)
}

// The same, once the groups inside `depth` are closed, and its entries before `index` are passed.
spec fn goes_on(body: Body, frames: [Frame], depth: Int, index: Int, from: Int) -> Bool {
  require 0 <= depth < frames.size
  decreases (depth, 1)

  frame = frames[depth]
  any end in from..=body.tokens.size {
    fills(body, frame.group, index, times_used(frame, index), body.depth + depth, from, end)
      and finishes(body, frames[..depth], end)
  }
}

// The segment `at` makes this move, and the others finish the message.
spec fn finishes_by(body: Body, frames: [Frame], move: Move, at: Int) -> Bool {
  body.rows.get(at) is some(row)
    and shows_move(body.table, frames, move, body.depth, row)
    and finishes(body, frames_after(body.table, frames, move), at + 1)
}

// An entry is either passed, or used for the segment `at`.
proof fn passes_or_uses(body: Body, frames: [Frame], move: Move, entry: Entry, at: Int) {
  require move.depth < frames.size,
    move.index >= next_index(frames[move.depth]),
    0 <= at < body.tokens.size
  require entries_of(body.table, frames[move.depth].group).get(move.index) == entry

  spec used = times_used(frames[move.depth], move.index)
  claim goes_on(body, frames, move.depth, move.index, at)
    == (((used > 0 or not entry.is_required)
        and goes_on(body, frames, move.depth, move.index + 1, at))
      or (can_take(body.tokens[at], entry)
        and used < entry.limit
        and finishes_by(body, frames, move, at)))
}

proof fn goes_on_by_a_move(body: Body, frames: [Frame], depth: Size, index: Size, at: Int) {
  require depth < frames.size, index >= next_index(frames[depth]), 0 <= at < body.tokens.size
  decreases (depth, max(entries_of(body.table, frames[depth].group).size - index, 0))

  claim goes_on(body, frames, depth, index, at)
    == any move in legal_from(body.table, frames, body.tokens[at], depth, index) {
      finishes_by(body, frames, move, at)
    }

  if entries_of(body.table, frames[depth].group).get(index) is some(entry) {
    passes_or_uses(body, frames, Move { depth, index }, entry, at)
    goes_on_by_a_move(body, frames, depth, index + 1, at)
  } else {
    if depth > 0 {
      goes_on_by_a_move(body, frames, depth - 1, next_index(frames[depth - 1]), at)
    }
  }
}

proof fn finishing_fits(body: Body, frames: [Frame], at: Int) {
  require 0 <= at <= body.tokens.size <= 1 << 48,
    0 < frames.size <= at + 1,
    finishes(body, frames, at)
  decreases body.tokens.size - at

  claim readings.fits(body.table, frames, body.tokens[at..])

  if at < body.tokens.size {
    goes_on_by_a_move(body, frames, frames.size - 1, next_index(frames[frames.size - 1]), at)
    prove every move in legal(body.table, frames, body.tokens[at]) {
      if finishes_by(body, frames, move, at) {
        readings.fits(body.table, frames_after(body.table, frames, move), body.tokens[at + 1..])
      }
    } by {
      finishing_fits(body, frames_after(body.table, frames, move), at + 1)
    }
  }
}

// Only the outermost frame is the message's.
proof fn is_rooted(table: Grammar, moves: [Move], count: Int) {
  claim every depth, frame in frames_at(table, moves, count) { (frame.group == 0) == (depth == 0) }

  if 0 < count <= moves.size { is_rooted(table, moves, count - 1) }
}

proof fn reading_finishes(body: Body, moves: [Move], at: Int) {
  require first_reading(body.table, start(), body.tokens) == moves, body.rows.size == moves.size
  require 0 <= at <= body.tokens.size, body.tokens.last() is some(last) and last.tag == "UNT".bytes
  require every i, move in moves {
    shows_move(body.table, frames_at(body.table, moves, i), move, body.depth, body.rows[i])
  }

  decreases body.tokens.size - at

  claim finishes(body, frames_at(body.table, moves, at), at)

  spec frames = frames_at(body.table, moves, at)
  reading_at(body.table, body.tokens, moves, at)
  if at < body.tokens.size {
    reading_finishes(body, moves, at + 1)
    goes_on_by_a_move(body, frames, frames.size - 1, next_index(frames[frames.size - 1]), at)
  } else {
    // UNT is the message's last entry, so it leaves nothing to fill.
    reading_at(body.table, body.tokens, moves, at - 1)
    is_rooted(body.table, moves, at - 1)
    readings.when_legal(
      body.table,
      frames_at(body.table, moves, at - 1),
      body.tokens[at - 1],
      moves[at - 1],
    )
    spec index = moves[at - 1].index
    prove frames.size == 1 and frames[0].group == 0 and index == entries_of(body.table, 0).size - 1
    prove fills(body, 0, index, frames[0].count, body.depth, at, at)
    prove finishes(body, frames[..0], at)
  }
}
