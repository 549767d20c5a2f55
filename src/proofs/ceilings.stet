// Why no reading that can be finished is above the ceilings.
part of ceilings

spec fn is_listed(entries: [Cursor], frames: [Frame]) -> Bool {
  any each in entries {
    is_within(each.frames, frames) and every frame in each.frames { frame.count == 1 }
  }
}

spec fn is_covered(ceilings: [Cursor], frames: [Frame]) -> Bool {
  any each in ceilings { is_within(frames, each.frames) }
}

// `next` has each entry that these moves lead to.
spec fn lists_moves(table: Grammar, from: Cursor, moves: [Move], next: [Cursor]) -> Bool {
  every move in moves { is_listed(next, frames_after(table, from.frames, move)) }
}

spec fn lists_next(table: Grammar, entries: [Cursor], token: Token, next: [Cursor]) -> Bool {
  every from in entries {
    lists_moves(table, from, legal(table, from.frames, token), next)
  }
}

// `found` covers whatever is at this entry, and can make the move to be within one of the goals.
spec fn covers_move(
  table: Grammar,
  from: Cursor,
  move: Move,
  goals: [Cursor],
  found: [Cursor],
) -> Bool {
  every goal in goals {
    if is_within(frames_after(table, from.frames, move), goal.frames) {
      any each in found {
        readings.has_room_before(table, from.frames, move, goal.frames, each.frames)
      }
    }
  }
}

spec fn covers_moves(
  table: Grammar,
  from: Cursor,
  moves: [Move],
  goals: [Cursor],
  found: [Cursor],
) -> Bool {
  every move in moves { covers_move(table, from, move, goals, found) }
}

spec fn covers_entries(
  table: Grammar,
  entries: [Cursor],
  token: Token,
  goals: [Cursor],
  found: [Cursor],
) -> Bool {
  every from in entries {
    covers_moves(table, from, legal(table, from.frames, token), goals, found)
  }
}

spec fn is_raised(before: [Cursor], after: [Cursor]) -> Bool {
  every each in before { is_covered(after, each.frames) }
}

proof fn still_covers(
  table: Grammar,
  from: Cursor,
  move: Move,
  goals: [Cursor],
  before: [Cursor],
  after: [Cursor],
) {
  require covers_move(table, from, move, goals, before), is_raised(before, after)

  claim covers_move(table, from, move, goals, after)
}

proof fn still_covers_moves(
  table: Grammar,
  from: Cursor,
  moves: [Move],
  goals: [Cursor],
  before: [Cursor],
  after: [Cursor],
) {
  require covers_moves(table, from, moves, goals, before), is_raised(before, after)

  claim covers_moves(table, from, moves, goals, after)
}

proof fn still_covers_entries(
  table: Grammar,
  entries: [Cursor],
  token: Token,
  goals: [Cursor],
  before: [Cursor],
  after: [Cursor],
) {
  require covers_entries(table, entries, token, goals, before), is_raised(before, after)

  claim covers_entries(table, entries, token, goals, after)
}

proof fn stays_listed(
  table: Grammar,
  entries: [Cursor],
  token: Token,
  next: [Cursor],
  frames: [Frame],
  move: Move,
) {
  require lists_next(table, entries, token, next),
    is_listed(entries, frames),
    legal(table, frames, token).has(move)

  claim is_listed(next, frames_after(table, frames, move))

  prove every from in entries {
    if is_within(from.frames, frames) { is_listed(next, frames_after(table, frames, move)) }
  } by {
    readings.is_legal_within(table, from.frames, frames, token, move)
    prove is_listed(next, frames_after(table, from.frames, move))
  }
}

proof fn stays_covered(
  table: Grammar,
  entries: [Cursor],
  token: Token,
  goals: [Cursor],
  found: [Cursor],
  frames: [Frame],
  move: Move,
) {
  require covers_entries(table, entries, token, goals, found), is_listed(entries, frames)
  require legal(table, frames, token).has(move),
    is_covered(goals, frames_after(table, frames, move))

  claim is_covered(found, frames)

  readings.when_legal(table, frames, token, move)
  if entries.first_where(each => is_within(each.frames, frames)) is some(from)
      and goals.first_where(each => is_within(frames_after(table, frames, move), each.frames))
        is some(goal) {
    readings.is_legal_within(table, from.frames, frames, token, move)
    prove covers_move(table, from, move, goals, found)
    prove is_within(frames_after(table, from.frames, move), goal.frames)
    prove every each in found {
      if readings.has_room_before(table, from.frames, move, goal.frames, each.frames) {
        is_within(frames, each.frames)
      }
    }
  }
}

spec fn is_unlimited(entries: [Cursor], ceilings: [Cursor]) -> Bool {
  entries.size == ceilings.size and every at, each in ceilings {
    readings.is_same_entry(entries[at].frames, each.frames)
      and every frame in each.frames { frame.count == Int.max_value() }
  }
}
