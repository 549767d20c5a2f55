// The table's rules, one segment at a time. Only proofs use this.
import ./grammar { Entry, Grammar, Token }
import ./walk { Frame, Move }

pub spec fn entries_of(table: Grammar, group: Int) -> [Entry] {
  if 0 <= group < table.groups.size { table.groups[group].entries } else { [] }
}

// Just after UNH.
pub spec fn start() -> [Frame] { [Frame { group: 0 }] }

pub spec fn times_used(frame: Frame, index: Int) -> Int {
  if index == frame.index { frame.count } else { 0 }
}

// A group's first segment doesn't repeat, since that opens the group again.
pub spec fn next_index(frame: Frame) -> Size { max(frame.index, 1) }

// UNS+D can't take the entry that starts the summary, nor UNS+S the one that starts the details.
pub spec fn can_take(token: Token, entry: Entry) -> Bool {
  token.tag == entry.tag.bytes
    and not (token.section == :details and entry.section == :summary)
    and not (token.section == :summary and entry.section == :details)
}

// The moves that a token can make without breaking a rule, innermost and then earliest first.
pub spec fn legal(table: Grammar, frames: [Frame], token: Token) -> [Move] {
  depth = Size.of(frames.size - 1) else return []
  legal_from(table, frames, token, depth, next_index(frames[depth]))
}

pub spec fn legal_from(
  table: Grammar,
  frames: [Frame],
  token: Token,
  depth: Size,
  index: Size,
) -> [Move] {
  require depth < frames.size
  decreases (depth, max(entries_of(table, frames[depth].group).size - index, 0))

  entry = entries_of(table, frames[depth].group).get(index) else {
    if depth == 0 { return [] }
    return legal_from(table, frames, token, depth - 1, next_index(frames[depth - 1]))
  }

  used = times_used(frames[depth], index)
  here = if can_take(token, entry) and used < entry.limit { [Move { depth, index }] } else { [] }
  if entry.is_required and used == 0 {
    here
  } else {
    here + legal_from(table, frames, token, depth, index + 1)
  }
}

pub spec fn frames_after(table: Grammar, frames: [Frame], move: Move) -> [Frame] {
  frame = frames.get(move.depth) else return frames
  count = min(times_used(frame, move.index) + 1, Int.max_value())
  kept = frames[..move.depth] + [Frame { group: frame.group, index: move.index, count }]
  entry = entries_of(table, frame.group).get(move.index) else return kept
  if entry.group is some(inner) { kept + [Frame { group: inner }] } else { kept }
}

// The move is to an entry that this token can take, and isn't behind the frames.
pub spec fn is_offered(table: Grammar, frames: [Frame], token: Token, move: Move) -> Bool {
  frame = frames.get(move.depth) else return false
  entry = entries_of(table, frame.group).get(move.index) else return false
  move.index >= next_index(frame) and can_take(token, entry)
}

pub spec fn has_room(table: Grammar, frames: [Frame], move: Move) -> Bool {
  frame = frames.get(move.depth) else return false
  entry = entries_of(table, frame.group).get(move.index) else return false
  times_used(frame, move.index) < entry.limit
}

// The move passes over no required entry of the group at this depth, from the entry `from` on.
pub spec fn misses_none_at(
  table: Grammar,
  frames: [Frame],
  move: Move,
  depth: Int,
  from: Int,
) -> Bool {
  frame = frames.get(depth) else return true
  every index, entry in entries_of(table, frame.group) {
    if from <= index and frame.index < index and (depth > move.depth or index < move.index) {
      not entry.is_required
    }
  }
}

pub spec fn misses_none(table: Grammar, frames: [Frame], move: Move) -> Bool {
  every depth in move.depth..frames.size { misses_none_at(table, frames, move, depth, 0) }
}

pub proof fn when_legal(table: Grammar, frames: [Frame], token: Token, move: Move) {
  claim legal(table, frames, token).has(move)
    == (frames.size <= (1 << 56) + 1
      and is_offered(table, frames, token, move)
      and has_room(table, frames, move)
      and misses_none(table, frames, move))

  if 0 < frames.size <= (1 << 56) + 1 {
    when_legal_from(
      table,
      frames,
      token,
      move,
      frames.size - 1,
      next_index(frames[frames.size - 1]),
    )
  }
}

proof fn when_legal_from(
  table: Grammar,
  frames: [Frame],
  token: Token,
  move: Move,
  depth: Size,
  index: Size,
) {
  require depth < frames.size, index >= next_index(frames[depth])
  decreases (depth, max(entries_of(table, frames[depth].group).size - index, 0))

  claim legal_from(table, frames, token, depth, index).has(move)
    == (is_offered(table, frames, token, move)
      and has_room(table, frames, move)
      and (move.depth < depth or (move.depth == depth and move.index >= index))
      and misses_none_at(table, frames, move, depth, index)
      and every outer in move.depth..depth { misses_none_at(table, frames, move, outer, 0) })

  if index < entries_of(table, frames[depth].group).size {
    when_legal_from(table, frames, token, move, depth, index + 1)
  } else if depth > 0 {
    when_legal_from(table, frames, token, move, depth - 1, next_index(frames[depth - 1]))
  }
}

pub spec fn keeps_limits(table: Grammar, frames: [Frame]) -> Bool {
  every frame in frames {
    if entries_of(table, frame.group).get(frame.index) is some(entry) { frame.count <= entry.limit }
  }
}

pub spec fn is_same_entry(a: [Frame], b: [Frame]) -> Bool {
  a.size == b.size and every depth in 0..a.size {
    a[depth].group == b[depth].group and a[depth].index == b[depth].index
  }
}

pub spec fn is_within(a: [Frame], b: [Frame]) -> Bool {
  is_same_entry(a, b) and every depth in 0..a.size { a[depth].count <= b[depth].count }
}

// The right places for these tokens, if they fit. Each takes the innermost and then the earliest
// place from which the rest still fit.
pub spec fn first_reading(table: Grammar, frames: [Frame], tokens: [Token]) -> [Move]? {
  decreases (tokens.size, 0)

  if tokens.size == 0 {
    []
  } else {
    first_among(table, frames, legal(table, frames, tokens[0]), tokens[1..])
  }
}

// The reading that starts with the earliest of these moves from which `rest` fits.
pub spec fn first_among(table: Grammar, frames: [Frame], moves: [Move], rest: [Token]) -> [Move]? {
  decreases (rest.size, moves.size + 1)
  claim (result is not none) == any move in moves {
    first_reading(table, frames_after(table, frames, move), rest) is not none
  }

  claim if result is some(found) {
    found.size > 0
      and moves.has(found[0])
      and first_reading(table, frames_after(table, frames, found[0]), rest) == found[1..]
  }

  last = try moves.last()
  if first_among(table, frames, moves[..moves.size - 1], rest) is some(earlier) { return earlier }
  later = try first_reading(table, frames_after(table, frames, last), rest)
  [last] + later
}

pub spec fn fits(table: Grammar, frames: [Frame], tokens: [Token]) -> Bool {
  first_reading(table, frames, tokens) is not none
}

// Having used fewer repeats never rules a move out.
pub proof fn is_legal_within(table: Grammar, a: [Frame], b: [Frame], token: Token, move: Move) {
  require is_within(a, b), legal(table, b, token).has(move)

  claim legal(table, a, token).has(move)
  claim is_within(frames_after(table, a, move), frames_after(table, b, move))

  when_legal(table, a, token, move)
  when_legal(table, b, token, move)
}

pub proof fn fits_within(table: Grammar, a: [Frame], b: [Frame], tokens: [Token]) {
  require is_within(a, b), fits(table, b, tokens)
  decreases tokens.size

  claim fits(table, a, tokens)

  if tokens.size > 0 and first_reading(table, b, tokens) is some(moves) {
    is_legal_within(table, a, b, tokens[0], moves[0])
    fits_within(
      table,
      frames_after(table, a, moves[0]),
      frames_after(table, b, moves[0]),
      tokens[1..],
    )
  }
}

// `ceiling` is at the same entry as `frames`, and each of its counts is at least the greatest from
// which the move can be made to end within `goal`.
pub spec fn has_room_before(
  table: Grammar,
  frames: [Frame],
  move: Move,
  goal: [Frame],
  ceiling: [Frame],
) -> Bool {
  is_same_entry(frames, ceiling) and move.depth < goal.size and every depth, frame in ceiling {
    if depth < move.depth {
      frame.count >= goal[depth].count
    } else if depth == move.depth
        and frame.index == move.index
        and entries_of(table, frame.group).get(frame.index) is some(entry) {
      frame.count >= min(goal[depth].count, entry.limit) - 1
    } else {
      frame.count == Int.max_value()
    }
  }
}
