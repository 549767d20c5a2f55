// A place in the table, the moves that a segment can make from there, and the rules that each
// breaks.
import ./grammar { Entry, Grammar, Token }
import ./readings { frames_after, legal, legal_from, next_index }

pub type Count = Int where it >= 1

// The entry of one group that was used last, and how many times in a row.
pub data Frame { group: Size, index: Size = 0, count: Count = 1 }

// The groups that are open, from the message in. A new cursor is just after UNH.
pub type Cursor { pub readonly frames: List<Frame> }

// Closes the groups that are deeper than `depth`, and uses the entry `index` of the one that's
// left.
pub data Move { depth: Size, index: Size }

// Supposes that a group's first segment was lost. That would have made the move `opening`, and the
// segment after it then makes `move`, inside the group.
pub data Guess { opening: Move, move: Move }

// `depth` is that of the group that has the entry, before the move.
pub type Fault = missing(depth: Size, entry: Entry) | too_many(depth: Size, entry: Entry)

pub fn Cursor.new() -> Cursor { Cursor { frames: [Frame { group: 0 }] } }

// Every entry for this token that isn't behind the cursor, innermost and then earliest first. A
// group's first segment doesn't repeat: it opens the group again, which is a move one level out.
pub fn Cursor.moves(self, table: Grammar, token: Token) -> List<Move> {
  var found = List<Move>()
  for depth, frame in reverse @frames {
    entries = table.groups[frame.group].entries
    for index in max(frame.index, 1)..entries.size {
      if entries[index].accepts(token) { found.push(Move { depth, index }) }
    }
  }

  found
}

// Whether the move is one of those.
pub fn Cursor.offers(self, table: Grammar, token: Token, move: Move) -> Bool {
  frame = @frames.get(move.depth) else return false
  entry = table.groups.get(frame.group)?.entries.get(move.index) else return false
  move.index >= max(frame.index, 1) and entry.accepts(token)
}

// A run of repeats that goes over its limit is at fault only once, however far it goes.
pub fn Cursor.faults(self, table: Grammar, move: Move) -> List<Fault> {
  claim if readings.keeps_limits(table, @frames)
      and move.depth < @frames.size
      and move.index < readings.entries_of(table, @frames[move.depth].group).size {
    result.is_empty()
      == (readings.has_room(table, @frames, move) and readings.misses_none(table, @frames, move))
  }

  var found = List<Fault>()
  for depth in reverse move.depth..@frames.size {
    invariant if readings.keeps_limits(table, @frames)
        and move.depth < @frames.size
        and move.index < readings.entries_of(table, @frames[move.depth].group).size {
      found.is_empty()
        == ((depth > move.depth or readings.has_room(table, @frames, move))
          and every inner in depth..@frames.size {
            readings.misses_none_at(table, @frames, move, inner, 0)
          })
    }

    spec was_empty = found.is_empty()
    frame = @frames[depth]
    entries = table.groups[frame.group].entries
    passed_until = if depth == move.depth { move.index } else { entries.size }
    for index in frame.index + 1..passed_until {
      invariant found.is_empty()
        == (was_empty and every i in frame.index + 1..index { not entries[i].is_required })

      if entries[index].is_required { found.push(:missing(depth, entries[index])) }
    }

    if depth == move.depth
        and move.index == frame.index
        and frame.count == entries[move.index].limit {
      found.push(:too_many(depth, entries[move.index]))
    }
  }

  found
}

// Those of `moves` that have no faults, in the same order.
pub fn Cursor.legal_moves(self, table: Grammar, token: Token) -> List<Move> {
  claim result == legal(table, @frames, token)

  var found = List<Move>()
  for depth, frame in reverse @frames {
    invariant legal(table, @frames, token)
      == found
        + if depth == 0 {
          []
        } else {
          legal_from(table, @frames, token, depth - 1, next_index(@frames[depth - 1]))
        }

    entries = table.groups[frame.group].entries
    for index in max(frame.index, 1)..entries.size {
      invariant legal(table, @frames, token)
        == found + legal_from(table, @frames, token, depth, index)

      entry = entries[index]
      used = if index == frame.index { frame.count } else { 0 }
      if entry.accepts(token) and used < entry.limit { found.push(Move { depth, index }) }
      if entry.is_required and used == 0 { return found }
    }
  }

  found
}

// The guesses in which both moves are legal, innermost and then earliest first.
pub fn Cursor.guesses(self, table: Grammar, token: Token) -> List<Guess> {
  var found = List<Guess>()
  for depth, frame in reverse @frames {
    entries = table.groups[frame.group].entries
    for index in max(frame.index, 1)..entries.size {
      entry = entries[index]
      used = if index == frame.index { frame.count } else { 0 }
      if entry.group is some(inner) and used < entry.limit {
        group = table.groups[inner]
        for second in 1..group.second_entries_end() {
          if not group.entries[second].accepts(token) { continue }
          move = Move { depth: depth + 1, index: second }
          found.push(Guess { opening: Move { depth, index }, move })
        }
      }

      if entry.is_required and used == 0 { return found }
    }
  }

  found
}

pub fn Cursor.after(self, table: Grammar, move: Move) -> Cursor {
  claim result.frames == frames_after(table, @frames, move)

  var next = self
  next.apply(table, move)
  next
}

pub fn Cursor.apply(edit self, table: Grammar, move: Move) {
  claim @frames == frames_after(table, old @frames, move)

  @frames.truncate(move.depth + 1)
  Frame { group, index, count } = @frames[move.depth]
  @frames[move.depth] = Frame {
    group,
    index: move.index,
    count: if move.index == index { count + 1 } else { 1 },
  }

  if table.groups[group].entries[move.index].group is some(inner) {
    @frames.push(Frame { group: inner })
  }
}

// The entry of the segment that was placed last.
pub fn Cursor.entry(self, table: Grammar) -> read Entry {
  innermost = @frames[@frames.size - 1]
  table.groups[innermost.group].entries[innermost.index]
}

// Names the open group at this depth, as in SG1[2] for the second SG1 in a row.
pub fn Cursor.label(self, table: Grammar, depth: Size) -> Text {
  name = table.groups[@frames[depth].group].name
  if depth == 0 { name } else { "{name}[{@frames[depth - 1].count}]" }
}

pub fn Cursor.is_at_same_entry(self, other: Cursor) -> Bool {
  claim result == readings.is_same_entry(@frames, other.frames)

  if @frames.size != other.frames.size { return false }
  for depth, mine in reverse @frames {
    theirs = other.frames[depth]
    if mine.group != theirs.group or mine.index != theirs.index { return false }
  }

  true
}

// If so, the rest of a message can follow this cursor in any way that it can follow `other`.
pub fn Cursor.is_within(self, other: Cursor) -> Bool {
  claim result == readings.is_within(@frames, other.frames)

  if not @is_at_same_entry(other) { return false }
  for depth, frame in @frames {
    if frame.count > other.frames[depth].count { return false }
  }

  true
}

pub fn Cursor.with_counts(self, count: Count) -> Cursor {
  Cursor { frames: @frames.map(frame => Frame { ..frame, count }) }
}

// A cursor that both are within. They have to be at the same entry.
pub fn Cursor.with_room_for(self, other: Cursor) -> Cursor {
  claim if readings.is_same_entry(@frames, other.frames) {
    readings.is_within(@frames, result.frames) and readings.is_within(other.frames, result.frames)
  }

  var frames = @frames
  for depth, edit frame in frames { frame.count = max(frame.count, other.frames[depth].count) }
  Cursor { frames }
}

// The fullest cursor at this entry that can make the move, and then be within `goal`.
pub fn Cursor.fullest_before(self, table: Grammar, move: Move, goal: Cursor) -> Cursor {
  claim if move.depth < goal.frames.size {
    readings.has_room_before(table, @frames, move, goal.frames, result.frames)
  }

  var fullest = @with_counts(Int.max_value())
  for depth in 0..move.depth { fullest.frames[depth].count = goal.frames[depth].count }

  edit frame = fullest.frames[move.depth]
  if frame.index == move.index {
    limit = table.groups[frame.group].entries[frame.index].limit
    frame.count = min(goal.frames[move.depth].count, limit) - 1
  }

  fullest
}
