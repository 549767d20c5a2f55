// A place in the table, the moves that a segment can make from there, and the rules that each
// breaks.
import ./grammar { Entry, Grammar }

// The entry of one group that was used last, and how many times in a row.
pub data Frame { group: Size, index: Size = 0, count: Size = 1 }

// The groups that are open, from the message in. A new cursor is just after UNH.
pub type Cursor { pub readonly frames: List<Frame> }

// Closes the groups that are deeper than `depth`, and uses the entry `index` of the one that's
// left.
pub data Move { depth: Size, index: Size }

// `depth` is that of the group that has the entry, before the move.
pub type Fault = missing(depth: Size, entry: Entry) | too_many(depth: Size, entry: Entry)

pub fn Cursor.new() -> Cursor { Cursor { frames: [Frame { group: 0 }] } }

// Every entry with this tag that isn't behind the cursor, innermost and then earliest first. A
// group's first segment doesn't repeat: it opens the group again, which is a move one level out.
pub fn Cursor.moves(self, table: Grammar, tag: [u8]) -> List<Move> {
  var found = List<Move>()
  for depth, frame in reverse @frames {
    entries = table.groups[frame.group].entries
    for index in max(frame.index, 1)..entries.size {
      if entries[index].tag.bytes == tag { found.push(Move { depth, index }) }
    }
  }

  found
}

// A run of repeats that goes over its limit is at fault only once, however far it goes.
pub fn Cursor.faults(self, table: Grammar, move: Move) -> List<Fault> {
  var found = List<Fault>()
  for depth in reverse move.depth..@frames.size {
    frame = @frames[depth]
    entries = table.groups[frame.group].entries
    passed_until = if depth == move.depth { move.index } else { entries.size }
    for index in frame.index + 1..passed_until {
      if entries[index].is_required { found.push(:missing(depth, entries[index])) }
    }

    if depth == move.depth
        and move.index == frame.index
        and frame.count == entries[move.index].limit {
      found.push(:too_many(depth, entries[move.index]))
    }
  }

  found
}

pub fn Cursor.apply(edit self, table: Grammar, move: Move) {
  @frames.truncate(move.depth + 1)
  Frame { group, index, count } = @frames[move.depth]
  @frames[move.depth] = Frame {
    group,
    index: move.index,
    count: if move.index == index { count + 1 } else { 1 },
  }

  if table.groups[group].entries[move.index].group is some(inner) {
    @frames.push(Frame { group: inner })
  }
}

// The entry of the segment that was placed last.
pub fn Cursor.entry(self, table: Grammar) -> read Entry {
  innermost = @frames[@frames.size - 1]
  table.groups[innermost.group].entries[innermost.index]
}

// Names the open group at this depth, as in SG1[2] for the second SG1 in a row.
pub fn Cursor.label(self, table: Grammar, depth: Size) -> Text {
  name = table.groups[@frames[depth].group].name
  if depth == 0 { name } else { "{name}[{@frames[depth - 1].count}]" }
}

// A group has only one place in the table, so the innermost frame decides the others' entries.
pub fn Cursor.is_at_same_entry(self, other: Cursor) -> Bool {
  (mine, theirs) = (@frames[@frames.size - 1], other.frames[other.frames.size - 1])
  mine.group == theirs.group and mine.index == theirs.index
}

// How many times each tag occurs in the rest of a message.
pub type TagCounts = Map<List<u8>, Int>

// If so, the rest of the message can follow this cursor in any way that it can follow `other`.
pub fn Cursor.has_as_much_room(self, other: Cursor, table: Grammar, to_come: TagCounts) -> Bool {
  if not @is_at_same_entry(other) { return false }
  for depth, frame in @frames {
    if frame.count <= other.frames[depth].count { continue }
    entry = table.groups[frame.group].entries[frame.index]
    if frame.count + (to_come.get(entry.tag.bytes) else 0) > entry.limit { return false }
  }

  true
}
