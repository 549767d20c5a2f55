// Works back from the end of a message, to find how full its groups can be at each segment if the
// rest is to fit. Where a run of segments can be one repeat of a group or two, there's a reading
// for each count of repeats. This tells early which of them will run into the group's limit.
import ./grammar { Grammar }
import ./walk { Cursor }

// For each tag, and for the end, some cursors. A reading that's within none of them can't be
// finished.
pub type Ceilings { before: List<List<Cursor>> }

// Any more at one entry are merged, which only lets some hopeless readings go on for longer.
const max_per_entry = 8

pub fn Ceilings.allow(self, at: Size, cursor: Cursor) -> Bool {
  @before[at].any(ceiling => cursor.is_within(ceiling))
}

pub fn find(table: Grammar, tags: [[u8]]) -> Ceilings {
  // Each list starts as the entries that can be reached there, and is then replaced.
  var before: List<List<Cursor>> = [[Cursor()]]
  for at, tag in tags { before.push(entries_after(table, before[at], tag)) }

  before[tags.size] = before[tags.size].map(cursor => cursor.with_counts(Int.max_value()))
  for at in reverse 0..tags.size {
    before[at] = ceilings_before(table, before[at], tags[at], before[at + 1])
  }

  Ceilings { before }
}

// An entry is given as the emptiest cursor that's at it.
fn entries_after(table: Grammar, entries: [Cursor], tag: [u8]) -> List<Cursor> {
  var found = List<Cursor>()
  for from in entries {
    for move in from.legal_moves(table, tag) {
      found.push_unique(from.after(table, move).with_counts(1))
    }
  }

  found
}

fn ceilings_before(table: Grammar, entries: [Cursor], tag: [u8], later: [Cursor]) -> List<Cursor> {
  var found = List<Cursor>()
  for from in entries {
    for move in from.legal_moves(table, tag) {
      emptiest = from.after(table, move)
      for goal in later {
        if emptiest.is_within(goal) { add(edit found, from.fullest_before(table, move, goal)) }
      }
    }
  }

  found
}

fn add(edit ceilings: List<Cursor>, take ceiling: Cursor) {
  if ceilings.any(other => ceiling.is_within(other)) { return }
  ceilings.retain(other => not other.is_within(ceiling))
  if ceilings.count(other => other.is_at_same_entry(ceiling)) >= max_per_entry
      and ceilings.find_last_where(other => other.is_at_same_entry(ceiling)) is some(last) {
    ceilings[last] = ceilings[last].with_room_for(ceiling)
  } else {
    ceilings.push(ceiling)
  }
}
