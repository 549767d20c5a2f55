// Works back from the end of a message that doesn't fit, to find how many of its remaining segments
// a reading will have to blame. Faults so far are a poor guide to that: a reading that has jumped
// to the summary may have none, and have no place for any of the goods items that follow.
import ./grammar { Entry, Grammar, Token }
import ./walk { Cursor, Move }

// An entry of the table, and a cursor that has just used it.
data Place { group: Size, index: Size, entry: Entry, cursor: Cursor }

pub type Outlook {
  places: Map<List<u8>, List<Place>>,  // by tag
  remaining: Size,                     // the segments that haven't been passed

  // For each group's entries, the most segments that can go unblamed, from the next one that the
  // entry accepts to the end, if that one goes there unblamed. It's 0 if there's no next one.
  unblamed: List<List<Size>>,

  // The values that `unblamed` takes as the segments are passed, with the next on top.
  later: List<Size> = [],
}

// The outlook before the first of these tokens.
pub fn Outlook.new(table: Grammar, tokens: [Token]) -> Outlook {
  var outlook = Outlook {
    places: places_in(table),
    remaining: tokens.size,
    unblamed: table.groups.map(group => List.filled(group.entries.size, Size(0))),
  }

  for token in reverse tokens { outlook.step_back(table, token) }
  outlook
}

fn Outlook.step_back(edit self, table: Grammar, token: Token) {
  places = @places.get(token.tag) else return
  counts = places.map(place => 1 + @most_unblamed(table, place.cursor))
  for at, place in places {
    if not place.entry.accepts(token) { continue }
    @later.push(replace(edit @unblamed[place.group][place.index], counts[at]))
  }
}

// Moves past the next segment, which has this token.
pub fn Outlook.pass(edit self, token: Token) {
  @remaining -= 1
  places = @places.get(token.tag) else return
  for place in reverse places {
    if not place.entry.accepts(token) { continue }
    @unblamed[place.group][place.index] = @later.pop() else panic("each step back is undone once")
  }
}

// This takes no account of limits, so a reading that reaches one may have to blame more.
pub fn Outlook.fewest_faults(self, table: Grammar, cursor: Cursor) -> Int {
  @remaining - @most_unblamed(table, cursor)
}

// Tries each entry as the next one that's used. The segments before its own are left out.
fn Outlook.most_unblamed(self, table: Grammar, cursor: Cursor) -> Size {
  var most = 0, faults = 0
  for frame in reverse cursor.frames {
    entries = table.groups[frame.group].entries
    for index in max(frame.index, 1)..entries.size {
      most = max(most, @unblamed[frame.group][index] - faults)
      if faults == 0 and entries[index].group is some(inner) {
        // A guess that the group's first segment was lost blames its second.
        for second in 1..table.groups[inner].second_entries_end() {
          most = max(most, @unblamed[inner][second] - 1)
        }
      }

      if index > frame.index and entries[index].is_required { faults = 1 }
    }
  }

  most
}

// A group's first segment has no place of its own, since it's reached through the group's entry.
fn places_in(table: Grammar) -> Map<List<u8>, List<Place>> {
  var places = Map<List<u8>, List<Place>>(), opened: List<Cursor> = [Cursor()]
  while opened.pop() is some(start) {
    depth = start.frames.size - 1
    group = start.frames[depth].group
    entries = table.groups[group].entries
    for index in 1..entries.size {
      cursor = start.after(table, Move { depth, index })
      entry = entries[index]
      if entry.group is not none { opened.push(cursor) }
      places.get_or_insert(entry.tag.bytes, []).push(Place { group, index, entry, cursor })
    }
  }

  places
}
