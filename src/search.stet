// Chooses a place in the table for each segment of a message.
//
// A tag alone doesn't always settle that. In a table where DTM may end a group and is also required
// after it, the right place for a DTM depends on whether another follows. So every reading of the
// message is followed at once, and the choice is made at its end. Errors are treated in the same
// way: leaving a segment out, and placing it against the rules, are two more readings.
import ./grammar { Grammar }
import ./walk { Cursor, Move, TagCounts }

// One way to read the message so far. `faults` counts the segments at which it broke a rule.
data Reading { cursor: Cursor, faults: Size = 0, last: Frozen<Step>? = none }

// Readings share the steps that they have in common.
data Step { move: Move?, previous: Frozen<Step>? }

// A way to extend a reading by one segment, and the faults that it would then have.
data Choice { reading: Size, move: Move?, faults: Size }

// A reading is given up once it has this many more faults than the best, or else every entry in the
// table would be tried for every segment. One with no faults is never given up.
const hopeless_gap = 3

// `tags` are those after UNH. Returns a move for each, or none for one that's best left out. If any
// reading breaks no rule, this is the one that has the earlier segments as far in as they can be.
pub fn best_moves(table: Grammar, tags: [[u8]]) -> List<Move?> {
  var to_come: TagCounts = Map()
  for tag in tags { to_come.increment(tag) }

  // These are always in order of preference.
  var readings: List<Reading> = [Reading { cursor: Cursor() }]
  for tag in tags {
    to_come.get_or_insert(tag, 0) -= 1
    readings = advance(table, readings, tag, to_come)
  }

  best = readings.min_by(reading => reading.faults) else panic("the best reading is always kept")
  var moves = List<Move?>(), next = best.last
  while next is some(step) {
    moves.push(step.move)
    next = step.previous
  }

  moves.reverse()
  moves
}

fn advance(table: Grammar, readings: [Reading], tag: [u8], to_come: TagCounts) -> List<Reading> {
  choices = choices_for(table, readings, tag)
  best = choices.min_by(choice => choice.faults) else panic("a segment can always be left out")
  var kept = List<Reading>()
  for choice in choices {
    if choice.faults - best.faults >= hopeless_gap { continue }
    from = readings[choice.reading]
    var next = Reading { cursor: from.cursor, faults: choice.faults }
    if choice.move is some(move) { next.cursor.apply(table, move) }
    if kept.any(earlier => earlier.outdoes(next, table, to_come)) { continue }

    kept.retain(earlier => not next.has_fewer_faults_here(earlier))
    next.last = Frozen.of(Step { move: choice.move, previous: from.last })
    kept.push(next)
  }

  kept
}

// Each reading's choices, with those that keep the rules first, and leaving the segment out last.
fn choices_for(table: Grammar, readings: [Reading], tag: [u8]) -> List<Choice> {
  var choices = List<Choice>()
  for reading, from in readings {
    first = choices.size
    for move in from.cursor.moves(table, tag) {
      cost = if from.cursor.faults(table, move).is_empty() { 0 } else { 1 }
      choices.push(Choice { reading, move, faults: from.faults + cost })
    }

    choices.push(Choice { reading, move: none, faults: from.faults + 1 })
    choices[first..].sort_by(choice => choice.faults)
  }

  choices
}

// Whether a reading that's less preferred can be dropped in favor of this one. One with no faults
// is kept if it has more room, since it may be the only one that fits. Doing that for the others
// too would add a reading for each error in the message.
fn Reading.outdoes(self, later: Reading, table: Grammar, to_come: TagCounts) -> Bool {
  if later.faults == 0 {
    return @faults == 0 and @cursor.has_as_much_room(later.cursor, table, to_come)
  }

  @faults <= later.faults and @cursor.is_at_same_entry(later.cursor)
}

fn Reading.has_fewer_faults_here(self, other: Reading) -> Bool {
  @faults < other.faults and @cursor.is_at_same_entry(other.cursor)
}
