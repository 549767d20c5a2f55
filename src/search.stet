// Chooses a place in the table for each segment of a message.
//
// If the message doesn't fit, the segments to blame depend on what follows them. So many readings
// of it are followed at once, as in fit.stet, and the choice is made at its end. Leaving a segment
// out, placing it against the rules, and guessing that a group's first segment was lost before it,
// all give more readings.
import ./fit
import ./grammar { Grammar, Token }
import ./history { History }
import ./outlook { Outlook }
import ./readings { first_reading, start }
import ./walk { Cursor, Guess, Move }

// What a reading does with one segment.
pub type Step = move(Move) | guess(Guess) | leave_out

// `faults` counts the segments that a reading blames, including one for each guess. Costs are
// compared by their faults, and then by their guesses.
data Cost { faults: Size = 0, guesses: Size = 0 }

Cost is Ordered

// One way to read the message so far.
data Reading { cursor: Cursor, cost: Cost = Cost {}, history: History<Step> = History() }

// A way to extend a reading by one segment, and the cursor and cost that it would then have.
data Choice { reading: Size, step: Step, cursor: Cursor, cost: Cost }

// A reading is given up once it has this many more faults than the best, both so far and with those
// that lie ahead. Otherwise every entry in the table would be tried for every segment. The outlook
// can't decide alone, since it doesn't see limits.
const hopeless_gap = 3

// The most readings that are kept at one entry, where there can be one for each count of repeats.
const max_rivals = 4

// `tokens` are those after UNH. Returns a step for each. If any reading breaks no rule, this is the
// one that has the earlier segments as far in as they can be.
pub fn best_steps(table: Grammar, tokens: [Token]) -> List<Step> {
  claim if first_reading(table, start(), tokens) is some(moves) {
    result == moves.map(move => Step.move(move))
  }

  if fit.first_fit(table, tokens) is some(moves) { return moves.map(move => Step.move(move)) }

  // These are always in order of preference.
  var readings: List<Reading> = [Reading { cursor: Cursor() }], ahead = Outlook(table, tokens)
  for token in tokens {
    ahead.pass(token)
    readings = advance(table, readings, token, ahead)
  }

  best = readings.min_by(reading => reading.cost) else panic("the best reading is always kept")
  best.history.list()
}

fn advance(table: Grammar, readings: [Reading], token: Token, ahead: Outlook) -> List<Reading> {
  choices = choices_for(table, readings, token)
  totals = choices.map(choice => choice.cost.faults + ahead.fewest_faults(table, choice.cursor))
  (some(best_so_far), some(best_total)) = (
    choices.map(choice => choice.cost.faults).min(),
    totals.min(),
  ) else panic("a segment can always be left out")
  var kept = List<Reading>()
  for at, choice in take choices {
    if min(choice.cost.faults - best_so_far, totals[at] - best_total) >= hopeless_gap { continue }
    var next = Reading { cursor: take choice.cursor, cost: choice.cost }
    if kept.any(earlier => earlier.outdoes(table, next)) { continue }

    kept.retain(earlier => not next.costs_less_here(table, earlier))
    if not make_room(edit kept, next) { continue }

    next.history = readings[choice.reading].history.then(choice.step)
    kept.push(next)
  }

  kept
}

// The last place at a crowded entry goes to the reading that has used the fewest repeats, from the
// outside in, since it's the least likely to be blamed later for going over a limit. But one that
// costs more gives way first.
fn make_room(edit kept: List<Reading>, next: Reading) -> Bool {
  var rivals = 0, last = 0
  for at, each in kept {
    if not each.is_rival_of(next) { continue }
    if rivals == 0 or each.cost >= kept[last].cost { last = at }
    rivals += 1
  }

  if rivals < max_rivals { return true }
  if (kept[last].cost, kept[last].repeats()) <= (next.cost, next.repeats()) { return false }
  _ = kept.remove(last)
  true
}

// Readings that have guessed never crowd out those that haven't.
fn Reading.is_rival_of(self, other: Reading) -> Bool {
  @has_guessed() == other.has_guessed() and @cursor.is_at_same_entry(other.cursor)
}

fn Reading.has_guessed(self) -> Bool { @cost.guesses > 0 }

fn Reading.repeats(self) -> List<Int> { @cursor.frames.map(frame => Int(frame.count)) }

fn choices_for(table: Grammar, readings: [Reading], token: Token) -> List<Choice> {
  var choices = List<Choice>()
  for reading, from in readings {
    first = choices.size
    blamed = Cost { ..from.cost, faults: from.cost.faults + 1 }
    for move in from.cursor.moves(table, token) {
      cost = if from.cursor.faults(table, move).is_empty() { from.cost } else { blamed }
      cursor = from.cursor.after(table, move)
      choices.push(Choice { reading, step: :move(move), cursor, cost })
    }

    for guess in from.cursor.guesses(table, token) {
      cost = Cost { ..blamed, guesses: blamed.guesses + 1 }
      cursor = from.cursor.after(table, guess.opening).after(table, guess.move)
      choices.push(Choice { reading, step: :guess(guess), cursor, cost })
    }

    choices.push(Choice { reading, step: :leave_out, cursor: from.cursor, cost: blamed })
    choices[first..].sort_by(choice => choice.rank())
  }

  choices
}

// Of one reading's choices, those that keep the rules come first, and then the innermost and the
// earliest. A guess goes by the place of its lost segment, and leaving the segment out comes last.
fn Choice.rank(self) -> (Int, Int, Int) {
  match @step {
    :move(move) | :guess(Guess { opening: move, .. }) => (@cost.faults, -move.depth, move.index)
    :leave_out => (@cost.faults, 1, 0)
  }
}

// Whether a reading that's less preferred can be dropped in favor of this one. One with no faults
// is kept if it has more room, since it may get further without one. Doing that for the others
// too would add a reading for each error in the message.
fn Reading.outdoes(self, table: Grammar, later: Reading) -> Bool {
  if later.cost.faults == 0 { return @cost.faults == 0 and @cursor.is_within(later.cursor) }

  @cursor.is_at_same_entry(later.cursor) and @cost_against(table, later) <= later.cost
}

fn Reading.costs_less_here(self, table: Grammar, other: Reading) -> Bool {
  @cursor.is_at_same_entry(other.cursor) and @cost_against(table, other) < other.cost
}

// A guess uses up a repeat of its group, and starts the counts inside it again, so it may only be
// seen to be right or wrong at a limit. If either reading has made one, allow for a fault in each
// run where the other has more room, or has already been blamed for going over. They have to be at
// the same entry.
fn Reading.cost_against(self, table: Grammar, other: Reading) -> Cost {
  var cost = @cost
  if not @has_guessed() and not other.has_guessed() { return cost }
  for depth, frame in @cursor.frames {
    (mine, theirs) = (frame.count, other.cursor.frames[depth].count)
    limit = table.groups[frame.group].entries[frame.index].limit
    if mine <= limit and (theirs < mine or theirs > limit) { cost.faults += 1 }
  }

  cost
}
