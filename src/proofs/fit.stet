// Why the readings that are followed always include the first one that fits.
part of fit

// The whole reading that comes of the first of these from which `rest` fits.
spec fn first_finished(table: Grammar, kept: [Reading], rest: [Token]) -> [Move]? {
  claim (result is not none) == any each in kept { fits(table, each.cursor.frames, rest) }

  last = try kept.last()
  if first_finished(table, kept[..kept.size - 1], rest) is some(earlier) { return earlier }
  later = try first_reading(table, last.cursor.frames, rest)
  last.history.choices() + later
}

// The same, for the readings in `done`, and then for these moves from the one that's next.
spec fn first_so_far(
  table: Grammar,
  done: [Reading],
  tokens: [Token],
  next: Reading,
  moves: [Move],
) -> [Move]? {
  require tokens.size > 0

  if first_finished(table, done, tokens) is some(earlier) { return earlier }
  later = try readings.first_among(table, next.cursor.frames, moves, tokens[1..])
  next.history.choices() + later
}

spec fn are_known(ceilings: Ceilings?, at: Int, kept: [Reading]) -> Bool {
  every each in kept {
    if ceilings is some(known) { known.know(at, each.cursor.frames) }
  }
}

spec fn suit(ceilings: Ceilings?, table: Grammar, tokens: [Token]) -> Bool {
  if ceilings is some(known) {
    known.are_for(table, tokens) and known.know(0, start())
  } else {
    true
  }
}

proof fn later_ones_can_go(table: Grammar, kept: [Reading], count: Int, rest: [Token]) {
  require 0 <= count <= kept.size

  claim if first_finished(table, kept[..count], rest) is some(moves) {
    first_finished(table, kept, rest) == moves
  }

  if count < kept.size { later_ones_can_go(table, kept[..kept.size - 1], count, rest) }
}

// A cursor that's above the ceilings, or that an earlier one is within, isn't the first that fits.
proof fn why_dropped(
  table: Grammar,
  tokens: [Token],
  at: Int,
  ceilings: Ceilings?,
  kept: [Reading],
  from: [Frame],
  move: Move,
) {
  require suit(ceilings, table, tokens),
    0 <= at < tokens.size,
    readings.legal(table, from, tokens[at]).has(move)
  require if ceilings is some(known) { known.know(at, from) }

  spec frames = readings.frames_after(table, from, move)
  claim if ceilings is some(known) {
    known.know(at + 1, frames)
      and (known.cover(at + 1, frames) or not fits(table, frames, tokens[at + 1..]))
  }

  claim every earlier in kept {
    if readings.is_within(earlier.cursor.frames, frames) and fits(table, frames, tokens[at + 1..]) {
      fits(table, earlier.cursor.frames, tokens[at + 1..])
    }
  } by {
    readings.fits_within(table, earlier.cursor.frames, frames, tokens[at + 1..])
  }

  if ceilings is some(known) {
    known.know_the_next(table, tokens, at, from, move)
    if fits(table, frames, tokens[at + 1..]) {
      known.cover_what_fits(table, tokens, at + 1, frames)
    }
  }
}
