// Compares what's printed for a message that doesn't fit with a model that follows every reading.
import random
import ./grammar { Grammar, Token }
import ./helpers { interchange, table_of }
import ./report
import ./trees { Node, model_tags, random_message, random_nodes, table_lines }
import ./validation
import ./walk { Cursor, Move }

// `ranks` has each step's place in the order of preference, and `printed` has the lines so far.
data Model {
  cursor: Cursor,
  blamed: Int = 0,
  guesses: Int = 0,
  ranks: List<Int> = [],
  printed: Text = "",
}

fn Model.key(self) -> (Int, Int, [Int]) { (@blamed, @guesses, @ranks[..]) }

// A segment makes no move if it's left out. If there are two, the first is that of a lost segment.
fn Model.then(self, table: Grammar, tag: Str, moves: [Move], is_blamed: Bool) -> Model {
  var next = self
  for move in moves {
    next.cursor.apply(table, move)
    if next.cursor.frames.size > move.depth + 1 {
      next.printed.add(" {"  ".repeat(move.depth)}{next.cursor.label(table, move.depth + 1)}\n")
    }
  }

  margin = if is_blamed { "!" } else { " " }
  next.printed.add("{margin}{"  ".repeat(next.cursor.frames.size - 1)}{tag}\n")
  if is_blamed { next.blamed += 1 }
  if moves.size == 2 { next.guesses += 1 }
  next.ranks.extend(
    if moves.first() is some(move) {
      [next.blamed - @blamed, -move.depth, move.index]
    } else {
      [2, 0, 0]
    }
  )
  next
}

fn Model.steps(self, table: Grammar, tag: Str) -> List<Model> {
  token = Token { tag }
  var steps: List<Model> = [@then(table, tag, [], true)]
  for move in @cursor.moves(table, token) {
    steps.push(@then(table, tag, [move], not @cursor.faults(table, move).is_empty()))
  }

  for lost in model_tags {
    for opening in @cursor.legal_moves(table, Token { tag: lost }) {
      for move in @cursor.after(table, opening).legal_moves(table, token) {
        if move.depth <= opening.depth { continue }
        steps.push(@then(table, tag, [opening, move], true))
      }
    }
  }

  for at, edit step in steps { step.ranks.push(at) }
  steps
}

// If no limit can be reached, only the best reading at each entry has to be followed.
fn model_structure(table: Grammar, tags: [Text], has_limits: Bool) -> Text {
  var models: List<Model> = [Model { cursor: Cursor() }]
  for tag in tags + ["UNT"] {
    var best_at = Map<Cursor, Model>()
    for next in models.flat_map(model => model.steps(table, tag)) {
      place = if has_limits { next.cursor } else { next.cursor.with_counts(1) }
      if best_at.get(place) is some(best) and best.key() < next.key() { continue }
      best_at[place] = next
    }

    models = best_at.values()
  }

  (models.min_by(model => model.key()) else panic("every segment can be left out")).printed
}

// The lines after UNH and up to UNT, without their numbers, their values or the envelopes' indent.
fn structure_of(table: Grammar, tags: [Text]) -> Text {
  input = interchange(tags.join(" "))
  printed = report.structure(validation.validate(table, input))
  lines = printed.lines()
  lines[4..lines.size - 1].map(line => "{line[..1]}{line[13..].cut_text(` "`).0}\n").join("")
}

fn lift_limits(edit nodes: [Node]) {
  for edit node in nodes {
    node.most = 999
    if not node.children.is_empty() { lift_limits(edit node.children[1..]) }
  }
}

test "where no limit is reached, the fewest segments are blamed, with the fewest guesses" (
  seed: u64,
) {
  set_time_limit(120s)
  var rng = random.new(seed)
  var nodes = random_nodes(edit rng, "G", 2) + random_nodes(edit rng, "H", 2)
  var tags = random_message(edit rng, nodes)
  tags.truncate(80)
  lift_limits(edit nodes)
  table = table_of(table_lines(nodes, ""))
  for _ in 0..4 {
    // A run of segments is replaced by one from elsewhere in the message. Either may be empty.
    (from, to) = (rng.below(tags.size + 1), rng.below(tags.size + 1))
    run = copy tags[from..].first_items(rng.below(9))
    tags.replace_range(to, min(to + rng.below(3), tags.size), run)
    expect structure_of(table, tags) == model_structure(table, tags, has_limits: false)
  }
}

// Each group starts with a tag that's nowhere else, so only a guess can make up for its loss.
const nested: Str = "group A C 999/ AAA M 1/ DTM C 999/ group B C 999/  BBB M 1/  FTX M 999"
  + "/  group C C 999/   CCC M 1/   DTM C 999/   MEA C 999/  MEA C 999/ FTX C 999/DTM C 999"

fn with_losses(edit rng: random.Rng) -> List<Text> {
  item = "AAA DTM BBB FTX FTX CCC DTM MEA MEA CCC DTM DTM MEA BBB FTX MEA FTX "
  var tags = item.repeat(1 + rng.below(3)).words().map(tag => copy tag)
  for _ in 0..=rng.below(tags.size / 2) { tags.remove(rng.below(tags.size)) }
  tags
}

test "a group at any depth can lose its first segment" (seed: u64) {
  set_time_limit(120s)
  var rng = random.new(seed)
  (table, tags) = (table_of(nested), with_losses(edit rng))
  expect structure_of(table, tags) == model_structure(table, tags, has_limits: false)
}

test "one lost group start is read as the model reads it, however near the limits are" {
  set_time_limit(120s)
  table =
    table_of("group A C {each(2, 3)}/ AAA M 1/ FTX M 1/ MEA C 3/ group B C 2/  BBB M 1/  PCI C 2")
  item =
    "AAA FTX {"MEA ".repeat(each(0..=3))}{"BBB {"PCI ".repeat(each(1, 2))}".repeat(each(0..=2))}"
  whole = item.repeat(3).words().map(tag => copy tag)
  for lost in 0..whole.size {
    if whole[lost] is not "AAA" | "BBB" { continue }
    tags = whole[..lost] + whole[lost + 1..]
    expect structure_of(table, tags) == model_structure(table, tags, has_limits: true)
  }
}
