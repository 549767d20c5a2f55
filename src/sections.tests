// Tries UNS's letters against generated tables, wherever those put their UNS entries.
import random
import ./helpers { interchange, table_of }
import ./outline
import ./trees { Node, random_message, random_nodes, table_lines }
import ./validation

// What's reported of a message: each segment's place, and the errors.
data Verdict { rows: List<outline.Row>, errors: List<Text> }

fn verdict_on(lines: Str, body: Str) -> Verdict {
  findings = validation.validate(table_of(lines), interchange(body))
  Verdict { rows: findings.rows, errors: findings.problems.map(each => each.message) }
}

// Gives new names to some of the segments, which are counted in the order of the table's lines.
fn rename(edit nodes: [Node], names: Map<Int, Text>, edit count: Int) {
  for edit node in nodes {
    if node.children.is_empty() {
      if names.get(count) is some(name) { node.name = name }
      count += 1
    }

    rename(edit node.children, names, edit count)
  }
}

// A table that has one segment with each of these names, in this order, at any depth.
fn nodes_with(edit rng: random.Rng, names: [Text]) -> List<Node> {
  var nodes = ["F", "G", "H"].flat_map(name => random_nodes(edit rng, name, 2))
  segments = table_lines(nodes, "").count("/") - table_lines(nodes, "").count("group")
  var places = List.filled_by(segments, at => Int(at)), renamed = Map<Int, Text>(), count = 0
  rng.shuffle(edit places)
  for at, place in places[..names.size].sorted() { renamed[place] = names[at] }
  rename(edit nodes, renamed, edit count)
  nodes
}

// A message that has at most one DDD and one SSS, in that order. Either may have been moved.
fn random_body(edit rng: random.Rng, nodes: [Node]) -> Text {
  var tags = List<Text>()
  for tag in random_message(edit rng, nodes).first_items(60) {
    if tag is "DDD" | "SSS" { tags.push_unique(tag) } else { tags.push(tag) }
  }

  for name in ["DDD", "SSS"] {
    if rng.below(3) > 0 { continue }
    tags.retain(tag => tag != name)
    tags.insert(rng.below(tags.size + 1), name)
  }

  if tags.find("DDD") is some(details) and tags.find("SSS") is some(summary) and summary < details {
    tags.swap(details, summary)
  }

  tags.join(" ")
}

fn with_letters(text: Str) -> Text { text.replace("DDD", "UNS+D").replace("SSS", "UNS+S") }
fn without_letters(text: Str) -> Text { text.replace("DDD", "UNS").replace("SSS", "UNS") }

test "with two UNS entries, UNS+D and UNS+S are placed as two different tags would be" (seed: u64) {
  set_time_limit(120s)
  var rng = random.new(seed)
  nodes = nodes_with(edit rng, ["DDD", "SSS"])
  lines = table_lines(nodes, "")
  for _ in 0..3 {
    body = random_body(edit rng, nodes)
    var expected = verdict_on(lines, body)
    for edit error in expected.errors {
      error = with_letters(error[..3]) + without_letters(error[3..])
    }

    expect verdict_on(without_letters(lines), with_letters(body)) == expected
  }
}

// Leaves out the errors about the letters themselves.
fn placing(lines: Str, body: Str) -> Verdict {
  var verdict = verdict_on(lines, body)
  verdict.errors.retain(error => not error.contains("section"))
  verdict
}

test "with more or fewer UNS entries, the letters decide no places" (seed: u64) {
  set_time_limit(120s)
  var rng = random.new(seed)
  names: List<Text> = ["DDD", "SSS", "SSS"]
  nodes = nodes_with(edit rng, names[..[0, 1, 3][rng.below(3)]])
  (lines, body) = (without_letters(table_lines(nodes, "")), random_body(edit rng, nodes))
  expect placing(lines, with_letters(body)) == placing(lines, without_letters(body))
}

const three_parts: Str = "BGM C 9/UNS C 1/group ITEM C 9/ CST M 1/UNS C 1/CNT C 9"

test "letters that are already wrong decide no places" {
  (first, second) = each(("S", "D"), ("D", "D"), ("S", "S"), ("S", "X"), ("S", ""), ("DD", "D"))
  (before, between, after) = (each("", "CST"), each("", "CST", "CNT"), each("", "CST", "CNT"))
  expect placing(three_parts, "{before} UNS+{first} {between} UNS+{second} {after}")
    == placing(three_parts, "{before} UNS {between} UNS {after}")
}

// This tries every message of up to five segments, and knows nothing of entries.
test "no message passes with a segment on the wrong side of its UNS+D or UNS+S" {
  set_time_limit(120s)
  in_order = ["BGM", "UNS+D", "CST", "UNS+S", "CNT"]
  for size in 0..=5 {
    for code in 0..5.pow(size) {
      ranks = List.filled_by(size, at => code / 5.pow(at) % 5)
      body = ranks.map(rank => in_order[rank]).join(" ")
      is_right = ranks.is_sorted() and body.count("+D") <= 1 and body.count("+S") <= 1
      expect (body, verdict_on(three_parts, body).errors.is_empty()) == (body, is_right)
    }
  }
}
