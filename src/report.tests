// Compares the structure that's printed for a whole file with a model's.
import random
import ./grammar { Grammar }
import ./helpers { interchange, table_of }
import ./trees { Node, model_tags, raise_limits, random_message, random_nodes, table_lines }

// The entries that are left in an open group. The first has been used `used` times.
data Pending { nodes: [Node], used: Int = 0 }

// Backtracks as the model in search.tests does, but remembers its dead ends, so that it can read
// long messages.
type Model { tags: [Text], dead_ends: Set<Text> = Set() }

// The lines of the first reading of the tags from `at` on, last line first.
fn Model.lines_from(edit self, open: [Pending], at: Size) -> List<Text>? {
  Pending { nodes, used } = open.last() else return if at == @tags.size { [] } else { none }
  outer = open[..open.size - 1]
  node = nodes.first() else return @lines_from(outer, at)

  is_next = @tags.get(at) == (node.children.first() else node).name
  if is_next and used < node.most {
    state = "{at} {open.map(each => (each.nodes.size, each.used))}"
    if not @dead_ends.has(state) {
      var next = outer + [Pending { nodes, used: used + 1 }]
      if not node.children.is_empty() { next.push(Pending { nodes: node.children[1..] }) }
      if @lines_from(next, at + 1) is some(later) {
        var lines = later
        lines.push(model_line("{at + 2}", next.size + 1, @tags[at]))
        if not node.children.is_empty() {
          lines.push(model_line("", next.size, "{node.name}[{used + 1}]"))
        }

        return lines
      }

      @dead_ends.add(state)
    }
  }

  if used < node.least { none } else { @lines_from(outer + [Pending { nodes: nodes[1..] }], at) }
}

fn model_line(number: Str, depth: Int, text: Str) -> Text {
  "{number.pad_start(7)}{"  ".repeat(depth + 1)}{text}"
}

fn expect_model_agrees(nodes: [Node], table: Grammar, tags: [Text]) {
  input = interchange(tags.join(" "))
  findings = validation.validate(table, input)
  var model = Model { tags }
  reading = model.lines_from([Pending { nodes }], 0)
  expect findings.is_valid() == (reading is not none)

  printed = structure(findings)
  lines = printed.lines()
  expect lines.any(each => each.starts_with("!")) == (reading is none)
  if reading is some(expected) {
    expect lines[4..lines.size - 2].map(each => copy each) == expected.reversed()
  }
}

test "a long message is valid just if the model reads it, and is printed as the model's" (
  seed: u64,
) {
  set_time_limit(120s)
  var rng = random.new(seed)
  for _ in 0..4 {
    var nodes = random_nodes(edit rng, "G", 3)
    raise_limits(edit rng, edit nodes, 40)
    table = table_of(table_lines(nodes, ""))
    var tags = random_message(edit rng, nodes)
    tags.truncate(300)
    expect_model_agrees(nodes, table, tags)
    tags.insert(rng.below(tags.size + 1), model_tags[rng.below(3)])
    expect_model_agrees(nodes, table, tags)
    tags.remove(rng.below(tags.size))
    expect_model_agrees(nodes, table, tags)
  }
}
