// Generates tables, as the trees that the tests' models read, and messages that keep them.
import random

// A segment has no children, and a group has no tag.
pub data Node { name: Text, least: Int, most: Int, children: List<Node> = [] }

// With so few tags, most tables allow several readings of a message.
pub const model_tags: List<Text> = ["AAA", "BBB", "CCC"]

pub fn random_nodes(edit rng: random.Rng, name: Str, depth: Int) -> List<Node> {
  var nodes = List<Node>()
  for at in 0..1 + rng.below(3) {
    var node = Node {
      name: model_tags[rng.below(3)],
      least: rng.below(3) / 2,
      most: 1 + rng.below(3),
    }

    if depth > 0 and rng.below(2) == 0 {
      node.children = [Node { name: node.name, least: 1, most: 1 }]
        + random_nodes(edit rng, "{name}{at}", depth - 1)
      node.name = "{name}{at}"
    }

    nodes.push(node)
  }

  nodes
}

// Gives some entries a limit of up to `most`, but none that's inside another such entry.
pub fn raise_limits(edit rng: random.Rng, edit nodes: [Node], most: Int) {
  for edit node in nodes {
    if rng.below(3) == 0 {
      node.most = 1 + rng.below(most)
    } else if not node.children.is_empty() {
      raise_limits(edit rng, edit node.children[1..], most)
    }
  }
}

pub fn table_lines(nodes: [Node], indent: Str) -> Text {
  nodes
    .map(node => {
      line = "{node.name} {if node.least == 1 { "M" } else { "C" }} {node.most}/"
      if node.children.is_empty() { return indent + line }
      "{indent}group {line}{table_lines(node.children, "{indent} ")}"
    })
    .join("")
}

pub fn random_message(edit rng: random.Rng, nodes: [Node]) -> List<Text> {
  var tags = List<Text>()
  for node in nodes {
    // A run that's at its limit leaves the least choice.
    is_full = rng.below(3) == 0
    for _ in 0..if is_full {
      node.most
    } else {
      node.least + rng.below(node.most - node.least + 1)
    } {
      if node.children.is_empty() {
        tags.push(node.name)
      } else {
        tags.append(random_message(edit rng, node.children))
      }
    }
  }

  tags
}
