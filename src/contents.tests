import random
import ./helpers { described, interchange, table_file_of }
import ./trees { Node, model_tags, random_message, random_nodes, table_lines }
import ./validation

const lines: Str = "UNH M 1/FTX C 1/group A C 9/ CST M 1/ FTX C 1/UNT M 1"
  + "/layout FTX/ remark M a1/layout FTX in A/ composite M/  goods M n1"

fn errors(input: Str) -> List<Text> {
  rules = table_file_of(lines)
  validation.validate(rules.table, input, rules.layouts).problems.map(each => each.message)
}

test "a repeat too many still takes its group's layout" {
  expect errors(interchange("CST FTX+1 FTX+A")) == [
    "A[1] has segment FTX more than 1 time",
    `FTX's goods (element 1) is "A", but its format is n1`,
  ]
}

test "layouts apply in a message that has no UNT" {
  expect errors(interchange("FTX").replace("UNT+3+1'", ""))
    == [`message "1" ends here without its UNT`, "FTX's remark (element 1) is missing"]
}

test "a segment outside every message takes no layout" {
  expect errors(interchange("").replace("UNZ", "FTX'FTX'UNZ"))
    == ["this segment isn't in a message: UNH has to come first"]
}

test "a layout's error doesn't hide a bad character" {
  expect errors(interchange("FTX+@").replace("UNOC", "UNOA")) == [
    `FTX's remark (element 1) is "@", but its format is a1`,
    `"@" isn't in the character set that UNB names`,
  ]
}

fn has_tag(nodes: [Node], tag: Str) -> Bool {
  nodes.any(node => node.name == tag or has_tag(node.children, tag))
}

// About half of the headings that these nodes allow, such as "AAA" and "AAA in G1".
fn random_headings(edit rng: random.Rng, nodes: [Node], suffix: Str) -> List<Text> {
  var headings = List<Text>()
  for tag in model_tags {
    if has_tag(nodes, tag) and rng.below(2) == 0 { headings.push(tag + suffix) }
  }

  for node in nodes {
    headings.append(random_headings(edit rng, node.children, " in {node.name}"))
  }

  headings
}

// Each layout has one required field, named after its heading, so a bare tag's error names the
// layout that it took. This works those errors out from the structure that's found without layouts.
fn model_errors(bare: validation.Findings, headings: [Text]) -> List<Problem> {
  var problems = List<Problem>(), trail = List<Text>()
  for at, row in bare.rows {
    trail.truncate(row.depth - row.headings.size)
    trail.extend(row.headings)
    each = bare.segments[at]
    tag = each.tag.utf8_lossy()
    own = bare.problems.filter(problem => problem.offset == each.offset)
    is_stray = own.any(problem => problem.message.starts_with("{tag} is"))
    var candidates: List<Text> = [tag]
    if not is_stray {
      candidates.append(trail.map(group => "{tag} in {group.cut('[').0}"))
    }

    problems.append(own)
    if candidates.last_where(heading => headings.has(heading)) is some(chosen) {
      problems.push(each.problem_at(0, "{tag}'s {chosen.replace(" ", "-")} (element 1) is missing"))
    }
  }

  problems
}

test "layouts only add errors, each by the innermost layout, however a message is damaged" (
  seed: u64,
) {
  set_time_limit(120s)
  var rng = random.new(seed)
  nodes = random_nodes(edit rng, "G", 3) + random_nodes(edit rng, "H", 2)
  headings = random_headings(edit rng, nodes, "")
  layouts = headings.map(heading => "/layout {heading}/ {heading.replace(" ", "-")} M a1").join("")
  rules = table_file_of("UNH M 1/{table_lines(nodes, "")}UNT M 1{layouts}")
  var tags = random_message(edit rng, nodes)
  tags.truncate(60)
  for _ in 0..4 {
    input = interchange(tags.join(" "))
    bare = validation.validate(rules.table, input)
    found = validation.validate(rules.table, input, rules.layouts)
    expect found.rows == bare.rows
    expect described(found.problems) == described(model_errors(bare, headings))

    // A run of segments is replaced by one from elsewhere in the message. Either may be empty.
    (from, to) = (rng.below(tags.size + 1), rng.below(tags.size + 1))
    run = copy tags[from..].first_items(rng.below(4))
    tags.replace_range(to, min(to + rng.below(3), tags.size), run)
  }
}
