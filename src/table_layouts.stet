// Reads the layouts that follow the table's entries.
import ./format { Format }
import ./grammar { Grammar }
import ./layout { Element, Field, Layouts, Meaning }
import ./service
import ./table_lines { Line }

pub fn parse(table: Grammar, lines: [Line]) -> Layouts {
  var layouts: Layouts = Map()
  for block in blocks(lines) {
    (tag, group) = parse_heading(table, block.line)
    edit by_group = layouts.get_or_insert(tag, Map())
    if by_group.has(group) {
      block.line.refuse("there's already a layout with this heading")
    }

    if block.below.is_empty() { block.line.refuse("a layout needs indented lines below it") }
    by_group[group] = blocks(block.below).map(element => parse_element(element))
  }

  layouts
}

// A line, and those that are indented below it.
data Block { line: Line, below: [Line] }

fn blocks(lines: [Line]) -> List<Block> {
  var found = List<Block>(), rest = lines
  while rest.first() is some(line) {
    if line.indent != lines[0].indent {
      line.refuse("this line's indent doesn't match the lines above it")
    }

    size = rest[1..].find_where(next => next.indent <= line.indent) else (rest.size - 1)
    found.push(Block { line, below: rest[1..=size] })
    rest = rest[size + 1..]
  }

  found
}

// Returns the tag and the group.
fn parse_heading(table: Grammar, line: Line) -> (List<u8>, Size) {
  if line.indent > 0 { line.refuse("a layout's heading can't be indented") }
  words = line.words()
  group = match words {
    ["layout", _] => 0
    ["layout", _, "in", name] =>
      table.groups.find_where(each => each.name == name) else line.refuse("there's no group {name}")
    else => line.refuse(`expected a line such as "layout DTM" or "layout CST in SG30"`)
  }

  tag = words[1]
  if service.is_service_tag(tag) {
    line.refuse("{tag} is a service segment, so its layout is fixed")
  }

  if not table.holds(group, tag) {
    line.refuse("{tag} isn't in {if group == 0 { "the table" } else { words[3] }}")
  }

  (copy tag.bytes, group)
}

fn parse_element(block: Block) -> Element {
  ["composite", status] =
    block.line.words() else return layout.simple(parse_field(block, is_last: true))

  is_required = block.line.is_required(status)
  if block.below.is_empty() {
    block.line.refuse("a composite needs indented lines below it")
  }

  fields = blocks(block.below)
  var components = List<Field>()
  for at, field in fields {
    components.push(parse_field(field, is_last: at == fields.size - 1))
  }

  Element { is_required, components }
}

// `is_last` means that no component follows it in its element.
fn parse_field(block: Block, is_last: Bool) -> Field {
  line = block.line
  words = line.words()
  meaning: Meaning = match words {
    [_, _, _] => :unchecked
    [_, _, _, "dated"] => :dated
    ["composite", _] => line.refuse("a composite can't be inside another")
    else => line.refuse(`expected a line such as "item M n..5" or "composite C"`)
  }

  (name, status, notation) = (words[0], words[1], words[2])
  if not table_lines.is_name(name) {
    line.refuse("a field's name can only have letters, digits, _ and -")
  }

  is_required = line.is_required(status)
  parsed = Format.parse(notation, :number)
    else line.refuse("a format is a, n or an, and then a length from 1 up, as in a3 or an..35")
  if block.below.first() is some(inner) { inner.refuse("nothing can be indented below a field") }
  if meaning is :dated and is_last {
    line.refuse("a dated field needs a next component, to give its form")
  }

  Field { name, format: parsed, is_required, meaning }
}
