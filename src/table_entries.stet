// Reads the table's entries, from UNH to UNT.
import ./envelope
import ./grammar { Entry, Grammar, Group, Limit, Section }
import ./segment
import ./table_lines { Line, TableError }

// What one line says. A segment's `name` is its tag.
data Item { line: Line, is_group: Bool, name: Str, is_required: Bool, limit: Limit }

// A group that's still being read, and the indent of its entries.
data Level { group: Size, indent: Size }

type Parser {
  groups: List<Group> = [Group { name: "the message" }],
  levels: List<Level> = [Level { group: 0, indent: 0 }],
  sections: Map<Int, Section>,  // by the number of the UNS line that starts each
  heading: Item? = none,        // a group's line, until its first segment is read
  is_finished: Bool = false,
}

pub fn parse(lines: [Line]) -> Grammar {
  var parser = Parser { sections: sections_by_line(lines) }
  for line in lines {
    if parser.heading.take() is some(heading) {
      parser.open_group(heading, line)
    } else {
      parser.add_line(line)
    }
  }

  if not parser.is_finished {
    fail TableError {
      line: lines.last()?.number else 1,
      message: "the table has to end with UNT M 1",
    }
  }

  Grammar(take parser.groups)
}

// The letters only decide places in a table that has exactly two UNS lines.
fn sections_by_line(lines: [Line]) -> Map<Int, Section> {
  [first, second] = lines.filter(line => line.first_word() == "UNS") else return Map()
  Map.of_pairs([(first.number, Section.details), (second.number, Section.summary)])
}

fn parse_item(line: Line) -> Item {
  (is_group, name, status, digits) = match line.words() {
    ["group", name, status, digits] => (true, name, status, digits)
    [tag, status, digits] if tag != "group" => (false, tag, status, digits)
    else => line.refuse(`expected a line such as "DTM C 5" or "group SG1 M 99"`)
  }

  is_required = line.is_required(status)
  limit =
    parse_limit(digits) else line.refuse("the repeat limit has to be a whole number, from 1 up")
  Item { line, is_group, name, is_required, limit }
}

fn parse_limit(text: Str) -> Limit? { Limit.of(try text.parse_digits(10)) }

fn Parser.add_line(edit self, line: Line) {
  from line

  if @is_finished { line.refuse("nothing can follow UNT") }
  depth = @levels.find_where(level => level.indent == line.indent)
    else line.refuse("this line's indent doesn't match any group that's open")
  @levels.truncate(depth + 1)

  (parent, item) = (@levels[depth].group, parse_item(line))
  if item.is_group { @add_heading(parent, item) } else { @add_segment(parent, item) }
}

fn Parser.add_heading(edit self, parent: Size, item: Item) {
  from item

  line = item.line
  if @groups[parent].entries.is_empty() { refuse_start(line, parent) }
  if not table_lines.is_name(item.name) {
    line.refuse("a group's name can only have letters, digits, _ and -")
  }

  if @groups.any(group => group.name == item.name) {
    line.refuse("there's already a group {item.name}")
  }

  @heading = item
}

// A group's entry has the tag and the section of its first segment, so it's made once that's read.
fn Parser.open_group(edit self, heading: Item, first_line: Line) {
  from first_line

  if first_line.indent <= heading.line.indent {
    heading.line.refuse("a group needs indented lines below it")
  }

  (parent, group) = (@levels[@levels.size - 1].group, @groups.size)
  @groups.push(Group { name: heading.name, parent })
  @levels.push(Level { group, indent: first_line.indent })
  @add_line(first_line)

  first = @groups[group].entries[0]
  @groups[parent].entries.push(Entry {
    name: heading.name,
    tag: first.tag,
    is_required: heading.is_required,
    limit: heading.limit,
    group,
    section: first.section,
  })
}

fn Parser.add_segment(edit self, parent: Size, item: Item) {
  Item { line, name: tag, is_required, limit, .. } = item
  if not segment.is_tag(tag) {
    line.refuse("a tag has to be three capital letters or digits")
  }

  is_first = @groups[parent].entries.is_empty()
  is_once = is_required and limit == 1
  if is_first and (not is_once or (parent == 0 and tag != "UNH")) { refuse_start(line, parent) }

  if tag == "UNT" {
    if parent != 0 or not is_once { line.refuse("UNT has to be UNT M 1, outside every group") }
    @is_finished = true
  } else if (envelope.is_header_or_trailer(tag) or tag == "UNA")
      and not (is_first and parent == 0) {
    line.refuse("{tag} can't be inside a message")
  }

  section = @sections.get(line.number)
  @groups[parent].entries.push(Entry { name: tag, tag, is_required, limit, section })
}

fn refuse_start(line: Line, group: Size) -> never {
  if group == 0 { line.refuse("the table has to start with UNH M 1") }
  line.refuse("a group has to start with a segment that's M 1")
}
