// The broker's table of segment order, nesting, required entries and repeat limits. README.md
// describes its format.
import ./envelope
import ./segment
import ./table_lines { Line, TableError }

pub type Limit = Int where it >= 1

// The parts of a message that a UNS can start.
pub table Section | letter: Str {
  details         | "D"
  summary         | "S"
}

// All that the table sees of a segment.
pub data Token { tag: [u8], section: Section? = none }

// A segment, or a group of them. A group's `tag` and `section` are those of its first segment,
// which opens it.
pub data Entry {
  name: Text,
  tag: Text,
  is_required: Bool,
  limit: Limit,
  group: Size? = none,
  section: Section? = none,  // only for a UNS, in a table that has exactly two
}

pub fn Entry.accepts(self, token: Token) -> Bool {
  @tag.bytes == token.tag
    and (token.section is none or @section is none or token.section == @section)
}

pub fn Entry.title(self) -> Text {
  if @group is none { "segment {@tag}" } else { "group {@name} ({@tag})" }
}

// The first entry is always a segment that's required exactly once. Only the message has no parent.
pub data Group { name: Text, parent: Size? = none, entries: List<Entry> = [] }

// The group's second segment can take the entries `1..result` without passing a required one.
pub fn Group.second_entries_end(self) -> Size {
  if @entries[1..].find_where(entry => entry.is_required) is some(at) {
    at + 2
  } else {
    @entries.size
  }
}

// Entries refer to groups by their index here. Group 0 is the message, from UNH to UNT.
pub type Grammar { pub readonly groups: List<Group> }
  // Proofs rely on these, so they're checked when a table has been read.
  where every number, group in groups {
    group.entries.first() is some(first)
      and first.is_required
      and first.limit == 1
      and first.group is none
      and (if group.parent is some(outer) { outer < number } else { number == 0 })
      and every index, entry in group.entries {
        if entry.group is some(inner) {
          0 < inner < groups.size
            and groups[inner].parent == number
            and groups[inner].entries.size > 0
            and entry.tag == groups[inner].entries[0].tag
            and entry.section == groups[inner].entries[0].section
            and entry.tag != "UNT"
        } else {
          entry.tag != "UNT" or (number == 0 and index == group.entries.size - 1)
        }
      }
  }

// The group, and then each one around it, as far as the message.
pub fn Grammar.outward_from(self, group: Size) -> List<Size> {
  claim result.first() == group
  claim every at, each in result {
    each < @groups.size and @groups[each].parent == result.get(at + 1)
  }

  var found: List<Size> = [group], inner = group
  while @groups[inner].parent is some(outer) {
    invariant found.last() == inner

    found.push(outer)
    inner = outer
  }

  found
}

// Whether the tag is in the group, at any depth.
pub fn Grammar.holds(self, group: Size, tag: Str) -> Bool {
  for number, each in @groups {
    if each.entries.any(entry => entry.tag == tag) and @outward_from(number).has(group) {
      return true
    }
  }

  false
}

// A group that's still being read. `indent` is that of its entries, and is unknown until the first.
data Level { group: Size, line: Int, indent: Size? }

data Position { group: Size, index: Size }

type Parser {
  groups: List<Group>,
  levels: List<Level>,
  uns_entries: List<Position> = [],  // in the order of their lines
  line: Int = 1,
  is_finished: Bool = false,
}

pub fn parse(lines: [Line]) -> Grammar {
  var parser = Parser {
    groups: [Group { name: "the message" }],
    levels: [Level { group: 0, line: 1, indent: 0 }],
  }

  for line in lines {
    parser.line = line.number
    parser.add_line(line)
  }

  if not parser.is_finished { parser.refuse("the table has to end with UNT M 1") }
  if parser.uns_entries is [first, second] {
    parser.set_section(first, :details)
    parser.set_section(second, :summary)
  }

  Grammar { groups: take parser.groups }
}

fn Parser.set_section(edit self, at: Position, section: Section) {
  @groups[at.group].entries[at.index].section = section
  if at.index > 0 { return }
  for edit parent in @groups {
    for edit entry in parent.entries {
      if entry.group == at.group { entry.section = section }
    }
  }
}

fn Parser.refuse(self, message: Str) -> never { fail TableError { line: @line, message } }

fn Parser.add_line(edit self, line: Line) {
  if @is_finished { @refuse("nothing can follow UNT") }
  parent = @parent_at(line.indent)
  match line.words() {
    ["group", name, status, limit] =>
      @add_group(parent, @entry(name, line.is_required(status), limit))
    [tag, status, limit] if tag != "group" =>
      @add_segment(parent, @entry(tag, line.is_required(status), limit))
    else => @refuse(`expected a line such as "DTM C 5" or "group SG1 M 99"`)
  }
}

// Returns the group that a line with this indent is in, and leaves any that are deeper.
fn Parser.parent_at(edit self, indent: Size) -> Size {
  last = @levels.size - 1
  if @levels[last].indent is none {
    if @levels[last - 1].indent is some(outer) and indent <= outer {
      fail TableError { line: @levels[last].line, message: "a group needs indented lines below it" }
    }

    @levels[last].indent = indent
  }

  depth = @levels.find_where(level => level.indent == indent)
    else @refuse("this line's indent doesn't match any group that's open")
  @levels.truncate(depth + 1)
  @levels[depth].group
}

fn Parser.entry(self, name: Str, is_required: Bool, limit: Str) -> Entry {
  number = parse_limit(limit) else @refuse("the repeat limit has to be a whole number, from 1 up")
  Entry { name, tag: name, is_required, limit: number }
}

fn parse_limit(text: Str) -> Limit? { Limit.of(try text.parse_digits(10)) }

fn Parser.add_group(edit self, parent: Size, entry: Entry) {
  if @groups[parent].entries.is_empty() { @refuse_start(parent) }
  if not table_lines.is_name(entry.name) {
    @refuse("a group's name can only have letters, digits, _ and -")
  }

  if @groups.any(group => group.name == entry.name) {
    @refuse("there's already a group {entry.name}")
  }

  group = @groups.size
  @groups[parent].entries.push(Entry { ..entry, group })
  @groups.push(Group { name: entry.name, parent })
  @levels.push(Level { group, line: @line, indent: none })
}

fn Parser.add_segment(edit self, parent: Size, entry: Entry) {
  if not segment.is_tag(entry.tag) { @refuse("a tag has to be three capital letters or digits") }
  is_first = @groups[parent].entries.is_empty()
  is_once = entry.is_required and entry.limit == 1
  if is_first and (not is_once or (parent == 0 and entry.tag != "UNH")) { @refuse_start(parent) }

  if entry.tag == "UNT" {
    if parent != 0 or not is_once { @refuse("UNT has to be UNT M 1, outside every group") }
    @is_finished = true
  } else if (envelope.is_header_or_trailer(entry.tag) or entry.tag == "UNA")
      and not (is_first and parent == 0) {
    @refuse("{entry.tag} can't be inside a message")
  }

  if entry.tag == "UNS" {
    @uns_entries.push(Position { group: parent, index: @groups[parent].entries.size })
  }

  @groups[parent].entries.push(entry)
  if is_first and parent != 0 {
    edit siblings = @groups[@levels[@levels.size - 2].group].entries
    siblings[siblings.size - 1].tag = entry.tag
  }
}

fn Parser.refuse_start(self, group: Size) -> never {
  if group == 0 { @refuse("the table has to start with UNH M 1") }
  @refuse("a group has to start with a segment that's M 1")
}
