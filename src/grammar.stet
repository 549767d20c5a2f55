// The broker's table of segment order, nesting, required entries and repeat limits, in the form
// that the checks and their proofs use. table_entries.stet reads it from the file.

pub type Limit = Int where it >= 1

// The parts of a message that a UNS can start.
pub table Section | letter: Str {
  details         | "D"
  summary         | "S"
}

// All that the table sees of a segment.
pub data Token { tag: [u8], section: Section? = none }

// A segment, or a group of them. A group's `tag` and `section` are those of its first segment,
// which opens it.
pub data Entry {
  name: Text,
  tag: Text,
  is_required: Bool,
  limit: Limit,
  group: Size? = none,
  section: Section? = none,  // only for a UNS, in a table that has exactly two
}

pub fn Entry.accepts(self, token: Token) -> Bool {
  @tag.bytes == token.tag
    and (token.section is none or @section is none or token.section == @section)
}

pub fn Entry.title(self) -> Text {
  if @group is none { "segment {@tag}" } else { "group {@name} ({@tag})" }
}

// The first entry is always a segment that's required exactly once. Only the message has no parent.
pub data Group { name: Text, parent: Size? = none, entries: List<Entry> = [] }

// The group's second segment can take the entries `1..result` without passing a required one.
pub fn Group.second_entries_end(self) -> Size {
  if @entries[1..].find_where(entry => entry.is_required) is some(at) {
    at + 2
  } else {
    @entries.size
  }
}

// Entries refer to groups by their index here. Group 0 is the message, from UNH to UNT.
pub type Grammar { pub readonly groups: List<Group> }
  // Proofs rely on these, so they're checked when a table has been read.
  where every number, group in groups {
    group.entries.first() is some(first)
      and first.is_required
      and first.limit == 1
      and first.group is none
      and (if group.parent is some(outer) { outer < number } else { number == 0 })
      and every index, entry in group.entries {
        if entry.group is some(inner) {
          0 < inner < groups.size
            and groups[inner].parent == number
            and groups[inner].entries.size > 0
            and entry.tag == groups[inner].entries[0].tag
            and entry.section == groups[inner].entries[0].section
            and entry.tag != "UNT"
        } else {
          entry.tag != "UNT" or (number == 0 and index == group.entries.size - 1)
        }
      }
  }

pub fn Grammar.new(take groups: List<Group>) -> Grammar { Grammar { groups } }

// The group, and then each one around it, as far as the message.
pub fn Grammar.outward_from(self, group: Size) -> List<Size> {
  claim result.first() == group
  claim every at, each in result {
    each < @groups.size and @groups[each].parent == result.get(at + 1)
  }

  var found: List<Size> = [group], inner = group
  while @groups[inner].parent is some(outer) {
    invariant found.last() == inner

    found.push(outer)
    inner = outer
  }

  found
}

// Whether the tag is in the group, at any depth.
pub fn Grammar.holds(self, group: Size, tag: Str) -> Bool {
  for number, each in @groups {
    if each.entries.any(entry => entry.tag == tag) and @outward_from(number).has(group) {
      return true
    }
  }

  false
}
