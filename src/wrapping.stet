// Files that are wrapped at a fixed width. Their lines are joined before they're checked, so no
// check has to know about the wrapping.
import ./reader { line_breaks }

pub spec fn is_break(byte: u8) -> Bool { byte is '\n' | '\r' }

// The file without any break that comes after something other than a break.
pub spec fn joined(file: [u8]) -> [u8] {
  if every byte in file { is_break(byte) } { return file }
  last = file[file.size - 1]
  joined(file[..file.size - 1]) + if is_break(last) { [] } else { [last] }
}

// Whether the byte at `at` in the file is the very one that's at `offset` once it's joined.
pub spec fn is_same_byte(file: [u8], at: Int, offset: Int) -> Bool {
  0 <= at < file.size
    and joined(file[..at]).size == offset
    and joined(file[..at + 1]).size == offset + 1
}

// Takes out every line break, except those that the file starts with. Without those, a byte order
// mark on a later line would start the file, and get another error than it does unjoined.
pub fn join_lines(file: [u8]) -> List<u8> {
  claim result == joined(file)

  start = file.skip(0, line_breaks)
  var text = copy file[..start]
  for at in start..file.size {
    if not line_breaks.has(file[at]) { text.push(file[at]) }
  }

  text
}

// Where the bytes at these offsets in `join_lines(file)` are in the file itself.
pub fn offsets_in_file(file: [u8], offsets: [Size]) -> List<Size> {
  require offsets.is_sorted()
  claim result.size == offsets.size
  claim every i, offset in offsets {
    if offset < joined(file).size { is_same_byte(file, result[i], offset) }
  }

  start = file.skip(0, line_breaks)
  var found = List<Size>(), in_file = start, in_text = start
  for done, offset in offsets {
    invariant in_text == if done == 0 { start } else { max(start, offsets[done - 1]) }
    invariant found.size == done

    while in_text < offset {
      invariant is_cursor(file, start, in_file, in_text)

      next = file.skip(in_file + 1, line_breaks)
      proof breaks_add_nothing(file, in_file, next)
      in_file = next
      in_text += 1
    }

    found.push(if offset < start { offset } else { in_file })
  }

  found
}

// The walk has passed `in_text` bytes of the joined text, and hasn't stopped on a break.
spec fn is_cursor(file: [u8], start: Int, in_file: Int, in_text: Int) -> Bool {
  0 <= start <= in_file <= file.size
    and joined(file[..in_file]).size == in_text
    and (in_file == file.size or not is_break(file[in_file]))
}

proof fn breaks_add_nothing(file: [u8], at: Int, end: Int) {
  require 0 <= at < end <= file.size and not is_break(file[at])
  require every i in at + 1..end { is_break(file[i]) }
  claim joined(file[..end]).size == joined(file[..at]).size + 1

  if end > at + 1 { breaks_add_nothing(file, at, end - 1) }
}

// Joining loses nothing but line breaks, and adds and moves nothing.
pub proof fn only_breaks_are_lost(file: [u8]) {
  claim joined(file).filter(byte => not is_break(byte)) == file.filter(byte => not is_break(byte))

  if file.size > 0 { only_breaks_are_lost(file[..file.size - 1]) }
}

// Wherever a line is cut, the same text is checked.
pub proof fn a_cut_changes_nothing(before: [u8], cut: u8, after: [u8]) {
  require is_break(cut) and any byte in before { not is_break(byte) }
  claim joined(before + [cut] + after) == joined(before + after)

  if after.size > 0 { a_cut_changes_nothing(before, cut, after[..after.size - 1]) }
}
