// Files that are wrapped at a fixed width. Their lines are joined before they're checked, so no
// check has to know about the wrapping.
import ./reader { line_breaks }

// Takes out every line break, except those that the file starts with. Without those, a byte order
// mark on a later line would start the file, and get another error than it does unjoined.
pub fn join_lines(file: [u8]) -> List<u8> {
  start = file.skip(0, line_breaks)
  var text = copy file[..start]
  for at in start..file.size {
    if not line_breaks.has(file[at]) { text.push(file[at]) }
  }

  text
}

// Where the bytes at these offsets in `join_lines(file)` are in the file itself.
pub fn offsets_in_file(file: [u8], offsets: [Size]) -> List<Size> {
  require offsets.is_sorted()

  start = file.skip(0, line_breaks)
  var found = List<Size>(), in_file = start, in_text = start
  for offset in offsets {
    while in_text < offset {
      in_file = file.skip(in_file + 1, line_breaks)
      in_text += 1
    }

    found.push(if offset < start { offset } else { in_file })
  }

  found
}
