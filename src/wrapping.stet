// Files that are wrapped at a fixed width. Their lines are joined before they're checked, so no
// check has to know about the wrapping.
import ./reader { line_breaks }

// Takes out every line break, except those that the file starts with. Without those, a byte order
// mark on a later line would start the file, and get another error than it does unjoined.
pub fn join_lines(file: [u8]) -> List<u8> {
  start = file.skip(0, line_breaks)
  var text = copy file[..start]
  for at in start..file.size {
    if not line_breaks.has(file[at]) { text.push(file[at]) }
  }

  text
}
