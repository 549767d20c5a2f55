// Reads the broker's whole table: its entries, and then the layouts that follow them. README.md
// describes the format.
import ./grammar { Grammar }
import ./layout { Layouts }
import ./table_entries
import ./table_layouts
import ./table_lines { Line }

pub data TableFile { table: Grammar, layouts: Layouts }

pub fn parse(text: Str) -> TableFile {
  lines = table_lines.lines_of(text)
  start = layouts_start(lines)
  table = table_entries.parse(lines[..start])
  TableFile { table, layouts: table_layouts.parse(table, lines[start..]) }
}

// The index of the first heading after UNT, or the size if there's none.
fn layouts_start(lines: [Line]) -> Size {
  end = lines.find_where(line => line.first_word() == "UNT") else return lines.size
  gap = lines[end..].find_where(line => line.first_word() == "layout") else return lines.size
  end + gap
}
