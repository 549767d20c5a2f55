import ./grammar { Grammar }
import ./problem { Problem }
import ./table_file

// Each problem as "offset: message".
pub fn described(problems: [Problem]) -> List<Text> {
  problems.map(each => "{each.offset}: {each.message}")
}

// The table that has these lines between UNH and UNT. A slash stands for a line break.
pub fn table_of(lines: Str) -> Grammar {
  table_file.parse("UNH M 1\n{lines.replace("/", "\n")}\nUNT M 1").table
}
