// Builds the tables and the files that the other tests read, and describes what's found in them.
import ./grammar { Grammar }
import ./problem { Problem }
import ./table_file { TableFile }

// Each problem as "offset: message".
pub fn described(problems: [Problem]) -> List<Text> {
  problems.map(each => "{each.offset}: {each.message}")
}

// Reads a table file that's written on one line, with a slash for each line break.
pub fn table_file_of(lines: Str) -> TableFile { table_file.parse(lines.replace("/", "\n")) }

// The table that has these lines between UNH and UNT.
pub fn table_of(lines: Str) -> Grammar { table_file_of("UNH M 1/{lines}/UNT M 1").table }

// An interchange with one message, and a line for each segment. `body` has the segments between UNH
// and UNT, divided by spaces.
pub fn interchange(body: Str) -> Text {
  segments = "UNB+UNOC:3+A+B+270106:0900+I UNH+1+CUSDEC:D:96B:UN {body} "
    + "UNT+{body.words().count() + 2}+1 UNZ+1+I"
  segments.words().map(each => "{each}'\n").join("")
}
