import ./helpers { table_file_of }
import ./samples
import ./table_lines { lines_of }

test "indents nest the groups, and each group takes the tag that opens it" {
  text = "\u{feff}UNH M 1 # start\r\n\ngroup A M 9\n  RFF\tM 1\n  group B C 2\n     PAC M 1\nRFF C 3\nUNT M 1"
  groups = parse(lines_of(text)).groups
  expect groups.map(group => group.entries.map(entry => entry.name))
    == [["UNH", "A", "RFF", "UNT"], ["RFF", "B"], ["PAC"]]
  expect groups[0].entries[1]
    == Entry { name: "A", tag: "RFF", is_required: true, limit: 9, group: 1 }
  expect groups[1].entries[1]
    == Entry { name: "B", tag: "PAC", is_required: false, limit: 2, group: 2 }
}

test "the sample table is accepted" { expect samples.rules.table.groups.size == 18 }

fn refusal(text: Str) -> Text {
  _ = table_file_of(text) catch e { return "{e.line}: {e.message}" }
  "accepted"
}

test refusal {
  ""                                         => "1: the table has to end with UNT M 1"
  "UNH M 1/BGM M 1"                          => "2: the table has to end with UNT M 1"
  "BGM M 1"                                  => "1: the table has to start with UNH M 1"
  "group A M 1"                              => "1: the table has to start with UNH M 1"
  "UNH M 1/UNT M 1/BGM M 1"                  => "3: nothing can follow UNT"
  "UNH M 1/UNT C 1"                          => "2: UNT has to be UNT M 1, outside every group"
  "UNH M 1/group A M 1/ UNT M 1"             => "3: UNT has to be UNT M 1, outside every group"
  "UNH M 1/UNZ M 1"                          => "2: UNZ can't be inside a message"
  "UNH M 1/UNH M 1"                          => "2: UNH can't be inside a message"
  "UNH M 1/bgm M 1"                          => "2: a tag has to be three capital letters or digits"
  "UNH M 1/BGM R 1"                          => "2: the status has to be M (required) or C (conditional)"
  "UNH M 1/BGM M 0"                          => "2: the repeat limit has to be a whole number, from 1 up"
  "UNH M 1/BGM M"                            => `2: expected a line such as "DTM C 5" or "group SG1 M 99"`
  "UNH M 1/\tBGM M 1"                        => "2: indent with spaces, and not with tabs"
  "UNH M 1/SG1 C 9/  RFF M 1"                => "3: this line's indent doesn't match any group that's open"
  "UNH M 1/group A C 9/  RFF M 1/ DTM C 1"   => "4: this line's indent doesn't match any group that's open"
  "UNH M 1/group A C 9/RFF M 1"              => "2: a group needs indented lines below it"
  "UNH M 1/group A C 9/ RFF C 1"             => "3: a group has to start with a segment that's M 1"
  "UNH M 1/group A C 9/ RFF M 2"             => "3: a group has to start with a segment that's M 1"
  "UNH M 1/group A C 9/ group B M 1"         => "3: a group has to start with a segment that's M 1"
  "UNH M 1/group A[1] C 9"                   => "2: a group's name can only have letters, digits, _ and -"
  "UNH M 1/group A C 9/ RFF M 1/group A C 9" => "4: there's already a group A"
}

table Name | text: Str {
  segment  | "RFF"
  trailer  | "UNT"
  header   | "UNH"
  group_a  | "group A"
  group_b  | "group B"
  odd_name | "group UNT"
}

type Indent = Int where 0 <= it <= 2

// A table that got past the parser and broke Grammar's `where` would panic.
test "any lines are either read or refused" (lines: List<(Indent, Name, Bool)>) {
  var text = "UNH M 1/"
  for (indent, name, is_once) in lines {
    text.add("{" ".repeat(indent)}{name.text} {if is_once { "M 1" } else { "C 2" }}/")
    verdict = refusal("{text}UNT M 1")
    expect verdict == "accepted" or verdict.contains(": ")
  }
}

test "a group may be named like a trailer" {
  expect refusal("UNH M 1/group UNT M 1/ RFF M 1/UNT M 1") == "accepted"
}
