// Whole files, against the sample table.
import ./helpers { interchange, table_of }
import ./report
import ./samples { rules, valid, with_errors }

fn is_accepted(table: Grammar, input: [u8]) -> Bool { validate(table, input).is_valid() }

fn headings(findings: Findings) -> Text { findings.rows.flat_map(row => row.headings).join(" ") }

test "the valid sample's segments land in their groups" {
  findings = validate(rules.table, valid, rules.layouts)
  expect findings.is_valid()
  expect headings(findings)
    == `interchange "IC1001" message "DEC1" SG1[1] SG6[1] SG8[1] SG9[1] `
      + "SG30[1] SG31[1] SG32[1] SG33[1] SG41[1] SG30[2] SG33[1] SG49[1]"

  for (tag, depths) in [("DTM", "2 3 4"), ("FTX", "3 5 3"), ("MOA", "3 4 4 4 3")] {
    var found = List<Text>()
    for at, row in findings.rows {
      if findings.segments[at].tag == tag.bytes { found.push("{row.depth}") }
    }

    expect found.join(" ") == depths
  }
}

test "the faulty sample's errors are all found" {
  findings = validate(rules.table, with_errors, rules.layouts)
  expect report.errors_and_verdict("f", findings) == """
    f:6:19: error: the tag "s wrenches" isn't three capital letters or digits
      in interchange "IC1002" > message "DEC2" > SG30[1], segment 6
    f:8:1: error: SG30[2] is missing its required segment FTX before this segment
      in interchange "IC1002" > message "DEC2" > SG30[2] > SG33[1], segment 8
    f:10:1: error: UNT's count is "9", but the message has 10 segments
      in interchange "IC1002" > message "DEC2", segment 10
    f:11:1: error: UNZ's reference is "IC1020", but UNB's is "IC1002"
      in interchange "IC1002"
    f: invalid, 4 errors

    """
}

test "the sample's layouts catch an unescaped plus, an amount in words and a 13th month" {
  (from, to, error) = each(
    (
      "Nuts ?+ bolts?: grade 8.8:Zinc plated??",
      "Nuts + bolts",
      "FTX's elements go on past number 4, which has to be the last",
    ),
    (
      "38:1200",
      "38:TWELVE",
      `MOA's amount (element 1, component 2) is "TWELVE", but its format is n..18`,
    ),
    (
      "137:20270106",
      "137:20271306",
      `DTM's date (element 1, component 2) is "20271306", but there's no such date in form 102`,
    ),
  )
  input = valid.replace(from, to)
  expect validate(rules.table, input, rules.layouts).problems.map(each => each.message) == [error]
  expect is_accepted(rules.table, input)
}

test "an unescaped separator passes if the pieces happen to fit" {
  expect validate(rules.table, valid.replace("Keep dry", "Keep: dry"), rules.layouts).is_valid()
}

test "the other mistakes that README.md lists among its limits do pass" {
  input = each(
    valid.replace("Keep dry", "Café"),
    valid.replace("UNA:+.? '\n", "").replace("38:1200", "38:1,200"),
    valid.replace("CST+1+", "CST+-1.5+"),
    valid.replace("Keep dry", "Keep? dry"),
    valid.replace("Zinc plated??", "BOLTS 5'MEA").replace("UNT+25", "UNT+26"),
    valid.replace("137:20270106:102", "137:20271399"),
  )
  expect input != valid and validate(rules.table, input, rules.layouts).is_valid()
}

test "a stray UNB hides the rest of a file that has its own terminator, but the file fails" {
  findings = validate(rules.table, valid.replace("'", "~").replace("Keep dry", "D~UNB, ROSSO"))
  expect findings.segments.last()?.tag.starts_with("UNB, ROSSO") == true
  expect not findings.is_valid()
}

test "a file whose lines end with CR alone gets the same report" {
  (table, input) = (rules.table, with_errors.replace("\n", "\r"))
  expect report.errors_and_verdict("f", validate(table, input))
    == report.errors_and_verdict("f", validate(table, with_errors))
}

test "each kind of check can fail a file by itself" {
  (from, to) = each(
    ("? '\n", "?*'\n"),
    ("Keep dry", "Keep\tdry"),
    ("0900", "900"),
    ("UNS+S", "UNS+D"),
    ("DTM+137", "DTX+137"),
  )
  expect validate(rules.table, valid.replace(from, to)).problems.size == 1
}

test "CNT isn't compared with the contents" {
  input = valid.replace("UNS+S'", "UNS+S'CNT+5:99'").replace("UNT+25", "UNT+26")
  expect is_accepted(rules.table, input)
}

test "a space in a version 4 UNA means that there's no repetition separator" {
  input = valid.replace("UNOC:3", "UNOC:4").replace("+270106", "+20270106").replace("dry", "2*3")
  expect is_accepted(rules.table, input)
}

test "a group isn't opened without its first segment if that blames no fewer" {
  expect validate(rules.table, valid.replace("PCI", "PCX")).problems.map(each => each.message)
    == ["PCX isn't in the table", "FTX is out of place after PAC"]
}

test "a lost CST is one error, at the segment after it" {
  input = valid.replace("CST+1+73181500'\n", "").replace("UNT+25", "UNT+24")
  expect report.errors_and_verdict("f", validate(rules.table, input)) == """
    f:13:1: error: SG30[1] is missing its required segment CST before this segment
      in interchange "IC1001" > message "DEC1" > SG30[1], segment 11
    f: invalid, 1 error

    """
}

test "a mistake in the first goods item isn't blamed on those after it" {
  (first, later) = ("FTX {"TAX MOA GIS ".repeat(3)}", "CST FTX PAC DOC TAX MOA ".repeat(20))
  input = interchange("BGM UNS+D CTS {first}{later}UNS+S")
  findings = validate(rules.table, input)
  expect not findings.is_valid()
  expect findings.problems.count(each => input[each.offset..].starts_with("PAC")) == 0
  expect headings(findings).contains("SG30[20]")
}

test "a word that starts like UNA or UNB isn't taken for one" {
  word = each("UNASSEMBLED", "UNBLEACHED")
  input = valid.replace("?", "\\").replace("Keep dry", "GOODS '{word}")
  expect validate(rules.table, input).problems.map(each => each.message) == [
    "the tag \"{word}\" isn't three capital letters or digits",
    `UNT's count is "25", but the message has 26 segments`,
  ]
}

test "several interchanges, with or without functional groups, can share a file" {
  group = "UNG+CUSDEC+A+B+270106:0900+G1+UN+D:96B'"
  grouped = valid.replace("UNH", "{group}UNH").replace("UNZ", "UNE+1+G1'UNZ")
  input = concat([valid, grouped.replace("IC1001", "IC1002")])
  findings = validate(rules.table, input)
  expect findings.is_valid() and findings.message_count == 2
  expect not is_accepted(rules.table, input.replace("UNG+CUSDEC", "UNG+INVOIC"))
}

test "a file that's cut short anywhere fails" {
  table = rules.table
  for size in 0..valid.trim_end().size { expect not is_accepted(table, valid[..size]) }
}

test "a file fails if any segment is lost or doubled" {
  (table, lines) = (rules.table, valid.lines())
  for at in 1..lines.size {
    expect not is_accepted(table, concat(lines[..at] + lines[at + 1..]))
    expect not is_accepted(table, concat(lines[..=at] + lines[at..]))
  }
}

table Piece  | text: Str {
  word       | "TEA"
  plus       | "+"
  colon      | ":"
  apostrophe | "'"
  question   | "?"
  bar        | "|"
  hash       | "#"
  tilde      | "~"
  trailer    | "'UNT+25+DEC1'"
  advice     | "UNA:+.? '"
}

test "no description changes the structure" (pieces: List<Piece>, has_own_separators: Bool) {
  description = pieces.map(piece => piece.text).join("")
  special: Str = if has_own_separators { "|^#~" } else { ":+?'" }
  var escaped = List<u8>(), file = copy valid
  for byte in description.bytes {
    if special.has(byte) { escaped.push(special[2]) }
    escaped.push(byte)
  }

  for edit byte in file {
    if ":+?'".find(byte) is some(at) { byte = special[at] }
  }

  input = file.replace("Keep dry", escaped)
  (findings, before) = (validate(rules.table, input), validate(rules.table, valid))
  expect findings.is_valid() and findings.rows == before.rows
  expect findings.segments[15].elements()[4] == [copy description.bytes]
}

type Damage =
  | overwrite(at: u16, byte: u8)
  | insert(at: u16, piece: Piece)
  | move_line(from: u8, to: u8)

test "any damaged file gets a report" (damages: List<Damage>) {
  var input = copy valid
  for damage in damages {
    match damage {
      :overwrite(at, byte) => input[Int(at) % input.size] = byte
      :insert(at, piece) => {
        place = Int(at) % input.size
        input.replace_range(place, place, copy piece.text.bytes)
      }
      :move_line(from, to) => {
        var lines = input.split_inclusive('\n')
        line = lines.remove(Int(from) % lines.size)
        lines.insert(Int(to) % (lines.size + 1), line)
        input = concat(lines)
      }
    }
  }

  findings = validate(rules.table, input, rules.layouts)
  expect report.structure(findings).lines().size >= findings.segments.size
  errors = report.errors_and_verdict("f", findings).lines()
  expect errors.count(line => line.starts_with("f:") and line.contains(": error: "))
    == findings.problems.size
}

// An interchange with each of its service segments' required values between < and >.
fn marked_interchange(version: Int) -> Text {
  (date, kind, agency): (Str, Str, Str) = if version == 4 {
    ("20270106", "", "")
  } else {
    ("270106", "<CUSDEC>", "<UN>")
  }

  "UNB+<UNOA>:<{version}>+<A>+<B>+<{date}>:<0900>+<I>+<PASS>:AA'"
    + "UNG+{kind}+<A>:ZZ+<B>:ZZ+<{date}>:<0900>+<G>+{agency}+<D>:<96B>'"
    + "UNH+<M>+<CUSDEC>:<D>:<96B>:<UN>++<1>:C'UNS+<D>'UNT+<3>+<M>'UNE+<1>+<G>'UNZ+<1>+<I>'"
}

// The errors about single values. Those that compare one with another quote it as it is.
fn value_errors(marked: Str) -> List<Text> {
  table = table_of("UNS C 1")
  validate(table, marked.replace("<", "").replace(">", "")).problems
    .map(each => each.message)
    .filter(error => ["(element ", "character set", "syntax version"].any(w => error.contains(w)))
}

test "each required value of a service segment is as missing with spaces as it is with nothing" {
  marked = marked_interchange(each(3, 4))
  expect value_errors(marked).is_empty()
  for start in 0..marked.size {
    if marked[start] != '<' { continue }
    (before, after) = (marked[..start], marked[start + marked[start..].find_or_end('>')..])
    missing = value_errors(before + after)
    expect not missing.is_empty()
    for spaces in [" ", "? ", " ".repeat(40)] {
      expect value_errors("{before}{spaces}{after}") == missing
    }
  }
}
