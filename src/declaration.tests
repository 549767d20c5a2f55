import ./helpers { table_of }
import ./reader

const lines: Str =
  "BGM M 1/UNS C 1/group ITEM M 2/ CST M 1/ FTX M 1/ group TAX C 9/  TAX M 1/UNS C 1"

// Each error, after the tag of the segment that it points to.
fn errors(body: Str, identifier: Str = "CUSDEC:D:96B:UN:NL01") -> List<Text> {
  input = "UNH+1+{identifier}'{body}"
  message = reader.read_segments(input).segments
  var rows = List.filled(message.size, Row { depth: 1 })
  check_declaration(table_of(lines), message, edit rows)
    .map(each => "{input[each.offset..each.offset + 3]}: {each.message}")
}

test "each kind of mistake is reported once, where it is" {
  (body, error) = each(
    ("CST'FTX'", "CST: the message is missing its required segment BGM before this segment"),
    ("BGM'", "UNT: the message is missing its required group ITEM (CST) before this segment"),
    (
      "BGM'CST'FTX'CST'TAX'",
      "TAX: ITEM[2] is missing its required segment FTX before this segment",
    ),
    ("BGM'CST'FTX'FTX'FTX'", "FTX: ITEM[1] has segment FTX more than 1 time"),
    ("BGM'CST'FTX'CST'FTX'CST'FTX'", "CST: the message has group ITEM (CST) more than 2 times"),
    ("BGM'CST'FTX'BGM'", "BGM: BGM is out of place after FTX"),
    ("BGM'CST'XYZ'FTX'", "XYZ: XYZ isn't in the table"),
  )
  expect errors("{body}UNT'") == [error]
}

test "a message that's cut short isn't also blamed for what would have followed" {
  expect errors("BGM'CST'").is_empty()
}

test "the details come before the summary" {
  expect errors("BGM'UNS+D'CST'FTX'UNS+S'UNT'").is_empty()
  expect errors("BGM'CST'FTX'UNS+S'UNT'").is_empty()
  (first, second) = each(("S", "D"), ("D", "D"), ("S", "S"), ("D", "X"))
  expect errors("BGM'UNS+{first}'CST'FTX'UNS+{second}'UNT'")
    == ["UNS: UNS can't start section \"{second}\" here: D comes before S, and each only once"]
}

test "another kind of message isn't checked against the table" {
  identifier = each("INVOIC:D:96B:UN", "CUSDEC:D:96A:UN", "CUSDEC:S:96B:UN", "CUSDEC:D:96B:ZZ")
  expect errors("LIN'UNT'", identifier)
    == ["UNH: the message is \"{identifier}\" and not CUSDEC:D:96B:UN, so the table wasn't applied"]
}
