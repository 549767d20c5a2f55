import ./reader

fn errors(input: Str) -> List<Text> {
  check_controls(reader.read_segments(input).segments).map(each => each.message)
}

test "a message's count includes UNH and UNT" {
  expect errors("UNH+M'BGM'UNT+3+M'UNH+N'UNT+002+N'").is_empty()
  count = each("2", "4", "", "-3", "3.0", " 3", "?+3", "18446744073709551619")
  expect errors("UNH+M'BGM'UNT+{count}+M'")
    == ["UNT's count is \"{count.replace("?", "")}\", but the message has 3 segments"]
}

test "escaped text doesn't change a count" {
  expect errors("UNH+M'FTX+A?'UNT?+2?+M?'B??'UNT+3+M'").is_empty()
}

test "references are compared exactly, as ordinary text" {
  expect errors("UNH+A?+?B'UNT+2+A?+B'").is_empty()
  reference = each("01", "1 ", "2", "")
  expect errors("UNH+1'UNT+2+{reference}'")
    == ["UNT's reference is \"{reference}\", but UNH's is \"1\""]
}

test "an interchange counts its functional groups, or its messages if it has none" {
  messages = "UNH+1'UNT+2+1'UNH+2'UNT+2+2'"
  expect errors("UNB+++++I'{messages}UNZ+2+I'").is_empty()
  expect errors("UNB+++++I'UNG+++++G'{messages}UNE+2+G'UNZ+1+I'").is_empty()
  expect errors("UNB+++++I'UNG+++++G'{messages}UNE+1+I'UNZ+2+G'") == [
    `UNE's count is "1", but the functional group has 2 messages`,
    `UNE's reference is "I", but UNG's is "G"`,
    `UNZ's count is "2", but the interchange has 1 functional group`,
    `UNZ's reference is "G", but UNB's is "I"`,
  ]
}

test "a header can only be closed once" {
  expect errors("UNH+1'UNT+2+1'UNT+3+1'") == ["UNT closes no message: there's no UNH for it"]
  expect errors("UNZ+0'") == ["UNZ closes no interchange: there's no UNB for it"]
}
