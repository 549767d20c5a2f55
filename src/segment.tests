fn read_back(input: Str, separators: Separators = default_separators) -> List<List<Text>> {
  Segment.at(input, 0, separators).elements().map(element => element.map(text => text.utf8_lossy()))
}

test "a segment is divided into elements and components" {
  expect read_back("DTM+137:20270106:102'UNT") == [["DTM"], ["137", "20270106", "102"]]
  expect read_back("FTX+AAA+++:B'") == [["FTX"], ["AAA"], [""], [""], ["", "B"]]
}

test "released separators stay in a goods description" {
  expect read_back("FTX+MEN?'S NUTS ?+ BOLTS?: 5??:BOX??'UNT")
    == [["FTX"], ["MEN'S NUTS + BOLTS: 5?", "BOX?"]]
}

test "only the interchange's own separators count" {
  separators = Separators { component: '|', element: '*', release: '#', terminator: '~' }
  expect read_back("FTX*A+B?'#~|#*~", separators) == [["FTX"], ["A+B?'~", "*"]]
}

test "a value that's left out is empty" {
  segment = Segment.at("'LOC:1+7:NL'", 1, default_separators)
  expect segment.tag == "LOC".bytes
  expect segment.value(1, 1) == "NL".bytes
  expect segment.value(1, 2).is_empty() and segment.value(2).is_empty()
}

test "a very long value is cut short in a message" {
  segment = Segment.at("UNH'", 0, default_separators)
  expect segment.quote("A".repeat(80)) == "\"{"A".repeat(80)}\""
  expect segment.quote("A".repeat(81)) == "\"{"A".repeat(80)}\"..."
}
