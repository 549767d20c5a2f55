import ./helpers { described }
import ./reader

fn errors(input: [u8]) -> List<Text> {
  described(reader.read_segments(input).segments.flat_map(each => check_syntax(each)))
}

test "a tag is three capital letters or digits" {
  expect errors("BGM'AB1+2'").is_empty()
  tag = each("bgm", "BG", "BGMX", "", "U?NT")
  expect errors("{tag}+1'") == ["0: the tag \"{tag}\" isn't three capital letters or digits"]
}

test errors {
  "BGM''"                                 => ["4: this segment is empty"]
  "DTM:1+2'"                              => ["3: a tag can't have components: CUSDEC nests by order alone"]
  "BGM+1\r\nDTM+2'"                       => ["5: there's a line break in this segment: is its terminator missing?"]
  "UNB+UNOA:3'FTX+Tea'"                   => [`16: "e" isn't in the character set that UNB names`]
  "UNB+UNOB:3'FTX+Tea'"                   => []
  "UNB+UNOW:4'FTX+Thé ?€'"                => []
  "UNA|^.# ~UNB^UNOA|3~FTX^A#|B#^C#~D##~" => []
  "UNB+UNOA:3'FTX+2*3'"                   => []
  "UNB+UNOA:4'FTX+2?*3'"                  => []
  "UNB+UNOA:4'FTX+2*3'"                   => [`16: "*" has to be released, since no element in D.96B repeats`]
}

test "Latin-1 isn't UTF-8" {
  expect errors(concat(["UNB+UNOC:3'FTX+", [0xe9], "'"])).is_empty()
  expect errors(concat(["UNB+UNOW:4'FTX+", [0xe9], "'"]))
    == [`15: "\xE9" isn't in the character set that UNB names`]
}
