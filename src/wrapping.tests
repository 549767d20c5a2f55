fn as_one_line(file: Str) -> Text { join_lines(file).utf8_lossy() }

test as_one_line {
  ""                      => ""
  "BGM+9'"                => "BGM+9'"
  "B\nG\rM\r\n\r\n+9'\n"  => "BGM+9'"
  "FTX+A \n B\t\n'\n DTM" => "FTX+A  B\t' DTM"
  "FTX+A?\n'B'"           => "FTX+A?'B'"
  "\r\n\nB\nGM"           => "\r\n\nBGM"
  "\n\n"                  => "\n\n"
}

test "a byte that follows a break is found after it, not on it" {
  expect offsets_in_file("AB\r\n\nC \nD\n", [0, 1, 2, 2, 4]) == [0, 1, 5, 5, 8]
  expect offsets_in_file("\r\nA\nB", [0, 2, 3]) == [0, 2, 4]
}

test "an empty file's error stays at its start" {
  expect offsets_in_file(each("", "\n", "\r\n\r\n"), [0]) == [0]
}
