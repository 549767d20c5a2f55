fn as_one_line(file: Str) -> Text { join_lines(file).utf8_lossy() }

test as_one_line {
  ""                      => ""
  "BGM+9'"                => "BGM+9'"
  "B\nG\rM\r\n\r\n+9'\n"  => "BGM+9'"
  "FTX+A \n B\t\n'\n DTM" => "FTX+A  B\t' DTM"
  "FTX+A?\n'B'"           => "FTX+A?'B'"
  "\r\n\nB\nGM"           => "\r\n\nBGM"
  "\n\n"                  => "\n\n"
}
