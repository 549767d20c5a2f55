test find_bare {
  "A+B", '+', '?'     => 1
  "A?+B", '+', '?'    => 4
  "A??+B", '+', '?'   => 3
  "A???+B+", '+', '?' => 6
  "A?", '+', '?'      => 2
  "A?+B", '+', none   => 2
  "", '+', '?'        => 0
}

test "a released separator doesn't split, and empty parts are kept" {
  expect split("+A?+B++C??+", '+', '?').map(part => part.utf8_lossy())
    == ["", "A?+B", "", "C??", ""]
}

test "any byte can be released" {
  expect unescape("10?+10=20?? ?A?'", '?') == "10+10=20? A'".bytes
  expect unescape("WHY?", '?') == "WHY?".bytes
  expect unescape("A?B", none) == "A?B".bytes
}
