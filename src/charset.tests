test "each set allows its own characters" {
  expect Charset.level_a.allowed_size("A", 0) == 1
  expect Charset.level_a.allowed_size("a", 0) is none
  expect Charset.level_b.allowed_size("a", 0) == 1
  expect Charset.level_b.allowed_size("@", 0) is none
  expect Charset.latin_1.allowed_size([0xe9], 0) == 1
  expect Charset.latin_1.allowed_size([0x85], 0) is none
  expect Charset.utf8.allowed_size("€", 0) == 3
  expect Charset.utf8.allowed_size([0xe9], 0) is none
}

test "no set allows a line break" {
  expect each(Charset.all).allowed_size(each("\n", "\r"), 0) is none
}

test "a value is shown in its own set" {
  expect Charset.latin_1.quote(['C', 0xe9]) == `"Cé"`
  expect Charset.eight_bit.quote(['C', 0xe9]) == `"C\xE9"`
  expect Charset.utf8.quote("Cé") == `"Cé"`
  expect Charset.level_a.quote(`5" \`) == `"5\" \\"`
  expect Charset.utf8.quote("\u{1b}[2J\u{202e}") == `"\x1B[2J\xE2\x80\xAE"`
}

test "nothing that's shown can control a terminal" (charset: Charset, bytes: List<u8>) {
  expect not charset.quote(bytes).char_list().any(character => character.is_unsafe_to_print())
}
