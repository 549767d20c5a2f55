test "a format is a kind, and then a length from 1 up" {
  expect Format.parse("an..35")
    == Format { text: "an..35", kind: :anything, length: 35, is_exact: false }
  expect Format.parse("a1") == Format { text: "a1", kind: :letters, length: 1, is_exact: true }
  for text in "3 ..3 a an.. n0 n..0 na3 aa3 AN3 x3 n.3 n...3 n....3 n1..3 n+3 n-3 n3a é3".words() {
    expect Format.parse(text) is none
  }
}

fn is_allowed(text: Str, value: Str) -> Bool {
  parsed = Format.parse(text) else panic("the tests' formats are well formed")
  parsed.allows(value, Dialect { charset: :utf8 })
}

test is_allowed {
  "a3", "EuR"     => true
  "a3", "EU"      => false
  "a3", "EURO"    => false
  "a..3", "E1"    => false
  "a..3", "E U"   => false
  "a..3", "é"     => false
  "n..3", "007"   => true
  "n..3", "7"     => true
  "n..3", "0007"  => false
  "n..3", "7A"    => false
  "an3", "é+€"    => true
  "an..3", "é+€1" => false
}
