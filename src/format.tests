test "a format is a kind, and then a length from 1 up" {
  expect Format.parse("an..35", :number)
    == Format { text: "an..35", kind: :anything, length: 35, is_exact: false }
  expect Format.parse("a1", :number)
    == Format { text: "a1", kind: :letters, length: 1, is_exact: true }
  for text in "3 ..3 a an.. n0 n..0 na3 aa3 AN3 x3 n.3 n...3 n....3 n1..3 n+3 n-3 n3a é3".words() {
    expect Format.parse(text, :number) is none
  }
}

fn is_allowed(text: Str, value: Str) -> Bool {
  parsed = Format.parse(text, :number) else panic("the tests' formats are well formed")
  parsed.allows(value, Dialect { charset: :utf8 })
}

test is_allowed {
  "a3", "EuR"     => true
  "a3", "EU"      => false
  "a3", "EURO"    => false
  "a..3", "E1"    => false
  "a..3", "E U"   => false
  "a..3", "é"     => false
  "n..3", "007"   => true
  "n..3", "7"     => true
  "n..3", "0007"  => false
  "n..3", "7A"    => false
  "an3", "é+€"    => true
  "an..3", "é+€1" => false
}

test "a number's minus and mark don't count toward its length" {
  for value in "123 -123 1.23 12,3 -0.00".words() { expect is_allowed("n3", value) }
  for value in "-12 1.2 -1234 12.34".words() { expect not is_allowed("n3", value) }
}

test "a number has at most one minus, at its start, and one mark, between digits" {
  for value in "- . -. .5 -.5 5. --5 5- 1.-5 +5 1..5 1.2.3 1,2.3 1e5 1;5".words() {
    expect not is_allowed("n..9", value)
  }
}
