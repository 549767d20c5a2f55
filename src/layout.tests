import random
import ./helpers { table_file_of }
import ./reader

// The errors in a DTM that has this layout and these values.
fn errors(elements: Str, values: [u8]) -> List<Text> {
  layouts = table_file_of("UNH M 1/DTM C 1/UNT M 1/layout DTM/{elements}").layouts
  expected = layouts.get("DTM".bytes)?.get(0) else panic("DTM has a layout")
  input = concat(["UNB+UNOY:3'DTM+", values, "'"])
  check_elements(expected, reader.read_segments(input).segments[1]).map(each => each.message)
}

fn date_errors(values: Str, notation: Str = "an..35") -> List<Text> {
  errors(" composite M/  when M {notation} dated/  form C n3", values)
}

test "each form accepts its first and last dates, and a leap day" {
  for values in [
    "000101:101", "991231:101", "000229:101", "00010101:102", "99991231:102", "20000229:102",
    "000101010000:203", "999912312359:203", "202802291200:203",
  ] {
    expect date_errors(values).is_empty()
  }
}

test "a date has exactly its form's digits, and is in the calendar and on the clock" {
  (form, values) = each(
    ("101", "270229 270431 270100 270001 20270106 27016 -70106 -270106 27.106"),
    ("102", "00001231 19000229 20270132 270106 202701060900 2027.106"),
    ("203", "000012310000 202702290900 202701062400 202701060060 20270106 2701060900 2027010609.0"),
  )
  for value in values.words() {
    expect date_errors("{value}:{form}", "n..35") == [
      "DTM's when (element 1, component 1) is \"{value}\", but there's no such date in form {form}",
    ]
  }
}

test date_errors {
  ":102"      => ["DTM's when (element 1, component 1) is missing"]
  "SOON:0102" => [`DTM's form (element 1, component 2) is "0102", but its format is n3`]
  "SOON:1?02" => [`DTM's when (element 1, component 1) is "SOON", but there's no such date in form 102`]
}

test errors {
  " composite C/  x M a1/  y C a1", ":+"  => []
  " composite C/  x M a1/  y C a1", ":B"  => ["DTM's x (element 1, component 1) is missing"]
  " composite M/  x C a1/  y M a1", ""    => ["DTM's y (element 1, component 2) is missing"]
  " composite M/  x C a1/  y C a1", ":::" => ["DTM's element 1 is missing"]
  " composite M/  x C a1/  y C a1", "::C" => ["DTM's element 1 has more than 2 components"]
  " composite M/  x C a1", ""             => ["DTM's element 1 is missing"]
  " composite M/  x M a1", ""             => ["DTM's x (element 1) is missing"]
}

test "spaces don't fill what's required, and otherwise count" {
  (status, x, y, values, expected): (Str, Str, Str, Str, List<Text>) = each(
    ("M", "C n1", "C n1", " :? : ", ["element 1 is missing"]),
    ("M", "C n1", "C n1", " :1", [`x (element 1, component 1) is " ", but its format is n1`]),
    ("M", "M n1", "C an1", " : ", ["x (element 1, component 1) is missing"]),
    ("M", "M an3", "C an1", " A ", []),
    ("M", "M an1", "C an1", "A: : ", ["element 1 has more than 2 components"]),
    ("C", "C an1", "C an1", " : ", []),
    ("C", "M an1", "C an1", ": ", ["x (element 1, component 1) is missing"]),
    ("C", "C an1", "C an1", "+ ", ["elements go on past number 1, which has to be the last"]),
    (
      "M",
      "M n1",
      "C n1",
      " : ",
      [
        "x (element 1, component 1) is missing",
        `y (element 1, component 2) is " ", but its format is n1`,
      ],
    ),
  )
  expect errors(" composite {status}/  x {x}/  y {y}", values)
    == expected.map(error => "DTM's {error}")
}

// Each byte that needn't be released is, with this chance in four.
fn escaped(edit rng: random.Rng, value: Str, chance: Int) -> List<u8> {
  var bytes = List<u8>()
  for byte in value.bytes {
    if ":+?'".has(byte) or rng.below(4) < chance { bytes.push('?') }
    bytes.push(byte)
  }

  bytes
}

test "a value gets the same errors however much of it is escaped" (seed: u64) {
  var rng = random.new(seed)
  pieces = ["1", "1", "27", "0106", "-", ".", ",", "A", "b", "é", "€", ":", "+", "?", "'"]
  value = List.filled_by(1 + rng.below(4), _ => pieces[rng.below(pieces.size)]).join("")
  length = value.char_count()
  for notation in ["an{length}", "an..2", "a..{length}", "n{length}", "n..{length}"] {
    elements = " composite M/  x M {notation} dated/  form C n3"
    form = ["", ":101"][rng.below(2)]
    plain = errors(elements, concat([escaped(edit rng, value, 0), form]))
    if notation == "an{length}" and form == "" { expect plain.is_empty() }
    for chance in [2, 4] {
      expect errors(elements, concat([escaped(edit rng, value, chance), form])) == plain
    }
  }
}
