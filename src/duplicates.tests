import random
import ./helpers { described, table_of }
import ./validation

// Each row is one value, in the ways that it can be written.
const parties: List<List<Text>> = [
  ["A", "A:", "?A::"],
  ["A:B", "A:?B:"],
  ["A::B", "A::B:::"],
  ["A?:B", "?A?:B:"],
  ["AB"],
  ["A:::B"],
  ["A::::B"],
  ["a"],
  ["", ":"],
]

const references: List<List<Text>> = [["", ":"], ["1", "?1", "1:"], ["01"], ["1 "]]

fn spelling(edit rng: random.Rng, ways: [Text]) -> Text { ways[rng.below(ways.size)] }

test "an interchange is an error just if an earlier one has its parties and reference" (seed: u64) {
  var rng = random.new(seed)
  var input = "", earlier = List<(Int, Int, Int)>(), expected = List<Text>()

  // With only two parties in a file, many interchanges match or nearly do.
  pair = [rng.below(parties.size), rng.below(parties.size)]
  for _ in 0..12 {
    (from, to, number) = (pair[rng.below(2)], pair[rng.below(2)], rng.below(references.size))
    (sender, recipient) = (spelling(edit rng, parties[from]), spelling(edit rng, parties[to]))
    reference = spelling(edit rng, references[number])
    var text = "UNB+UNOC:4+{sender}+{recipient}+20270106:090{rng.below(10)}+{reference}'"
      + "UNH+M+CUSDEC:D:96B:UN'UNT+2+M'"
    if rng.below(4) > 0 { text.add("UNZ+1+{reference}'") }
    if rng.below(2) == 0 {
      input.add("UNA:^.# ~")
      text = text.replace("+", "^").replace("?", "#").replace("'", "~")
    }

    if number > 0 and earlier.has((from, to, number)) {
      expected.push(
        "{input.size}: interchange \"{references[number][0]}\" has the same sender, recipient "
          + "and reference as an earlier one in the file"
      )
    }

    earlier.push((from, to, number))
    input.add(text)
  }

  errors = described(validation.validate(table_of(""), input).problems)
  expect errors.filter(error => error.contains("the same")) == expected
}
