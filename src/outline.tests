import ./controls
import ./helpers { described }
import ./reader

fn outline_for(input: Str) -> Outline { outline_of(reader.read_segments(input).segments) }
fn errors(input: Str) -> List<Text> { described(outline_for(input).problems) }

test "each segment gets its depth, and its number in its message" {
  found = outline_for("UNB+++++I'UNG+++++G'UNH+M'BGM'UNT'UNE'UNZ'")
  expect found.problems.is_empty() and found.messages == [Message { start: 2, end: 5 }]
  expect found.rows == [
    Row { depth: 1, headings: [`interchange "I"`] },
    Row { depth: 2, headings: [`functional group "G"`] },
    Row { depth: 3, headings: [`message "M"`], number: 1 },
    Row { depth: 3, number: 2 },
    Row { depth: 3, number: 3 },
    Row { depth: 2 },
    Row { depth: 1 },
  ]
}

test "the message after a missing UNT is still found" {
  found = outline_for("UNB'UNH+1'BGM'UNH+2'UNT'UNZ'")
  expect described(found.problems) == [`10: message "1" ends here without its UNT`]
  expect found.messages == [Message { start: 1, end: 3 }, Message { start: 3, end: 5 }]
}

test errors {
  "UNB'UNH+1'"                   => [`4: message "1" ends here without its UNT`, `4: interchange "" ends here without its UNZ`]
  "UNH+1'UNT'"                   => [`0: message "1" isn't in an interchange: UNB is missing`]
  "UNB'UNZ'"                     => [`4: interchange "" has no messages`]
  "UNB'UNH'UNT'BGM'DTM'UNZ'"     => ["12: this segment isn't in a message: UNH has to come first"]
  "UNB'UNH+1'UNT'UNH+1'UNT'UNZ'" => [`14: message "1" has the same reference as an earlier one in interchange ""`]
  "UNB'UNG+++++A'UNH+1'UNT'UNE'UNG+++++B'UNH+1'UNT'UNE'UNZ'" => []
}

test "grouped and ungrouped messages can't be mixed" {
  expect errors("UNB'UNG'UNH'UNT'UNE'UNH+2'UNT'UNZ'") == [
    `20: message "2" can't be beside a functional group: `
      + "an interchange has either groups or ungrouped messages",
  ]
}

// The model has a letter for each tag, and rewrites a well-formed file as a row of I's.
table Tag | text: Str | letter: Str {
  unb     | "UNB"     | "b"
  ung     | "UNG"     | "g"
  unh     | "UNH"     | "h"
  bgm     | "BGM"     | "x"
  unt     | "UNT"     | "t"
  une     | "UNE"     | "e"
  unz     | "UNZ"     | "z"
}

fn is_well_nested(tags: [Tag]) -> Bool {
  var word = tags.map(tag => tag.letter).join("")
  for (from, to) in [
    ("hx", "h"),
    ("ht", "M"),
    ("MM", "M"),
    ("gMe", "G"),
    ("GG", "G"),
    ("bMz", "I"),
    ("bGz", "I"),
  ] {
    while word.contains(from) { word = word.replace(from, to) }
  }

  word.replace("I", "").is_empty()
}

fn is_accepted(tags: [Tag]) -> Bool {
  var input = ""
  for at, tag in tags { input.add("{tag.text}+{at}++++{at}'") }
  segments = reader.read_segments(input).segments
  outline_of(segments).problems.is_empty()
    and not controls.check_controls(segments).any(each => each.message.contains("closes no"))
}

test "any two slips in a file's envelopes are judged as the model judges them" {
  var tags: List<Tag> = each(
    [Tag.unb, :unh, :bgm, :unt, :unh, :unt, :unz, :unb, :unh, :unt, :unz][..],
    [Tag.unb, :ung, :unh, :bgm, :unt, :une, :ung, :unh, :unt, :une, :unz][..],
  )
  expect is_accepted(tags)
  for once in slips(tags) {
    expect is_accepted(once) == is_well_nested(once)
    for twice in slips(once) { expect is_accepted(twice) == is_well_nested(twice) }
  }
}

// Each way to leave out or add one segment.
fn slips(tags: [Tag]) -> List<List<Tag>> {
  var found = List<List<Tag>>()
  for at in 0..=tags.size {
    if at < tags.size { found.push(tags[..at] + tags[at + 1..]) }
    for tag in Tag.all { found.push(tags[..at] + [tag] + tags[at..]) }
  }

  found
}
