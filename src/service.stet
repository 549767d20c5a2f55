// The layouts that ISO 9735 gives the headers, the trailers and UNS. Other segments' layouts belong
// to the directory, and aren't checked.
import time
import ./problem { Problem }
import ./segment { Segment }

// `format` is in the standard's notation: a for letters, n for digits or an for anything, and then
// an exact length, or .. and the greatest length.
data Field { name: Text, format: Text, is_required: Bool, meaning: Meaning = :unchecked }

type Meaning = unchecked | date | time_of_day

// If an optional element is there at all, it needs its required components.
data Element { is_required: Bool, components: List<Field> }

fn must(name: Str, format: Str) -> Field { Field { name, format, is_required: true } }
fn may(name: Str, format: Str) -> Field { Field { name, format, is_required: false } }

fn simple(field: Field) -> Element {
  Element { is_required: field.is_required, components: [field] }
}

fn composite(is_required: Bool, fields: [Field]) -> Element {
  Element { is_required, components: copy fields }
}

fn layouts(is_version_4: Bool) -> Map<Text, List<Element>> {
  Map.of_pairs([
    ("UNB", interchange_header(is_version_4)),
    ("UNG", group_header(is_version_4)),
    ("UNH", message_header(is_version_4)),
    ("UNS", [simple(must("section", "a1"))]),
    ("UNT", trailer(if is_version_4 { "n..10" } else { "n..6" })),
    ("UNE", trailer("n..6")),
    ("UNZ", trailer("n..6")),
  ])
}

const old_layouts = layouts(false)
const version_4_layouts = layouts(true)

fn interchange_header(is_version_4: Bool) -> List<Element> {
  // The reader has already reported these two if they're missing.
  var syntax: List<Field> = [may("character set", "a4"), may("syntax version", "n1")]
  if is_version_4 {
    syntax.extend([
      may("code list version", "an..6"),
      may("encoding", "an..3"),
      may("syntax release", "an2"),
    ])
  }

  [
    composite(false, syntax),
    party("sender", is_version_4),
    party("recipient", is_version_4),
    date_and_time(true, is_version_4),
    simple(must("reference", "an..14")),
    composite(false, [must("password", "an..14"), may("password qualifier", "an2")]),
    simple(may("application reference", "an..14")),
    simple(may("priority", "a1")),
    simple(may("acknowledgement request", "n1")),
    simple(may("agreement", "an..35")),
    simple(may("test indicator", "n1")),
  ]
}

fn party(role: Str, is_version_4: Bool) -> Element {
  var fields: List<Field> = [must(role, "an..35"), may("{role} qualifier", "an..4")]
  fields.push(may("{role} address", if is_version_4 { "an..35" } else { "an..14" }))
  if is_version_4 { fields.push(may("{role} subaddress", "an..35")) }
  composite(true, fields)
}

fn date_and_time(is_required: Bool, is_version_4: Bool) -> Element {
  composite(is_required, [
    Field { ..must("date", if is_version_4 { "n8" } else { "n6" }), meaning: :date },
    Field { ..must("time", "n4"), meaning: :time_of_day },
  ])
}

// Version 4 requires only the reference.
fn group_header(is_version_4: Bool) -> List<Element> {
  is_required = not is_version_4
  [
    composite(is_required, [must("message type", "an..6")]),
    composite(is_required, [must("sender", "an..35"), may("sender qualifier", "an..4")]),
    composite(is_required, [must("recipient", "an..35"), may("recipient qualifier", "an..4")]),
    date_and_time(is_required, is_version_4),
    simple(must("reference", "an..14")),
    composite(is_required, [must("agency", if is_version_4 { "an..3" } else { "an..2" })]),
    composite(is_required, [
      must("version", "an..3"),
      must("release", "an..3"),
      may("association code", "an..6"),
    ]),
    simple(may("password", "an..14")),
  ]
}

fn message_header(is_version_4: Bool) -> List<Element> {
  var identifier: List<Field> = [
    must("message type", "an..6"),
    must("version", "an..3"),
    must("release", "an..3"),
    must("agency", if is_version_4 { "an..3" } else { "an..2" }),
    may("association code", "an..6"),
  ]
  if is_version_4 {
    identifier.extend([may("code list version", "an..6"), may("subfunction", "an..6")])
  }

  var elements: List<Element> = [
    simple(must("reference", "an..14")),
    composite(true, identifier),
    simple(may("common access reference", "an..35")),
    composite(false, [must("transfer number", "n..2"), may("first or last transfer", "a1")]),
  ]
  if is_version_4 {
    elements.extend([guide("subset"), guide("guideline"), guide("scenario")])
  }

  elements
}

fn guide(name: Str) -> Element {
  details = ["version", "release", "agency"].map(detail => may("{name} {detail}", "an..3"))
  composite(false, [must(name, "an..14")] + details)
}

fn trailer(count_format: Str) -> List<Element> {
  [simple(must("count", count_format)), simple(must("reference", "an..14"))]
}

// Empty elements and components after the last one are allowed.
pub fn check_layout(each: Segment) -> List<Problem> {
  tag = each.tag.utf8() else return []
  layout = (if each.dialect.is_version_4 {
    version_4_layouts.get(tag)
  } else {
    old_layouts.get(tag)
  }) else return []

  elements = each.elements()
  var mistakes = List<Text>()
  for at, expected in layout {
    values = if at + 1 < elements.size { elements[at + 1][..] } else { [] }
    mistakes.append(expected.mistakes(at + 1, values, each))
  }

  if elements.size > layout.size + 1
      and elements[layout.size + 1..].any(values => has_text(values)) {
    mistakes.push("elements go on past number {layout.size}, which has to be the last")
  }

  mistakes.map(mistake => each.problem_at(0, "{tag}'s {mistake}"))
}

fn Element.mistakes(self, number: Int, values: [List<u8>], within: Segment) -> List<Text> {
  var found = List<Text>()
  if not @is_required and not has_text(values) { return found }
  for at, field in @components {
    place = if @components.size == 1 {
      "element {number}"
    } else {
      "element {number}, component {at + 1}"
    }

    if values.get(at) is some(value) and not value.is_empty() {
      if not fits(field.format, value, within.dialect.charset.length_of(value)) {
        found.push(
          "{field.name} ({place}) is {within.quote(value)}, but its format is {field.format}"
        )
      } else if not field.meaning.allows(value) {
        found.push(
          "{field.name} ({place}) is {within.quote(value)}, but there's no such {field.name}"
        )
      }
    } else if field.is_required {
      found.push("{field.name} ({place}) is missing")
    }
  }

  if values.size > @components.size and has_text(values[@components.size..]) {
    found.push(
      "element {number} has more than {@components.size.with_noun("component", "components")}"
    )
  }

  found
}

fn has_text(values: [List<u8>]) -> Bool { values.any(value => not value.is_empty()) }

fn fits(format: Str, value: [u8], length: Int) -> Bool {
  limit =
    format.trim_start_chars(ascii_set("an.")).to_int() else panic("a format ends with a length")
  if length > limit or (length < limit and not format.contains("..")) { return false }
  if format.starts_with("an") { return true }
  value.all(byte => if format.starts_with("n") { byte.is_digit() } else { byte.is_letter() })
}

// The value has to fit its format.
fn Meaning.allows(self, value: [u8]) -> Bool {
  match self {
    :unchecked => true
    :date => is_date(value)
    :time_of_day => number_in(value[..2]) < 24 and number_in(value[2..]) < 60
  }
}

// The digits are YYMMDD, for 20YY, or else YYYYMMDD.
fn is_date(digits: [u8]) -> Bool {
  number = number_in(digits)
  year = number / 10_000 + if digits.size == 6 { 2000 } else { 0 }
  year >= 1 and time.Date.of(year, number / 100 % 100, number % 100) is not none
}

fn number_in(digits: [u8]) -> Int { digits.to_int() else panic("its format allows only digits") }
