// The layouts that ISO 9735 gives the headers, the trailers and UNS. Other segments' layouts come
// from the broker's table.
import ./format { Format }
import ./layout { Element, Field, simple }
import ./settings
import ./problem { Problem }
import ./segment { Segment, elements_of }

fn must(name: Str, notation: Str) -> Field {
  parsed = Format.parse(notation, :digits) else panic("the standard's formats are well formed")
  Field { name, format: parsed, is_required: true }
}

fn may(name: Str, notation: Str) -> Field { Field { ..must(name, notation), is_required: false } }

fn composite(is_required: Bool, fields: [Field]) -> Element {
  Element { is_required, components: copy fields }
}

fn layouts(is_version_4: Bool) -> Map<Text, List<Element>> {
  Map.of_pairs([
    ("UNB", interchange_header(is_version_4)),
    ("UNG", group_header(is_version_4)),
    ("UNH", message_header(is_version_4)),
    ("UNS", [simple(must("section", "a1"))]),
    ("UNT", trailer(if is_version_4 { "n..10" } else { "n..6" })),
    ("UNE", trailer("n..6")),
    ("UNZ", trailer("n..6")),
  ])
}

const old_layouts = layouts(false)
const version_4_layouts = layouts(true)

fn interchange_header(is_version_4: Bool) -> List<Element> {
  var syntax: List<Field> = [must("character set", "a4"), must("syntax version", "n1")]
  if is_version_4 {
    syntax.extend([
      may("code list version", "an..6"),
      may("encoding", "an..3"),
      may("syntax release", "an2"),
    ])
  }

  [
    composite(true, syntax),
    party("sender", is_version_4),
    party("recipient", is_version_4),
    date_and_time(true, is_version_4),
    simple(must("reference", "an..14")),
    composite(false, [must("password", "an..14"), may("password qualifier", "an2")]),
    simple(may("application reference", "an..14")),
    simple(may("priority", "a1")),
    simple(may("acknowledgement request", "n1")),
    simple(may("agreement", "an..35")),
    simple(may("test indicator", "n1")),
  ]
}

fn party(role: Str, is_version_4: Bool) -> Element {
  var fields: List<Field> = [must(role, "an..35"), may("{role} qualifier", "an..4")]
  fields.push(may("{role} address", if is_version_4 { "an..35" } else { "an..14" }))
  if is_version_4 { fields.push(may("{role} subaddress", "an..35")) }
  composite(true, fields)
}

fn date_and_time(is_required: Bool, is_version_4: Bool) -> Element {
  composite(is_required, [
    Field { ..must("date", if is_version_4 { "n8" } else { "n6" }), meaning: :date },
    Field { ..must("time", "n4"), meaning: :time_of_day },
  ])
}

// Version 4 requires only the reference.
fn group_header(is_version_4: Bool) -> List<Element> {
  is_required = not is_version_4
  [
    simple(if is_version_4 { may("message type", "an..6") } else { must("message type", "an..6") }),
    composite(is_required, [must("sender", "an..35"), may("sender qualifier", "an..4")]),
    composite(is_required, [must("recipient", "an..35"), may("recipient qualifier", "an..4")]),
    date_and_time(is_required, is_version_4),
    simple(must("reference", "an..14")),
    simple(if is_version_4 { may("agency", "an..3") } else { must("agency", "an..2") }),
    composite(is_required, [
      must("version", "an..3"),
      must("release", "an..3"),
      may("association code", "an..6"),
    ]),
    simple(may("password", "an..14")),
  ]
}

fn message_header(is_version_4: Bool) -> List<Element> {
  var identifier: List<Field> = [
    must("message type", "an..6"),
    must("version", "an..3"),
    must("release", "an..3"),
    must("agency", if is_version_4 { "an..3" } else { "an..2" }),
    may("association code", "an..6"),
  ]
  if is_version_4 {
    identifier.extend([may("code list version", "an..6"), may("subfunction", "an..6")])
  }

  var elements: List<Element> = [
    simple(must("reference", "an..14")),
    composite(true, identifier),
    simple(may("common access reference", "an..35")),
    composite(false, [must("transfer number", "n..2"), may("first or last transfer", "a1")]),
  ]
  if is_version_4 {
    elements.extend([guide("subset"), guide("guideline"), guide("scenario")])
  }

  elements
}

fn guide(name: Str) -> Element {
  details = ["version", "release", "agency"].map(detail => may("{name} {detail}", "an..3"))
  composite(false, [must(name, "an..14")] + details)
}

fn trailer(count_format: Str) -> List<Element> {
  [simple(must("count", count_format)), simple(must("reference", "an..14"))]
}

pub fn is_service_tag(tag: Str) -> Bool { old_layouts.has(tag) }

pub fn check_layout(each: Segment) -> List<Problem> {
  tag = each.tag.utf8() else return []
  expected = (if each.dialect.is_version_4 {
    version_4_layouts.get(tag)
  } else {
    old_layouts.get(tag)
  }) else return []

  check_against(expected, each)
}

// A missing character set or syntax version was reported when the settings were read, and isn't
// reported again.
fn check_against(expected: [Element], each: Segment) -> List<Problem> {
  spec elements = elements_of(each)
  claim if each.tag != "UNB".bytes
      or layout.gives_what_is_required(expected.first_items(1), elements) {
    result.is_empty() == layout.keeps_layout(expected, elements, each.dialect)
  }

  var mistakes = layout.find_mistakes(expected, each)
  if each.tag == "UNB".bytes {
    mistakes.retain(mistake => not (mistake.is_missing and mistake.element == settings.element))
  }

  mistakes.map(mistake => mistake.problem_in(each))
}
