// The elements that a segment should have, and the check of one segment against them.
//
// A value that's required is missing if it's empty or only spaces. Any other value is only left out
// if it's empty, so spaces make it present, and have to fit its format.
import ./calendar { Form }
import ./format { Format }
import ./problem { Problem }
import ./segment { Dialect, Segment, elements_of }

// Only UNB and UNG have a `date` or a `time_of_day`, and their formats ensure the right digits. The
// component after a `dated` field gives its form. A `setting` is one that UNB has to give, but it's
// left to the reader to report it if it's missing.
pub type Meaning = unchecked | date | time_of_day | dated | setting

pub data Field { name: Text, format: Format, is_required: Bool, meaning: Meaning = :unchecked }

// If an optional element is there at all, it needs its required components.
pub data Element { is_required: Bool, components: List<Field> }

// The table's layouts, by tag and then by group. One without `in` is the message's, in group 0.
pub type Layouts = Map<List<u8>, Map<Size, List<Element>>>

pub fn simple(field: Field) -> Element {
  Element { is_required: field.is_required, components: [field] }
}

// What it means for a segment's values, with their escapes undone, to keep a layout. The tag is
// element 0.
pub spec fn keeps_layout(expected: [Element], elements: [[[u8]]], dialect: Dialect) -> Bool {
  every at, element in expected {
    keeps_element(element, elements.get(at + 1) else [], dialect)
  } and every at in expected.size + 1..elements.size { are_empty_from(elements[at], 0) }
}

pub spec fn keeps_element(element: Element, values: [[u8]], dialect: Dialect) -> Bool {
  if are_empty_from(values, 0) { return not element.is_required }
  if element.is_required and not any value in values { has_more_than_spaces(value) } {
    return false
  }

  are_empty_from(values, element.components.size) and every at, field in element.components {
    keeps_field(field, values.get(at) else [], values.get(at + 1) else [], dialect)
  }
}

pub spec fn keeps_field(field: Field, value: [u8], next: [u8], dialect: Dialect) -> Bool {
  if field.is_required and not has_more_than_spaces(value) { return false }
  if value.size == 0 or (field.meaning is :setting and not has_more_than_spaces(value)) {
    return true
  }

  format.fits(field.format, value, dialect) and match field.meaning {
    :unchecked | :setting => true
    :date => calendar.is_in_calendar(value)
    :time_of_day => calendar.is_on_clock(value)
    :dated => calendar.keeps_form(value, next)
  }
}

pub spec fn are_empty_from(values: [[u8]], start: Size) -> Bool {
  every at in start..values.size { values[at].size == 0 }
}

// Whoever gets the segment has something to read in each required element, and in each required
// field of an element that's there.
pub spec fn gives_what_is_required(expected: [Element], elements: [[[u8]]]) -> Bool {
  every at, element in expected {
    values = elements.get(at + 1) else []
    (not element.is_required or any value in values { has_more_than_spaces(value) })
      and every index, field in element.components {
        if field.is_required and (element.is_required or not are_empty_from(values, 0)) {
          index < values.size and has_more_than_spaces(values[index])
        }
      }
  }
}

pub spec fn has_more_than_spaces(value: [u8]) -> Bool {
  any byte in value { byte != ' ' }
}

// Empty elements and components after the last one are allowed.
pub fn check_elements(expected: [Element], each: Segment) -> List<Problem> {
  claim result.is_empty() == keeps_layout(expected, elements_of(each), each.dialect)
  claim if result.is_empty() { gives_what_is_required(expected, elements_of(each)) }
  claim every problem in result { problem.offset == each.offset }

  elements = each.elements()
  var mistakes = List<Text>()
  for at, element in expected {
    values = if at + 1 < elements.size { elements[at + 1][..] } else { [] }
    mistakes.append(element.mistakes(at + 1, values, each))
  }

  if elements.size > expected.size + 1
      and elements[expected.size + 1..].any(values => not are_empty(values)) {
    mistakes.push("elements go on past number {expected.size}, which has to be the last")
  }

  mistakes.map(mistake => each.problem_at(0, "{each.tag.utf8_lossy()}'s {mistake}"))
}

fn Element.mistakes(self, number: Int, values: [List<u8>], within: Segment) -> List<Text> {
  claim result.is_empty() == keeps_element(self, values, within.dialect)

  if not @is_required and are_empty(values) { return [] }

  // If it has required fields, those are reported as missing instead.
  if @is_required
      and values.all(value => segment.is_empty_or_spaces(value))
      and not @components.any(field => field.is_required) {
    return ["element {number} is missing"]
  }

  var found = List<Text>()
  for at, field in @components {
    invariant found.is_empty() == every i in 0..at {
      keeps_field(@components[i], values.get(i) else [], values.get(i + 1) else [], within.dialect)
    }

    mistake = field.mistake(component(values, at), component(values, at + 1), within) else continue
    place = if @components.size == 1 { "" } else { ", component {at + 1}" }
    found.push("{field.name} (element {number}{place}) {mistake}")
  }

  if values.size > @components.size and not are_empty(values[@components.size..]) {
    found.push(
      "element {number} has more than {@components.size.with_noun("component", "components")}"
    )
  }

  found
}

fn Field.mistake(self, value: [u8], next: [u8], within: Segment) -> Text? {
  claim (result is none) == keeps_field(self, value, next, within.dialect)

  if segment.is_empty_or_spaces(value) {
    if @is_required { return "is missing" }
    if value.is_empty() or @meaning is :setting { return none }
  }

  if not @format.allows(value, within.dialect) {
    return "is {within.quote(value)}, but its format is {@format.text}"
  }

  wanted: Text = match @meaning {
    :date if not calendar.is_date(value) => "date"
    :time_of_day if not calendar.is_time_of_day(value) => "time"
    :dated if Form.named(next) is some(form) and not form.allows(value) =>
      "date in form {form.code}"
    else => return none
  }

  "is {within.quote(value)}, but there's no such {wanted}"
}

// A component that's left out is the same as an empty one.
fn component(values: [List<u8>], at: Size) -> [u8] {
  if at < values.size { values[at] } else { [] }
}

fn are_empty(values: [List<u8>]) -> Bool { values.all(value => value.is_empty()) }
