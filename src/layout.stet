// The elements that a segment should have, and the check of one segment against them.
//
// A value that's required is missing if it's empty or only spaces. Any other value is only left out
// if it's empty, so spaces make it present, and have to fit its format.
import ./calendar { Form }
import ./format { Format }
import ./problem { Problem }
import ./segment { Dialect, Segment, elements_of }

// Only UNB and UNG have a `date` or a `time_of_day`, and their formats ensure the right digits. The
// component after a `dated` field gives its form.
pub type Meaning = unchecked | date | time_of_day | dated

pub data Field { name: Text, format: Format, is_required: Bool, meaning: Meaning = :unchecked }

// If an optional element is there at all, it needs its required components.
pub data Element { is_required: Bool, components: List<Field> }

// The table's layouts, by tag and then by group. One without `in` is the message's, in group 0.
pub type Layouts = Map<List<u8>, Map<Size, List<Element>>>

// One way in which a segment breaks its layout, in the element with this number.
pub data Mistake { element: Size, is_missing: Bool = false, text: Text }

pub inline fn Mistake.problem_in(self, each: Segment) -> Problem {
  each.problem_at(0, "{each.tag.utf8_lossy()}'s {@text}")
}

pub fn simple(field: Field) -> Element {
  Element { is_required: field.is_required, components: [field] }
}

// What it means for a segment's values, with their escapes undone, to keep a layout. The tag is
// element 0.
pub spec fn keeps_layout(expected: [Element], elements: [[[u8]]], dialect: Dialect) -> Bool {
  every at, element in expected {
    keeps_element(element, elements.get(at + 1) else [], dialect)
  } and every at in expected.size + 1..elements.size { are_empty_from(elements[at], 0) }
}

pub spec fn keeps_element(element: Element, values: [[u8]], dialect: Dialect) -> Bool {
  if are_empty_from(values, 0) { return not element.is_required }
  if element.is_required and not any value in values { has_more_than_spaces(value) } {
    return false
  }

  are_empty_from(values, element.components.size) and every at, field in element.components {
    keeps_field(field, values.get(at) else [], values.get(at + 1) else [], dialect)
  }
}

pub spec fn keeps_field(field: Field, value: [u8], next: [u8], dialect: Dialect) -> Bool {
  if field.is_required and not has_more_than_spaces(value) { return false }
  if value.size == 0 { return true }

  format.fits(field.format, value, dialect) and match field.meaning {
    :unchecked => true
    :date => calendar.is_in_calendar(value)
    :time_of_day => calendar.is_on_clock(value)
    :dated => calendar.keeps_form(value, next)
  }
}

pub spec fn are_empty_from(values: [[u8]], start: Size) -> Bool {
  every at in start..values.size { values[at].size == 0 }
}

// Whoever gets the segment has something to read in each required element, and in each required
// field of an element that's there.
pub spec fn gives_what_is_required(expected: [Element], elements: [[[u8]]]) -> Bool {
  every at in 0..expected.size { lacks_nothing(expected[at], elements.get(at + 1) else []) }
}

pub spec fn lacks_nothing(element: Element, values: [[u8]]) -> Bool {
  (not element.is_required or any value in values { has_more_than_spaces(value) })
    and every index, field in element.components {
      if field.is_required and (element.is_required or not are_empty_from(values, 0)) {
        index < values.size and has_more_than_spaces(values[index])
      }
    }
}

pub spec fn has_more_than_spaces(value: [u8]) -> Bool {
  any byte in value { byte != ' ' }
}

pub fn check_elements(expected: [Element], each: Segment) -> List<Problem> {
  claim result.is_empty() == keeps_layout(expected, elements_of(each), each.dialect)
  claim if result.is_empty() { gives_what_is_required(expected, elements_of(each)) }
  claim every problem in result { problem.offset == each.offset }

  find_mistakes(expected, each).map(mistake => mistake.problem_in(each))
}

// Empty elements and components after the last one are allowed.
pub fn find_mistakes(expected: [Element], each: Segment) -> List<Mistake> {
  claim result.is_empty() == keeps_layout(expected, elements_of(each), each.dialect)
  claim if result.is_empty() { gives_what_is_required(expected, elements_of(each)) }
  claim every mistake in result {
    if mistake.is_missing {
      1 <= mistake.element <= expected.size
        and not lacks_nothing(
          expected[mistake.element - 1],
          elements_of(each).get(mistake.element) else [],
        )
    }
  }

  elements = each.elements()
  var found = List<Mistake>()
  for at, element in expected {
    values = if at + 1 < elements.size { elements[at + 1][..] } else { [] }
    found.append(element.mistakes(at + 1, values, each))
  }

  if elements.size > expected.size + 1
      and elements[expected.size + 1..].any(values => not are_empty(values)) {
    text = "elements go on past number {expected.size}, which has to be the last"
    found.push(Mistake { element: expected.size + 1, text })
  }

  found
}

fn Element.mistakes(self, number: Size, values: [List<u8>], within: Segment) -> List<Mistake> {
  claim result.is_empty() == keeps_element(self, values, within.dialect)
  claim every mistake in result {
    mistake.element == number and not (mistake.is_missing and lacks_nothing(self, values))
  }

  if not @is_required and are_empty(values) { return [] }

  // If it has required fields, those are reported as missing instead.
  if @is_required
      and values.all(value => segment.is_empty_or_spaces(value))
      and not @components.any(field => field.is_required) {
    return [Mistake { element: number, is_missing: true, text: "element {number} is missing" }]
  }

  var found = List<Mistake>()
  for at, field in @components {
    invariant found.is_empty() == every i in 0..at {
      keeps_field(@components[i], values.get(i) else [], values.get(i + 1) else [], within.dialect)
    }

    value = component(values, at)
    reason = field.mistake(value, component(values, at + 1), within) else continue
    place = if @components.size == 1 { "" } else { ", component {at + 1}" }
    text = "{field.name} (element {number}{place}) {reason}"
    found.push(Mistake { element: number, is_missing: field.is_missing(value), text })
  }

  if values.size > @components.size and not are_empty(values[@components.size..]) {
    text = "element {number} has more than {@components.size.with_noun("component", "components")}"
    found.push(Mistake { element: number, text })
  }

  found
}

fn Field.is_missing(self, value: [u8]) -> Bool {
  @is_required and segment.is_empty_or_spaces(value)
}

fn Field.mistake(self, value: [u8], next: [u8], within: Segment) -> Text? {
  claim (result is none) == keeps_field(self, value, next, within.dialect)

  if @is_missing(value) { return "is missing" }
  if value.is_empty() { return none }
  if not @format.allows(value, within.dialect) {
    return "is {within.quote(value)}, but its format is {@format.text}"
  }

  wanted: Text = match @meaning {
    :date if not calendar.is_date(value) => "date"
    :time_of_day if not calendar.is_time_of_day(value) => "time"
    :dated if Form.named(next) is some(form) and not form.allows(value) =>
      "date in form {form.code}"
    else => return none
  }

  "is {within.quote(value)}, but there's no such {wanted}"
}

// A component that's left out is the same as an empty one.
fn component(values: [List<u8>], at: Size) -> [u8] {
  if at < values.size { values[at] } else { [] }
}

fn are_empty(values: [List<u8>]) -> Bool { values.all(value => value.is_empty()) }
