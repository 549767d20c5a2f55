// One segment, and its division into elements and components. The tag is element 0.
import ./charset { Charset }
import ./escapes
import ./problem { Problem }

pub data Separators { component: u8, element: u8, release: u8?, terminator: u8 }

pub const default_separators = Separators {
  component: ':',
  element: '+',
  release: '?',
  terminator: '\'',
}

pub fn Separators.are_distinct(self) -> Bool {
  @component != @element
    and @component != @terminator
    and @element != @terminator
    and @release != @component
    and @release != @element
    and @release != @terminator
}

// The release character counts as one of them.
pub fn Separators.has(self, byte: u8) -> Bool {
  byte == @component or byte == @element or byte == @release or byte == @terminator
}

// What an interchange's UNA and UNB say about how to read it. Only version 4 of the syntax has a
// repetition separator.
pub data Dialect {
  charset: Charset = :eight_bit,
  is_version_4: Bool = false,
  repetition: u8? = none,
  decimal_mark: u8? = none,  // none if either a point or a comma will do
}

// `raw` is the segment as it's written in the file, without its terminator. It's only split on
// demand, since a large file would take many times its size as lists of values.
pub data Segment {
  offset: Size,
  raw: [u8],
  separators: Separators,
  tag: [u8],
  dialect: Dialect = Dialect {},
}

// Reads the segment that starts at `offset`. It ends at its terminator, or else with the input.
pub fn Segment.at(input: [u8], offset: Size, separators: Separators) -> Segment {
  require offset <= input.size

  rest = input[offset..]
  raw = rest[..escapes.find_bare(rest, separators.terminator, separators.release)]
  first = raw[..escapes.find_bare(raw, separators.element, separators.release)]
  tag = first[..escapes.find_bare(first, separators.component, separators.release)]
  Segment { offset, raw, separators, tag }
}

// Where its terminator is, or should have been.
pub fn Segment.end(self) -> Int { @offset + @raw.size }

// Each element's components, as ordinary text.
pub fn Segment.elements(self) -> List<List<List<u8>>> {
  claim result == elements_of(self)

  escapes.split(@raw, @separators.element, @separators.release)
    .map(element => components(element, @separators))
}

pub spec fn elements_of(each: Segment) -> [[[u8]]] {
  escapes.parts_of(each.raw, each.separators.element, each.separators.release)
    .map(element => components_of(element, each.separators))
}

pub spec fn components_of(element: [u8], separators: Separators) -> [[u8]] {
  escapes.parts_of(element, separators.component, separators.release)
    .map(component => escapes.text_of(component, separators.release))
}

fn components(element: [u8], separators: Separators) -> List<List<u8>> {
  claim result == components_of(element, separators)

  escapes.split(element, separators.component, separators.release)
    .map(component => escapes.unescape(component, separators.release))
}

pub spec fn value_of(each: Segment, element: Int, component: Int) -> [u8] {
  elements = escapes.parts_of(each.raw, each.separators.element, each.separators.release)
  raw = elements.get(element) else return []
  components_of(raw, each.separators).get(component) else []
}

// A value that's left out is the same as an empty one. Components are numbered from 0.
pub fn Segment.value(self, element: Size, component: Size = 0) -> List<u8> {
  claim result == value_of(self, element, component)
  claim result
    == if element < @elements().size and component < @elements()[element].size {
      @elements()[element][component]
    } else {
      []
    }

  elements = escapes.split(@raw, @separators.element, @separators.release)
  if element >= elements.size { return [] }
  parts = escapes.split(elements[element], @separators.component, @separators.release)
  if component >= parts.size { return [] }
  escapes.unescape(parts[component], @separators.release)
}

// `at` counts bytes from the start of the segment.
pub fn Segment.problem_at(self, at: Size, take message: Text) -> Problem {
  Problem { offset: @offset + at, message }
}

// This is enough to recognize a value, and a damaged one may be repeated in many messages.
const max_quoted_bytes = 80

// Puts one of this segment's values in quotes, for a heading or an error message.
pub fn Segment.quote(self, value: [u8]) -> Text {
  quoted = @dialect.charset.quote(value.first_items(max_quoted_bytes))
  if value.size > max_quoted_bytes { "{quoted}..." } else { quoted }
}

// Such a value is missing, if it's required.
pub fn is_empty_or_spaces(value: [u8]) -> Bool { value.all(byte => byte == ' ') }

pub fn is_alphanumeric(byte: u8) -> Bool { byte.is_letter() or byte.is_digit() }

pub fn is_tag(text: [u8]) -> Bool {
  text.size == 3 and text.all(byte => byte is 'A'..='Z' | '0'..='9')
}

// Whether this tag is next, and not just the start of a word such as UNBLEACHED.
pub spec fn is_at_tag(rest: [u8], tag: [u8]) -> Bool {
  rest.starts_with(tag) and rest.get(3) is not some('A'..='Z' | 'a'..='z' | '0'..='9' | ' ')
}

// The separators aren't known yet, but they can't be letters, digits or spaces.
pub fn starts_with_tag(rest: [u8], tag: [u8]) -> Bool {
  claim result == is_at_tag(rest, tag)

  if rest.get(3) is some(next) and (is_alphanumeric(next) or next == ' ') { return false }
  rest.starts_with(tag)
}
