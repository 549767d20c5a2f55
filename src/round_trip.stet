// A proof that escaped text is never split: whatever values a sender writes into a segment, the
// same values are read back, in the same places. Nothing here is built into the program.
import ./escapes { first_bare, parts_of, text_of }
import ./segment { Segment, Separators }

// How ISO 9735 has a sender write a value.
pub spec fn escaped(text: [u8], separators: Separators) -> [u8] {
  if text.size == 0 { return [] }
  release = separators.release else return text
  byte = text[0]
  is_special = byte == separators.component
    or byte == separators.element
    or byte == separators.terminator
    or byte == release
  (if is_special { [release, byte] } else { [byte] }) + escaped(text[1..], separators)
}

pub spec fn joined(parts: [[u8]], separator: u8) -> [u8] {
  if parts.size == 0 { return [] }
  if parts.size == 1 { parts[0] } else { parts[0] + [separator] + joined(parts[1..], separator) }
}

pub spec fn written_element(components: [[u8]], separators: Separators) -> [u8] {
  joined(components.map(text => escaped(text, separators)), separators.component)
}

pub spec fn written(elements: [[[u8]]], separators: Separators) -> [u8] {
  joined(elements.map(element => written_element(element, separators)), separators.element)
}

pub proof fn reads_back(
  input: [u8],
  offset: Size,
  separators: Separators,
  elements: [[[u8]]],
  rest: [u8],
) {
  require separators.are_distinct(), separators.release is not none
  require elements.size > 0, every element in elements { element.size > 0 }
  require offset <= input.size
  require input[offset..] == written(elements, separators) + [separators.terminator] + rest

  // The segment ends at its own terminator, so the number of segments doesn't change either.
  claim Segment.at(input, offset, separators).raw == written(elements, separators)
  claim Segment.at(input, offset, separators).elements() == elements
  claim Segment.at(input, offset, separators).tag == escaped(elements[0][0], separators)

  spec release = separators.release
  spec parts = elements.map(element => written_element(element, separators))
  prove every i in 0..elements.size {
    is_one_piece(parts[i], separators.element, release)
      and is_one_piece(parts[i], separators.terminator, release)
  } by {
    element_is_one_piece(elements[i], separators, separators.element)
    element_is_one_piece(elements[i], separators, separators.terminator)
  }

  join_is_one_piece(parts, separators.element, separators.terminator, release)
  passes_over(
    written(elements, separators),
    [separators.terminator] + rest,
    separators.terminator,
    release,
  )
  split_undoes_join(parts, separators.element, release)
  prove every i in 0..elements.size {
    segment.components_of(parts[i], separators) == elements[i]
  } by {
    element_reads_back(elements[i], separators)
  }

  element_reads_back(elements[0], separators)
}

// The bytes are one way to write the text: its separators are released, and any other byte may be.
pub spec fn spells(bytes: [u8], text: [u8], separators: Separators) -> Bool {
  if bytes.size == 0 or text.size == 0 { return bytes.size == text.size }
  if bytes[0] == separators.release {
    return bytes.get(1) == text[0] and spells(bytes[2..], text[1..], separators)
  }

  bytes[0] == text[0] and not separators.has(bytes[0]) and spells(bytes[1..], text[1..], separators)
}

// The same values are read whichever bytes were escaped. `layout.check_elements` claims that its
// verdict depends only on those values, so escaping can't change it.
pub proof fn any_spelling_reads_back(each: Segment, spellings: [[[u8]]], elements: [[[u8]]]) {
  spec separators = each.separators
  spec parts = spellings.map(element => joined(element, separators.component))

  require separators.are_distinct(), each.raw == joined(parts, separators.element)
  require 0 < spellings.size == elements.size
  require every i, element in spellings {
    0 < element.size == elements[i].size
      and every j, bytes in element { spells(bytes, elements[i][j], separators) }
  }

  claim segment.elements_of(each) == elements

  prove every i in 0..parts.size {
    is_one_piece(parts[i], separators.element, separators.release)
      and segment.components_of(parts[i], separators) == elements[i]
  } by {
    spelled_element_reads_back(spellings[i], elements[i], separators)
  }

  split_undoes_join(parts, separators.element, separators.release)
}

// There's no bare separator in these bytes, and they don't end halfway through an escape.
spec fn is_one_piece(bytes: [u8], separator: u8, release: u8?) -> Bool {
  if bytes.size == 0 { return true }
  if bytes[0] == release {
    return bytes.size > 1 and is_one_piece(bytes[2..], separator, release)
  }

  bytes[0] != separator and is_one_piece(bytes[1..], separator, release)
}

proof fn passes_over(front: [u8], back: [u8], separator: u8, release: u8?) {
  require is_one_piece(front, separator, release)

  claim first_bare(front + back, separator, release)
    == front.size + first_bare(back, separator, release)
  claim is_one_piece(front + back, separator, release) == is_one_piece(back, separator, release)

  if front.size > 0 {
    passes_over(front[if front[0] == release { 2 } else { 1 }..], back, separator, release)
  }
}

proof fn join_is_one_piece(parts: [[u8]], joiner: u8, separator: u8, release: u8?) {
  require joiner != separator, release != joiner
  require every part in parts { is_one_piece(part, separator, release) }

  claim is_one_piece(joined(parts, joiner), separator, release)

  if parts.size > 1 {
    join_is_one_piece(parts[1..], joiner, separator, release)
    passes_over(parts[0], [joiner] + joined(parts[1..], joiner), separator, release)
  }
}

proof fn split_undoes_join(parts: [[u8]], separator: u8, release: u8?) {
  require parts.size > 0, release != separator
  require every part in parts { is_one_piece(part, separator, release) }

  claim parts_of(joined(parts, separator), separator, release) == parts

  if parts.size == 1 {
    passes_over(parts[0], [], separator, release)
  } else {
    split_undoes_join(parts[1..], separator, release)
    passes_over(parts[0], [separator] + joined(parts[1..], separator), separator, release)
  }
}

proof fn value_reads_back(text: [u8], separators: Separators, separator: u8) {
  require separators.release is not none
  require separator == separators.component
    or separator == separators.element
    or separator == separators.terminator

  claim is_one_piece(escaped(text, separators), separator, separators.release)
  claim text_of(escaped(text, separators), separators.release) == text

  if text.size > 0 { value_reads_back(text[1..], separators, separator) }
}

proof fn element_is_one_piece(components: [[u8]], separators: Separators, separator: u8) {
  require separators.are_distinct(), separators.release is not none
  require separator == separators.element or separator == separators.terminator

  claim is_one_piece(written_element(components, separators), separator, separators.release)

  spec parts = components.map(text => escaped(text, separators))
  prove every i in 0..parts.size { is_one_piece(parts[i], separator, separators.release) } by {
    value_reads_back(components[i], separators, separator)
  }

  join_is_one_piece(parts, separators.component, separator, separators.release)
}

proof fn element_reads_back(components: [[u8]], separators: Separators) {
  require separators.are_distinct(), separators.release is not none, components.size > 0

  claim segment.components_of(written_element(components, separators), separators) == components
  claim parts_of(
    written_element(components, separators),
    separators.component,
    separators.release,
  )[0] == escaped(components[0], separators)

  spec parts = components.map(text => escaped(text, separators))
  prove every i in 0..parts.size {
    is_one_piece(parts[i], separators.component, separators.release)
      and text_of(parts[i], separators.release) == components[i]
  } by {
    value_reads_back(components[i], separators, separators.component)
  }

  split_undoes_join(parts, separators.component, separators.release)
}

proof fn spelling_reads_back(bytes: [u8], text: [u8], separators: Separators) {
  require spells(bytes, text, separators)

  claim is_one_piece(bytes, separators.component, separators.release)
    and is_one_piece(bytes, separators.element, separators.release)
    and text_of(bytes, separators.release) == text

  if text.size > 0 {
    spelling_reads_back(
      bytes[if bytes[0] == separators.release { 2 } else { 1 }..],
      text[1..],
      separators,
    )
  }
}

proof fn spelled_element_reads_back(parts: [[u8]], components: [[u8]], separators: Separators) {
  require separators.are_distinct(), 0 < parts.size == components.size
  require every i, bytes in parts { spells(bytes, components[i], separators) }

  claim is_one_piece(joined(parts, separators.component), separators.element, separators.release)
  claim segment.components_of(joined(parts, separators.component), separators) == components

  prove every i in 0..parts.size {
    is_one_piece(parts[i], separators.component, separators.release)
      and is_one_piece(parts[i], separators.element, separators.release)
      and text_of(parts[i], separators.release) == components[i]
  } by {
    spelling_reads_back(parts[i], components[i], separators)
  }

  join_is_one_piece(parts, separators.component, separators.element, separators.release)
  split_undoes_join(parts, separators.component, separators.release)
}
