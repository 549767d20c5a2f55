// The release character, which makes the next byte ordinary text. Everything that looks for a
// separator does it through this module. `release` is none in an interchange that doesn't use one.

// The index of the first separator that isn't released, or the size if there's none.
pub spec fn first_bare(bytes: [u8], separator: u8, release: u8?) -> Int {
  claim 0 <= result <= bytes.size

  if bytes.size == 0 { return 0 }
  if bytes[0] == release {
    return if bytes.size == 1 { 1 } else { 2 + first_bare(bytes[2..], separator, release) }
  }

  if bytes[0] == separator { 0 } else { 1 + first_bare(bytes[1..], separator, release) }
}

// The parts between the separators that aren't released.
pub spec fn parts_of(bytes: [u8], separator: u8, release: u8?) -> [[u8]] {
  decreases bytes.size

  end = first_bare(bytes, separator, release)
  if end == bytes.size { return [bytes] }
  [bytes[..end]] + parts_of(bytes[end + 1..], separator, release)
}

// What's left when each release character gives way to the byte after it.
pub spec fn text_of(bytes: [u8], release: u8?) -> [u8] {
  if bytes.size == 0 { return [] }
  if bytes[0] == release and bytes.size > 1 { return [bytes[1]] + text_of(bytes[2..], release) }
  [bytes[0]] + text_of(bytes[1..], release)
}

// Returns the size if there's no such separator.
pub fn find_bare(bytes: [u8], separator: u8, release: u8?) -> Int {
  claim result == first_bare(bytes, separator, release)

  var at = 0
  while at < bytes.size {
    if bytes[at] == release {
      at = min(at + 2, bytes.size)
    } else if bytes[at] == separator {
      return at
    } else {
      at += 1
    }
  }

  at
}

// The parts keep their release characters, so that they can be split again.
pub fn split(bytes: [u8], separator: u8, release: u8?) -> List<[u8]> {
  claim result == parts_of(bytes, separator, release)

  var parts = List<[u8]>(), rest = bytes
  loop {
    end = find_bare(rest, separator, release)
    parts.push(rest[..end])
    if end == rest.size { return parts }
    rest = rest[end + 1..]
  }
}

// A release character with nothing after it, as in a file that was cut short, is kept.
pub fn unescape(bytes: [u8], release: u8?) -> List<u8> {
  claim result == text_of(bytes, release)

  var text = List<u8>(), at = 0
  while at < bytes.size {
    if bytes[at] == release and at + 1 < bytes.size { at += 1 }
    text.push(bytes[at])
    at += 1
  }

  text
}
