// The characters and the length that one value may have.
import ./segment { Dialect }

// A number may have a leading minus, and one decimal mark between two of its digits.
pub type Kind = letters | digits | number | anything

// `text` is the format as it was written.
pub data Format { text: Text, kind: Kind, length: Int, is_exact: Bool }

// Reads the standard's notation: a for letters, n for `numeric` or an for anything, and then an
// exact length, or .. and the greatest length.
pub fn Format.parse(text: Str, numeric: Kind) -> Format? {
  end = text.skip(0, ascii_set("an"))
  kind: Kind = match text[..end] {
    "a" => :letters
    "n" => numeric
    "an" => :anything
    else => return none
  }

  length = try text[end..].trim_prefix("..").parse_digits(10)
  if length < 1 { return none }
  Format { text, kind, length, is_exact: not text[end..].starts_with("..") }
}

// What it means for a value that isn't empty to fit. Counting its characters is only tested.
pub spec fn fits(format: Format, value: [u8], dialect: Dialect) -> Bool {
  unsigned = if value.size > 0 and value[0] == '-' { value[1..] } else { value }
  match format.kind {
    :letters => has_length(format, value.size)
      and every byte in value { byte is 'A'..='Z' | 'a'..='z' }
    :digits => has_length(format, value.size) and are_digits(value)
    :number => (has_length(format, unsigned.size) and are_digits(unsigned))
      or (has_length(format, unsigned.size - 1) and has_one_mark(unsigned, dialect))
    :anything => value.size <= 1 << 48 and has_length(format, dialect.charset.length_of(value))
  }
}

pub spec fn has_length(format: Format, length: Int) -> Bool {
  length == format.length or (length < format.length and not format.is_exact)
}

pub spec fn are_digits(bytes: [u8]) -> Bool {
  bytes.size > 0 and every byte in bytes { byte is '0'..='9' }
}

pub spec fn has_one_mark(bytes: [u8], dialect: Dialect) -> Bool {
  any at in 0..bytes.size {
    bytes[at] is not '0'..='9'
      and (bytes[at] == dialect.decimal_mark
        or (dialect.decimal_mark is none and bytes[at] is '.' | ','))
      and are_digits(bytes[..at])
      and are_digits(bytes[at + 1..])
  }
}

// The value's escapes have to be undone already.
pub fn Format.allows(self, value: [u8], dialect: Dialect) -> Bool {
  claim if value.size > 0 { result == fits(self, value, dialect) }

  length = @kind.length_of(value, dialect) else return false
  if @is_exact { length == @length } else { length <= @length }
}

// Returns none if the value isn't of this kind.
fn Kind.length_of(self, value: [u8], dialect: Dialect) -> Int? {
  match self {
    :letters => if value.all(byte => byte.is_letter()) { value.size } else { none }
    :digits => if is_digits(value) { value.size } else { none }
    :number => digits_in_number(value, dialect)
    :anything => dialect.charset.length_of(value)
  }
}

fn digits_in_number(value: [u8], dialect: Dialect) -> Int? {
  unsigned = if value.first() == '-' { value[1..] } else { value }
  if is_digits(unsigned) { return unsigned.size }
  at = try unsigned.find_where(byte => not byte.is_digit())
  mark = unsigned[at]
  is_mark = if dialect.decimal_mark is some(given) { mark == given } else { mark is '.' | ',' }
  if is_mark and at > 0 and is_digits(unsigned[at + 1..]) { unsigned.size - 1 } else { none }
}

fn is_digits(bytes: [u8]) -> Bool { not bytes.is_empty() and bytes.all(byte => byte.is_digit()) }
