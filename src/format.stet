// The characters and the length that one value may have.
import ./segment { Dialect }

// A number may have a leading minus, and one decimal mark between two of its digits.
pub type Kind = letters | digits | number | anything

// `text` is the format as it was written.
pub data Format { text: Text, kind: Kind, length: Int, is_exact: Bool }

// Reads the standard's notation: a for letters, n for `numeric` or an for anything, and then an
// exact length, or .. and the greatest length.
pub fn Format.parse(text: Str, numeric: Kind) -> Format? {
  end = text.skip(0, ascii_set("an"))
  kind: Kind = match text[..end] {
    "a" => :letters
    "n" => numeric
    "an" => :anything
    else => return none
  }

  length = try text[end..].trim_prefix("..").parse_digits(10)
  if length < 1 { return none }
  Format { text, kind, length, is_exact: not text[end..].starts_with("..") }
}

// The value's escapes have to be undone already.
pub fn Format.allows(self, value: [u8], dialect: Dialect) -> Bool {
  length = @kind.length_of(value, dialect) else return false
  if @is_exact { length == @length } else { length <= @length }
}

// Returns none if the value isn't of this kind.
fn Kind.length_of(self, value: [u8], dialect: Dialect) -> Int? {
  match self {
    :letters => if value.all(byte => byte.is_letter()) { value.size } else { none }
    :digits => if is_digits(value) { value.size } else { none }
    :number => digits_in_number(value, dialect)
    :anything => dialect.charset.length_of(value)
  }
}

fn digits_in_number(value: [u8], dialect: Dialect) -> Int? {
  unsigned = if value.first() == '-' { value[1..] } else { value }
  if is_digits(unsigned) { return unsigned.size }
  at = try unsigned.find_where(byte => not byte.is_digit())
  mark = unsigned[at]
  is_mark = if dialect.decimal_mark is some(given) { mark == given } else { mark is '.' | ',' }
  if is_mark and at > 0 and is_digits(unsigned[at + 1..]) { unsigned.size - 1 } else { none }
}

fn is_digits(bytes: [u8]) -> Bool { not bytes.is_empty() and bytes.all(byte => byte.is_digit()) }
