// The characters and the length that one value may have.
import ./segment { Dialect }

pub type Kind = letters | digits | anything

// `text` is the format as it was written.
pub data Format { text: Text, kind: Kind, length: Int, is_exact: Bool }

// Reads the standard's notation: a for letters, n for digits or an for anything, and then an exact
// length, or .. and the greatest length.
pub fn Format.parse(text: Str) -> Format? {
  end = text.skip(0, ascii_set("an"))
  kind: Kind = match text[..end] {
    "a" => :letters
    "n" => :digits
    "an" => :anything
    else => return none
  }

  length = try text[end..].trim_prefix("..").parse_digits(10)
  if length < 1 { return none }
  Format { text, kind, length, is_exact: not text[end..].starts_with("..") }
}

// The value's escapes have to be undone already.
pub fn Format.allows(self, value: [u8], dialect: Dialect) -> Bool {
  length = @kind.length_of(value, dialect) else return false
  if @is_exact { length == @length } else { length <= @length }
}

// Returns none if the value isn't of this kind.
fn Kind.length_of(self, value: [u8], dialect: Dialect) -> Int? {
  match self {
    :letters => if value.all(byte => byte.is_letter()) { value.size } else { none }
    :digits => if value.all(byte => byte.is_digit()) { value.size } else { none }
    :anything => dialect.charset.length_of(value)
  }
}
