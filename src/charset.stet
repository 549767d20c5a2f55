// The character sets that a UNB can name: which bytes they allow, and how to show them.

// `eight_bit` is any part of ISO 8859 but the first, and also stands in for a set that isn't known.
pub type Charset = level_a | level_b | latin_1 | eight_bit | utf8

pub fn Charset.named(identifier: [u8]) -> Charset? {
  match try identifier.utf8() {
    "UNOA" => :level_a
    "UNOB" => :level_b
    "UNOC" => :latin_1
    "UNOD" | "UNOE" | "UNOF" | "UNOG" | "UNOH" | "UNOI" | "UNOJ" | "UNOK" => :eight_bit
    "UNOW" | "UNOY" => :utf8
    else => none
  }
}

const level_a = ascii_set("ABCDEFGHIJKLMNOPQRSTUVWXYZ0123456789 .,-()/='+:?!\"%&*;<>")

// The size in bytes of the character at `at`, or none if this set doesn't allow it.
pub fn Charset.allowed_size(self, bytes: [u8], at: Size) -> Size? {
  require at < bytes.size

  byte = bytes[at]
  is_allowed = match self {
    :level_a => level_a.has(byte)
    :level_b => level_a.has(byte) or byte is 'a'..='z'
    :latin_1 | :eight_bit => is_graphic(byte)
    :utf8 => {
      (character, size) = try bytes.decode_char(at)
      return if is_graphic(Int(character)) { size } else { none }
    }
  }

  if is_allowed { 1 } else { none }
}

fn is_graphic(code: Int) -> Bool { 0x20 <= code < 0x7f or code >= 0xa0 }

// A value's length in characters, which is what ISO 9735 limits.
pub fn Charset.length_of(self, bytes: [u8]) -> Int {
  if self is :utf8 and bytes.utf8() is some(text) { text.char_count() } else { bytes.size }
}

// Puts a value in quotes. A byte that isn't known to be safe on a terminal is written as \xNN.
pub fn Charset.quote(self, bytes: [u8]) -> Text {
  var text = "\"", at = 0
  while at < bytes.size {
    if @decode(bytes, at) is some((character, size))
        and is_graphic(Int(character))
        and not character.is_unsafe_to_print() {
      if character is '"' | '\\' { text.push('\\') }
      text.push_char(character)
      at += size
    } else {
      text.add("\\x{bytes[at].hex(2).upper_ascii()}")
      at += 1
    }
  }

  text + "\""
}

fn Charset.decode(self, bytes: [u8], at: Size) -> (Char, Size)? {
  require at < bytes.size

  if self is :utf8 { return bytes.decode_char(at) }
  if self is :latin_1 or bytes[at] < 0x80 { (Char(bytes[at]), 1) } else { none }
}
