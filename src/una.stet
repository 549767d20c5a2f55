// The UNA, or service string advice, whose six characters choose an interchange's separators.
import ./segment { Separators, is_alphanumeric, is_at_tag }

// This includes its tag.
pub const size = 9

// What a UNA says.
pub data Advice { offset: Size, separators: Separators, decimal_mark: u8, reserved: u8 }

// Why a UNA can't be used.
pub table Flaw  | text: Str {
  too_short     | "has fewer than six characters"
  two_jobs      | "gives one character two jobs"
  ordinary_text | "makes a letter, a digit or a space a separator"
}

// Whether a UNA is next, whose six characters can be used. A space as the release character or the
// reserved one means that there's none.
pub spec fn is_at_usable_advice(rest: [u8]) -> Bool {
  [_, _, _, component, element, mark, release, reserved, terminator, ..] = rest else return false
  separators = if release == ' ' {
    [component, element, terminator][..]
  } else {
    [component, element, terminator, release][..]
  }

  is_at_tag(rest, "UNA")
    and reserved is not 'A'..='Z' | 'a'..='z' | '0'..='9'
    and every at, byte in separators {
      byte is not 'A'..='Z' | 'a'..='z' | '0'..='9' | ' '
        and byte != mark
        and byte != reserved
        and every earlier in 0..at { separators[earlier] != byte }
    }
}

// Reads the UNA that's at `offset`. Its six characters are taken as they are, with no escapes.
pub fn read_advice(input: [u8], offset: Size) -> Advice {
  require offset <= input.size
  claim if is_at_tag(input[offset..], "UNA") { succeeds == is_at_usable_advice(input[offset..]) }
  claim if succeeds {
    result.separators.are_distinct() and offset + size <= input.size
  }

  [_, _, _, component, element, decimal_mark, release, reserved, terminator, ..] =
    input[offset..] else fail Flaw.too_short
  separators = Separators {
    component,
    element,
    release: if release == ' ' { none } else { release },
    terminator,
  }

  if not separators.are_distinct() or separators.has(decimal_mark) or separators.has(reserved) {
    fail Flaw.two_jobs
  }

  if separators.has(' ')
      or [component, element, release, reserved, terminator].any(is_alphanumeric) {
    fail Flaw.ordinary_text
  }

  Advice { offset, separators, decimal_mark, reserved }
}
