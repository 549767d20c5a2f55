// Cuts a file into segments, with the separators that each interchange chooses.
import ./problem { Problem }
import ./segment { Segment, Separators, default_separators }

// A UNA isn't a segment, and isn't among these.
pub data Contents { segments: List<Segment> = [], problems: List<Problem> = [] }

// Syntax level B's default, which is the control characters IS1, IS3 and IS4.
const level_b_separators = Separators {
  component: 0x1f,
  element: 0x1d,
  release: none,
  terminator: 0x1c,
}

const advice_size = 9
const byte_order_mark: [u8] = [0xef, 0xbb, 0xbf]
const line_breaks = ascii_set("\r\n")
const blanks = ascii_set(" \t\r\n")

pub fn read_segments(input: [u8]) -> Contents {
  claim terminates

  // Each segment is what `Segment.at` reads there, and no byte belongs to two of them.
  claim every each in result.segments {
    each.offset <= input.size
      and each.separators.are_distinct()
      and each == Segment.at(input, each.offset, each.separators)
  }

  claim every i in 1..result.segments.size {
    result.segments[i - 1].end() < result.segments[i].offset
  }

  var segments = List<Segment>(), problems = List<Problem>()
  var separators = default_separators, at = 0
  if input.starts_with(byte_order_mark) {
    problems.push(Problem { offset: 0, message: "the file starts with a byte order mark" })
    at = byte_order_mark.size
  }

  at = skip_gap(input, at, edit problems)
  while at < input.size {
    if input[at..].starts_with("UNA") {
      separators = read_advice(input, at) catch problem {
        problems.push(problem)
        break
      }

      next = skip_gap(input, at + advice_size, edit problems)
      if not input[next..].starts_with("UNB") {
        problems.push(Problem { offset: at, message: "UNA has to be followed by UNB" })
      }

      at = next
      if at == input.size { break }
    } else if input[at..].starts_with("UNB") {
      // A UNA only applies to its own interchange.
      is_level_b = input.get(at + 3) == level_b_separators.element
      separators = if is_level_b { level_b_separators } else { default_separators }
    }

    found = Segment.at(input, at, separators)
    segments.push(found)
    if found.end() == input.size {
      problems.push(Problem {
        offset: at,
        message: "the file ends before this segment's terminator",
      })

      break
    }

    at = skip_gap(input, found.end() + 1, edit problems)
  }

  Contents { segments, problems }
}

// Returns where the next segment starts. Blanks are reported, but skipped so as not to spoil its
// tag.
fn skip_gap(input: [u8], from: Size, edit problems: List<Problem>) -> Size {
  require from <= input.size
  claim from <= result <= input.size

  at = input.skip(from, line_breaks)
  end = input.skip(at, blanks)
  if end > at {
    problems.push(Problem { offset: at, message: "only line breaks may come between segments" })
  }

  end
}

// Reads the UNA that's at `offset`. Its six characters are taken as they are, with no escapes.
fn read_advice(input: [u8], offset: Size) -> Separators {
  require offset <= input.size
  claim if succeeds { result.are_distinct() and offset + advice_size <= input.size }

  [_, _, _, component, element, decimal_mark, release, reserved, terminator, ..] =
    input[offset..] else fail unusable_advice(offset, "has fewer than six characters")
  separators = Separators {
    component,
    element,
    release: if release == ' ' { none } else { release },
    terminator,
  }

  if not separators.are_distinct() or separators.has(decimal_mark) or separators.has(reserved) {
    fail unusable_advice(offset, "gives one character two jobs")
  }

  if separators.has(' ')
      or [component, element, release, reserved, terminator].any(is_alphanumeric) {
    fail unusable_advice(offset, "makes a letter, a digit or a space a separator")
  }

  separators
}

fn is_alphanumeric(byte: u8) -> Bool { byte.is_letter() or byte.is_digit() }

fn unusable_advice(offset: Size, reason: Str) -> Problem {
  Problem { offset, message: "UNA {reason}, so the rest of the file can't be read" }
}
