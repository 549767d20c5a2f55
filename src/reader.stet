// Cuts a file into segments, with the separators that each interchange chooses.
import ./problem { Problem }
import ./segment { Dialect, Segment, Separators, default_separators }
import ./settings

// A UNA that can be used isn't a segment, and isn't among these.
pub data Contents { segments: List<Segment> = [], problems: List<Problem> = [] }

// What a UNA says.
pub data Advice { offset: Size, separators: Separators, decimal_mark: u8, reserved: u8 }

// Syntax level B's default, which is the control characters IS1, IS3 and IS4.
const level_b_separators = Separators {
  component: 0x1f,
  element: 0x1d,
  release: none,
  terminator: 0x1c,
}

const advice_size = 9
const byte_order_mark: [u8] = [0xef, 0xbb, 0xbf]
pub const line_breaks = ascii_set("\r\n")
const blanks = ascii_set(" \t\r\n")

// Where the reading goes on after these segments: the first byte after them that isn't blank.
pub spec fn resumes_at(input: [u8], before: [Segment]) -> Int {
  claim 0 <= result <= input.size

  if before.size > 0 { return past_blanks(input, before[before.size - 1].end() + 1) }
  past_blanks(input, if input.starts_with(byte_order_mark) { 3 } else { 0 })
}

pub spec fn past_blanks(input: [u8], from: Int) -> Int {
  claim 0 <= result <= input.size
  claim if from >= 0 {
    every at in from..result { input[at] is ' ' | '\t' | '\r' | '\n' }
  }

  if 0 <= from <= input.size { input.skip(from, blanks) } else { input.size }
}

// Whether this tag is next, and not just the start of a word such as UNBLEACHED.
pub spec fn is_at_tag(rest: [u8], tag: [u8]) -> Bool {
  rest.starts_with(tag) and rest.get(3) is not some('A'..='Z' | 'a'..='z' | '0'..='9' | ' ')
}

// Whether a UNA is next, whose six characters can be used. A space as the release character or the
// reserved one means that there's none.
pub spec fn is_at_usable_advice(rest: [u8]) -> Bool {
  [_, _, _, component, element, mark, release, reserved, terminator, ..] = rest else return false
  separators = if release == ' ' {
    [component, element, terminator][..]
  } else {
    [component, element, terminator, release][..]
  }

  is_at_tag(rest, "UNA")
    and reserved is not 'A'..='Z' | 'a'..='z' | '0'..='9'
    and every at, byte in separators {
      byte is not 'A'..='Z' | 'a'..='z' | '0'..='9' | ' '
        and byte != mark
        and byte != reserved
        and every earlier in 0..at { separators[earlier] != byte }
    }
}

// Whether `next` is the very next segment. Only blanks and one usable UNA can be passed over. It
// has that UNA's separators, or the standard's if it starts an interchange, or else those of the
// one before.
pub spec fn comes_next(input: [u8], before: [Segment], next: Segment) -> Bool {
  at = resumes_at(input, before)
  rest = input[at..]
  if is_at_usable_advice(rest) {
    return next.offset == past_blanks(input, at + 9)
      and next.separators == Separators {
        component: rest[3],
        element: rest[4],
        release: if rest[6] == ' ' { none } else { rest[6] },
        terminator: rest[8],
      }
  }

  // Any other UNA is only taken for a segment where no interchange is due.
  if is_at_tag(rest, "UNA") and (before.size == 0 or before[before.size - 1].tag == "UNZ".bytes) {
    return false
  }

  separators = if is_at_tag(rest, "UNB") {
    if rest.get(3) == 0x1d { level_b_separators } else { default_separators }
  } else if before.size > 0 {
    before[before.size - 1].separators
  } else {
    default_separators
  }

  next.offset == at and next.separators == separators
}

// A UNA is next, and either an interchange is due there, or it's usable and only blanks follow.
pub spec fn may_stop_after(input: [u8], before: [Segment]) -> Bool {
  at = resumes_at(input, before)
  is_at_tag(input[at..], "UNA")
    and (before.size == 0
      or before[before.size - 1].tag == "UNZ".bytes
      or (is_at_usable_advice(input[at..]) and past_blanks(input, at + 9) == input.size))
}

pub fn read_segments(input: [u8]) -> Contents {
  claim terminates

  // Each segment is what `Segment.at` reads there, and no byte belongs to two of them.
  claim every each in result.segments {
    each.offset <= input.size
      and each.separators.are_distinct()
      and each
        == Segment { ..Segment.at(input, each.offset, each.separators), dialect: each.dialect }
  }

  claim every i in 1..result.segments.size {
    result.segments[i - 1].end() < result.segments[i].offset
  }

  // None is skipped, and the reading only stops early at a UNA that may end it, with an error.
  claim every i in 0..result.segments.size {
    comes_next(input, result.segments[..i], result.segments[i])
  }

  claim resumes_at(input, result.segments) == input.size
    or (may_stop_after(input, result.segments) and not result.problems.is_empty())

  // A segment that was cut short is an error.
  claim if result.problems.is_empty() {
    every each in result.segments { each.end() < input.size }
  }

  var segments = List<Segment>(), problems = List<Problem>()
  var separators = default_separators, dialect = Dialect {}, at = 0
  if input.starts_with(byte_order_mark) {
    problems.push(Problem { offset: 0, message: "the file starts with a byte order mark" })
    at = byte_order_mark.size
  }

  at = skip_gap(input, at, edit problems)
  while at < input.size {
    invariant separators.are_distinct()
    invariant every each in segments { each.end() < at }
    invariant at == resumes_at(input, segments)
    invariant separators
      == if segments.size > 0 { segments[segments.size - 1].separators } else { default_separators }
    invariant every i in 0..segments.size { comes_next(input, segments[..i], segments[i]) }

    var advice: Advice? = none
    if starts_with_tag(input[at..], "UNA") {
      advice = read_advice(input, at) catch problem {
        if is_interchange_due(segments) {
          problems.push(problem)
          break
        }

        none  // It's read as an ordinary segment, which no table has a place for.
      }
    }

    if advice is some(given) {
      separators = given.separators
      next = skip_gap(input, at + advice_size, edit problems)
      if not starts_with_tag(input[next..], "UNB") {
        problems.push(Problem { offset: at, message: "UNA has to be followed by UNB" })
      }

      at = next
      if at == input.size { break }
    } else if starts_with_tag(input[at..], "UNB") {
      // A UNA only applies to its own interchange.
      is_level_b = input.get(at + 3) == level_b_separators.element
      separators = if is_level_b { level_b_separators } else { default_separators }
    }

    found = Segment.at(input, at, separators)
    if found.tag == "UNB".bytes {
      dialect = settings.read_dialect(found, advice, edit problems)
    }

    segments.push(Segment { ..found, dialect })
    if found.end() == input.size {
      problems.push(Problem {
        offset: at,
        message: "the file ends before this segment's terminator",
      })

      break
    }

    at = skip_gap(input, found.end() + 1, edit problems)
  }

  Contents { segments, problems }
}

fn is_interchange_due(before: [Segment]) -> Bool {
  last = before.last() else return true
  last.tag == "UNZ".bytes
}

// The separators aren't known yet, but they can't be letters, digits or spaces.
fn starts_with_tag(rest: [u8], tag: [u8]) -> Bool {
  claim result == is_at_tag(rest, tag)

  if rest.get(3) is some(next) and (is_alphanumeric(next) or next == ' ') { return false }
  rest.starts_with(tag)
}

// Returns where the next segment starts. Blanks are reported, but skipped so as not to spoil its
// tag.
fn skip_gap(input: [u8], from: Size, edit problems: List<Problem>) -> Size {
  require from <= input.size
  claim from <= result <= input.size
  claim result == input.skip(from, blanks)

  at = input.skip(from, line_breaks)
  end = input.skip(at, blanks)
  if end > at {
    problems.push(Problem { offset: at, message: "only line breaks may come between segments" })
  }

  end
}

// Reads the UNA that's at `offset`. Its six characters are taken as they are, with no escapes.
fn read_advice(input: [u8], offset: Size) -> Advice {
  require offset <= input.size
  claim if is_at_tag(input[offset..], "UNA") { succeeds == is_at_usable_advice(input[offset..]) }
  claim if succeeds {
    result.separators.are_distinct() and offset + advice_size <= input.size
  }

  [_, _, _, component, element, decimal_mark, release, reserved, terminator, ..] =
    input[offset..] else fail unusable_advice(offset, "has fewer than six characters")
  separators = Separators {
    component,
    element,
    release: if release == ' ' { none } else { release },
    terminator,
  }

  if not separators.are_distinct() or separators.has(decimal_mark) or separators.has(reserved) {
    fail unusable_advice(offset, "gives one character two jobs")
  }

  if separators.has(' ')
      or [component, element, release, reserved, terminator].any(is_alphanumeric) {
    fail unusable_advice(offset, "makes a letter, a digit or a space a separator")
  }

  Advice { offset, separators, decimal_mark, reserved }
}

fn is_alphanumeric(byte: u8) -> Bool { byte.is_letter() or byte.is_digit() }

fn unusable_advice(offset: Size, reason: Str) -> Problem {
  Problem { offset, message: "UNA {reason}, so the rest of the file can't be read" }
}
