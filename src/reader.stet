// Cuts a file into segments, with the separators that each interchange chooses.
import ./problem { Problem }
import ./segment { Dialect, Segment, Separators, default_separators, is_at_tag, starts_with_tag }
import ./settings
import ./una { Advice, is_at_usable_advice }

// A UNA that can be used isn't a segment, and isn't among these.
pub data SplitFile { segments: List<Segment> = [], problems: List<Problem> = [] }

// Where a segment starts, and how it's divided. `advice` is the UNA that came just before it.
data Start { offset: Size, separators: Separators, advice: Advice? = none }

// Syntax level B's default, which is the control characters IS1, IS3 and IS4.
const level_b_separators = Separators {
  component: 0x1f,
  element: 0x1d,
  release: none,
  terminator: 0x1c,
}

const byte_order_mark: [u8] = [0xef, 0xbb, 0xbf]
pub const line_breaks = ascii_set("\r\n")
const blanks = ascii_set(" \t\r\n")

// Where the reading goes on after these segments: the first byte after them that isn't blank.
pub spec fn resumes_at(input: [u8], before: [Segment]) -> Int {
  claim 0 <= result <= input.size

  if before.size > 0 { return past_blanks(input, before[before.size - 1].end() + 1) }
  past_blanks(input, if input.starts_with(byte_order_mark) { 3 } else { 0 })
}

pub spec fn past_blanks(input: [u8], from: Int) -> Int {
  claim 0 <= result <= input.size
  claim if from >= 0 {
    every at in from..result { input[at] is ' ' | '\t' | '\r' | '\n' }
  }

  if 0 <= from <= input.size { input.skip(from, blanks) } else { input.size }
}

// Whether `next` is the very next segment. Only blanks and one usable UNA can be passed over. It
// has that UNA's separators, or the standard's if it starts an interchange, or else those of the
// one before.
pub spec fn comes_next(input: [u8], before: [Segment], next: Segment) -> Bool {
  at = resumes_at(input, before)
  rest = input[at..]
  if is_at_usable_advice(rest) {
    return next.offset == past_blanks(input, at + 9)
      and next.separators == Separators {
        component: rest[3],
        element: rest[4],
        release: if rest[6] == ' ' { none } else { rest[6] },
        terminator: rest[8],
      }
  }

  // Any other UNA is only taken for a segment where no interchange is due.
  if is_at_tag(rest, "UNA") and (before.size == 0 or before[before.size - 1].tag == "UNZ".bytes) {
    return false
  }

  separators = if is_at_tag(rest, "UNB") {
    if rest.get(3) == 0x1d { level_b_separators } else { default_separators }
  } else if before.size > 0 {
    before[before.size - 1].separators
  } else {
    default_separators
  }

  next.offset == at and next.separators == separators
}

// A UNA is next, and either an interchange is due there, or it's usable and only blanks follow.
pub spec fn may_stop_after(input: [u8], before: [Segment]) -> Bool {
  at = resumes_at(input, before)
  is_at_tag(input[at..], "UNA")
    and (before.size == 0
      or before[before.size - 1].tag == "UNZ".bytes
      or (is_at_usable_advice(input[at..]) and past_blanks(input, at + 9) == input.size))
}

pub fn read_segments(input: [u8]) -> SplitFile {
  claim terminates

  // Each segment is what `Segment.at` reads there, and no byte belongs to two of them.
  claim every each in result.segments {
    each.offset <= input.size
      and each.separators.are_distinct()
      and each
        == Segment { ..Segment.at(input, each.offset, each.separators), dialect: each.dialect }
  }

  claim every i in 1..result.segments.size {
    result.segments[i - 1].end() < result.segments[i].offset
  }

  // None is skipped, and the reading only stops early at a UNA that may end it, with an error.
  claim every i in 0..result.segments.size {
    comes_next(input, result.segments[..i], result.segments[i])
  }

  claim resumes_at(input, result.segments) == input.size
    or (may_stop_after(input, result.segments) and not result.problems.is_empty())

  // A segment that was cut short is an error.
  claim if result.problems.is_empty() {
    every each in result.segments { each.end() < input.size }
  }

  var segments = List<Segment>(), problems = List<Problem>(), dialect = Dialect {}
  var at = skip_file_start(input, edit problems)
  while at < input.size {
    decreases input.size - at
    invariant every each in segments {
      each.end() < at or (at == input.size and not problems.is_empty())
    }

    invariant at == resumes_at(input, segments)
    invariant every i in 0..segments.size { comes_next(input, segments[..i], segments[i]) }

    start = find_start(input, at, segments, edit problems) else break
    found = Segment.at(input, start.offset, start.separators)
    if found.tag == "UNB".bytes {
      dialect = settings.read_dialect(found, start.advice, edit problems)
    }

    segments.push(Segment { ..found, dialect })
    at = skip_terminator(input, found, edit problems)
  }

  SplitFile { segments, problems }
}

// Returns none if there's no segment that can be read, and has then reported why.
fn find_start(input: [u8], at: Size, before: [Segment], edit problems: List<Problem>) -> Start? {
  rest = input[at..]
  if not starts_with_tag(rest, "UNA") {
    return Start { offset: at, separators: separators_without_advice(rest, before) }
  }

  advice = una.read_advice(input, at) catch flaw {
    // Elsewhere it's read as an ordinary segment, which no table has a place for.
    if not is_interchange_due(before) {
      return Start { offset: at, separators: separators_in_force(before) }
    }

    message = "UNA {flaw.text}, so the rest of the file can't be read"
    problems.push(Problem { offset: at, message })
    return none
  }

  start_after(input, advice, edit problems)
}

fn start_after(input: [u8], advice: Advice, edit problems: List<Problem>) -> Start? {
  offset = skip_gap(input, advice.offset + una.size, edit problems)
  if not starts_with_tag(input[offset..], "UNB") {
    problems.push(Problem { offset: advice.offset, message: "UNA has to be followed by UNB" })
  }

  if offset == input.size { return none }
  Start { offset, separators: advice.separators, advice }
}

// A UNA only applies to its own interchange. So any UNB brings back the standard's separators, even
// if no UNZ came before it, which is how the interchange after one that was cut short is found.
fn separators_without_advice(rest: [u8], before: [Segment]) -> Separators {
  if not starts_with_tag(rest, "UNB") { return separators_in_force(before) }
  if rest.get(3) == level_b_separators.element { level_b_separators } else { default_separators }
}

fn separators_in_force(before: [Segment]) -> Separators {
  before.last()?.separators else default_separators
}

fn is_interchange_due(before: [Segment]) -> Bool {
  last = before.last() else return true
  last.tag == "UNZ".bytes
}

// Returns where the first segment or UNA starts.
fn skip_file_start(input: [u8], edit problems: List<Problem>) -> Size {
  if not input.starts_with(byte_order_mark) { return skip_gap(input, 0, edit problems) }
  problems.push(Problem { offset: 0, message: "the file starts with a byte order mark" })
  skip_gap(input, byte_order_mark.size, edit problems)
}

// Returns where the next segment or UNA starts.
fn skip_terminator(input: [u8], last: Segment, edit problems: List<Problem>) -> Size {
  if last.end() < input.size { return skip_gap(input, last.end() + 1, edit problems) }
  problems.push(last.problem_at(0, "the file ends before this segment's terminator"))
  input.size
}

// Blanks other than line breaks are reported, but are skipped so as not to spoil the next tag.
fn skip_gap(input: [u8], from: Size, edit problems: List<Problem>) -> Size {
  require from <= input.size
  claim from <= result <= input.size
  claim result == input.skip(from, blanks)

  at = input.skip(from, line_breaks)
  end = input.skip(at, blanks)
  if end > at {
    problems.push(Problem { offset: at, message: "only line breaks may come between segments" })
  }

  end
}
