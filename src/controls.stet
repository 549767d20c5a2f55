// Compares each trailer's count and reference with what it closes. This works on the plain list of
// segments, so no recovery from another error can hide a wrong count.
import ./envelope { Envelope }
import ./problem { Problem }
import ./segment { Segment }

// The rule, in ISO 9735's terms. It's true of any segment that isn't a trailer.
pub spec fn agrees_with_contents(segments: [Segment], end: Int) -> Bool {
  require 0 <= end < segments.size

  trailer = segments[end]
  if trailer.tag == "UNT".bytes {
    any start in 0..end {
      are_paired(segments, start, end, "UNH", "UNT")
        and states(trailer, end - start + 1, segments[start].value(1))
    }
  } else if trailer.tag == "UNE".bytes {
    any start in 0..end {
      are_paired(segments, start, end, "UNG", "UNE")
        and states(trailer, tagged(segments[start..end], "UNH"), segments[start].value(5))
    }
  } else if trailer.tag == "UNZ".bytes {
    any start in 0..end {
      are_paired(segments, start, end, "UNB", "UNZ")
        and states(trailer, groups_or_messages(segments[start..end]), segments[start].value(5))
    }
  } else {
    true
  }
}

pub spec fn are_paired(
  segments: [Segment],
  start: Int,
  end: Int,
  header: [u8],
  trailer: [u8],
) -> Bool {
  require 0 <= start < end < segments.size

  segments[start].tag == header
    and every i in start + 1..end { segments[i].tag != header and segments[i].tag != trailer }
}

pub spec fn states(trailer: Segment, count: Int, reference: [u8]) -> Bool {
  trailer.value(1).parse_digits(10) is some(stated)
    and stated == count
    and trailer.value(2) == reference
}

pub spec fn tagged(segments: [Segment], tag: [u8]) -> Int {
  segments.count(each => each.tag == tag)
}

pub spec fn groups_or_messages(segments: [Segment]) -> Int {
  if tagged(segments, "UNG") > 0 { tagged(segments, "UNG") } else { tagged(segments, "UNH") }
}

pub spec fn all_agree(segments: [Segment]) -> Bool {
  every end in 0..segments.size { agrees_with_contents(segments, end) }
}

pub fn check_controls(segments: [Segment]) -> List<Problem> {
  claim result.is_empty() == all_agree(segments)

  var problems = List<Problem>()
  for end in 0..segments.size { problems.append(check_trailer(segments, end)) }

  problems
}

fn check_trailer(segments: [Segment], end: Size) -> List<Problem> {
  require end < segments.size
  claim result.is_empty() == agrees_with_contents(segments, end)

  trailer = segments[end]
  kind = envelope.closed_by(trailer.tag) else return []
  start = find_header(segments[..end], kind) else {
    message = "{kind.trailer} closes no {kind.noun}: there's no {kind.header} for it"
    return [trailer.problem_at(0, message)]
  }

  var problems = List<Problem>()
  counted = count_contents(segments[start..=end], kind)
  if trailer.value(1).parse_digits(10) != counted.number {
    message = "{kind.trailer}'s count is {trailer.quote(trailer.value(1))}, "
      + "but the {kind.noun} has {counted.number.with_noun(counted.noun, "{counted.noun}s")}"
    problems.push(trailer.problem_at(0, message))
  }

  reference = segments[start].value(kind.reference_at)
  if trailer.value(2) != reference {
    message = "{kind.trailer}'s reference is {trailer.quote(trailer.value(2))}, "
      + "but {kind.header}'s is {trailer.quote(reference)}"
    problems.push(trailer.problem_at(0, message))
  }

  problems
}

// The last header of this kind, unless it's already closed.
fn find_header(before: [Segment], kind: Envelope) -> Size? {
  at = try before.find_last_where(
    each => each.tag == kind.header.bytes or each.tag == kind.trailer.bytes
  )
  if before[at].tag == kind.header.bytes { at } else { none }
}

data Counted { number: Int, noun: Str }

// `contents` includes the header and the trailer.
fn count_contents(contents: [Segment], kind: Envelope) -> Counted {
  messages = Counted { number: count_headers(contents, :message), noun: "message" }
  groups = Counted { number: count_headers(contents, :functional_group), noun: "functional group" }
  match kind {
    :message => Counted { number: contents.size, noun: "segment" }
    :functional_group => messages
    :interchange => if groups.number > 0 { groups } else { messages }
  }
}

fn count_headers(contents: [Segment], kind: Envelope) -> Int {
  contents.count(each => each.tag == kind.header.bytes)
}
