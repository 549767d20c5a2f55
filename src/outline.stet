// Works out which envelopes each segment is in, and reports those that aren't properly nested.
part proofs/outline

import ./controls { all_agree, are_paired }
import ./envelope { Envelope }
import ./nesting { Role, Stage, role_of, siblings, stage_after }
import ./problem { Problem }
import ./segment { Segment }

// Where one segment stands.
pub data Row {
  depth: Size,                // how many envelopes and segment groups it's in
  headings: List<Text> = [],  // the names of those that start here, from the outermost in
  number: Size? = none,       // its position in its message, where UNH is 1
  // The table's innermost group around it, or 0, the message, if it fits nowhere. It's none unless
  // the segment follows the UNH of a message that the table was applied to.
  group: Size? = none,
}

// The segments `start..end`, which begin with UNH, and end with UNT unless that's missing.
pub data Message { start: Size, end: Size }

// There's one row for each segment.
pub data Outline {
  rows: List<Row> = [],
  messages: List<Message> = [],
  problems: List<Problem> = [],
}

// An envelope whose trailer hasn't come yet.
data Open {
  kind: Envelope,
  start: Size,
  heading: Text,
  holds: Envelope? = none,            // the kind of the first envelope in it
  references: Set<List<u8>> = Set(),  // those of the envelopes directly in it
}

type Builder { segments: [Segment], open: List<Open> = [], outline: Outline = Outline {} }

// Whether `messages` are those that end in the first `count` segments, in order.
pub spec fn lists_messages(segments: [Segment], count: Int, messages: [Message]) -> Bool {
  0 <= count <= segments.size
    and every each in messages {
      each.start + 1 < each.end <= count
        and segments[each.end - 1].tag == "UNT".bytes
        and are_paired(segments, each.start, each.end - 1, "UNH", "UNT")
    }
    and every j in 0..messages.size {
      every i in 0..j { messages[i].end <= messages[j].start }
    }
    and every end in 0..count {
      if segments[end].tag == "UNT".bytes {
        any each in messages { each.end == end + 1 }
      }
    }
}

// A header closes whatever it can't be inside, and a trailer closes whatever is inside its
// envelope. So a missing trailer is one error, and what follows it is still checked.
pub fn outline_of(segments: [Segment]) -> Outline {
  // A trailer that has no header is left to the check of its count.
  claim if all_agree(segments) {
    result.problems.is_empty() == nesting.is_well_nested(segments)
  }

  claim if all_agree(segments) and nesting.is_well_nested(segments) {
    lists_messages(segments, segments.size, result.messages)
  }

  claim result.rows.size == segments.size

  var builder = Builder { segments }
  for at, each in segments {
    invariant if all_agree(segments) { builder.mirrors(at) }

    if envelope.opened_by(each.tag) is some(kind) {
      builder.add_header(at, kind)
    } else if envelope.closed_by(each.tag) is some(kind) {
      builder.add_trailer(at, kind)
    } else {
      builder.add_content(at)
    }
  }

  builder.abandon_while(segments.size, _ => true)
  take builder.outline
}

fn Builder.add_header(edit self, at: Size, kind: Envelope) {
  proved require at < @segments.size and @segments[at].tag == kind.header.bytes
  claim identical(@segments, old @segments) and @outline.rows.size == old @outline.rows.size + 1
  claim if (old self).mirrors(at) { @mirrors(at + 1) }

  @abandon_while(at, open => Int(open) >= Int(kind))
  header = @segments[at]
  reference = header.value(kind.reference_at)
  heading = "{kind.noun} {header.quote(reference)}"
  if @open.is_empty() {
    if kind is not :interchange {
      @report(at, "{heading} isn't in an interchange: UNB is missing")
    }
  } else if @open[@open.size - 1].admit(kind, reference) is some(reason) {
    @report(at, "{heading} {reason}")
  }

  @open.push(Open { kind, start: at, heading })
  @add_row(at, [heading])
}

// Records an envelope that's directly in this one, and returns what's wrong with it being there.
fn Open.admit(edit self, kind: Envelope, reference: [u8]) -> Text? {
  first = @holds else kind
  @holds = first
  if kind != first {
    return "can't be beside a {first.noun}: an interchange has either groups or ungrouped messages"
  }

  if @references.has(reference) {
    return "has the same reference as an earlier one in {@heading}"
  }

  @references.add(copy reference)
  none
}

fn Builder.add_trailer(edit self, at: Size, kind: Envelope) {
  proved require at < @segments.size and @segments[at].tag == kind.trailer.bytes
  claim identical(@segments, old @segments) and @outline.rows.size == old @outline.rows.size + 1
  claim if (old self).mirrors(at) and all_agree(@segments) { @mirrors(at + 1) }

  proof if @mirrors(at) and all_agree(@segments) and @outline.problems.is_empty() {
    nesting.closes_something(@segments, at)
  }

  // A trailer with nothing to close isn't reported here. Either its header was abandoned, which is
  // already an error, or it has none, which the check of its count reports.
  if not @open.any(open => open.kind == kind) { return @add_row(at, []) }

  @abandon_while(at, open => open != kind)
  @add_row(at, [])
  closed = @close(at + 1)
  if kind is not :message and closed.holds is none {
    @report(at, "{closed.heading} has no messages")
  }
}

fn Builder.add_content(edit self, at: Size) {
  proved require at < @segments.size and role_of(@segments[at].tag) is :content
  proved require @outline.rows.size == at
  claim identical(@segments, old @segments) and @outline.rows.size == old @outline.rows.size + 1
  claim if (old self).mirrors(at) { @mirrors(at + 1) }

  @add_row(at, [])
  if @outline.rows[at].number is not none { return }

  // One missing UNH would otherwise be an error at each segment of its message.
  if at == 0 or envelope.is_header_or_trailer(@segments[at - 1].tag) {
    @report(at, "this segment isn't in a message: UNH has to come first")
  }
}

fn Builder.add_row(edit self, at: Size, take headings: List<Text>) {
  number: Size? = if @open.last() is some(open) and open.kind is :message {
    at - open.start + 1
  } else {
    none
  }

  @outline.rows.push(Row { depth: @open.size, headings, number })
}

// Closes envelopes whose trailers should have come before the segment `end`.
fn Builder.abandon_while(edit self, end: Size, should_close: fn(Envelope) -> Bool) {
  claim identical(@segments, old @segments) and @outline.rows == old @outline.rows
  claim if (old @open).last() is some(innermost) and should_close(innermost.kind) {
    not @outline.problems.is_empty()
  } else {
    identical(self, old self)
  }

  while @open.last() is some(innermost) and should_close(innermost.kind) {
    closed = @close(end)
    @report(end - 1, "{closed.heading} ends here without its {closed.kind.trailer}")
  }
}

fn Builder.close(edit self, end: Size) -> Open {
  closed = @open.pop() else panic("only an open envelope is closed")
  if closed.kind is :message { @outline.messages.push(Message { start: closed.start, end }) }
  closed
}

fn Builder.report(edit self, at: Size, take message: Text) {
  @outline.problems.push(@segments[at].problem_at(0, message))
}
