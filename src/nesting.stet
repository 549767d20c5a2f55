// What it means for a file's envelopes to be properly nested. Only proofs use this.
import ./controls { agrees_with_contents, are_paired }
import ./segment { Segment }

pub type Role = unb | ung | unh | content | unt | une | unz

pub spec fn role_of(tag: [u8]) -> Role {
  if tag == "UNB".bytes { return :unb }
  if tag == "UNG".bytes { return :ung }
  if tag == "UNH".bytes { return :unh }
  if tag == "UNT".bytes { return :unt }
  if tag == "UNE".bytes { return :une }
  if tag == "UNZ".bytes { :unz } else { :content }
}

// How far through its envelopes a file is.
pub type Stage =
  | outside
  | after_unb
  | in_message
  | after_message
  | after_ung
  | in_grouped_message
  | after_grouped_message
  | after_group
  | broken

// An interchange has one message or more, or else one group or more, which each have messages.
pub spec fn next_stage(stage: Stage, role: Role) -> Stage {
  match (stage, role) {
    (:outside, :unb) => :after_unb
    (:after_unb | :after_message, :unh) => :in_message
    (:in_message, :content) => :in_message
    (:in_message, :unt) => :after_message
    (:after_unb | :after_group, :ung) => :after_ung
    (:after_ung | :after_grouped_message, :unh) => :in_grouped_message
    (:in_grouped_message, :content) => :in_grouped_message
    (:in_grouped_message, :unt) => :after_grouped_message
    (:after_grouped_message, :une) => :after_group
    (:after_message | :after_group, :unz) => :outside
    else => :broken
  }
}

// The stage after the first `count` segments. A header that repeats a sibling's reference breaks
// it.
pub spec fn stage_after(segments: [Segment], count: Int) -> Stage {
  if not 0 < count <= segments.size { return :outside }
  last = segments[count - 1]
  role = role_of(last.tag)
  if role is :ung | :unh and siblings(segments, count - 1, role).has(reference_of(last)) {
    return :broken
  }

  next_stage(stage_after(segments, count - 1), role)
}

// The references of the groups or the messages that the envelope around them has so far.
pub spec fn siblings(segments: [Segment], count: Int, header: Role) -> [[u8]] {
  if not 0 < count <= segments.size { return [] }
  last = segments[count - 1]
  role = role_of(last.tag)
  if role == header {
    return siblings(segments, count - 1, header) + [reference_of(last)]
  }

  if role is :unb | :ung { [] } else { siblings(segments, count - 1, header) }
}

pub spec fn reference_of(header: Segment) -> [u8] {
  segment.value_of(header, if header.tag == "UNH".bytes { 1 } else { 5 }, 0)
}

pub spec fn is_well_nested(segments: [Segment]) -> Bool {
  stage_after(segments, segments.size) is :outside
}

// The harm that bad nesting could do: contents that no count covers. This doesn't use the stages.
pub spec fn is_every_header_closed(segments: [Segment]) -> Bool {
  every start in 0..segments.size {
    is_closed(segments, start, "UNB", "UNZ")
      and is_closed(segments, start, "UNG", "UNE")
      and is_closed(segments, start, "UNH", "UNT")
  }
}

pub spec fn is_closed(segments: [Segment], start: Int, header: [u8], trailer: [u8]) -> Bool {
  require 0 <= start < segments.size

  segments[start].tag != header
    or any end in start + 1..segments.size { are_paired(segments, start, end, header, trailer) }
}

// Whether an envelope that has this header is open.
pub spec fn is_inside(stage: Stage, header: Role) -> Bool {
  match header {
    :unb => stage is not :outside | :broken
    :ung => stage is :after_ung | :in_grouped_message | :after_grouped_message
    :unh => stage is :in_message | :in_grouped_message
    else => false
  }
}

spec fn is_pair(header: [u8], trailer: [u8]) -> Bool {
  (role_of(header), role_of(trailer)) is (:unb, :unz) | (:ung, :une) | (:unh, :unt)
}

// An envelope is open from its header until its trailer.
proof fn stays_open(segments: [Segment], start: Int, count: Int, header: [u8], trailer: [u8]) {
  require is_pair(header, trailer), 0 <= start < count <= segments.size
  require segments[start].tag == header, every i in start + 1..count { segments[i].tag != trailer }

  claim stage_after(segments, count) is :broken
    or is_inside(stage_after(segments, count), role_of(header))

  if count > start + 1 { stays_open(segments, start, count - 1, header, trailer) }
}

// A file only gets back outside by closing each envelope that it opens.
pub proof fn no_trailer_is_missing(segments: [Segment]) {
  require is_well_nested(segments)

  claim is_every_header_closed(segments)
}

// A trailer that has a header closes an envelope that's open.
pub proof fn closes_something(segments: [Segment], end: Int) {
  require 0 <= end < segments.size, agrees_with_contents(segments, end)
  require stage_after(segments, end) is not :broken

  claim if segments[end].tag == "UNT".bytes { is_inside(stage_after(segments, end), :unh) }
  claim if segments[end].tag == "UNE".bytes { is_inside(stage_after(segments, end), :ung) }
  claim if segments[end].tag == "UNZ".bytes { is_inside(stage_after(segments, end), :unb) }

  prove every start in 0..end {
    if are_paired(segments, start, end, "UNH", "UNT") {
      is_inside(stage_after(segments, end), :unh)
    }
  } by {
    stays_open(segments, start, end, "UNH", "UNT")
  }

  prove every start in 0..end {
    if are_paired(segments, start, end, "UNG", "UNE") {
      is_inside(stage_after(segments, end), :ung)
    }
  } by {
    stays_open(segments, start, end, "UNG", "UNE")
  }
}
