// The rules of ISO 9735 that every segment has to keep, whatever its tag.
import ./escapes
import ./problem { Problem }
import ./segment { Segment }

pub fn check_syntax(each: Segment) -> List<Problem> {
  claim if result.is_empty() { segment.is_tag(each.tag) }

  [tag_problem(each), character_problem(each), repetition_problem(each)].filter_map(found => found)
}

fn tag_problem(each: Segment) -> Problem? {
  if each.raw.is_empty() { return each.problem_at(0, "this segment is empty") }
  if not segment.is_tag(each.tag) {
    return each.problem_at(
      0,
      "the tag {each.quote(each.tag)} isn't three capital letters or digits",
    )
  }

  if each.raw.get(each.tag.size) == each.separators.component {
    return each.problem_at(
      each.tag.size,
      "a tag can't have components: CUSDEC nests by order alone",
    )
  }

  none
}

// Reports only the first such character in a segment. The interchange's own separators are always
// allowed, since they can only be in a value if they were released.
fn character_problem(each: Segment) -> Problem? {
  var at = 0
  while at < each.raw.size {
    byte = each.raw[at]
    if each.separators.has(byte) or byte == each.dialect.repetition {
      at += 1
    } else if each.dialect.charset.allowed_size(each.raw, at) is some(size) {
      at += size
    } else if byte is '\r' | '\n' {
      return each.problem_at(at, "there's a line break in this segment: is its terminator missing?")
    } else {
      return each.problem_at(at, "{each.quote([byte])} isn't in the character set that UNB names")
    }
  }

  none
}

fn repetition_problem(each: Segment) -> Problem? {
  repetition = try each.dialect.repetition
  at = escapes.find_bare(each.raw, repetition, each.separators.release)
  if at == each.raw.size { return none }
  each.problem_at(
    at,
    "{each.quote([repetition])} has to be released, since no element in D.96B repeats",
  )
}
