// A declaration's message identifier, and the checks of the two headers that give it: UNH and UNG.
import ./problem { Problem }
import ./segment { Segment, value_of }

data Identifier { kind: Str, version: Str, release: Str, agency: Str }

// The spec functions spell this out for themselves, so that a slip here can't change the claims.
const cusdec = Identifier { kind: "CUSDEC", version: "D", release: "96B", agency: "UN" }
const cusdec_text = "{cusdec.kind}:{cusdec.version}:{cusdec.release}:{cusdec.agency}"

// The UNH gives every part of CUSDEC:D:96B:UN.
pub spec fn names_cusdec(header: Segment) -> Bool {
  value_of(header, 2, 0) == "CUSDEC".bytes
    and value_of(header, 2, 1) == "D".bytes
    and value_of(header, 2, 2) == "96B".bytes
    and value_of(header, 2, 3) == "UN".bytes
}

// The UNG contradicts no part of CUSDEC:D:96B:UN.
pub spec fn agrees_with_cusdec(header: Segment) -> Bool {
  is_empty_or(value_of(header, 1, 0), "CUSDEC")
    and is_empty_or(value_of(header, 7, 0), "D")
    and is_empty_or(value_of(header, 7, 1), "96B")
    and is_empty_or(value_of(header, 6, 0), "UN")
}

spec fn is_empty_or(value: [u8], expected: [u8]) -> Bool { value.size == 0 or value == expected }

pub spec fn every_ung_agrees_with_cusdec(segments: [Segment]) -> Bool {
  every each in segments {
    if each.tag == "UNG".bytes { agrees_with_cusdec(each) }
  }
}

pub fn check_message_header(header: Segment) -> Problem? {
  claim (result is none) == names_cusdec(header)

  (kind, version, release, agency) =
    (header.value(2, 0), header.value(2, 1), header.value(2, 2), header.value(2, 3))
  if kind == cusdec.kind.bytes
      and version == cusdec.version.bytes
      and release == cusdec.release.bytes
      and agency == cusdec.agency.bytes {
    return none
  }

  given = header.quote(concat([kind, ":", version, ":", release, ":", agency]))
  header.problem_at(0, "the message is {given} and not {cusdec_text}, so the table wasn't applied")
}

// A UNG says which messages are in its group, though in syntax version 4 it needn't.
pub fn check_group_header(each: Segment) -> List<Problem> {
  claim result.is_empty() == (each.tag != "UNG".bytes or agrees_with_cusdec(each))

  var problems = List<Problem>()
  if each.tag != "UNG".bytes { return problems }
  for (value, expected) in [
    (each.value(1), cusdec.kind),
    (each.value(6), cusdec.agency),
    (each.value(7, 0), cusdec.version),
    (each.value(7, 1), cusdec.release),
  ] {
    if not value.is_empty() and value != expected.bytes {
      message = "UNG has {each.quote(value)} where a group of declarations has {expected}"
      problems.push(each.problem_at(0, message))
    }
  }

  problems
}
