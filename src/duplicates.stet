// Finds an interchange that's in its file twice, and so could be lodged twice.
part proofs/duplicates

import ./problem { Problem }
import ./segment { Segment, value_of }

// Whether these are UNBs with the same sender, recipient and reference. A missing reference matches
// nothing.
pub spec fn are_same_interchange(a: Segment, b: Segment) -> Bool {
  a.tag == "UNB".bytes
    and b.tag == "UNB".bytes
    and have_same_element(a, b, 2)
    and have_same_element(a, b, 3)
    and value_of(a, 5, 0) == value_of(b, 5, 0)
    and value_of(a, 5, 0).size > 0
}

// A component that's left out is the same as an empty one.
pub spec fn have_same_element(a: Segment, b: Segment, element: Int) -> Bool {
  every component: Int {
    value_of(a, element, component) == value_of(b, element, component)
  }
}

pub spec fn has_no_interchange_twice(segments: [Segment]) -> Bool {
  every later in 0..segments.size {
    every earlier in 0..later { not are_same_interchange(segments[earlier], segments[later]) }
  }
}

// The sender and the recipient have no empty components at their ends.
data Identity { sender: List<List<u8>>, recipient: List<List<u8>>, reference: List<u8> }

pub fn check_interchanges(segments: [Segment]) -> List<Problem> {
  claim result.is_empty() == has_no_interchange_twice(segments)

  var problems = List<Problem>(), seen = Set<Identity>()
  for at, each in segments {
    invariant problems.is_empty() == has_no_interchange_twice(segments[..at])
    invariant every known in seen {
      any i in 0..at { known.is_of(segments[i]) }
    }

    invariant every i in 0..at {
      if has_identity(segments[i]) {
        any known in seen { known.is_of(segments[i]) }
      }
    }

    identity = identity_of(each) else continue
    prove every i in 0..at {
      every known in seen {
        if known.is_of(segments[i]) {
          (known == identity) == are_same_interchange(segments[i], each)
        }
      }
    } by {
      when_same(known, segments[i], identity, each)
    }

    if seen.has(identity) {
      message = "interchange {each.quote(identity.reference)} has the same sender, recipient and "
        + "reference as an earlier one in the file"
      problems.push(each.problem_at(0, message))
    } else {
      seen.add(identity)
    }
  }

  problems
}

fn identity_of(each: Segment) -> Identity? {
  claim (result is not none) == has_identity(each)
  claim if result is some(identity) { identity.is_of(each) }

  if each.tag != "UNB".bytes { return none }
  reference = each.value(5)
  if reference.is_empty() { return none }
  Identity { sender: party(each, 2), recipient: party(each, 3), reference }
}

fn party(header: Segment, element: Size) -> List<List<u8>> {
  claim is_party(result, header, element)

  elements = header.elements()
  if element >= elements.size { return [] }
  var values = elements[element]
  while values.last() is some(last) and last.is_empty() { _ = values.pop() }

  values
}
