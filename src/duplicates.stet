// Finds an interchange that's in its file twice, and so could be lodged twice.
import ./segment { Segment, value_of }

// Whether these are UNBs with the same sender, recipient and reference. A missing reference matches
// nothing.
pub spec fn are_same_interchange(a: Segment, b: Segment) -> Bool {
  a.tag == "UNB".bytes
    and b.tag == "UNB".bytes
    and have_same_element(a, b, 2)
    and have_same_element(a, b, 3)
    and value_of(a, 5, 0) == value_of(b, 5, 0)
    and value_of(a, 5, 0).size > 0
}

// A component that's left out is the same as an empty one.
pub spec fn have_same_element(a: Segment, b: Segment, element: Int) -> Bool {
  every component: Int { value_of(a, element, component) == value_of(b, element, component) }
}

pub spec fn has_no_interchange_twice(segments: [Segment]) -> Bool {
  every later in 0..segments.size {
    every earlier in 0..later { not are_same_interchange(segments[earlier], segments[later]) }
  }
}
