// Why two UNBs have equal identities just if they start the same interchange.
part of duplicates

spec fn has_identity(each: Segment) -> Bool {
  each.tag == "UNB".bytes and value_of(each, 5, 0).size > 0
}

spec fn Identity.is_of(self, header: Segment) -> Bool {
  has_identity(header)
    and is_party(@sender, header, 2)
    and is_party(@recipient, header, 3)
    and @reference == value_of(header, 5, 0)
}

spec fn has_values(values: [List<u8>], header: Segment, element: Int) -> Bool {
  every at: Int {
    value_of(header, element, at) == if 0 <= at < values.size { values[at] } else { [] }
  }
}

spec fn is_party(values: [List<u8>], header: Segment, element: Int) -> Bool {
  has_values(values, header, element) and (values.size == 0 or values[values.size - 1].size > 0)
}

proof fn when_same(a: Identity, of_a: Segment, b: Identity, of_b: Segment) {
  require a.is_of(of_a), b.is_of(of_b)

  claim (a == b) == are_same_interchange(of_a, of_b)
}
