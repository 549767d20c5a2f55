// The three kinds of envelope, from the outermost in. `reference_at` is the element of the header
// that the trailer has to repeat.
pub table Envelope | noun: Str          | header: Str | trailer: Str | reference_at: Size {
  interchange      | "interchange"      | "UNB"       | "UNZ"        | 5
  functional_group | "functional group" | "UNG"       | "UNE"        | 5
  message          | "message"          | "UNH"       | "UNT"        | 1
}

pub fn opened_by(tag: [u8]) -> Envelope? {
  Envelope.all.first_where(kind => kind.header.bytes == tag)
}

pub fn closed_by(tag: [u8]) -> Envelope? {
  Envelope.all.first_where(kind => kind.trailer.bytes == tag)
}

pub fn is_header_or_trailer(tag: [u8]) -> Bool {
  opened_by(tag) is not none or closed_by(tag) is not none
}
