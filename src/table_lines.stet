// The lines of the broker's table, and the rules of form that its entries and its layouts share.

pub data TableError { line: Int, message: Text }

// `content` starts at the first word, and has no comment. Only `indent` spaces come before it.
pub data Line { number: Int, indent: Size, content: Str }

pub fn lines_of(text: Str) -> List<Line> {
  var lines = List<Line>()
  for index, line in text.trim_prefix("\u{feff}").lines() {
    (content, _) = line.cut('#')
    if not content.is_blank() { lines.push(split_indent(index + 1, content)) }
  }

  lines
}

// Any other blank is refused, since there's no telling how far it indents the line.
fn split_indent(number: Int, text: Str) -> Line {
  indent = text.skip(0, " ")
  line = Line { number, indent, content: text[indent..] }
  (first, _) = text.bytes.decode_char(indent) else panic("the line isn't blank")
  if first == '\t' { line.refuse("indent with spaces, and not with tabs") }
  if "{first}".is_blank() {
    code = Int(first).hex(4).upper_ascii()
    line.refuse("indent with spaces, and not with the blank character U+{code}")
  }

  line
}

pub fn Line.refuse(self, message: Str) -> never { fail TableError { line: @number, message } }

pub fn Line.words(self) -> List<Str> { @content.words().list() }

pub fn Line.first_word(self) -> Str { @content.words().first() else panic("the line isn't blank") }

pub fn Line.is_required(self, status: Str) -> Bool {
  if status is not "M" | "C" {
    @refuse("the status has to be M (required) or C (conditional)")
  }

  status == "M"
}

pub fn is_name(word: Str) -> Bool {
  word.bytes.all(byte => byte.is_letter() or byte.is_digit() or byte is '_' | '-')
}
