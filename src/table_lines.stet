// The lines of the broker's table, and the rules of form that its entries and its layouts share.

pub data TableError { line: Int, message: Text }

// `content` has no comment, and isn't blank.
pub data Line { number: Int, content: Str }

pub fn lines_of(text: Str) -> List<Line> {
  var lines = List<Line>()
  for index, line in text.trim_prefix("\u{feff}").lines() {
    (content, _) = line.cut('#')
    if not content.is_blank() { lines.push(Line { number: index + 1, content }) }
  }

  lines
}

pub fn Line.refuse(self, message: Str) -> never { fail TableError { line: @number, message } }

pub fn Line.words(self) -> List<Str> { @content.words().list() }

pub fn Line.indent(self) -> Size {
  indent = @content.skip(0, " ")
  if @content[indent] == '\t' { @refuse("indent with spaces, and not with tabs") }
  indent
}

pub fn Line.is_required(self, status: Str) -> Bool {
  if status is not "M" | "C" {
    @refuse("the status has to be M (required) or C (conditional)")
  }

  status == "M"
}

pub fn is_name(word: Str) -> Bool {
  word.bytes.all(byte => byte.is_letter() or byte.is_digit() or byte is '_' | '-')
}
