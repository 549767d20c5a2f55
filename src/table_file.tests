import ./helpers { table_file_of }

// These take ten lines.
const entries: Str = "UNH M 1/DTM C 1/UNS C 1/group A C 9/ CST M 1/ group B C 9/  PAC M 1"
  + "/group C C 9/ MOA M 1/UNT M 1/"

fn parsed(lines: Str) -> Layouts { table_file_of("{entries}{lines}").layouts }

fn shown(layouts: Layouts, tag: Str, group: Size) -> List<Text> {
  elements = layouts.get(tag.bytes)?.get(group) else return []
  elements.map(element => {
    fields = element.components.map(each => "{each.name} {each.is_required} {each.format.text}")
    "{element.is_required}: {fields.join(", ")}"
  })
}

test "layouts are kept by their tags and groups, with their elements in order" {
  layouts = parsed(
    "/layout PAC # any\r/ count C n..8// composite M/    code\tC an2/    type_1 M a..3/ mark-2 M a1"
      + "/layout PAC in A/   composite C/    code M n1"
  )
  expect shown(layouts, "PAC", 0)
    == ["false: count false n..8", "true: code false an2, type_1 true a..3", "true: mark-2 true a1"]
  expect shown(layouts, "PAC", 1) == ["false: code true n1"]
  expect shown(layouts, "PAC", 2).is_empty()
}

test "a field may have any name" {
  name = each("layout", "composite", "group", "dated", "UNT")
  expect shown(parsed("layout DTM/ {name} C a1/ {name} C a2"), "DTM", 0)
    == ["false: {name} false a1", "false: {name} false a2"]
}

// Lines are numbered from the first after UNT.
fn refusal(lines: Str) -> Text {
  _ = parsed(lines) catch e { return "{e.line - 10}: {e.message}" }
  "accepted"
}

test refusal {
  ""                                        => "accepted"
  "BGM M 1"                                 => "1: nothing can follow UNT"
  "BGM M 1/layout DTM/ x M a1"              => "1: nothing can follow UNT"
  " layout DTM/  x M a1"                    => "1: a layout's heading can't be indented"
  "layout/ x M a1"                          => `1: expected a line such as "layout DTM" or "layout CST in SG30"`
  "layout CST of A/ x M a1"                 => `1: expected a line such as "layout DTM" or "layout CST in SG30"`
  "layout DTM/ x M a1/y M a1"               => `3: expected a line such as "layout DTM" or "layout CST in SG30"`
  "layout DTM"                              => "1: a layout needs indented lines below it"
  "layout DTM/ # x M a1/layout CST/ x M a1" => "1: a layout needs indented lines below it"
  "layout DTM/ x M a1/layout  DTM/ y C a2"  => "3: there's already a layout with this heading"
  "layout CST in D/ x M a1"                 => "1: there's no group D"
  "layout BGM/ x M a1"                      => "1: BGM isn't in the table"
  "layout A/ x M a1"                        => "1: A isn't in the table"
  "layout DTM in A/ x M a1"                 => "1: DTM isn't in A"
  "layout CST in B/ x M a1"                 => "1: CST isn't in B"
  "layout MOA in A/ x M a1"                 => "1: MOA isn't in A"
  "layout DTM/\tx M a1"                     => "2: indent with spaces, and not with tabs"
  "layout DTM/ x M"                         => `2: expected a line such as "item M n..5" or "composite C"`
  "layout DTM/ x M a1 a2"                   => `2: expected a line such as "item M n..5" or "composite C"`
  "layout DTM/ x.y M a1"                    => "2: a field's name can only have letters, digits, _ and -"
  "layout DTM/ x R a1"                      => "2: the status has to be M (required) or C (conditional)"
  "layout DTM/ composite R/  x M a1"        => "2: the status has to be M (required) or C (conditional)"
  "layout DTM/ x M a0"                      => "2: a format is a, n or an, and then a length from 1 up, as in a3 or an..35"
  "layout DTM/ x M a1/  y M a1"             => "3: nothing can be indented below a field"
  "layout DTM/  x M a1/ y M a1"             => "3: this line's indent doesn't match the lines above it"
  "layout DTM/ composite M/   x M a1/  y M a1" => "4: this line's indent doesn't match the lines above it"
  "layout DTM/ composite M"                 => "2: a composite needs indented lines below it"
  "layout DTM/ composite M/ x M a1"         => "2: a composite needs indented lines below it"
  "layout DTM/ composite M/  composite C/   x M a1" => "3: a composite can't be inside another"
}

test "a dated field has to have a next component" {
  lines = each(
    " x M a1/ y M a1/ when M n8 dated/ form M n3",
    " composite M/  x M a1/  when M n8 dated",
    " x M a1/ composite M/  when M n8 dated/ form M n3",
  )
  expect refusal("layout DTM/{lines}")
    == "4: a dated field needs a next component, to give its form"
}

test "a service segment can't be given a layout" {
  tag = each("UNB", "UNG", "UNH", "UNS", "UNT", "UNE", "UNZ")
  expect refusal("layout {tag}/ x M a1") == "1: {tag} is a service segment, so its layout is fixed"
}

test "a layout can't come before UNT" {
  expect parse("UNH M 1\nDTM C 1\nlayout DTM\n x M a1\nUNT M 1") fails table_lines.TableError {
    line: 3,
    ..,
  }
}

table Piece     | text: Str {
  heading       | "layout PAC"
  inner_heading | "layout PAC in B"
  composite     | "composite M"
  field         | "x C an..3"
  trailer       | "UNT M 1"
}

type Indent = Int where 0 <= it <= 3

test "any lines are either refused, or read with no field lost" (pieces: List<(Indent, Piece)>) {
  var text = "layout DTM/ x C an..3"
  for count, (indent, piece) in pieces {
    longer = "{text}/{" ".repeat(indent)}{piece.text}"
    layouts = parsed("{longer}/   x C an..3") catch e {
      expect 11 <= e.line <= 14 + 2 * count
      continue
    }

    text = "{longer}/   x C an..3"
    elements = layouts.values().flat_map(by_group => by_group.values()).flat_map(list => list)
    expect elements.sum(element => element.components.size) == text.count("x C")
  }
}

// Each line is in another place in the nesting, and a field's name may be any word.
const nested_lines: List<Text> = [
  "UNH M 1", "group A C 9", "  CST M 1", "  group B C 9", "    PAC M 1", "    DTM C 1", "  DTM C 1",
  "UNT M 1", "layout DTM", "  composite M", "    x M a1", "    y C a1", "  z C a1", "layout PAC",
  "  x C a1",
]

// Every character that shows as nothing, but for a space and the LF that ends a line.
fn other_blanks() -> List<Text> {
  var found = List<Text>()
  for code in 0..=0xffff {
    character = Char.of(u32(code)) else continue
    if character is not ' ' | '\n' and "{character}".is_blank() { found.push("{character}") }
  }

  found
}

test "only spaces can come before a line's first word" {
  set_time_limit(120s)
  for blank in other_blanks() {
    for index, line in nested_lines {
      for at in 0..=line.skip(0, " ") {
        var lines = nested_lines
        lines[index].insert(at, blank)
        expect parse("# A table\n{lines.join("\n")}") fails table_lines.TableError {
          line: index + 2,
          ..,
        }
      }
    }
  }
}

test "blank lines, comments and line ends change nothing, whatever blanks they have" {
  set_time_limit(120s)
  plain = parse(nested_lines.join("\n"))
  for blank in other_blanks() {
    spaced = parse(nested_lines.join("\r\n {blank} \r\n{blank} # page 2\r\n"))
    expect spaced.table.groups == plain.table.groups and spaced.layouts == plain.layouts
  }
}
