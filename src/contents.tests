import ./table_file
import ./validation

const lines: Str = "UNH M 1/FTX C 1/group A C 9/ CST M 1/ FTX C 1/UNT M 1"
  + "/layout FTX/ remark M a1/layout FTX in A/ composite M/  goods M n1"

fn errors(after_unh: Str) -> List<Text> {
  rules = table_file.parse(lines.replace("/", "\n"))
  input = "UNB+UNOA:3+A+B+270106:0900+I'UNH+M+CUSDEC:D:96B:UN'{after_unh}UNZ+1+I'"
  validation.validate(rules.table, input, rules.layouts).problems.map(each => each.message)
}

test "a repeat too many still takes its group's layout" {
  expect errors("CST'FTX+1'FTX+A'UNT+5+M'") == [
    "A[1] has segment FTX more than 1 time",
    `FTX's goods (element 1) is "A", but its format is n1`,
  ]
}

test "layouts apply in a message that has no UNT" {
  expect errors("FTX'")
    == [`message "M" ends here without its UNT`, "FTX's remark (element 1) is missing"]
}

test "a segment outside every message takes no layout" {
  expect errors("UNT+2+M'FTX'FTX'") == ["this segment isn't in a message: UNH has to come first"]
}

test "a layout's error doesn't hide a bad character" {
  expect errors("FTX+@'UNT+3+M'") == [
    `FTX's remark (element 1) is "@", but its format is a1`,
    `"@" isn't in the character set that UNB names`,
  ]
}
