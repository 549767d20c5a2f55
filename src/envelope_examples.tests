// The broker's examples of UNB and UNG, and of their trailers.
import server/scenarios { CommandResult }
import ./example_tables { item_table, section_table, short_table }
import ./helpers { interchange }
import ./tool { run_tool }

test "an impossible date or time is an error, unless its format already is" with scenarios {
  stdout = """
    f:1:1: error: UNB's date (element 4, component 1) is "271399", but there's no such date
      in interchange "I"
    f:1:1: error: UNB's time (element 4, component 2) is "9999", but there's no such time
      in interchange "I"
    f: invalid, 2 errors
    g:2:1: error: UNG's date (element 4, component 1) is "270229", but there's no such date
      in interchange "I" > functional group "G"
    g:2:1: error: UNG's time (element 4, component 2) is "24X0", but its format is n4
      in interchange "I" > functional group "G"
    g: invalid, 2 errors

    """
  f = interchange("BGM+929").replace("270106:0900", "271399:9999")
  g = interchange("BGM+929")
    .replace("270106:0900", "280229:2359")
    .replace("UNH", "UNG+CUSDEC+A+B+270229:24X0+G+UN+D:96B'\nUNH")
    .replace("UNZ", "UNE+1+G'\nUNZ")
  expect run_tool("--table t --quiet f g", [("t", section_table), ("f", f), ("g", g)])
    == CommandResult { exit_code: 1, stdout }
}

test "an interchange can't be in a file twice, but can be in two files" with scenarios {
  stdout = """
    f:11:1: error: interchange "I" has the same sender, recipient and reference as an earlier one in the file
      in interchange "I"
    f: invalid, 1 error
    g: valid, 3 declarations

    """
  first = interchange("BGM+929")
  f = first + first.replace("+I'", "+J'") + first.replace("A+B+270106:0900", "A:+B+270107:1000")
  g = first + first.replace("A+B", "A:ZZ+B") + first.replace("A+B", "A+C")
  expect run_tool("--table t --quiet f g", [("t", section_table), ("f", f), ("g", g)])
    == CommandResult { exit_code: 1, stdout }
}

test "a UNG can't name another agency" with scenarios {
  file = """
    UNB+UNOA:3+A+B+270106:0900+I'
    UNG+CUSDEC+A+B+270106:0900+G+XX+D:96B'
    UNH+1+CUSDEC:D:96B:UN'
    BGM+929'
    UNT+3+1'
    UNE+1+G'
    UNG+CUSRES+A+B+270106:0900+H+EU+S:96B'
    UNH+1+CUSDEC:D:96B:UN'
    BGM+929'
    UNT+3+1'
    UNE+1+H'
    UNZ+2+I'

    """
  stdout = """
    f:2:1: error: UNG has "XX" where a group of declarations has UN
      in interchange "I" > functional group "G"
    f:7:1: error: UNG has "CUSRES" where a group of declarations has CUSDEC
      in interchange "I" > functional group "H"
    f:7:1: error: UNG has "EU" where a group of declarations has UN
      in interchange "I" > functional group "H"
    f:7:1: error: UNG has "S" where a group of declarations has D
      in interchange "I" > functional group "H"
    f: invalid, 4 errors

    """
  expect run_tool("--table t -q f", [("t", short_table), ("f", file)])
    == CommandResult { exit_code: 1, stdout }
}

test "in syntax version 4, a UNG may leave the agency out" with scenarios {
  file = interchange("BGM+929")
    .replace("UNOC:3+A+B+27", "UNOA:4+A+B+2027")
    .replace("UNH", "UNG+CUSDEC+A+B+20270106:0900+G++D:96B'\nUNH")
    .replace("UNZ", "UNE+1+G'\nUNZ")
  expect run_tool("--table t -q f", [("t", short_table), ("f", file)])
    == CommandResult { stdout: "f: valid, 1 declaration\n" }
}

test "UNE counts messages, UNZ counts groups, and references are compared exactly" with scenarios {
  f = """
    UNB+UNOA:3+A+B+270106:0900+I'
    UNG+CUSDEC+A+B+270106:0900+G+UN+D:96B'
    UNH+1+CUSDEC:D:96B:UN'
    BGM'
    UNT+3+1'
    UNH+1+CUSDEC:D:96B:UN'
    BGM'
    UNT+3+01'
    UNE+1+G'
    UNZ+2+I'

    """
  stdout = """
    f:6:1: error: message "1" has the same reference as an earlier one in functional group "G"
      in interchange "I" > functional group "G" > message "1", segment 1
    f:8:1: error: UNT's reference is "01", but UNH's is "1"
      in interchange "I" > functional group "G" > message "1", segment 3
    f:9:1: error: UNE's count is "1", but the functional group has 2 messages
      in interchange "I" > functional group "G"
    f:10:1: error: UNZ's count is "2", but the interchange has 1 functional group
      in interchange "I"
    f: invalid, 4 errors

    """
  expect run_tool("-t t -q f", [("t", item_table), ("f", f)])
    == CommandResult { exit_code: 1, stdout }
}

test "in syntax version 4, a UNG may name nothing, but spaces are another name" with scenarios {
  f = """
    UNB+UNOA:4+A+B+20270106:0900+I'
    UNG+ ++++G+ '
    UNH+1+CUSDEC:D:96B:UN'
    BGM+2*3'
    UNT+3+1'
    UNE+1+G'
    UNZ+1+I'

    """
  g = """
    UNB+UNOA:4+A+B+20270106:0900+I'
    UNG+++++G'
    UNH+1+CUSDEC:D:96B:UN'
    BGM+2?*3'
    UNT+3+1'
    UNE+1+G'
    UNZ+1+I'

    """
  stdout = """
    f:2:1: error: UNG has " " where a group of declarations has CUSDEC
      in interchange "I" > functional group "G"
    f:2:1: error: UNG has " " where a group of declarations has UN
      in interchange "I" > functional group "G"
    f:4:6: error: "*" has to be released, since no element in D.96B repeats
      in interchange "I" > functional group "G" > message "1", segment 2
    f: invalid, 3 errors
    g: valid, 1 declaration

    """
  expect run_tool("-t t -q f g", [("t", item_table), ("f", f), ("g", g)])
    == CommandResult { exit_code: 1, stdout }
}
