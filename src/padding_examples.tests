// The broker's examples of values that are padded with spaces.
import server/scenarios { CommandResult }
import ./example_tables { item_table }
import ./helpers { interchange }
import ./tool { run_tool }

const padded_table: Str = """
  UNH M 1
  BGM M 1
  FTX C 9
  PAC C 9
  GIS C 9
  UNT M 1
  layout BGM
    document M an..3
    number M an..35
    function C an..3
  layout FTX
    subject M a3
    composite C
      text M an..70
      more C an..70
  layout PAC
    count C n..8
  layout GIS
    composite M
      code C n..3
      list C an..3

  """

test "a required value that's only spaces is missing" with scenarios {
  file = """
    UNB+UNOA:3+ +B+270106:0900+I'
    UNH+1+CUSDEC:D:96B:UN'
    BGM+ +? ? +9'
    FTX+   + '
    PAC+ '
    GIS+ : '
    UNT+6+1'
    UNZ+1+I'

    """
  stdout = """
    f:1:1: error: UNB's sender (element 2, component 1) is missing
      in interchange "I"
    f:3:1: error: BGM's document (element 1) is missing
      in interchange "I" > message "1", segment 2
    f:3:1: error: BGM's number (element 2) is missing
      in interchange "I" > message "1", segment 2
    f:4:1: error: FTX's subject (element 1) is missing
      in interchange "I" > message "1", segment 3
    f:4:1: error: FTX's text (element 2, component 1) is missing
      in interchange "I" > message "1", segment 3
    f:5:1: error: PAC's count (element 1) is " ", but its format is n..8
      in interchange "I" > message "1", segment 4
    f:6:1: error: GIS's element 1 is missing
      in interchange "I" > message "1", segment 5
    f: invalid, 7 errors

    """
  expect run_tool("--table t -q f", [("t", padded_table), ("f", file)])
    == CommandResult { exit_code: 1, stdout }
}

test "other spaces are kept, and a table's blank lines may have form feeds" with scenarios {
  table = padded_table.replace("FTX C 9", "\u{c}\n\u{c}  # page 2\nFTX C 9").replace("\n", "\r\n")
  file = """
    UNB+UNOA:3+A : +B+270106:0900+I'
    UNH+1+CUSDEC:D:96B:UN'
    BGM+929+ IMP 1 +   '
    FTX+AAA+BOLTS: '
    GIS+1: '
    UNT+5+1'
    UNZ+1+I'

    """
  stdout = """
    f
             interchange "I"
               UNB "UNOA":"3" "A ":" " "B" "270106":"0900" "I"
               message "1"
          1      UNH "1" "CUSDEC":"D":"96B":"UN"
          2      BGM "929" " IMP 1 " "   "
          3      FTX "AAA" "BOLTS":" "
          4      GIS "1":" "
          5      UNT "5" "1"
               UNZ "1" "I"
    f: valid, 1 declaration

    """
  expect run_tool("--table t f", [("t", table), ("f", file)]) == CommandResult { stdout }
}

test "a character set, a syntax version or a section that's only spaces is missing" with scenarios {
  f = """
    UNB+    : +A+B+270106:0900+I'
    UNH+1+CUSDEC:D:96B:UN'
    BGM'
    UNS+ '
    UNT+4+1'
    UNZ+1+I'

    """
  stdout = """
    f:1:1: error: the character set "" isn't one of UNOA to UNOK, UNOW or UNOY
      in interchange "I"
    f:1:1: error: the syntax version is "", and has to be 1, 2, 3 or 4
      in interchange "I"
    f:4:1: error: UNS's section (element 1) is missing
      in interchange "I" > message "1", segment 3
    f:4:1: error: UNS can't start section " " here: D comes before S, and each only once
      in interchange "I" > message "1", segment 3
    f: invalid, 4 errors

    """
  expect run_tool("-t t -q f", [("t", item_table), ("f", f)])
    == CommandResult { exit_code: 1, stdout }
}

test "a missing character set is one error, and hides no other in UNB" with scenarios {
  f = interchange("BGM").replace("UNOC:3+A", " :33:X+")
  stdout = """
    f:1:1: error: the character set "" isn't one of UNOA to UNOK, UNOW or UNOY
      in interchange "I"
    f:1:1: error: the syntax version is "33", and has to be 1, 2, 3 or 4
      in interchange "I"
    f:1:1: error: UNB's syntax version (element 1, component 2) is "33", but its format is n1
      in interchange "I"
    f:1:1: error: UNB's element 1 has more than 2 components
      in interchange "I"
    f:1:1: error: UNB's sender (element 2, component 1) is missing
      in interchange "I"
    f: invalid, 5 errors

    """
  expect run_tool("-t t -q f", [("t", item_table), ("f", f)])
    == CommandResult { exit_code: 1, stdout }
}
