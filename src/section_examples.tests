// The broker's examples of UNS, which starts the details and the summary.
import server/scenarios { CommandResult }
import ./example_tables { section_table }
import ./helpers { interchange }
import ./tool { run_tool }

test "goods items can't be in the summary, or before the details" with scenarios {
  stdout = """
    f:4:1: error: UNS+S is out of place after BGM
      in interchange "I" > message "1", segment 3
    f: invalid, 1 error
    g:6:1: error: UNS+D is out of place after FTX
      in interchange "I" > message "1" > ITEM[1], segment 5
    g: invalid, 1 error

    """
  f = interchange("BGM+929 UNS+S CST+1 FTX+AAA")
  g = interchange("BGM+929 CST+1 FTX+AAA UNS+D")
  expect run_tool("--table t --quiet f g", [("t", section_table), ("f", f), ("g", g)])
    == CommandResult { exit_code: 1, stdout }
}

test "a TAX after a lone UNS+S is in the summary" with scenarios {
  stdout = """
    f
             interchange "I"
               UNB "UNOC":"3" "A" "B" "270106":"0900" "I"
               message "1"
          1      UNH "1" "CUSDEC":"D":"96B":"UN"
          2      BGM "929"
          3      UNS "S"
                 TOTAL[1]
          4        TAX "3"
          5        MOA "161":"44"
          6      UNT "6" "1"
               UNZ "1" "I"
    f: valid, 1 declaration

    """
  f = interchange("BGM+929 UNS+S TAX+3 MOA+161:44")
  expect run_tool("--table t f", [("t", section_table), ("f", f)]) == CommandResult { stdout }
}

test "a group that starts with UNS takes only its own letter" with scenarios {
  table = """
    UNH M 1
    group DETAILS C 1
      UNS M 1
      TAX C 9
    group SUMMARY C 1
      UNS M 1
      TAX C 9
    UNT M 1

    """
  f = """
    UNB+UNOA:3+A+B+270106:0900+I'
    UNH+1+CUSDEC:D:96B:UN'
    UNS+S'
    TAX+3'
    UNT+4+1'
    UNZ+1+I'

    """
  stdout = """
    f
             interchange "I"
               UNB "UNOA":"3" "A" "B" "270106":"0900" "I"
               message "1"
          1      UNH "1" "CUSDEC":"D":"96B":"UN"
                 SUMMARY[1]
          2        UNS "S"
          3        TAX "3"
          4      UNT "4" "1"
               UNZ "1" "I"
    f: valid, 1 declaration

    """
  expect run_tool("-t t f", [("t", table), ("f", f)]) == CommandResult { stdout }
}
