// The broker's examples of finding a segment's group, and of guessing at a lost segment.
import server/scenarios { CommandResult }
import ./example_tables { section_table }
import ./helpers { interchange }
import ./tool { run_tool }

test "a group that has lost its first segment is printed and numbered" with scenarios {
  stdout = """
    f
             interchange "I"
               UNB "UNOC":"3" "A" "B" "270106":"0900" "I"
               message "1"
          1      UNH "1" "CUSDEC":"D":"96B":"UN"
          2      BGM "929"
          3      UNS "D"
                 ITEM[1]
    !     4        FTX "AAA"
          5        MEA "WT"
                   PACK[1]
          6          PAC "12"
          7          PCI "24"
                 ITEM[2]
          8        CST "2"
          9        FTX "AAA"
         10      UNS "S"
         11      UNT "11" "1"
               UNZ "1" "I"
    f:5:1: error: ITEM[1] is missing its required segment CST before this segment
      in interchange "I" > message "1" > ITEM[1], segment 4
    f: invalid, 1 error

    """
  f = interchange("BGM+929 UNS+D FTX+AAA MEA+WT PAC+12 PCI+24 CST+2 FTX+AAA UNS+S")
  expect run_tool("--table t f", [("t", section_table), ("f", f)])
    == CommandResult { exit_code: 1, stdout }
}

test "a first segment that's mistyped or lost is named, and isn't counted" with scenarios {
  stdout = """
    f:5:1: error: CTS isn't in the table
      in interchange "I" > message "1", segment 4
    f:6:1: error: ITEM[1] is missing its required segment CST before this segment
      in interchange "I" > message "1" > ITEM[1], segment 5
    f: invalid, 2 errors
    g:7:1: error: PACK[1] is missing its required segment PAC before this segment
      in interchange "I" > message "1" > ITEM[1] > PACK[1], segment 6
    g:10:1: error: UNT's count is "10", but the message has 9 segments
      in interchange "I" > message "1", segment 9
    g: invalid, 2 errors

    """
  f = interchange("BGM+929 UNS+D CTS+1 FTX+AAA MEA+WT PAC+12 UNS+S")
  g = interchange("BGM+929 UNS+D CST+1 FTX+AAA PCI+24 PCI+25 UNS+S").replace("UNT+9", "UNT+10")
  expect run_tool("--table t --quiet f g", [("t", section_table), ("f", f), ("g", g)])
    == CommandResult { exit_code: 1, stdout }
}

test "nothing is guessed on a tie, and a repeated UNS+D is only one error" with scenarios {
  stdout = """
    f:7:1: error: PCI is out of place after FTX
      in interchange "I" > message "1" > ITEM[1], segment 6
    f: invalid, 1 error
    g:7:1: error: UNS can't start section "D" here: D comes before S, and each only once
      in interchange "I" > message "1", segment 6
    g: invalid, 1 error

    """
  f = interchange("BGM+929 UNS+D CST+1 FTX+AAA PCI+24 UNS+S")
  g = interchange("BGM+929 UNS+D CST+1 FTX+AAA UNS+D")
  expect run_tool("--table t --quiet f g", [("t", section_table), ("f", f), ("g", g)])
    == CommandResult { exit_code: 1, stdout }
}

test "a group's limit decides what's one repeat or two, and a missing file hides nothing"
    with scenarios {
  table = """
    UNH M 1
    group PARTY C 2
      NAD M 1
      DTM C 5
      group VISIT C 1
        DTM M 1
        NAD C 1
        DTM C 1
    UNT M 1

    """
  f = """
    UNB+UNOA:3+A+B+270106:0900+I'
    UNH+1+CUSDEC:D:96B:UN'
    NAD'
    DTM'
    NAD'
    DTM'
    NAD'
    DTM'
    UNT+8+1'
    UNZ+1+I'

    """
  stdout = """
    f
             interchange "I"
               UNB "UNOA":"3" "A" "B" "270106":"0900" "I"
               message "1"
          1      UNH "1" "CUSDEC":"D":"96B":"UN"
                 PARTY[1]
          2        NAD
          3        DTM
                 PARTY[2]
          4        NAD
                   VISIT[1]
          5          DTM
          6          NAD
          7          DTM
          8      UNT "8" "1"
               UNZ "1" "I"
    f: valid, 1 declaration

    """
  stderr = "cusdec: lost: no such file or folder\n"
  expect run_tool("-t t lost f", [("t", table), ("f", f)])
    == CommandResult { exit_code: 2, stdout, stderr }
}
