// These tests run the real main on a simulated machine.
import server/scenarios { CommandResult, start_command }
import ./helpers { interchange }
import ./tool { run_tool }

const good: Str = """
  UNA:+.? '
  UNB+UNOA:3+BROKER+CUSTOMS+270106:0900+I1'
  UNH+M1+CUSDEC:D:96B:UN'
  CST+1'
  FTX+AAA+++NUTS ?+ BOLTS:MEN?'S'
  UNT+4+M1'
  UNZ+1+I1'

  """

const item_table: Str = "UNH M 1\ngroup ITEM M 9\n  CST M 1\n  FTX C 1\nUNT M 1\n"

const bad = good.replace("UNT+4", "UNT+5")
const files: [(Str, [u8])] = [("table", item_table), ("good", good), ("bad", bad)]

const bad_errors: Str = """
  bad:6:1: error: UNT's count is "5", but the message has 4 segments
    in interchange "I1" > message "M1", segment 4
  bad: invalid, 1 error

  """

test "a valid file's structure is printed" with scenarios {
  stdout = """
    good
             interchange "I1"
               UNB "UNOA":"3" "BROKER" "CUSTOMS" "270106":"0900" "I1"
               message "M1"
          1      UNH "M1" "CUSDEC":"D":"96B":"UN"
                 ITEM[1]
          2        CST "1"
          3        FTX "AAA" "" "" "NUTS + BOLTS":"MEN'S"
          4      UNT "4" "M1"
               UNZ "1" "I1"
    good: valid, 1 declaration

    """
  expect run_tool("-t table good", files) == CommandResult { stdout }
}

test "an error is marked in the structure, and then located" with scenarios {
  result = run_tool("-t table bad", files)
  expect result.exit_code == 1 and result.stdout.ends_with(bad_errors)
  expect result.stdout.lines().filter(line => line.starts_with("!"))
    == [`!     4      UNT "5" "M1"`]
}

test "errors on one line are told apart by their columns" with scenarios {
  stdout = """
    -:1:1: error: the file starts with a byte order mark
    -:1:123: error: UNZ's reference is "I2", but UNB's is "I1"
      in interchange "I1"
    -: invalid, 2 errors

    """
  input = "\u{feff}" + good.replace("\n", "").replace("UNZ+1+I1", "UNZ+1+I2")
  expect run_tool("-t table -q -", files, input: input) == CommandResult { exit_code: 1, stdout }
}

test "every file is checked, and the worst decides the exit code" with scenarios {
  stdout = "{bad_errors}good: valid, 1 declaration\n"
  expect run_tool("-t table -q bad good", files) == CommandResult { exit_code: 1, stdout }
  expect run_tool("-t table -q lost bad good", files)
    == CommandResult { exit_code: 2, stdout, stderr: "cusdec: lost: no such file or folder\n" }
  expect run_tool("-t table -q", files).exit_code == 2
}

test "an error in a group names the group" with scenarios {
  stdout = """
    -:7:1: error: XYZ isn't in the table
      in interchange "I1" > message "M1" > ITEM[2], segment 5
    -: invalid, 1 error

    """
  input = good.replace("UNT+4", "CST+2'\nXYZ'\nUNT+6")
  expect run_tool("-t table -q -", files, input: input) == CommandResult { exit_code: 1, stdout }
}

test "nothing is checked without a usable table" with scenarios {
  broken = "UNH M 1\nBGM M 0\n"
  stderr = "cusdec: broken:2: the repeat limit has to be a whole number, from 1 up\n"
  expect run_tool("-t broken good", [("broken", broken), ("good", good)])
    == CommandResult { exit_code: 2, stderr }
  expect run_tool("-t lost good", files)
    == CommandResult { exit_code: 2, stderr: "cusdec: lost: no such file or folder\n" }
  expect run_tool("good", files).exit_code == 2
}

test "an empty file isn't valid" with scenarios {
  stdout = "-:1:1: error: the file is empty\n-: invalid, 1 error\n"
  expect run_tool("-t table -q -", files) == CommandResult { exit_code: 1, stdout }
}

test "a report that can't be written isn't a pass" with scenarios {
  scenarios.run(main, autostart: false, files: files, () => {
    process = start_command("-t table good")
    process.close_output()
    expect process.wait_for_exit(1m) == 2
  })
}

// Both sections are conditional, and each has a place for TAX.
const section_table: Str = """
  UNH M 1
  BGM M 1
  UNS C 1
  group ITEM C 99
    CST M 1
    FTX M 1
    MEA C 5
    group PACK C 9
      PAC M 1
      PCI C 5
  group DUTY C 9
    TAX M 1
    MOA C 1
  UNS C 1
  group TOTAL C 9
    TAX M 1
    MOA C 1
  UNT M 1
  """

test "goods items can't be in the summary, or before the details" with scenarios {
  stdout = """
    f:4:1: error: UNS+S is out of place after BGM
      in interchange "I" > message "1", segment 3
    f: invalid, 1 error
    g:6:1: error: UNS+D is out of place after FTX
      in interchange "I" > message "1" > ITEM[1], segment 5
    g: invalid, 1 error

    """
  f = interchange("BGM+929 UNS+S CST+1 FTX+AAA")
  g = interchange("BGM+929 CST+1 FTX+AAA UNS+D")
  expect run_tool("--table t --quiet f g", [("t", section_table), ("f", f), ("g", g)])
    == CommandResult { exit_code: 1, stdout }
}

test "a TAX after a lone UNS+S is in the summary" with scenarios {
  stdout = """
    f
             interchange "I"
               UNB "UNOC":"3" "A" "B" "270106":"0900" "I"
               message "1"
          1      UNH "1" "CUSDEC":"D":"96B":"UN"
          2      BGM "929"
          3      UNS "S"
                 TOTAL[1]
          4        TAX "3"
          5        MOA "161":"44"
          6      UNT "6" "1"
               UNZ "1" "I"
    f: valid, 1 declaration

    """
  f = interchange("BGM+929 UNS+S TAX+3 MOA+161:44")
  expect run_tool("--table t f", [("t", section_table), ("f", f)]) == CommandResult { stdout }
}

test "a group that has lost its first segment is printed and numbered" with scenarios {
  stdout = """
    f
             interchange "I"
               UNB "UNOC":"3" "A" "B" "270106":"0900" "I"
               message "1"
          1      UNH "1" "CUSDEC":"D":"96B":"UN"
          2      BGM "929"
          3      UNS "D"
                 ITEM[1]
    !     4        FTX "AAA"
          5        MEA "WT"
                   PACK[1]
          6          PAC "12"
          7          PCI "24"
                 ITEM[2]
          8        CST "2"
          9        FTX "AAA"
         10      UNS "S"
         11      UNT "11" "1"
               UNZ "1" "I"
    f:5:1: error: ITEM[1] is missing its required segment CST before this segment
      in interchange "I" > message "1" > ITEM[1], segment 4
    f: invalid, 1 error

    """
  f = interchange("BGM+929 UNS+D FTX+AAA MEA+WT PAC+12 PCI+24 CST+2 FTX+AAA UNS+S")
  expect run_tool("--table t f", [("t", section_table), ("f", f)])
    == CommandResult { exit_code: 1, stdout }
}

test "a first segment that's mistyped or lost is named, and isn't counted" with scenarios {
  stdout = """
    f:5:1: error: CTS isn't in the table
      in interchange "I" > message "1", segment 4
    f:6:1: error: ITEM[1] is missing its required segment CST before this segment
      in interchange "I" > message "1" > ITEM[1], segment 5
    f: invalid, 2 errors
    g:7:1: error: PACK[1] is missing its required segment PAC before this segment
      in interchange "I" > message "1" > ITEM[1] > PACK[1], segment 6
    g:10:1: error: UNT's count is "10", but the message has 9 segments
      in interchange "I" > message "1", segment 9
    g: invalid, 2 errors

    """
  f = interchange("BGM+929 UNS+D CTS+1 FTX+AAA MEA+WT PAC+12 UNS+S")
  g = interchange("BGM+929 UNS+D CST+1 FTX+AAA PCI+24 PCI+25 UNS+S").replace("UNT+9", "UNT+10")
  expect run_tool("--table t --quiet f g", [("t", section_table), ("f", f), ("g", g)])
    == CommandResult { exit_code: 1, stdout }
}

test "nothing is guessed on a tie, and a repeated UNS+D is only one error" with scenarios {
  stdout = """
    f:7:1: error: PCI is out of place after FTX
      in interchange "I" > message "1" > ITEM[1], segment 6
    f: invalid, 1 error
    g:7:1: error: UNS can't start section "D" here: D comes before S, and each only once
      in interchange "I" > message "1", segment 6
    g: invalid, 1 error

    """
  f = interchange("BGM+929 UNS+D CST+1 FTX+AAA PCI+24 UNS+S")
  g = interchange("BGM+929 UNS+D CST+1 FTX+AAA UNS+D")
  expect run_tool("--table t --quiet f g", [("t", section_table), ("f", f), ("g", g)])
    == CommandResult { exit_code: 1, stdout }
}

test "an impossible date or time is an error, unless its format already is" with scenarios {
  stdout = """
    f:1:1: error: UNB's date (element 4, component 1) is "271399", but there's no such date
      in interchange "I"
    f:1:1: error: UNB's time (element 4, component 2) is "9999", but there's no such time
      in interchange "I"
    f: invalid, 2 errors
    g:2:1: error: UNG's date (element 4, component 1) is "270229", but there's no such date
      in interchange "I" > functional group "G"
    g:2:1: error: UNG's time (element 4, component 2) is "24X0", but its format is n4
      in interchange "I" > functional group "G"
    g: invalid, 2 errors

    """
  f = interchange("BGM+929").replace("270106:0900", "271399:9999")
  g = interchange("BGM+929")
    .replace("270106:0900", "280229:2359")
    .replace("UNH", "UNG+CUSDEC+A+B+270229:24X0+G+UN+D:96B'\nUNH")
    .replace("UNZ", "UNE+1+G'\nUNZ")
  expect run_tool("--table t --quiet f g", [("t", section_table), ("f", f), ("g", g)])
    == CommandResult { exit_code: 1, stdout }
}

test "an interchange can't be in a file twice, but can be in two files" with scenarios {
  stdout = """
    f:11:1: error: interchange "I" has the same sender, recipient and reference as an earlier one in the file
      in interchange "I"
    f: invalid, 1 error
    g: valid, 3 declarations

    """
  first = interchange("BGM+929")
  f = first + first.replace("+I'", "+J'") + first.replace("A+B+270106:0900", "A:+B+270107:1000")
  g = first + first.replace("A+B", "A:ZZ+B") + first.replace("A+B", "A+C")
  expect run_tool("--table t --quiet f g", [("t", section_table), ("f", f), ("g", g)])
    == CommandResult { exit_code: 1, stdout }
}

test "a form feed in an indent doesn't move an entry out of its group" with scenarios {
  table = "UNH M 1\nBGM M 1\ngroup SG4 C 10\n  TDT M 1\n\u{c}  TPL C 1\nUNT M 1\n"
  stderr = "cusdec: t:5: indent with spaces, and not with the blank character U+000C\n"
  expect run_tool("--table t -q f", [("t", table), ("f", interchange("BGM+929 TPL+X"))])
    == CommandResult { exit_code: 2, stderr }
}

test "a stray CR in an indent doesn't move a field out of its composite" with scenarios {
  table = "UNH M 1\nMOA M 1\nUNT M 1\n\nlayout MOA\n  composite M\n    qualifier M an..3\n"
    + "    amount M n..18\n  \r  currency C a3\n"
  stderr = "cusdec: t:9: indent with spaces, and not with the blank character U+000D\n"
  expect run_tool("--table t -q f", [("t", table), ("f", interchange("MOA+38:12:EUR"))])
    == CommandResult { exit_code: 2, stderr }
}

const padded_table: Str = """
  UNH M 1
  BGM M 1
  FTX C 9
  PAC C 9
  GIS C 9
  UNT M 1
  layout BGM
    document M an..3
    number M an..35
    function C an..3
  layout FTX
    subject M a3
    composite C
      text M an..70
      more C an..70
  layout PAC
    count C n..8
  layout GIS
    composite M
      code C n..3
      list C an..3

  """

test "a required value that's only spaces is missing" with scenarios {
  file = """
    UNB+UNOA:3+ +B+270106:0900+I'
    UNH+1+CUSDEC:D:96B:UN'
    BGM+ +? ? +9'
    FTX+   + '
    PAC+ '
    GIS+ : '
    UNT+6+1'
    UNZ+1+I'

    """
  stdout = """
    f:1:1: error: UNB's sender (element 2, component 1) is missing
      in interchange "I"
    f:3:1: error: BGM's document (element 1) is missing
      in interchange "I" > message "1", segment 2
    f:3:1: error: BGM's number (element 2) is missing
      in interchange "I" > message "1", segment 2
    f:4:1: error: FTX's subject (element 1) is missing
      in interchange "I" > message "1", segment 3
    f:4:1: error: FTX's text (element 2, component 1) is missing
      in interchange "I" > message "1", segment 3
    f:5:1: error: PAC's count (element 1) is " ", but its format is n..8
      in interchange "I" > message "1", segment 4
    f:6:1: error: GIS's element 1 is missing
      in interchange "I" > message "1", segment 5
    f: invalid, 7 errors

    """
  expect run_tool("--table t -q f", [("t", padded_table), ("f", file)])
    == CommandResult { exit_code: 1, stdout }
}

test "other spaces are kept, and a table's blank lines may have form feeds" with scenarios {
  table = padded_table.replace("FTX C 9", "\u{c}\n\u{c}  # page 2\nFTX C 9").replace("\n", "\r\n")
  file = """
    UNB+UNOA:3+A : +B+270106:0900+I'
    UNH+1+CUSDEC:D:96B:UN'
    BGM+929+ IMP 1 +   '
    FTX+AAA+BOLTS: '
    GIS+1: '
    UNT+5+1'
    UNZ+1+I'

    """
  stdout = """
    f
             interchange "I"
               UNB "UNOA":"3" "A ":" " "B" "270106":"0900" "I"
               message "1"
          1      UNH "1" "CUSDEC":"D":"96B":"UN"
          2      BGM "929" " IMP 1 " "   "
          3      FTX "AAA" "BOLTS":" "
          4      GIS "1":" "
          5      UNT "5" "1"
               UNZ "1" "I"
    f: valid, 1 declaration

    """
  expect run_tool("--table t f", [("t", table), ("f", file)]) == CommandResult { stdout }
}

const short_table: Str = "UNH M 1\nBGM M 1\nFTX C 9\nUNT M 1\n"

test "a UNG can't name another agency" with scenarios {
  file = """
    UNB+UNOA:3+A+B+270106:0900+I'
    UNG+CUSDEC+A+B+270106:0900+G+XX+D:96B'
    UNH+1+CUSDEC:D:96B:UN'
    BGM+929'
    UNT+3+1'
    UNE+1+G'
    UNG+CUSRES+A+B+270106:0900+H+EU+S:96B'
    UNH+1+CUSDEC:D:96B:UN'
    BGM+929'
    UNT+3+1'
    UNE+1+H'
    UNZ+2+I'

    """
  stdout = """
    f:2:1: error: UNG has "XX" where a group of declarations has UN
      in interchange "I" > functional group "G"
    f:7:1: error: UNG has "CUSRES" where a group of declarations has CUSDEC
      in interchange "I" > functional group "H"
    f:7:1: error: UNG has "EU" where a group of declarations has UN
      in interchange "I" > functional group "H"
    f:7:1: error: UNG has "S" where a group of declarations has D
      in interchange "I" > functional group "H"
    f: invalid, 4 errors

    """
  expect run_tool("--table t -q f", [("t", short_table), ("f", file)])
    == CommandResult { exit_code: 1, stdout }
}

test "in syntax version 4, a UNG may leave the agency out" with scenarios {
  file = interchange("BGM+929")
    .replace("UNOC:3+A+B+27", "UNOA:4+A+B+2027")
    .replace("UNH", "UNG+CUSDEC+A+B+20270106:0900+G++D:96B'\nUNH")
    .replace("UNZ", "UNE+1+G'\nUNZ")
  expect run_tool("--table t -q f", [("t", short_table), ("f", file)])
    == CommandResult { stdout: "f: valid, 1 declaration\n" }
}

test "an apostrophe before UNA doesn't hide the rest of the file" with scenarios {
  file = """
    UNB+UNOA:3+A+B+270106:0900+I'
    UNH+1+CUSDEC:D:96B:UN'
    BGM+929'
    FTX+AAQ+++D'UNA, ROSSO'
    FTX+AAQ+++D'UNA'
    UNT+5+1'
    UNZ+1+J'

    """
  stdout = """
    f:4:13: error: the tag "UNA, ROSSO" isn't three capital letters or digits
      in interchange "I" > message "1", segment 4
    f:5:13: error: UNA isn't in the table
      in interchange "I" > message "1", segment 6
    f:6:1: error: UNT's count is "5", but the message has 7 segments
      in interchange "I" > message "1", segment 7
    f:7:1: error: UNZ's reference is "J", but UNB's is "I"
      in interchange "I"
    f: invalid, 4 errors

    """
  expect run_tool("--table t -q f", [("t", short_table), ("f", file)])
    == CommandResult { exit_code: 1, stdout }
}

test "a UNA that can't be used still stops the checking after a UNZ" with scenarios {
  first = interchange("BGM+929")
  file = "{first}UNA::.? '\n{first.replace("+I'", "+J'").replace("UNZ+1", "UNZ+9")}"
  stdout = """
    f:6:1: error: UNA gives one character two jobs, so the rest of the file can't be read
    f: invalid, 1 error

    """
  expect run_tool("--table t -q f", [("t", short_table), ("f", file)])
    == CommandResult { exit_code: 1, stdout }
}
