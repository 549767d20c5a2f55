// The broker's examples of wrapped files.
import server/scenarios { CommandResult }
import ./tool { run_tool }

const table_with_layouts: Str = """
  UNH M 1
  BGM M 1
  DTM C 2
  group SG30 C 9
    CST M 1
    FTX M 2
    MOA C 2
  UNT M 1
  layout DTM
    composite M
      qualifier M an..3
      date C an..35 dated
      form C an..3
  layout MOA
    composite M
      qualifier M an..3
      amount M n..6
      currency C a3

  """

test "a file that's cut every 80 columns is read as if it weren't" with scenarios {
  f = "UNA:+.? 'UNB+UNOC:3+HARBOUR BROKERS+CUSTOMS+270106:0900+IC1'UNH+DEC1+CUSDEC:D:96\n"
    + "B:UN'BGM+929+IMP-1+9'DTM+137:20270106:102'CST+1+73181500'FTX+AAA+++Steel screws \n"
    + "with hexagon heads'MOA+38:1840.50:EUR'UNT+7+DEC1'UNZ+1+IC1'\n"
  stdout = """
    f
             interchange "IC1"
               UNB "UNOC":"3" "HARBOUR BROKERS" "CUSTOMS" "270106":"0900" "IC1"
               message "DEC1"
          1      UNH "DEC1" "CUSDEC":"D":"96B":"UN"
          2      BGM "929" "IMP-1" "9"
          3      DTM "137":"20270106":"102"
                 SG30[1]
          4        CST "1" "73181500"
          5        FTX "AAA" "" "" "Steel screws with hexagon heads"
          6        MOA "38":"1840.50":"EUR"
          7      UNT "7" "DEC1"
               UNZ "1" "IC1"
    f: valid, 1 declaration

    """
  expect run_tool("--table t --wrapped f", [("t", table_with_layouts), ("f", f)])
    == CommandResult { stdout }
}

test "without the option, a break in a segment is an error" with scenarios {
  f = "UNB+UNOA:3+A+B+270106:0900+I'UNH+1+CUSDEC:D:96B:UN'BGM+929'CST+1'FTX+AAA+++STEEL\n"
    + " SCREWS'UNT+5+1'UNZ+1+I'\n"
  stdout = """
    f:1:81: error: there's a line break in this segment: is its terminator missing?
      in interchange "I" > message "1" > SG30[1], segment 4
    f: invalid, 1 error

    """
  expect run_tool("-t t -q f", [("t", table_with_layouts), ("f", f)])
    == CommandResult { exit_code: 1, stdout }
}

test "standard input may be wrapped at any widths, even in its UNA" with scenarios {
  input = "UN\r\nA:\r\n+,? 'U\r\nNB+UNOA:3+A+B+2701\r\n06:0900+IC1'UNH+1+CUS\r\n\r\n"
    + "DEC:D:96B:UN'BGM\r\n+929'DTM+137:2028\r\n0229:1\r\n02'CST+1'FTX+AAA+++STEEL \r\n"
    + " SCREWS\r\n'MOA+38:1840,\r\n50:EU\r\nR'UNT+7+1'UNZ+1+I\r\nC1'"
  stdout = """
    -
             interchange "IC1"
               UNB "UNOA":"3" "A" "B" "270106":"0900" "IC1"
               message "1"
          1      UNH "1" "CUSDEC":"D":"96B":"UN"
          2      BGM "929"
          3      DTM "137":"20280229":"102"
                 SG30[1]
          4        CST "1"
          5        FTX "AAA" "" "" "STEEL  SCREWS"
          6        MOA "38":"1840,50":"EUR"
          7      UNT "7" "1"
               UNZ "1" "IC1"
    -: valid, 1 declaration

    """
  expect run_tool("-t t -w -", [("t", table_with_layouts)], input: input)
    == CommandResult { stdout }
}

test "errors have their lines and columns in the wrapped file" with scenarios {
  f = "UNB+UNOA:3+A+B+270106:0900+I'UNH+1+CUSDE\nC:D:96B:UN'BGM+929+IMP-1'DTM+137:2027130\n"
    + "6:102'CST+1'FTX+AAA+++STEEL SCREWS, SIZE\n M8 x 40'UNT+7+1'UNZ+1+I'\n"
  stdout = """
    f:2:26: error: DTM's date (element 1, component 2) is "20271306", but there's no such date in form 102
      in interchange "I" > message "1", segment 3
    f:4:5: error: "x" isn't in the character set that UNB names
      in interchange "I" > message "1" > SG30[1], segment 5
    f:4:10: error: UNT's count is "7", but the message has 6 segments
      in interchange "I" > message "1", segment 6
    f: invalid, 3 errors

    """
  expect run_tool("-t t -q -w f", [("t", table_with_layouts), ("f", f)])
    == CommandResult { exit_code: 1, stdout }
}

test "a terminator that's lost at the end of a line makes two segments one" with scenarios {
  f = "UNB+UNOA:3+A+B+270106:0900+I'\nUNH+1+CUSDEC:D:96B:UN'\nBGM+929\n"
    + "DTM+137:20270106:102'\nUNT+4+1'\nUNZ+1+I'\n"
  stdout = """
    f:5:1: error: UNT's count is "4", but the message has 3 segments
      in interchange "I" > message "1", segment 3
    f: invalid, 1 error

    """
  expect run_tool("-t t -q -w f", [("t", table_with_layouts), ("f", f)])
    == CommandResult { exit_code: 1, stdout }
}

test "the option applies to every file, and CR alone is a break" with scenarios {
  a = "UNB+UNOA:3+A+B+270106:0900+I'\nUNH+1+CUSDEC:D:96B:UN'\nBGM+929'\nUNT+3+1'\nUNZ+1+I'\n"
  b = "UNB+UNOA:3+A+B+270106:0900+I'U\rNH+1+CUSDEC:D:96B:UN'BGM+929'C\r"
    + "ST+1'FTX+AAA+++SCREWS'MOA+38:T\rWELVE'UNT+6+1'UNZ+1+I'\r"
  stdout = """
    a: valid, 1 declaration
    b:3:23: error: MOA's amount (element 1, component 2) is "TWELVE", but its format is n..6
      in interchange "I" > message "1" > SG30[1], segment 5
    b: invalid, 1 error

    """
  expect run_tool("-t t -q --wrapped a b", [("t", table_with_layouts), ("a", a), ("b", b)])
    == CommandResult { exit_code: 1, stdout }
}

test "without the option, UNA can make a line break the terminator" with scenarios {
  f = "UNA:+.? \nUNB+UNOA:3+A+B+270106:0900+I\nUNH+1+CUSDEC:D:96B:UN\nBGM+929\nUNT+3+1\n"
    + "UNZ+1+I\n"
  stdout = "f: valid, 1 declaration\n"
  expect run_tool("-t t -q f", [("t", table_with_layouts), ("f", f)]) == CommandResult { stdout }
}

test "with the option, a line break isn't one of UNA's characters" with scenarios {
  f = "UNA:+.? \nUNB+UNOA:3+A+B+270106:0900+I\nUNH+1+CUSDEC:D:96B:UN\nBGM+929\nUNT+3+1\n"
    + "UNZ+1+I\n"
  stdout = """
    f:1:1: error: UNA makes a letter, a digit or a space a separator, so the rest of the file can't be read
    f: invalid, 1 error

    """
  expect run_tool("-t t -q -w f", [("t", table_with_layouts), ("f", f)])
    == CommandResult { exit_code: 1, stdout }
}
