// The broker's examples of layouts.
import server/scenarios { CommandResult }
import ./helpers { interchange }
import ./tool { run_tool }

const entries: Str = """
  UNH M 1
  BGM M 1
  DTM C 19
  FTX C 9
  group SG30 C 99
    CST M 1
    FTX C 9
    group SG31 C 9
      PAC M 1
      FTX C 1
      MOA C 1
    group SG33 C 19
      MOA M 1
  UNT M 1
  """

fn table_with(layouts: Str) -> Text { "{entries}\n{layouts}\n" }

const common_layouts: Str = """

  layout CST in SG30
    item M n..5
  layout DTM
    composite M
      qualifier M an..3
      date C an..35 dated
      form C an..3
  layout FTX   # free text
    subject M a3
    function C an..3
    reference C an..3
    composite C
      text M an..12
      more C an..12
  layout MOA
    composite M
      qualifier M an..3
      amount M n..6
      currency C a3
  layout PAC
    count C n..8
    composite M
      code C an2
      type C an..35
  """

test "segments that keep their layouts pass, whatever is escaped" with scenarios {
  file = """
    UNB+UNOY:3+S+R+270106:0900+I'
    UNH+1+CUSDEC:D:96B:UN'
    BGM+any:thing+at+all'
    DTM+137:20280229:102'
    FTX+AAI+++:'
    CST+1:++'
    FTX+AAA+++Nuts ?+ bolts:Crème brûlée'
    PAC++:Carton'
    MOA+38:?-1200?.50:EUR'
    UNT+9+1'
    UNZ+1+I'

    """
  stdout = """
    f
             interchange "I"
               UNB "UNOY":"3" "S" "R" "270106":"0900" "I"
               message "1"
          1      UNH "1" "CUSDEC":"D":"96B":"UN"
          2      BGM "any":"thing" "at" "all"
          3      DTM "137":"20280229":"102"
          4      FTX "AAI" "" "" "":""
                 SG30[1]
          5        CST "1":"" "" ""
          6        FTX "AAA" "" "" "Nuts + bolts":"Crème brûlée"
                   SG31[1]
          7          PAC "" "":"Carton"
          8          MOA "38":"-1200.50":"EUR"
          9      UNT "9" "1"
               UNZ "1" "I"
    f: valid, 1 declaration

    """
  expect run_tool("--table t f", [("t", table_with(common_layouts)), ("f", file)])
    == CommandResult { stdout }
}

test "missing values, wrong formats and extras are reported as for UNB" with scenarios {
  file = """
    UNB+UNOC:3+S+R+270106:0900+I'
    UNH+1+CUSDEC:D:96B:UN'
    BGM'
    DTM'
    CST+1:2'
    FTX+AAA+++Nuts + bolts'
    FTX+A1A+++:Nuts ?+ screws:M8'
    PAC+12'
    MOA+38:TWELVE:EU'
    UNT+9+1'
    UNZ+1+I'

    """
  stdout = """
    f:4:1: error: DTM's qualifier (element 1, component 1) is missing
      in interchange "I" > message "1", segment 3
    f:5:1: error: CST's element 1 has more than 1 component
      in interchange "I" > message "1" > SG30[1], segment 4
    f:6:1: error: FTX's elements go on past number 4, which has to be the last
      in interchange "I" > message "1" > SG30[1], segment 5
    f:7:1: error: FTX's subject (element 1) is "A1A", but its format is a3
      in interchange "I" > message "1" > SG30[1], segment 6
    f:7:1: error: FTX's text (element 4, component 1) is missing
      in interchange "I" > message "1" > SG30[1], segment 6
    f:7:1: error: FTX's more (element 4, component 2) is "Nuts + screws", but its format is an..12
      in interchange "I" > message "1" > SG30[1], segment 6
    f:7:1: error: FTX's element 4 has more than 2 components
      in interchange "I" > message "1" > SG30[1], segment 6
    f:8:1: error: PAC's element 2 is missing
      in interchange "I" > message "1" > SG30[1] > SG31[1], segment 7
    f:9:1: error: MOA's amount (element 1, component 2) is "TWELVE", but its format is n..6
      in interchange "I" > message "1" > SG30[1] > SG31[1], segment 8
    f:9:1: error: MOA's currency (element 1, component 3) is "EU", but its format is a3
      in interchange "I" > message "1" > SG30[1] > SG31[1], segment 8
    f: invalid, 10 errors

    """
  expect run_tool("--table t --quiet f", [("t", table_with(common_layouts)), ("f", file)])
    == CommandResult { exit_code: 1, stdout }
}

const group_layouts: Str = """
  layout FTX
    remark M a3
  layout FTX in SG30
    goods M n3
  layout MOA in SG31
    deposit M n1
  layout MOA in SG30
    other M n2
  layout MOA in SG33
    value M n4
  """

test "a segment takes the layout of the innermost group that has one" with scenarios {
  file = """
    UNB+UNOC:3+S+R+270106:0900+I'
    UNH+1+CUSDEC:D:96B:UN'
    BGM'
    FTX+ABC'
    FTX+123'
    CST'
    FTX+123'
    FTX+ABC'
    PAC'
    FTX+ABC'
    MOA+1200'
    MOA+1200'
    MOA+12'
    UNT+13+1'
    UNZ+1+I'

    """
  stdout = """
    f:5:1: error: FTX's remark (element 1) is "123", but its format is a3
      in interchange "I" > message "1", segment 4
    f:8:1: error: FTX's goods (element 1) is "ABC", but its format is n3
      in interchange "I" > message "1" > SG30[1], segment 7
    f:10:1: error: FTX's goods (element 1) is "ABC", but its format is n3
      in interchange "I" > message "1" > SG30[1] > SG31[1], segment 9
    f:11:1: error: MOA's deposit (element 1) is "1200", but its format is n1
      in interchange "I" > message "1" > SG30[1] > SG31[1], segment 10
    f:13:1: error: MOA's value (element 1) is "12", but its format is n4
      in interchange "I" > message "1" > SG30[1] > SG33[2], segment 12
    f: invalid, 5 errors

    """
  expect run_tool("--table t --quiet f", [("t", table_with(group_layouts)), ("f", file)])
    == CommandResult { exit_code: 1, stdout }
}

test "guessed groups count, a stray is in no group, and CUSRES takes no layout" with scenarios {
  file = """
    UNB+UNOC:3+S+R+270106:0900+I'
    UNH+1+CUSDEC:D:96B:UN'
    BGM'
    PAC+X'
    MOA+1'
    MOA+1200'
    FTX+123'
    UNT+7+1'
    UNH+2+CUSRES:D:96B:UN'
    BGM'
    FTX+123'
    UNT+4+2'
    UNZ+2+I'

    """
  stdout = """
    f:4:1: error: SG30[1] is missing its required segment CST before this segment
      in interchange "I" > message "1" > SG30[1] > SG31[1], segment 3
    f:4:1: error: PAC's count (element 1) is "X", but its format is n..8
      in interchange "I" > message "1" > SG30[1] > SG31[1], segment 3
    f:7:1: error: FTX is out of place after MOA
      in interchange "I" > message "1" > SG30[1] > SG33[1], segment 6
    f:7:1: error: FTX's remark (element 1) is "123", but its format is a3
      in interchange "I" > message "1" > SG30[1] > SG33[1], segment 6
    f:9:1: error: the message is "CUSRES:D:96B:UN" and not CUSDEC:D:96B:UN, so the table wasn't applied
      in interchange "I" > message "2", segment 1
    f: invalid, 5 errors

    """
  layouts = "{group_layouts}\nlayout PAC in SG30\n  count M n..8"
  expect run_tool("--table t --quiet f", [("t", table_with(layouts)), ("f", file)])
    == CommandResult { exit_code: 1, stdout }
}

test "a number's decimal mark is that of its own interchange" with scenarios {
  layouts = """
    layout MOA
      composite M
        qualifier M an..3
        amount M n..6
        currency C a3
    """
  file = """
    UNA:+,? '
    UNB+UNOC:3+S+R+270106:0900+A'
    UNH+1+CUSDEC:D:96B:UN'
    BGM'
    CST'
    MOA+38:1200,50'
    MOA+38:1200.50'
    UNT+6+1'
    UNZ+1+A'
    UNB+UNOC:3+S+R+270106:0900+B'
    UNH+1+CUSDEC:D:96B:UN'
    BGM'
    CST'
    MOA+38:1.5'
    MOA+38:1,5'
    MOA+38:1,200.50'
    MOA+38:.5'
    MOA+38:5.'
    MOA+38:-'
    MOA+38:?+5'
    MOA+38:12345.67'
    UNT+12+1'
    UNZ+1+B'
    UNA:+,?*'
    UNB+UNOC:4+S+R+20270106:0900+C'
    UNH+1+CUSDEC:D:96B:UN'
    BGM'
    CST'
    MOA+38:1.5'
    MOA+38:-0,5'
    UNT+6+1'
    UNZ+1+C'

    """
  stdout = """
    f:7:1: error: MOA's amount (element 1, component 2) is "1200.50", but its format is n..6
      in interchange "A" > message "1" > SG30[1] > SG33[2], segment 5
    f:16:1: error: MOA's amount (element 1, component 2) is "1,200.50", but its format is n..6
      in interchange "B" > message "1" > SG30[1] > SG33[3], segment 6
    f:17:1: error: MOA's amount (element 1, component 2) is ".5", but its format is n..6
      in interchange "B" > message "1" > SG30[1] > SG33[4], segment 7
    f:18:1: error: MOA's amount (element 1, component 2) is "5.", but its format is n..6
      in interchange "B" > message "1" > SG30[1] > SG33[5], segment 8
    f:19:1: error: MOA's amount (element 1, component 2) is "-", but its format is n..6
      in interchange "B" > message "1" > SG30[1] > SG33[6], segment 9
    f:20:1: error: MOA's amount (element 1, component 2) is "+5", but its format is n..6
      in interchange "B" > message "1" > SG30[1] > SG33[7], segment 10
    f:21:1: error: MOA's amount (element 1, component 2) is "12345.67", but its format is n..6
      in interchange "B" > message "1" > SG30[1] > SG33[8], segment 11
    f: invalid, 7 errors

    """
  expect run_tool("--table t --quiet f", [("t", table_with(layouts)), ("f", file)])
    == CommandResult { exit_code: 1, stdout }
}

test "a dated value has to be a date in its form, if that's 101, 102 or 203" with scenarios {
  layouts = """
    layout DTM
      composite M
        qualifier M an..3
        when C an..12 dated
        form C an..3
    """
  file = """
    UNB+UNOC:3+S+R+270106:0900+I'
    UNH+1+CUSDEC:D:96B:UN'
    BGM'
    DTM+137:000229:101'
    DTM+137:202712312359:203'
    DTM+137:20271306:102'
    DTM+137:21000229:102'
    DTM+137:270106:102'
    DTM+137:202701062400:203'
    DTM+137:06/01/27:102'
    DTM+137:2027010609000:203'
    DTM+137:20271306:718'
    DTM+137:20271306'
    DTM+137::102'
    UNT+14+1'
    UNZ+1+I'

    """
  stdout = """
    f:6:1: error: DTM's when (element 1, component 2) is "20271306", but there's no such date in form 102
      in interchange "I" > message "1", segment 5
    f:7:1: error: DTM's when (element 1, component 2) is "21000229", but there's no such date in form 102
      in interchange "I" > message "1", segment 6
    f:8:1: error: DTM's when (element 1, component 2) is "270106", but there's no such date in form 102
      in interchange "I" > message "1", segment 7
    f:9:1: error: DTM's when (element 1, component 2) is "202701062400", but there's no such date in form 203
      in interchange "I" > message "1", segment 8
    f:10:1: error: DTM's when (element 1, component 2) is "06/01/27", but there's no such date in form 102
      in interchange "I" > message "1", segment 9
    f:11:1: error: DTM's when (element 1, component 2) is "2027010609000", but its format is an..12
      in interchange "I" > message "1", segment 10
    f: invalid, 6 errors

    """
  expect run_tool("--table t --quiet f", [("t", table_with(layouts)), ("f", file)])
    == CommandResult { exit_code: 1, stdout }
}

test "a table with a bad layout is refused, at its line" with scenarios {
  (layouts, stderr) = each(
    (
      "layout CST in SG30\n  item M n..5\nlayout FTX in SG33\n  text M an..70",
      "cusdec: t:17: FTX isn't in SG33\n",
    ),
    (
      "layout CST in SG30\n  item M n..5\nlayout CST\n  item C n..5\nlayout CST in SG30\n  item M n..5",
      "cusdec: t:19: there's already a layout with this heading\n",
    ),
  )
  expect run_tool("--table t f", [("t", table_with(layouts)), ("f", interchange("BGM"))])
    == CommandResult { exit_code: 2, stderr }
}
