// The broker's examples of UNA, and of the separators that each interchange chooses.
import server/scenarios { CommandResult }
import ./example_tables { item_table, short_table }
import ./helpers { interchange }
import ./tool { run_tool }

test "an apostrophe before UNA doesn't hide the rest of the file" with scenarios {
  file = """
    UNB+UNOA:3+A+B+270106:0900+I'
    UNH+1+CUSDEC:D:96B:UN'
    BGM+929'
    FTX+AAQ+++D'UNA, ROSSO'
    FTX+AAQ+++D'UNA'
    UNT+5+1'
    UNZ+1+J'

    """
  stdout = """
    f:4:13: error: the tag "UNA, ROSSO" isn't three capital letters or digits
      in interchange "I" > message "1", segment 4
    f:5:13: error: UNA isn't in the table
      in interchange "I" > message "1", segment 6
    f:6:1: error: UNT's count is "5", but the message has 7 segments
      in interchange "I" > message "1", segment 7
    f:7:1: error: UNZ's reference is "J", but UNB's is "I"
      in interchange "I"
    f: invalid, 4 errors

    """
  expect run_tool("--table t -q f", [("t", short_table), ("f", file)])
    == CommandResult { exit_code: 1, stdout }
}

test "a UNA that can't be used still stops the checking after a UNZ" with scenarios {
  first = interchange("BGM+929")
  file = "{first}UNA::.? '\n{first.replace("+I'", "+J'").replace("UNZ+1", "UNZ+9")}"
  stdout = """
    f:6:1: error: UNA gives one character two jobs, so the rest of the file can't be read
    f: invalid, 1 error

    """
  expect run_tool("--table t -q f", [("t", short_table), ("f", file)])
    == CommandResult { exit_code: 1, stdout }
}

test "a UNA's separators and level B's can share a file, and escapes split nothing" with scenarios {
  with_una = """
    UNA|^,# ~
    UNB^UNOC|3^A^B^270106|0900^I~
    UNG^CUSDEC^A^B^270106|0900^G^UN^D|96B~
    UNH^1^CUSDEC|D|96B|UN~
    BGM^929~
    CST^1~
    FTX^AAA^^^Men's bolts#~UNT#^5|M8+M10: 50?##~
    FTX^AAI~
    UNT^006^1~
    UNE^1^G~
    UNZ^1^I~

    """
  level_b = "UNB^UNOB|3^A^B^270106|0900^J~UNH^1^CUSDEC|D|96B|UN~BGM^a+b?~UNT^3^1~UNZ^1^J~"
    .replace("^", "\u{1d}")
    .replace("|", "\u{1f}")
    .replace("~", "\u{1c}")
  f = with_una + level_b
  stdout = """
    f
             interchange "I"
               UNB "UNOC":"3" "A" "B" "270106":"0900" "I"
               functional group "G"
                 UNG "CUSDEC" "A" "B" "270106":"0900" "G" "UN" "D":"96B"
                 message "1"
          1        UNH "1" "CUSDEC":"D":"96B":"UN"
          2        BGM "929"
                   ITEM[1]
          3          CST "1"
          4          FTX "AAA" "" "" "Men's bolts~UNT^5":"M8+M10: 50?#"
          5        FTX "AAI"
          6        UNT "006" "1"
                 UNE "1" "G"
               UNZ "1" "I"
             interchange "J"
               UNB "UNOB":"3" "A" "B" "270106":"0900" "J"
               message "1"
          1      UNH "1" "CUSDEC":"D":"96B":"UN"
          2      BGM "a+b?"
          3      UNT "3" "1"
               UNZ "1" "J"
    f: valid, 2 declarations

    """
  expect run_tool("-t t f", [("t", item_table), ("f", f)]) == CommandResult { stdout }
}

test "the interchange after one that was cut short is found, with its own separators"
    with scenarios {
  f = """
    \u{feff}UNA|^.# ~
    UNB^UNOA|3^A^B^270106|0900^I~
    UNH^1^CUSDEC|D|96B|UN~
    BGM^929~
    UNB+UNOA:3+A+B+270106:0900+J'
    UNH+1+CUSDEC:D:96B:UN'
     BGM+929'
    UNT+4+1'
    UNZ+1+J'

    """
  stdout = """
    f:1:1: error: the file starts with a byte order mark
    f:4:1: error: message "1" ends here without its UNT
      in interchange "I" > message "1", segment 2
    f:4:1: error: interchange "I" ends here without its UNZ
      in interchange "I" > message "1", segment 2
    f:7:1: error: only line breaks may come between segments
    f:8:1: error: UNT's count is "4", but the message has 3 segments
      in interchange "J" > message "1", segment 3
    f: invalid, 5 errors

    """
  expect run_tool("-t t -q f", [("t", item_table), ("f", f)])
    == CommandResult { exit_code: 1, stdout }
}
