// The broker's examples of UNA, and of the separators that each interchange chooses.
import server/scenarios { CommandResult }
import ./example_tables { short_table }
import ./helpers { interchange }
import ./tool { run_tool }

test "an apostrophe before UNA doesn't hide the rest of the file" with scenarios {
  file = """
    UNB+UNOA:3+A+B+270106:0900+I'
    UNH+1+CUSDEC:D:96B:UN'
    BGM+929'
    FTX+AAQ+++D'UNA, ROSSO'
    FTX+AAQ+++D'UNA'
    UNT+5+1'
    UNZ+1+J'

    """
  stdout = """
    f:4:13: error: the tag "UNA, ROSSO" isn't three capital letters or digits
      in interchange "I" > message "1", segment 4
    f:5:13: error: UNA isn't in the table
      in interchange "I" > message "1", segment 6
    f:6:1: error: UNT's count is "5", but the message has 7 segments
      in interchange "I" > message "1", segment 7
    f:7:1: error: UNZ's reference is "J", but UNB's is "I"
      in interchange "I"
    f: invalid, 4 errors

    """
  expect run_tool("--table t -q f", [("t", short_table), ("f", file)])
    == CommandResult { exit_code: 1, stdout }
}

test "a UNA that can't be used still stops the checking after a UNZ" with scenarios {
  first = interchange("BGM+929")
  file = "{first}UNA::.? '\n{first.replace("+I'", "+J'").replace("UNZ+1", "UNZ+9")}"
  stdout = """
    f:6:1: error: UNA gives one character two jobs, so the rest of the file can't be read
    f: invalid, 1 error

    """
  expect run_tool("--table t -q f", [("t", short_table), ("f", file)])
    == CommandResult { exit_code: 1, stdout }
}
