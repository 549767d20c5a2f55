// The command line, the report and the exit code. Each other subject has its own file of examples,
// such as envelope_examples.tests.
import server/scenarios { CommandResult, start_command }
import ./tool { run_tool }

const good: Str = """
  UNA:+.? '
  UNB+UNOA:3+BROKER+CUSTOMS+270106:0900+I1'
  UNH+M1+CUSDEC:D:96B:UN'
  CST+1'
  FTX+AAA+++NUTS ?+ BOLTS:MEN?'S'
  UNT+4+M1'
  UNZ+1+I1'

  """

const small_table: Str = "UNH M 1\ngroup ITEM M 9\n  CST M 1\n  FTX C 1\nUNT M 1\n"

const bad = good.replace("UNT+4", "UNT+5")
const files: [(Str, [u8])] = [("table", small_table), ("good", good), ("bad", bad)]

const bad_errors: Str = """
  bad:6:1: error: UNT's count is "5", but the message has 4 segments
    in interchange "I1" > message "M1", segment 4
  bad: invalid, 1 error

  """

test "a valid file's structure is printed" with scenarios {
  stdout = """
    good
             interchange "I1"
               UNB "UNOA":"3" "BROKER" "CUSTOMS" "270106":"0900" "I1"
               message "M1"
          1      UNH "M1" "CUSDEC":"D":"96B":"UN"
                 ITEM[1]
          2        CST "1"
          3        FTX "AAA" "" "" "NUTS + BOLTS":"MEN'S"
          4      UNT "4" "M1"
               UNZ "1" "I1"
    good: valid, 1 declaration

    """
  expect run_tool("-t table good", files) == CommandResult { stdout }
}

test "an error is marked in the structure, and then located" with scenarios {
  result = run_tool("-t table bad", files)
  expect result.exit_code == 1 and result.stdout.ends_with(bad_errors)
  expect result.stdout.lines().filter(line => line.starts_with("!"))
    == [`!     4      UNT "5" "M1"`]
}

test "errors on one line are told apart by their columns" with scenarios {
  stdout = """
    -:1:1: error: the file starts with a byte order mark
    -:1:123: error: UNZ's reference is "I2", but UNB's is "I1"
      in interchange "I1"
    -: invalid, 2 errors

    """
  input = "\u{feff}" + good.replace("\n", "").replace("UNZ+1+I1", "UNZ+1+I2")
  expect run_tool("-t table -q -", files, input: input) == CommandResult { exit_code: 1, stdout }
}

test "every file is checked, and the worst decides the exit code" with scenarios {
  stdout = "{bad_errors}good: valid, 1 declaration\n"
  expect run_tool("-t table -q bad good", files) == CommandResult { exit_code: 1, stdout }
  expect run_tool("-t table -q lost bad good", files)
    == CommandResult { exit_code: 2, stdout, stderr: "cusdec: lost: no such file or folder\n" }
  expect run_tool("-t table -q", files).exit_code == 2
}

test "an error in a group names the group" with scenarios {
  stdout = """
    -:7:1: error: XYZ isn't in the table
      in interchange "I1" > message "M1" > ITEM[2], segment 5
    -: invalid, 1 error

    """
  input = good.replace("UNT+4", "CST+2'\nXYZ'\nUNT+6")
  expect run_tool("-t table -q -", files, input: input) == CommandResult { exit_code: 1, stdout }
}

test "nothing is checked without a usable table" with scenarios {
  broken = "UNH M 1\nBGM M 0\n"
  stderr = "cusdec: broken:2: the repeat limit has to be a whole number, from 1 up\n"
  expect run_tool("-t broken good", [("broken", broken), ("good", good)])
    == CommandResult { exit_code: 2, stderr }
  expect run_tool("-t lost good", files)
    == CommandResult { exit_code: 2, stderr: "cusdec: lost: no such file or folder\n" }
  expect run_tool("good", files).exit_code == 2
}

test "an empty file isn't valid" with scenarios {
  stdout = "-:1:1: error: the file is empty\n-: invalid, 1 error\n"
  expect run_tool("-t table -q -", files) == CommandResult { exit_code: 1, stdout }
}

test "a report that can't be written isn't a pass" with scenarios {
  scenarios.run(main, autostart: false, files: files, () => {
    process = start_command("-t table good")
    process.close_output()
    expect process.wait_for_exit(1m) == 2
  })
}
