// These tests run the real main on a simulated machine.
import server/scenarios { CommandResult, run_command, start_command }

const good: Str = """
  UNA:+.? '
  UNB+UNOA:3+BROKER+CUSTOMS+270106:0900+I1'
  UNH+M1+CUSDEC:D:96B:UN'
  CST+1'
  FTX+AAA+++NUTS ?+ BOLTS:MEN?'S'
  UNT+4+M1'
  UNZ+1+I1'

  """

fn with_tool(scene: fn()) {
  bad = good.replace("UNT+4", "UNT+5")
  scenarios.run(main, autostart: false, files: [("good", good), ("bad", bad[..])], scene)
}

const bad_errors: Str = """
  bad:6:1: error: UNT's count is "5", but the message has 4 segments
    in interchange "I1" > message "M1", segment 4
  bad: invalid, 1 error

  """

test "a valid file's structure is printed" with scenarios {
  stdout = """
    good
             interchange "I1"
               UNB "UNOA":"3" "BROKER" "CUSTOMS" "270106":"0900" "I1"
               message "M1"
          1      UNH "M1" "CUSDEC":"D":"96B":"UN"
          2      CST "1"
          3      FTX "AAA" "" "" "NUTS + BOLTS":"MEN'S"
          4      UNT "4" "M1"
               UNZ "1" "I1"
    good: valid, 1 declaration

    """
  with_tool(() => { expect run_command("good") == CommandResult { stdout } })
}

test "an error is marked in the structure, and then located" with scenarios {
  with_tool(() => {
    result = run_command("bad")
    expect result.exit_code == 1 and result.stdout.ends_with(bad_errors)
    expect result.stdout.lines().filter(line => line.starts_with("!"))
      == [`!     4      UNT "5" "M1"`]
  })
}

test "errors on one line are told apart by their columns" with scenarios {
  stdout = """
    -:1:1: error: the file starts with a byte order mark
    -:1:123: error: UNZ's reference is "I2", but UNB's is "I1"
      in interchange "I1"
    -: invalid, 2 errors

    """
  input = "\u{feff}" + good.replace("\n", "").replace("UNZ+1+I1", "UNZ+1+I2")
  with_tool(() => {
    expect run_command("-q -", input: input) == CommandResult { exit_code: 1, stdout }
  })
}

test "every file is checked, and the worst decides the exit code" with scenarios {
  with_tool(() => {
    stdout = "{bad_errors}good: valid, 1 declaration\n"
    expect run_command("-q bad good") == CommandResult { exit_code: 1, stdout }
    expect run_command("-q lost bad good")
      == CommandResult { exit_code: 2, stdout, stderr: "cusdec: lost: no such file or folder\n" }
    expect run_command("-q").exit_code == 2
  })
}

test "an empty file isn't valid" with scenarios {
  stdout = "-:1:1: error: the file is empty\n-: invalid, 1 error\n"
  with_tool(() => {
    expect run_command("-q -") == CommandResult { exit_code: 1, stdout }
  })
}

test "a report that can't be written isn't a pass" with scenarios {
  with_tool(() => {
    process = start_command("good")
    process.close_output()
    expect process.wait_for_exit(1m) == 2
  })
}
