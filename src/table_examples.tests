// The broker's examples of tables that are refused for their indents.
import server/scenarios { CommandResult }
import ./helpers { interchange }
import ./tool { run_tool }

test "a form feed in an indent doesn't move an entry out of its group" with scenarios {
  table = "UNH M 1\nBGM M 1\ngroup SG4 C 10\n  TDT M 1\n\u{c}  TPL C 1\nUNT M 1\n"
  stderr = "cusdec: t:5: indent with spaces, and not with the blank character U+000C\n"
  expect run_tool("--table t -q f", [("t", table), ("f", interchange("BGM+929 TPL+X"))])
    == CommandResult { exit_code: 2, stderr }
}

test "a stray CR in an indent doesn't move a field out of its composite" with scenarios {
  table = "UNH M 1\nMOA M 1\nUNT M 1\n\nlayout MOA\n  composite M\n    qualifier M an..3\n"
    + "    amount M n..18\n  \r  currency C a3\n"
  stderr = "cusdec: t:9: indent with spaces, and not with the blank character U+000D\n"
  expect run_tool("--table t -q f", [("t", table), ("f", interchange("MOA+38:12:EUR"))])
    == CommandResult { exit_code: 2, stderr }
}

test "a group with nothing indented below it is refused at its own line" with scenarios {
  table = "UNH M 1\ngroup A C 9\n# references\n\nRFF M 1\nUNT M 1\n"
  stderr = "cusdec: t:2: a group needs indented lines below it\n"
  expect run_tool("-t t f", [("t", table), ("f", interchange(""))])
    == CommandResult { exit_code: 2, stderr }
}
