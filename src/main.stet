// The command line, the files and the exit code. No other module reads or prints anything.
import cli
import io
import printf
import ./report
import ./table_file { TableFile }
import ./table_lines { TableError }
import ./validation
import ./wrapping

// Checks UN/EDIFACT D.96B CUSDEC declarations. Exits with 0 if all are valid, 1 if any isn't, and 2
// if something couldn't be checked.
data Options {
  // the table of segment order, nesting, required entries, repeat limits and layouts
  table: cli.File,
  quiet: Bool,    // print only the errors and the verdicts
  wrapped: Bool,  // ignore line breaks inside segments, for files cut at a fixed width
  files: Files,   // the files to check, or - for standard input
}

type Files = List<cli.FileOrDash> where it.size > 0

Options is cli.Cli {
  table as "-t --table TABLE", quiet as "-q --quiet", wrapped as "-w --wrapped", files as "FILE"
}

// A run exits with the highest code of any of its files.
table Outcome | exit_code: u8 {
  valid       | 0
  invalid     | 1
  not_checked | 2
}

// Says why on standard error if there's none. A comment in the table may be in any encoding.
fn load_table(file: cli.File) -> TableFile? {
  table_file.parse(io.reader(file.path()).read_all().utf8_lossy()) catch e {
    io.print_error(match e {
      io.Error(reason) => "cusdec: {reason.unquoted()}"
      TableError(mistake) => "cusdec: {file.text()}:{mistake.line}: {mistake.message}"
    })

    return none
  }
}

// Fails only if the output can't be written.
fn check_file(rules: TableFile, file: cli.FileOrDash, is_quiet: Bool, is_wrapped: Bool) -> Outcome {
  claim if succeeds and result is not :not_checked {
    validation.validate called
      and every validation.validate returned findings { findings.is_valid() == (result is :valid) }
  }

  claim before validation.validate(_, _, layouts) { identical(layouts, rules.layouts) }

  // Lines are joined just if that was asked for, and errors are then located in what was read.
  claim before validation.validate(_, checked, _) {
    any io.Reader.read_all returned given {
      checked == if is_wrapped { wrapping.joined(given) } else { given }
    }
  }

  claim before report.errors_and_verdict(_, _, wrapped) {
    if wrapped is some(bytes) {
      is_wrapped and any io.Reader.read_all returned given { bytes == given }
    } else {
      not is_wrapped
    }
  }

  input = io.reader_or_stdin(file.path()).read_all() catch e {
    io.print_error("cusdec: {e.unquoted()}")
    return :not_checked
  }

  name = printf.replace_control_chars(file.text())
  text: [u8] = if is_wrapped { wrapping.join_lines(input) } else { input }
  findings = validation.validate(rules.table, text, rules.layouts)
  if not is_quiet { io.write_stdout("{name}\n{report.structure(findings)}") }
  io.write_stdout(report.errors_and_verdict(name, findings, if is_wrapped { input } else { none }))
  if findings.is_valid() { :valid } else { :invalid }
}

fn main() -> u8 {
  // Unless it's only asked for help, it exits with 0 just if every file was checked and is valid.
  claim if result == 0 {
    every validation.validate returned findings { findings.is_valid() }
  }

  claim every cli.read<Options>(_, _, _, _, _) returned given {
    (result == 0)
      == (check_file.calls.size == given.files.size
        and check_file never failed
        and every check_file returned outcome { outcome is :valid })
  }

  options = cli.read<Options>("cusdec") catch e { return cli.report(e) }
  rules = load_table(options.table) else return Outcome.not_checked.exit_code
  var exit_code = Outcome.valid.exit_code
  for at, file in options.files {
    invariant check_file.calls.size == at and check_file never failed
    invariant (exit_code == 0) == every check_file returned outcome { outcome is :valid }

    outcome = check_file(rules, file, options.quiet, options.wrapped) catch e {
      return io.report(Outcome.not_checked.exit_code, "cusdec: the report is incomplete: {e}")
    }

    exit_code = max(exit_code, outcome.exit_code)
  }

  exit_code
}
