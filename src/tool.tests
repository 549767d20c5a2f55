// Runs the real main on a simulated machine.
import server/scenarios { CommandResult, run_command }
import ./main

// Each run has a new machine, with just these files. Each is a name and its contents.
pub fn run_tool(arguments: Str, files: [(Str, [u8])], input: Str = "") -> CommandResult {
  var result: CommandResult? = none
  scenarios.run(main.main, autostart: false, files: files, () => {
    result = run_command(arguments, input: input)
  })

  result else panic("the scene is always run")
}
