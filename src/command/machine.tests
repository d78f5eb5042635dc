// The tests in this folder run the whole command, and each file has those for one subject.
import server/scenarios { CommandResult }
import ../main

// Saves each file under its name on a new simulated machine, and runs the real main there.
pub fn run(arguments: Str, files: [(Str, [u8])]) -> CommandResult {
  var outcome = CommandResult {}
  scenarios.run(main.main, autostart: false, () => {
    for (name, contents) in files { scenarios.write_file(name, contents) }
    outcome = scenarios.run_command(arguments)
  })

  outcome
}
