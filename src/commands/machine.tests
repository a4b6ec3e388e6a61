// What the tests of whole commands share. They run the real main on a simulated machine.
import server/scenarios { CommandResult }
import ../main as program

pub fn on_empty_machine(scene: fn()) { scenarios.run(program.main, autostart: false, scene) }

pub fn printed(stdout: Str) -> CommandResult { CommandResult { stdout } }

pub fn failed(exit_code: Int, message: Str) -> CommandResult {
  CommandResult { exit_code, stderr: "cards: {message}\n" }
}

pub const damaged = failed(3, "the generation file is damaged, or is in another format")
