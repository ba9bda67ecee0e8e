// Helpers for the tests that run the real main on a simulated machine.
import server/scenarios { CommandResult }
import ./main

pub fn with_tool(scene: fn()) { scenarios.run(main.main, autostart: false, scene) }

// The result of a run that prints these rows, which are given with spaces between them.
pub fn prints_rows(rows: Str) -> CommandResult {
  CommandResult { stdout: rows.replace(" ", "\n") + "\n" }
}

pub fn refuses(message: Str) -> CommandResult {
  CommandResult { exit_code: 2, stderr: "bells: {message}\n" }
}
