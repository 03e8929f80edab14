// What the scenario tests share. They run the real main on a simulated machine.
import server/scenarios { run_command }

pub const store_folder = "/home/ann/.local/share/oneclient"

// Runs a command that has to succeed, and returns what it printed.
pub fn succeed(command: Str) -> Text {
  outcome = run_command(command)
  expect (outcome.exit_code, outcome.stderr) == (0, "")
  outcome.stdout
}

// Runs a command that has to fail, and returns its message.
pub fn refusal(command: Str) -> Text {
  outcome = run_command(command)
  expect outcome.exit_code == 1
  outcome.stderr.trim_prefix("oneclient: ").trim_end()
}
