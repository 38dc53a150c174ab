// Runs the whole program on a simulated machine, and reads its terminal back.
import extra/tui
import server/scenarios { HostProcess, becomes_true, run_command, start_command }

pub const marks_header = "a,b,mark\n"

pub fn shown(run: HostProcess) -> Text {
  var pane = tui.Pane.new(80, 24, 0)
  _ = pane.push(run.terminal_output().bytes)
  pane.frame(0).text()
}

// Types the keys, and waits for the screen to show the text.
pub fn press(run: HostProcess, keys: Str, expected: Str) {
  run.type_text(keys)
  _ = becomes_true(5s, () => shown(run).contains(expected))
  expect shown(run).contains(expected)
}

pub fn start(arguments: Str, expected: Str = "Step  0 of") -> HostProcess {
  run = start_command(arguments, has_terminal: true)
  press(run, "", expected)
  run
}

pub fn exit_code_after(run: HostProcess, keys: Str) -> Int? {
  run.type_text(keys)
  run.wait_for_exit(5s)
}

pub fn expect_refusal(arguments: Str, message: Str) {
  expect run_command(arguments)
    == scenarios.CommandResult { exit_code: 1, stderr: "samename: {message}\n" }
}
