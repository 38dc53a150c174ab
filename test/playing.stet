// What the scripts share: typing into the built program, and reading what it draws.
import exec
import net
import tasks
import extra/tui

// NOTES.md promises about seven seconds, and this leaves room for a slow machine.
const replay_limit = 14s

pub fn built_program() -> Path {
  program = Env.get("PROGRAM") else panic("PROGRAM isn't set")
  "{program}"
}

fn on_terminal() -> exec.Start {
  exec.Start {
    input: :terminal,
    output: :terminal,
    rows: 24,
    columns: 80,
    input_permit: exec.any_input(),
  }
}

// Starts the command on a terminal. Then it types each step's keys, waits until an emulator shows
// that step's text, and at last quits.
pub fn play(command: Command, steps: [(Text, Text)], key_limit: Duration = 30s) {
  :started(child) = exec.start(command, on_terminal()) else panic("it didn't start")
  terminal = Exec.stream(child, :input) else panic("it has no terminal")
  var screen = tui.Pane.new(80, 24, 0)
  for (keys, text) in steps {
    started = Clock.monotonic()
    terminal.add(keys.bytes)
    wait_for(terminal, edit screen, text)
    taken = Clock.monotonic() - started
    if keys == "r" and taken > replay_limit { panic("a replay took {taken}") }
    if keys != "r" and taken > key_limit { panic("it took {taken} to show {text}") }
  }

  terminal.add("q".bytes)

  // Read to the end, since it can't end while the terminal's buffer is full.
  while tasks.limit_waits(10s, () => terminal.next()) is not none {}
  if not exec.wait_for_end(child) is :exited(0) { panic("it didn't end cleanly") }
}

fn wait_for(terminal: net.Conn, edit screen: tui.Pane, text: Str) {
  while not screen.frame(0).text().contains(text) {
    output = tasks.limit_waits(30s, () => terminal.next()) catch _ { none }
    _ = screen.push(output else panic("it didn't show {text}, but {screen.frame(0).text()}"))
  }
}

// Two scholars with 1,500 papers each, in which every two papers are linked.
pub fn crowded_records() -> Text {
  var text = "id,name,coauthors,institution,year\n"
  for number in 0..3000 {
    text.add("P{number},Wei Chen,{if number % 2 == 0 { "Al Roy" } else { "Bo Li" }},Alder,2010\n")
  }

  text
}
