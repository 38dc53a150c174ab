// A Session runs the view with no terminal.
import ./papers

const right = "\x1b[C"
const left = "\x1b[D"
const down = "\x1b[B"

type Screen { app: App, session: ui.Session }

fn Screen.new(records: Str = papers.sample, size: (Int, Int) = (80, 24)) -> Screen {
  Screen { app: App(papers.read(records)), session: ui.Session.new(size) }
}

// Returns the text on the screen after these keys are typed.
fn Screen.press(edit self, keys: Str) -> Text {
  @session.send_keys(keys)
  @session.render((edit provider) => with ui.View = edit provider { show(edit @app) }).text()
}

fn screen_after(keys: Str) -> Text {
  var screen = Screen()
  screen.press(keys)
}

test "each step makes one merge, and can be taken back" {
  expect screen_after("").contains("16 papers in 16 profiles")
  expect screen_after(right + right).contains("16 papers in 14 profiles")
  expect screen_after(right + right + left) == screen_after(right)
}

test "stepping stops at both ends" {
  expect screen_after(left).contains("Step  0 of 12")
  expect screen_after("e{right}").contains("Step 12 of 12")
  expect screen_after("es").contains("Step  0 of 12")
}

test "the selected paper is shown with its title and coauthors" {
  expect screen_after(down)
    .contains("P02 Short signatures from lattices with Priya Nair; Lars Holm")
}

test "a wide terminal has room for the titles" {
  var screen = Screen(size: (160, 24))
  expect screen.press("").contains("Dust around young stars")
}
