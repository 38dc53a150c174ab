// Runs the view with no terminal, and reads its screen back as the curator would.
import extra/term_ui as ui
import extra/tui { Frame }
import ./app { App }
import ./papers
import ./view

pub const right = "\x1b[C"
pub const left = "\x1b[D"
pub const down = "\x1b[B"

pub data Screen { app: App, session: ui.Session }

pub fn Screen.new(records: Str = papers.sample, size: (Int, Int) = (80, 24)) -> Screen {
  Screen { app: App(papers.read(records)), session: ui.Session.new(size) }
}

pub fn Screen.frame_after(edit self, keys: Str) -> Frame {
  @session.send_keys(keys)
  @session.render((edit provider) => with ui.View = edit provider { view.show(edit @app) })
}

// Returns the text on the screen after these keys are typed.
pub fn Screen.press(edit self, keys: Str) -> Text { @frame_after(keys).text() }

// Returns the text on the screen after these keys are typed on the sample.
pub fn screen_after(keys: Str) -> Text {
  var screen = Screen()
  screen.press(keys)
}

// Twenty of these are the seven seconds that a replay may take.
const beat = 350ms

pub fn Screen.wait(edit self, beats: Size) -> Text {
  for _ in 0..beats {
    @session.advance(beat)
    _ = @press("")
  }

  @press("")
}

// The rest are for a screen of 80 columns.
const list_width = 44

// The lines between the heading and the four at the bottom.
fn panel_lines(screen: Str) -> List<Str> {
  lines = screen.lines()
  lines[1..lines.size - 4]
}

fn text_of(chars: [Char]) -> Text { chars.map(char => "{char}").join("") }

// The text of the panels beside the list, without borders or blank lines.
pub fn side_panels(screen: Str) -> List<Text> {
  var lines = List<Text>()
  for line in panel_lines(screen) {
    chars = line.char_list()[list_width..].filter(char => char is not '\u{2500}'..='\u{2570}')
    text = text_of(chars)
    if not text.is_blank() { lines.push(text.trim()) }
  }

  lines
}

// The lines in the list of marks, from the top.
pub fn listed_marks(screen: Str) -> List<Text> {
  side_panels(screen).filter(line => line.contains("≠") or line.contains(" = "))
}

// The ids in each bracket of the list of papers.
pub fn listed_profiles(screen: Str) -> List<List<Text>> {
  var profiles = List<List<Text>>(), open = List<Text>()
  for line in panel_lines(screen)[2..] {
    row = text_of(line.char_list()[1..list_width - 1]).replace("●", " ")
    [bracket, id, ..] = row.words().list() else continue
    expect open.is_empty() == (bracket is "·" | "┌")
    open.push(id)
    if bracket is "·" | "└" { profiles.push(replace(edit open, [])) }
  }

  expect open.is_empty()
  profiles
}
