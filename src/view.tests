// A Session runs the view with no terminal.
import ./papers

const right = "\x1b[C"
const left = "\x1b[D"
const down = "\x1b[B"

type Screen { app: App, session: ui.Session }

fn Screen.new(records: Str = papers.sample, size: (Int, Int) = (80, 24)) -> Screen {
  Screen { app: App(papers.read(records)), session: ui.Session.new(size) }
}

// Returns the text on the screen after these keys are typed.
fn Screen.press(edit self, keys: Str) -> Text {
  @session.send_keys(keys)
  @session.render((edit provider) => with ui.View = edit provider { show(edit @app) }).text()
}

fn screen_after(keys: Str) -> Text {
  var screen = Screen()
  screen.press(keys)
}

test "each step makes one merge, and can be taken back" {
  expect screen_after("").contains("16 papers in 16 profiles")
  expect screen_after(right + right).contains("16 papers in 14 profiles")
  expect screen_after(right + right + left) == screen_after(right)
}

test "stepping stops at both ends" {
  expect screen_after(left).contains("Step  0 of 12")
  expect screen_after("e{right}").contains("Step 12 of 12")
  expect screen_after("es").contains("Step  0 of 12")
}

test "the selected paper is shown with its title and coauthors" {
  expect screen_after(down)
    .contains("P02 Short signatures from lattices with Priya Nair; Lars Holm")
}

test "a wide terminal has room for the titles" {
  var screen = Screen(size: (160, 24))
  expect screen.press("").contains("Dust around young stars")
}

// The text of the panels beside the list, without borders or blank lines.
fn side_panels(screen: Str) -> List<Text> {
  var lines = List<Text>()
  for line in screen.lines()[1..20] {
    var text = ""
    for char in line.char_list()[80 - evidence_width..] {
      if char is not '\u{2500}'..='\u{257f}' { text.push_char(char) }
    }

    if not text.is_blank() { lines.push(text.trim()) }
  }

  lines
}

test "a merge is shown with its evidence, and so is its runner-up" {
  expect side_panels(screen_after(right)) == [
    "Merge 1",
    "93 points link P01 and P03",
    "+25 both by Wei Chen",
    "+40 with Marta Ilves; Tom Okoro",
    "+20 both at Skerry Marine Lab",
    "+8 in 2009 and 2011",
    "Joins 1 paper and 1 paper",
    "Runner-up, 1 point behind",
    "92 points link P02 and P05",
    "+25 both by Wen Chen",
    "+40 with Priya Nair; Lars Holm",
    "+20 both at Kestrel Tech",
    "+7 in 2010 and 2013",
  ]
}

test "the last merge has no runner-up" {
  expect screen_after("e").contains("No other merge was permitted.")
}

test "ties and blank fields are spelled out" {
  var screen = Screen("name,coauthors,institution,year\n" + "Al Roy,Bo Li,,\n".repeat(3))
  shown = screen.press(right)
  expect shown.contains(each("Runner-up, tied", "+0 institution unknown", "+0 year unknown"))
}
