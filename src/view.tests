import /test/keys { pick }
import ./screen { Screen, down, left, listed_marks, right, screen_after, side_panels }

test "each step makes one merge, and can be taken back" {
  expect screen_after("").contains("16 papers in 16 profiles")
  expect screen_after(right + right).contains("16 papers in 14 profiles")
  expect screen_after(right + right + left) == screen_after(right)
}

test "stepping stops at both ends" {
  expect screen_after(left).contains("Step  0 of 12")
  expect screen_after("e{right}").contains("Step 12 of 12")
  expect screen_after("es").contains("Step  0 of 12")
}

test "the selected paper is shown with its title and coauthors" {
  expect screen_after(down)
    .contains("P02 Short signatures from lattices with Priya Nair; Lars Holm")
}

test "a row has its paper's id, name, year and institution, and a dot if it's picked" {
  shown = screen_after("{down} ")
  expect shown.contains("·  P01 Wei Chen   2009 Skerry Marine")
  expect shown.contains("·● P02 Wen Chen   2010 Kestrel Tech") and shown.count("●") == 1
}

// The ids in the list of papers that are drawn in this color.
fn ids_in_color(frame: Frame, color: tui.Color) -> List<Text> {
  frame.runs()[3..19].filter_map(row => {
    run = try row.first_where(run => run.text.contains("P"))
    if run.style.color != color { return none }
    id = try run.text.words().first_where(word => word.starts_with("P"))
    "{id}"
  })
}

test "the two profiles that a step merges have a color each" {
  var screen = Screen()
  frame = screen.frame_after("e")
  expect ids_in_color(frame, :cyan) == ["P04", "P09"] and ids_in_color(frame, :magenta) == ["P16"]
}

test "the selection follows the merge, and otherwise stays on its paper" {
  expect screen_after("e").contains("P16 Weights and measures")
  expect screen_after("es").contains("P16 Weights and measures")
}

test "the heading has a bar for each merge, or for those around this step" {
  expect screen_after("").lines()[0].trim().ends_with("of 12  █▇▇▆▆▆▅▅▅▄▄▄")
  var screen = Screen(size: (47, 24))  // That leaves room for six.
  expect screen.press("").lines()[0].trim().ends_with("of 12  █▇▇▆▆▆")
  expect screen.press("e").lines()[0].trim().ends_with("of 12  █▇▇▆▅▅")
}

test "a wide terminal has room for the titles" {
  var screen = Screen(size: (160, 24))
  expect screen.press("").contains("Dust around young stars")
}

test "a merge is shown with its evidence, and so is its runner-up" {
  expect side_panels(screen_after(right)) == [
    "Merge 1",
    "93 points link P01 and P03",
    "+25 both by Wei Chen",
    "+40 with Marta Ilves; Tom Okoro",
    "+20 both at Skerry Marine Lab",
    "+8 in 2009 and 2011",
    "Joins 1 paper and 1 paper",
    "Runner-up, 1 point behind",
    "92 points link P02 and P05",
    "+25 both by Wen Chen",
    "+40 with Priya Nair; Lars Holm",
    "+20 both at Kestrel Tech",
    "+7 in 2010 and 2013",
    "0 marks",
    "Pick two papers and press d if",
    "they're by different people.",
  ]
}

test "the last merge has no runner-up" {
  expect screen_after("e").contains("No other merge was permitted.")
}

test "ties and blank fields are spelled out" {
  var screen = Screen("name,coauthors,institution,year\n" + "Al Roy,Bo Li,,\n".repeat(3))
  shown = screen.press(right)
  expect shown.contains(each("Runner-up, tied", "+0 institution unknown", "+0 year unknown"))
}

// Picks P01, by the ecologist, and P02, by the cryptographer.
const pick_both = " {down} "

test "a jump lands on the merge that joined the picks" {
  shown = screen_after("{pick_both}j")
  expect shown.contains("Step 11 of 12") and shown.contains("44 points link P10 and P11")
  expect shown.contains("Merge 11 joined P01 and P02.")
  expect shown.contains("P01 ─93─ P03 ─52─ P06 ─72─ P11 ╳44╳ P10 ─63─ P07 ─64─ P05 ─92─ P02")
}

test "a jump needs two papers that are joined" {
  expect screen_after(each("j", " j", "  j")).contains("Pick two papers first")
  shown = screen_after(" {down.repeat(3)} j")
  expect shown.contains("No merge joins P01 and P04.") and shown.contains("Step  0 of 12")
}

test "a third pick replaces the oldest" {
  expect screen_after("{pick_both}{down.repeat(3)} j").contains("Merge 2 joined P02 and P05.")
}

test "picking a paper again drops that one" {
  expect screen_after("{pick_both} ").contains("P01 is picked. Pick another.")
  expect screen_after("{pick_both}/P01\r ").contains("P02 is picked. Pick another.")
}

test "a notice lasts until the next key" {
  expect not screen_after("j{down}").contains("Pick two papers first")
}

test "a chain that's too long is cut down to the part around its weak link" {
  var screen = Screen(size: (50, 24))
  expect screen.press(pick_both).contains("P01 … P06 ─72─ P11 ╳44╳ P10 ─63─ P07 … P02")
}

test "a mark undoes the merge that joined the picks, and shows the link that it blocks" {
  shown = screen_after("{pick_both}jd")
  expect shown.contains("P01 and P02 are by different people. Merge 11 is undone.")
  expect shown.contains("Step 10 of 11") and shown.contains("P01 stays apart from P02")
  expect shown.contains("P01 ≠ P02 blocks P10 ╳44╳ P11")
  expect screen_after("{pick_both}de").contains("16 papers in 5 profiles")
  expect screen_after("{pick_both}dj").contains("No merge joins P01 and P02.")
}

test "a mark on papers that were never joined changes no merge" {
  shown = screen_after(" {down.repeat(3)} {right}d")
  expect shown.contains("No merge joined them.") and shown.contains("Step  1 of 12")
  expect shown.contains("P01 ≠ P04") and not shown.contains("blocks")
}

test "a mark can be taken away" {
  expect screen_after("{pick_both}d{each("d", "u")}e") == screen_after("{pick_both}e")
  expect screen_after("{pick_both}du").contains("P01 and P02 are no longer marked.")
  expect screen_after("u").contains("There are no marks.")
}

// Each of these parts a different profile.
const three_marks = "{pick("P01", "P02")}d{pick("P04", "P09")}d{pick("P08", "P12")}d"

// The listed marks, without the links that they block.
fn marked_pairs(screen: Str) -> List<Text> {
  listed_marks(screen).map(line => line.cut_text(" blocks").0)
}

test "a new mark keeps the earlier ones" {
  expect screen_after(three_marks)
    .contains("P08 and P12 are by different people. Merge 5 is undone.")
  shown = screen_after("{three_marks}e")
  expect marked_pairs(shown) == ["P08 ≠ P12", "P04 ≠ P09", "P01 ≠ P02"]
  expect shown.contains("16 papers in 7 profiles")
}

test "each mark is listed with the link that it blocks at this step" {
  expect listed_marks(screen_after("{three_marks}{pick("P15", "P16")}de")) == [
    "P15 ≠ P16",
    "P08 ≠ P12 blocks P08 ╳72╳ P12",
    "P04 ≠ P09 blocks P04 ╳61╳ P09",
    "P01 ≠ P02 blocks P10 ╳44╳ P11",
  ]
  expect listed_marks(screen_after("{three_marks}s"))
    == ["P08 ≠ P12 blocks P08 ╳72╳ P12", "P04 ≠ P09 blocks P04 ╳61╳ P09", "P01 ≠ P02"]
}

test "two marks can block one link, and leave a merge with no runner-up" {
  rows = ["A", "B", "C", "D"].map(id => "{id},Wei Chen,,Alder,2000\n").join("")
  var screen = Screen("id,name,coauthors,institution,year\n{rows}")
  first = side_panels(screen.press("{pick("A", "C")}d{pick("B", "D")}ds{right}"))
  expect first[1] == "55 points link A and B"
  expect first[7..9] == ["Runner-up, tied", "55 points link B and C"]

  second = screen.press(right)
  expect second.contains("Step 2 of 2") and second.contains("No other merge was permitted.")
  expect side_panels(second)[1] == "55 points link C and D"
  expect listed_marks(second) == ["B ≠ D blocks A ╳55╳ C", "A ≠ C blocks A ╳55╳ C"]
}

test "taking one mark away keeps the others" {
  shown = screen_after("{three_marks}{pick("P09", "P04")}de")
  expect marked_pairs(shown) == ["P08 ≠ P12", "P01 ≠ P02"]
  expect shown.contains("16 papers in 6 profiles")
}

test "u takes the marks away from the latest to the first" {
  expect marked_pairs(screen_after("{three_marks}u")) == ["P04 ≠ P09", "P01 ≠ P02"]
  expect marked_pairs(screen_after("{three_marks}uu")) == ["P01 ≠ P02"]
  expect marked_pairs(screen_after("{three_marks}uuu")).is_empty()
  expect screen_after("{three_marks}u").contains("P08 and P12 are no longer marked.")
}

test "a mark needs two picks" { expect screen_after(" d").contains("Pick two papers first") }

test "a mark can undo the only merge" {
  var screen = Screen("name,coauthors,institution,year\n" + "Al Roy,Bo Li,,\n".repeat(2))
  expect screen.press("{pick_both}ed").contains("Step 0 of 0")
}

test "a paper is found by its id, name, institution or title" {
  expect screen_after("/p14\r").contains("P14 Replanting a kelp forest")
  expect screen_after("/lian\r").contains("P08 Vowel shifts")
  expect screen_after("/TARN\r").contains("P15 Dust around")
  expect screen_after("/kelp\r").contains("P06 Otters")
}

test "n goes on to the next match, and then round to the first" {
  expect screen_after("/kelp\rn").contains("P14 Replanting")
  expect screen_after("/kelp\rnn").contains("P01 Kelp regrowth")
}

test "a whole id wins over one that only begins with it" {
  var screen = Screen("id,name,coauthors,institution,year,title\nP1,Roy,,,,One\nP10,Roy,,,,Ten\n")
  expect screen.press("/p1\r").contains("P1 One")
}

test "an id wins over one that differs only in case" {
  var screen = Screen("id,name,coauthors,institution,year,title\naB,Roy,,,,One\nAb,Roy,,,,Two\n")
  expect screen.press("/Ab\r").contains("Ab Two")
}

test "typing a paper's id selects that paper, whatever the other ids are" {
  alike: List<Text> = ["a", "A", "aa", "aA", "a-1", "a–1", "é", "e\u{301}", "É", "i", "ı", "Roy"]
  ids = if each(true, false) { alike } else { alike.reversed() }
  rows = ids.map(id => "{id},Roy,,,\n").join("")
  var screen = Screen("id,name,coauthors,institution,year\n{rows}")
  for paper, id in ids {
    _ = screen.press("/{id}\r")
    expect screen.app.selected_paper() == paper
  }
}

test "a search that finds nothing says so, and its letters aren't commands" {
  var screen = Screen()
  expect screen.press("/quiz e\r").contains("No paper mentions quiz e.")
  expect screen.app.scene.step == 0 and not screen.session.has_quit()
  expect screen_after(each("n", "/\r")).contains("Press / and type")
}

test "Esc gives up a search" {
  var screen = Screen()
  expect screen.press("/kelp").contains("Find a paper")
  expect screen.press("\x1b") == screen_after("")
}

test "the help fits the screen, and closes" {
  expect screen_after("?").contains(each("first or last step", "Esc closes this"))
  expect screen_after("?{each("\x1b", "?", "q")}") == screen_after("")
}

test "no keys part a paper from its row, or go against a mark" (
  choices: List<u8>,
  columns: u8,
  rows: u8,
) {
  choosable = [
    right,
    left,
    down,
    down,
    "\x1b[A",
    " ",
    " ",
    "d",
    "d",
    "m",
    "u",
    "j",
    "s",
    "e",
    "r",
    "\t",
    "?",
    "/chen\r",
    "n",
  ]
  var screen = Screen(size: (columns, rows % 50))
  _ = screen.press(pick_both)
  for choice in choices.first_items(30) {
    _ = screen.press(choosable[choice % choosable.size])
    _ = screen.wait(1)

    // Read the profiles back from their brackets, as the curator would.
    var profile_of = Map<Size, Int>(), profile = 0
    for row in screen.app.scene.rows {
      if row.place is :alone | :first { profile += 1 }
      profile_of[row.paper] = profile
    }

    expect screen.app.scene.rows.size == 16 and profile_of.size == 16
    expect profile == 16 - screen.app.scene.step
    marks = screen.app.history.marks
    same_count = marks.count(mark => mark.verdict == :same)
    is_past_marks = screen.app.scene.step >= min(same_count, screen.app.last_step())
    for mark in marks {
      is_together = profile_of[mark.a] == profile_of[mark.b]
      expect if mark.verdict == :same { is_together or not is_past_marks } else { not is_together }
    }
  }
}
