// Same-person marks on the sample, typed as keys and read back from the screen.
import /test/keys { pick, toggle_pick }
import ./screen { Screen, listed_marks, listed_profiles, right, side_panels }

fn Screen.drop_picks(edit self) {
  _ = @press(@app.picks.map(paper => toggle_pick(@app.id(paper).exact)).join(""))
}

test "a same-person mark is the first merge, and has no points" {
  var screen = Screen()
  expect screen.press("{pick("P14", "P15")}m")
    .contains("P14 and P15 are by the same person. Merge 1 joins them.")
  expect screen.press("e").contains("16 papers in 3 profiles")

  shown = screen.press("j")
  expect shown.lines()[0].trim().ends_with("Step  1 of 13  ██▇▇▆▆▆▅▅▅▄▄▄")
  expect shown.contains("P14 ═══ P15") and not shown.contains("weakest") and not shown.contains("╳")
  expect side_panels(shown)[..7] == [
    "Merge 1",
    "Your mark: the same person",
    "links P14 and P15",
    "both by Wei Chen",
    "Joins 1 paper and 1 paper",
    "Runner-up",
    "93 points link P01 and P03",
  ]
  expect listed_marks(shown) == ["P14 = P15"]
}

test "a chain's weakest link is its weakest scored one" {
  var screen = Screen()
  _ = screen.press("{pick("P14", "P15")}m")
  screen.drop_picks()
  shown = screen.press("{pick("P01", "P15")}j")
  expect shown.contains("Merge 11 joined P01 and P15. It's the weakest link")
  expect shown.contains("P01 ─93─ P03 ╳52╳ P06 ─72─ P11 ─91─ P14 ═══ P15")
}

test "a mark joins different surnames, and is the runner-up of the mark before it" {
  var screen = Screen()
  _ = screen.press("{pick("P14", "P15")}m")
  expect screen.press("{pick("P04", "P08")}mj").contains("Step  2 of 14")
  expect side_panels(screen.press("s{right}"))[5..9] == [
    "Runner-up",
    "Your mark: the same person",
    "links P04 and P08",
    "by Ada Okafor and Lian Chen",
  ]
  expect screen.press("e").contains("16 papers in 2 profiles")
}

test "a mark on papers that older marks have joined takes no step, until it's needed" {
  var screen = Screen()
  _ = screen.press("{pick("P01", "P03")}m")
  screen.drop_picks()
  _ = screen.press("{pick("P03", "P15")}m")
  screen.drop_picks()
  shown = screen.press("{pick("P01", "P15")}ms")
  expect shown.contains("3 marks") and shown.contains("Step  0 of 13")
  for link in ["links P01 and P03", "links P03 and P15", "92 points link P02 and P05"] {
    expect side_panels(screen.press(right))[..3].has(link)
  }

  screen.drop_picks()
  expect side_panels(screen.press("{pick("P03", "P15")}ms{right}{right}"))[..3]
    == ["Merge 2", "Your mark: the same person", "links P01 and P15"]
}

test "a same-person mark on the weak link makes another mark block the next weakest" {
  var screen = Screen()
  _ = screen.press("{pick("P01", "P02")}d")
  shown = screen.press("{pick("P10", "P11")}me")
  expect shown.contains("Step 11 of 11")
  expect listed_profiles(shown).map(profile => profile.join(" "))
    == ["P01 P03", "P02 P05 P06 P07 P10 P11 P13 P14", "P04 P09 P16", "P08 P12", "P15"]
  expect listed_marks(shown) == ["P10 = P11", "P01 ≠ P02 blocks P03 ╳52╳ P06"]
  expect listed_marks(screen.press("ue")) == ["P01 ≠ P02 blocks P10 ╳44╳ P11"]
}

test "a mark that would join different people is refused, and changes only the notice" {
  (a, b, key, notice) = each(
    ("P02", "P15", "m", "Refused: that would join P01 and P02, marked as different."),
    ("P01", "P02", "m", "Refused: that would join P01 and P02, marked as different."),
    ("P01", "P15", "d", "Refused: your marks join P01 and P15 as the same person."),
  )
  var screen = Screen()
  _ = screen.press("{pick("P01", "P02")}d")
  screen.drop_picks()
  _ = screen.press("{pick("P01", "P15")}m")
  screen.drop_picks()
  before = screen.press("{pick(a, b)}e")
  expect screen.press(key).contains(notice)
  expect screen.press("x") == before and before.contains("2 marks")
}

test "the key line and the help give m" {
  var screen = Screen()
  expect screen.press("").contains("d different  m same  r replay  ? help  q quit")
  expect screen.press("?").contains("mark the picks as the same person, or unmark them")
}
