// The sample's story, told with ids that are too long for the screen.
import ./papers
import ./screen { Screen, down, listed_marks, listed_profiles, side_panels }

// `ids` has a new id for each of the sample's papers.
fn sample_with(ids: [Text]) -> Text {
  lines = papers.sample.lines()
  var text = "{lines[0]}\n"
  for at, id in ids { text.add("{id}{lines[at + 1]["P01".size..]}\n") }
  text
}

fn dois() -> List<Text> {
  List.filled_by(16, at => "10.1016/j.jembe.2019.{151201 + at}")
}

// Picks the first two papers, and jumps to the merge that joined them.
const jump = "\x1b[H {down} j"

test "DOIs are told apart by their ends" {
  var screen = Screen(sample_with(dois()))
  expect listed_profiles(screen.press("")).map(profile => profile[0])
    == List.filled_by(16, at => "…2019.{151201 + at}")

  shown = screen.press(jump)
  expect side_panels(shown).filter(line => line.contains("points link"))
    == ["44 points link …51210 and …51211", "41 points link …51209 and …51216"]
  expect shown.contains("151211 ╳44╳ …mbe.2019.151210")
  expect listed_marks(screen.press("d")) == ["…51201 ≠ …51202 …51210╳44╳…51211"]
}
