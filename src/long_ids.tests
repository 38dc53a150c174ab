// The sample's story, told with ids that are too long for the screen.
import unicode
import ./papers
import ./screen { Screen, down, listed_marks, listed_profiles, side_panels }

// `ids` has a new id for each of the sample's papers.
fn sample_with(ids: [Text]) -> Text {
  lines = papers.sample.lines()
  var text = "{lines[0]}\n"
  for at, id in ids { text.add("{id}{lines[at + 1]["P01".size..]}\n") }
  text
}

fn dois() -> List<Text> {
  List.filled_by(16, at => "10.1016/j.jembe.2019.{151201 + at}")
}

// Picks the first two papers, and jumps to the merge that joined them.
const jump = "\x1b[H {down} j"

test "DOIs are told apart by their ends" {
  var screen = Screen(sample_with(dois()))
  expect listed_profiles(screen.press("")).map(profile => profile[0])
    == List.filled_by(16, at => "…2019.{151201 + at}")

  shown = screen.press(jump)
  expect side_panels(shown).filter(line => line.contains("points link"))
    == ["44 points link …51210 and …51211", "41 points link …51209 and …51216"]
  expect shown.contains("151211 ╳44╳ …mbe.2019.151210")
  expect listed_marks(screen.press("d")) == ["…51201 ≠ …51202 …51210╳44╳…51211"]
}

// Nothing else on the screen has any of these. A control character is drawn as a question mark.
const fillers: List<Text> = ["%", "%_/", "図", "ж\u{301}", "👩‍🔬", "\x07%"]

// A paper's id has any beginning, and ends in five narrow or five wide characters.
data Id { start: List<Text>, end: Text }

fn drawn_ids(choices: [u8], lengths: [u8; 16], are_wide: [Bool; 16]) -> List<Id> {
  pattern = choices.map(choice => fillers[choice % fillers.size]) + ["%"]
  List.filled_by(16, at => Id {
    start: List.filled_by(lengths[at] % 100, place => pattern[place % pattern.size]),
    end: if are_wide[at] { "研究論文{Char.of(u32(0x4e00 + at)) else '?'}" } else { "{51201 + at}" },
  })
}

fn Id.text(self) -> Text { @start.join("") + @end }

// Puts P01, P02 and so on wherever an id is shown whole, or by five or more of its last characters
// after "…". No other part of an id may be on the screen.
fn read_back(screen: Str, ids: [Id]) -> Text {
  var text = "{screen}"
  for at, id in ids {
    name = "P{(at + 1).zero_pad(2)}"
    start = id.start.join("").replace("\x07", "?")
    text = text.replace(start + id.end, name).replace("…{id.end}", name)
    for (cut, _) in unicode.char_indices(start) {
      text = text.replace("…{start[cut..]}{id.end}", name)
    }
  }

  expect not ["%", "図", "ж", "🔬", "512", "研", "文"].any(part => text.contains(part))
  text.words().list().join(" ")
}

test "every id on the screen keeps its end, however long the ids are" (
  choices: List<u8>,
  lengths: [u8; 16],
  are_wide: [Bool; 16],
  extra_columns: u8?,
) {
  set_time_limit(120s)  // Each screen is searched for every way to shorten every id.
  ids = drawn_ids(choices, lengths, are_wide)
  var screen =
    Screen(sample_with(ids.map(id => id.text())), size: (80 + Int(extra_columns else 0), 24))
  first = read_back(screen.press(" "), ids)
  for at, paper in papers.read(papers.sample) {
    expect first.contains("{if at == 0 { "·●" } else { "·" }} {paper.id} {paper.author.written}")
  }

  expect first.contains("P01 is picked.")

  jumped = read_back(screen.press(" {jump}"), ids)
  for part in ["P10 and P11", "P09 and P16", "P11 ╳44╳ P10", "Merge 11 joined P01 and P02."] {
    expect jumped.contains(part)
  }

  marked = read_back(screen.press("d"), ids)
  for part in ["P01 ≠ P02", "P01 stays apart from P02", "people. Merge 11 is undone."] {
    expect marked.contains(part)
  }

  expect marked.replace(" ", "").contains("P10╳44╳P11")
  expect read_back(screen.press("j"), ids).contains("No merge joins P01 and P02.")
  expect read_back(screen.press("u"), ids).contains("P01 and P02 are no longer marked.")

  joined = read_back(screen.press("mjd"), ids)
  for part in ["P01 = P02", "P01 ═══ P02", "your marks join P01 and P02 as the same person."] {
    expect joined.contains(part)
  }

  expect joined.count("P01 and P02") == 2  // The merge names them too.
}

test "an id is whole wherever there's room for it" {
  ids = dois()
  var screen = Screen(sample_with(ids), size: (320, 24))
  shown = screen.press(jump)
  expect shown.contains("44 points link {ids[9]} and {ids[10]}")
  expect shown.contains("Merge 11 joined {ids[0]} and {ids[1]}. It's the weakest link")
  expect screen.press("d").contains("{ids[0]} ≠ {ids[1]} blocks {ids[9]} ╳44╳ {ids[10]}")
}

// Twenty papers with this name and this many coauthors, all alike.
fn alike_papers(name: Str, coauthors: Size) -> Text {
  team = List.filled_by(coauthors, number => "Al Roy{number}").join(";")
  rows = List.filled_by(20, at => "10.1016/j.{51201 + at},{name},{team},Alder,2000")
  "id,name,coauthors,institution,year\n{rows.join("\n")}\n"
}

test "a long name takes no room from the id beside it" {
  var screen = Screen(alike_papers("Roy{"a".repeat(each(10..=20))}", coauthors: 0))
  expect listed_profiles(screen.press(""))[0] == ["…016/j.51201"]
}

test "a long score takes no room from the ends of its link, or from a mark's pair" {
  var screen = Screen(alike_papers("Wei Chen", coauthors: 500))
  expect side_panels(screen.press(jump)).has("10055 …16/j.51201 and …16/j.51202")

  // Three marks have to scroll, and each takes two lines.
  _ = screen.press("d{down} d{down} d")
  expect side_panels(screen.press("\t\x1b[F")).last_items(2)
    == ["10.1016/j.51201 ≠ 10.1016/j.51202", "blocks …j.51201 ╳10055╳ …j.51202"]
}
