import system { FakeDisk }
import ./model

with Fs, Disk, FileInfo, FileControl = FakeDisk.new()

const header = "a,b,mark\n"

fn opened(contents: [u8], records: Str = papers.sample) -> MarksFile {
  run_as_written()
  Fs.files["m.csv"] = copy contents
  MarksFile.open("m.csv", papers.read(records))
}

fn refusal(contents: [u8]) -> Text {
  _ = opened(contents) catch BadLine(bad) { return "{bad}" }
  "accepted"
}

test "a missing file has no marks, and isn't made" {
  run_as_written()
  expect MarksFile.open("m.csv", papers.read(papers.sample)).entries.is_empty()
  expect Fs.files.is_empty()
}

test "a file that can't be read isn't taken for a missing one" {
  Fs.denied = ["m.csv"]
  expect opened(header) fails io.Error { reason: :denied, .. }
}

test "a repeated mark counts once, where it's first, with its ids in either order" {
  file =
    opened("{header}P02,P01,different\nX,P01,same\nP14,P15,same\nP01,P02,different\nP01,X,same\n")
  expect file.marks()
    == [Mark { a: 0, b: 1, verdict: :different }, Mark { a: 13, b: 14, verdict: :same }]
  expect file.waiting_count() == 1
}

test "marks that wait clash with nothing" {
  file = opened("{header}P01,P02,different\nP01,X,same\nX,P02,same\nX,P02,different\nP1,P02,same\n")
  expect file.marks().size == 1 and file.waiting_count() == 4
}

test "a file that a spreadsheet or a person wrote is read" {
  expect opened("\u{feff}a, b, mark\r\n\r\n\"P01\", P02 , same").marks()
    == [Mark { a: 0, b: 1, verdict: :same }]
}

test "a bad header is refused" {
  expect refusal(each("", "a,b\n", "b,a,mark\n", "a,b,mark,note\n", `"a,b",mark`, "P01,P02,same\n"))
    == "line 1: the header isn't a,b,mark"
}

test "a bad row is refused, with its line" {
  (row, message) = each(
    ("P03,P04,maybe", "a mark is either same or different"),
    ("P03,P03,same", "P03 is paired with itself"),
    ("X,X,different", "X is paired with itself"),
    ("p03,doi:P03,same", "p03 is paired with itself"),
    ("X,https://doi.org/x,different", "X is paired with itself"),
    ("p02,doi:P01,same", "same-person marks join P01 and P02, which are marked as different"),
    ("P03,,same", "a mark needs two ids"),
    ("P02,P01,same", "same-person marks join P01 and P02, which are marked as different"),
    ("\"P03,P04,same", "a quote isn't closed"),
  )
  expect refusal("{header}P01,P02,different\n{row}\nP05,P06,same\n") == "line 3: {message}"
}

test "a row with too few or too many cells, or that isn't UTF-8, is refused" {
  expect opened("{header}{each("P01,P02", "P01,P02,same,")}\n") fails BadLine {
    line: 2,
    flaw: :not_csv(:wrong_cell_count),
  }

  expect opened(concat([header, "P", [0xe9], ",P02,same\n"])) fails BadLine {
    line: 2,
    flaw: :not_csv(:invalid_utf8),
  }
}

type Choice = Int where 0 <= it <= 4

test "the line that's refused is the first that the earlier ones would have refused" (
  rows: List<(Choice, Choice, Verdict)>,
) {
  var text = "{header}", marks = List<Mark>()
  var refused: Size? = none
  for (a, b, verdict) in rows {
    if a == b { continue }
    text.add("P0{a + 1},P0{b + 1},{verdict.name}\n")
    marks.push_unique(Mark { a: min(a, b), b: max(a, b), verdict })
    if refused is none and not model.clashes(marks).is_empty() { refused = text.count("\n") }
  }

  if refused is some(line) {
    expect refusal(text).starts_with("line {line}: same-person marks join")
  } else {
    expect opened(text).marks() == marks
  }
}

// One way to write an id. The Choices 3 and 4 are ids that no paper has.
data Spelling { id: Choice, prefix: Choice, is_upper: Bool }

fn Spelling.text(self) -> Text {
  prefix = ["", "doi:", "DOI:", "https://doi.org/", "Https://DOI.org/"][@prefix]
  "{prefix}10.5555/{if @is_upper { "KELP" } else { "kelp" }}.{@id}"
}

test "however the ids are spelled, the same marks are in force, wait or are refused" (
  export: [(Choice, Bool); 3],
  rows: List<(Spelling, Spelling, Verdict)>,
) {
  var records = "id,name,coauthors,institution,year\n"
  for id, (prefix, is_upper) in export {
    records.add("{Spelling { id, prefix, is_upper }.text()},Roy,,,\n")
  }

  // What's expected comes from the numbers alone. A bad row is tried, and then left out.
  var text = "{header}", distinct = List<Mark>()
  for (first, second, verdict) in rows.first_items(12) {
    row = "{first.text()},{second.text()},{verdict.name}\n"
    line = text.count("\n") + 1
    if first.id == second.id {
      expect opened(text + row, records) fails BadLine { line, flaw: :paired_with_itself(_) }
      continue
    }

    mark = Mark { a: min(first.id, second.id), b: max(first.id, second.id), verdict }
    if model.clashes((distinct + [mark]).filter(other => other.b < 3)).is_empty() {
      text.add(row)
      distinct.push_unique(mark)
    } else {
      expect opened(text + row, records) fails BadLine { line, flaw: :clash(_, _) }
    }
  }

  expected: List<Mark?> = distinct.map(mark => if mark.b < 3 { mark } else { none })
  expect opened(text, records).entries.map(entry => entry.mark) == expected
}

// Reads the papers that are present as a run with --marks does.
fn export_of(database: [Spelling], is_present: [Bool]) -> List<Paper> {
  var records = "id,name,coauthors,institution,year\n"
  for at, id in database {
    if is_present[at] { records.add("{id.text()},Roy,,,\n") }
  }

  papers.read(records, :for_marks)
}

// One run, which opens some of the papers, and marks or unmarks two of those.
data Visit { is_present: [Bool; 4], a: u8, b: u8 }

test "a saved mark goes only when it's taken away, whichever papers each export lacks" (
  database: [Spelling; 4],
  visits: List<Visit>,
) {
  run_as_written()
  whole = export_of(database, [true; 4]) catch _ {
    expect Set.of(database.map(spelling => spelling.id)).size < 4
    return
  }

  // The first run marks every pair, so that there's a mark to lose on each paper.
  var file = MarksFile.open("m.csv", whole), expected = List<Mark>()
  for b in 0..4 {
    for a in 0..b { expected.push(Mark { a, b, verdict: :different }) }
  }

  for mark in expected { file = file.save_toggled(mark, whole) }
  for visit in visits.first_items(4) {
    present = List.filled_by(4, at => at).filter(at => visit.is_present[at])
    if present.size < 2 { continue }
    (x, y) = (visit.a % present.size, visit.b % present.size)
    if x == y { continue }
    export = export_of(database, visit.is_present)
    mark = Mark { a: min(x, y), b: max(x, y), verdict: :different }
    _ = MarksFile.open("m.csv", export).save_toggled(mark, export)

    meant = Mark { a: present[mark.a], b: present[mark.b], verdict: :different }
    if expected.find(meant) is some(at) { _ = expected.remove(at) } else { expected.push(meant) }
    expect MarksFile.open("m.csv", whole).marks() == expected
  }
}

const wei_and_wen = Mark { a: 0, b: 1, verdict: :different }
const moved = Mark { a: 13, b: 14, verdict: :same }

fn MarksFile.toggle(self, mark: Mark) -> MarksFile {
  @save_toggled(mark, papers.read(papers.sample))
}

test "a save keeps the other rows in their places, and leaves no repeat of a mark that's taken away" {
  file = opened("{header}P01,P02,different\nX,P01,same\nP09,P04,same\nP02,P01,different\n")
  _ = file.toggle(moved).toggle(wei_and_wen)
  expect io.read_text("m.csv") == "{header}X,P01,same\nP09,P04,same\nP14,P15,same\n"
}

test "a repeat counts once however it's spelled, and a save keeps the first spelling" {
  file = opened("{header}DOI:p02,p01,different\nx,p01,same\nP01,P02,different\ndoi:P01,X,same\n")
  expect file.marks() == [wei_and_wen] and file.waiting_count() == 1
  _ = file.toggle(moved)
  expect io.read_text("m.csv") == "{header}DOI:p02,p01,different\nx,p01,same\nP14,P15,same\n"
}

test "an id that's absent isn't taken for a paper whose id is what follows its prefix" {
  records = papers.sample.replace("P01", "doi:p01")
  expect opened("{header}doi:doi:p01,doi:p01,same\n", records).waiting_count() == 1
}

test "a mark is read back whatever its papers' ids are" (first: Text, second: Text) {
  odd = each("", ",", "\"", "\r\n", "\u{feff}", "=", "'", "#")
  var text = "id,name,coauthors,institution,year\n"
  for id in ["{odd}{first}{odd}1", "{odd}{second}{odd}2"] {
    csv.add_exact_row(edit text, [id, "Roy", "", "", ""], ',')
  }

  records = papers.read(text)
  _ = opened(header).save_toggled(wei_and_wen, records)
  expect MarksFile.open("m.csv", records).marks() == [wei_and_wen]
}

test "a save never overwrites what someone else has saved" {
  file = opened(header)
  _ = file.toggle(moved)
  expect file.toggle(each(moved, wei_and_wen)) fails io.Error { reason: :changed, .. }
  expect io.read_text("m.csv") == "{header}P14,P15,same\n"
}

test "a file that has been removed is saved again whole" {
  file = opened("{header}X,P01,same\n")
  io.remove("m.csv")
  _ = file.toggle(moved)
  expect io.read_text("m.csv") == "{header}X,P01,same\nP14,P15,same\n"
}

test "a save that fails at any point leaves the file as it was, and can be tried again" {
  file = opened("{header}P14,P15,same\n")
  Fs.failing_changes = [each(0..12)]
  _ = file.toggle(moved) catch _ {
    expect io.read_text("m.csv") == "{header}P14,P15,same\n"
    file.toggle(moved)
  }

  expect io.read_text("m.csv") == header
}

test "a power cut never leaves half a file, or loses a mark that was saved" {
  before = "{header}X,P01,same\n"
  file = opened(before)
  Disk.power_loss_after = each(0..12)
  was_saved = {
    _ = file.toggle(moved)
    true
  } catch _ {
    false
  }

  Disk.restart(each(0..10))
  found = io.read_text("m.csv")
  expect found == "{before}P14,P15,same\n" or found == before and not was_saved
}
