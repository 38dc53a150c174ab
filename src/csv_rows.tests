// The empty rows that a spreadsheet leaves in a file make no difference to what's read.
import system { FakeDisk }
import ./ids
import ./marks_file { MarksFile }
import ./papers

with Fs, Disk, FileInfo, FileControl = FakeDisk.new()

// A row of commas and spaces, and the line that it goes before.
data EmptyRow { place: u8, choices: List<u8> }

// Returns a file with these rows in it, and the same file with blank lines in their places.
fn with_rows(lines: [Str], rows: [EmptyRow], line_ending: Str) -> (Text, Text) {
  fillers = [",", ",", ",", " ", "\t", "\u{a0}"]
  var filled: List<Text> = lines.map(line => "{line}")
  var blank = copy filled
  for row in rows.first_items(4) {
    at = row.place % (filled.size + 1)
    filled.insert(at, row.choices.map(choice => fillers[choice % fillers.size]).join(""))
    blank.insert(at, "")
  }

  (filled.join(line_ending), blank.join(line_ending))
}

fn records_read(text: Str, id_rule: ids.Rule) -> Text {
  found = papers.read(text, id_rule) catch e { return "{e}" }
  found.map(paper => "{paper.id.exact} {paper.author.written.exact} {paper.title.exact}").join("; ")
}

test "in records, a row of commas and spaces is read as a blank line is" (rows: List<EmptyRow>) {
  last = each("b,Bo Li,,,,", ",Bo Li,,,,", "b,,,,,", ",,,,,x", "b,Bo Li", "a,Bo Li,,,,")
  lines: List<Str> = ["id,name,coauthors,institution,year,title", "a,Al Roy,,,,", last]
  (filled, blank) = with_rows(lines, rows, each("\n", "\r\n"))
  for id_rule in ids.Rule.all {
    expect records_read(filled, id_rule) == records_read(blank, id_rule)
  }
}

fn marks_read(text: Str) -> Text {
  Fs.files["m.csv"] = copy text.bytes
  file = MarksFile.open("m.csv", papers.read(papers.sample)) catch e { return "{e}" }
  "{file.entries.map(entry => (entry.a, entry.b, entry.verdict))}"
}

test "in a marks file, a row of commas and spaces is read as a blank line is" (
  rows: List<EmptyRow>,
) {
  run_as_written()
  last = each("P03,P04,same", "X,P04,same", "P03,P04,maybe", ",,same", "P03,,", "P01,P02,same")
  (filled, blank) = with_rows(["a,b,mark", "P01,P02,different", last], rows, each("\n", "\r\n"))
  expect marks_read(filled) == marks_read(blank)
}

test "a row with anything else in it is refused, and a cell's own lines are kept" {
  header = "name,coauthors,institution,year,title\n"
  expect papers.read("{header}Roy,,,,\n,,,,x\n") fails papers.Problem.bad_name(3, "", :blank)
  expect papers.read("{header},,,,\n") fails papers.Problem.no_papers
  expect papers.read("{header}Roy,,,,\"a\n,,\n \nb\"\n")[0].title.exact == "a\n,,\n \nb"
}
