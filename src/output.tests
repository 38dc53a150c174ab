import system { FakeDisk, FakeStdout }
import ./helpers { history_of }
import ./marks { Mark, Verdict }
import ./model { Library, Sketch }

with Fs, Disk, FileInfo, FileControl = FakeDisk.new(), Stdout = FakeStdout.new()

fn save_output_of(records: Str, marks: [Mark] = []) {
  save("o.csv", papers.read(records), history_of(records, marks))
}

test "every paper is written once, with its name as written, in the model's last profile" (
  sketches: List<Sketch>,
  pairs: List<(u8, u8, Verdict)>,
) {
  run_as_written()
  library = Library(sketches)
  marks = library.marks_from(pairs)
  save_output_of(library.csv(), marks)

  last = library.steps(marks).last() else panic("there's always a first step")
  var expected = "id,name,profile\n"
  for paper, line in library.csv().lines()[1..] {
    expected.add("#{paper + 1},{line.cut(',').0},#{last.group_of(paper)[0] + 1}\n")
  }

  expect io.read_text("o.csv") == expected
}

test "a profile is called by its first paper's id" {
  run_as_written()
  rows = ["A", "B", "C", "D"].map(id => "{id},Wei Chen,,Alder,2000\n").join("")
  marks = [Mark { a: 0, b: 2, verdict: :different }, Mark { a: 1, b: 3, verdict: :different }]
  save_output_of("id,name,coauthors,institution,year\n{rows}", marks)
  expect io.read_text("o.csv")
    == "id,name,profile\nA,Wei Chen,A\nB,Wei Chen,A\nC,Wei Chen,C\nD,Wei Chen,C\n"
}

test "an id keeps its line break, in both of its columns" {
  run_as_written()
  save_output_of("id,name,coauthors,institution,year\n\"P\n1\",Roy,,,\n")
  expect io.read_text("o.csv") == "id,name,profile\n\"P\n1\",Roy,\"P\n1\"\n"
}

// Saves the sample's output over a file, and expects that to be replaced or else left whole.
fn expect_save_over(contents: [u8], is_replaced: Bool) {
  run_as_written()
  Fs.files["o.csv"] = copy contents
  save_output_of(papers.sample) catch _ {
    expect not is_replaced and io.read("o.csv") == contents
    return
  }

  expect is_replaced and io.read_text("o.csv").ends_with("\nP16,A. Okafor,P04\n")
}

// Records may have any other columns, in any order, so they can begin just as an output does.
const headings: List<Text> = [
  "id,name,profile",
  "id,name",
  "profile",
  "profiles",
  "coauthors,institution,year",
  "a,b,mark",
  "ID,Name,Profile",
  " ",
  "",
]

test "a file is replaced just if it's empty, or has the output's first line" (
  choices: List<u8>,
  rest: List<u8>,
) {
  first_line = choices.first_items(3).map(choice => headings[choice % headings.size]).join(",")
  start = "{each("", "\u{feff}")}{first_line}"
  expect_save_over(start, is_replaced: first_line is "" | "id,name,profile")
  expect_save_over(
    concat([start, each("\n", "\r\n", "\r"), each("", "id,name,profile\n"), rest]),
    is_replaced: first_line == "id,name,profile",
  )
}

test "a file that only begins as an output does is never replaced" (rest: List<u8>) {
  next = each(",coauthors,institution,year\n", "s\n", " \n", "\0")
  expect_save_over(
    concat([each("", "\u{feff}"), "id,name,profile", next, rest]),
    is_replaced: false,
  )
}
