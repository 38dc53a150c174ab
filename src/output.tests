import system { FakeDisk, FakeStdout }
import ./history { Verdict }
import ./links { Links }
import ./model { Library, Sketch }

with Fs, Disk, FileInfo, FileControl = FakeDisk.new(), Stdout = FakeStdout.new()

test "every paper is written once, with its name as written, in the model's last profile" (
  sketches: List<Sketch>,
  pairs: List<(u8, u8, Verdict)>,
) {
  run_as_written()
  library = Library(sketches)
  (records, marks) = (papers.read(library.csv()), library.marks_from(pairs))
  save("o.csv", records, History(Frozen.of(Links.among(records)), marks))

  last = library.steps(marks).last() else panic("there's always a first step")
  var expected = "id,name,profile\n"
  for paper, line in library.csv().lines()[1..] {
    expected.add("#{paper + 1},{line.cut(',').0},#{last.group_of(paper)[0] + 1}\n")
  }

  expect io.read_text("o.csv") == expected
}
