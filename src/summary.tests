import ./helpers { history_of }
import ./marks { Mark, Verdict }
import ./model { Library, Sketch }

fn summary_of(csv: Str, marks: [Mark]) -> List<Text> {
  lines(papers.read(csv), history_of(csv, marks))
}

test "there's no summary without a mark" { expect summary_of(papers.sample, []).is_empty() }

test "every mark is listed with its profiles, each once, and no other profile is" {
  marks = [
    Mark { a: 3, b: 8, verdict: :different },
    Mark { a: 0, b: 1, verdict: :different },
    Mark { a: 2, b: 14, verdict: :different },
  ]
  expect summary_of(papers.sample, marks) == [
    "Marked as by different people:",
    "  P04 and P09",
    "  P01 and P02",
    "  P03 and P15",
    "Corrected profiles:",
    "  Wei Chen: P01, P03, P06, P11, P14",
    "  Wen Chen / W. Chen: P02, P05, P07, P10, P13",
    "  Ada Okafor: P04",
    "  A. Okafor: P09, P16",
    "  Wei Chen: P15",
  ]
}

test "same-person marks have a heading of their own, and their profiles are listed too" {
  same = Mark { a: 11, b: 14, verdict: :same }
  expect summary_of(papers.sample, [same]) == [
    "Marked as by the same person:",
    "  P12 and P15",
    "Corrected profiles:",
    "  Lian Chen / Wei Chen: P08, P12, P15",
  ]
  expect summary_of(papers.sample, [same, Mark { a: 3, b: 8, verdict: :different }]) == [
    "Marked as by different people:",
    "  P04 and P09",
    "Marked as by the same person:",
    "  P12 and P15",
    "Corrected profiles:",
    "  Ada Okafor: P04",
    "  Lian Chen / Wei Chen: P08, P12, P15",
    "  A. Okafor: P09, P16",
  ]
}

test "no profile that the marks changed is left out" (
  sketches: List<Sketch>,
  pairs: List<(u8, u8, Verdict)>,
) {
  library = Library(sketches)
  marks = library.marks_from(pairs)
  printed = summary_of(library.csv(), marks)
  unmarked = library.final_groups([])
  for group in library.final_groups(marks) {
    ids = group.map(paper => "#{paper + 1}").join(", ")
    times_listed = printed.count(line => line.ends_with(": {ids}"))
    is_marked = marks.any(mark => group.has(mark.a) or group.has(mark.b))
    expect times_listed == if is_marked { 1 } else { 0 }
    expect times_listed == 1 or unmarked.has(group)
  }
}
