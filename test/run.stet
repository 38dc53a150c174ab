// Types into the built program, PROGRAM, on a terminal of its own, and checks what it draws.
//
// Whole screens are tested with a ui.Session, in src/view.tests.
import io
import ./keys { pick }
import ./playing { built_program, crowded_records, play }

// Half a million papers, with ten by each scholar.
fn database_records() -> Text {
  var text = "id,name,coauthors,institution,year\n"
  for number in 0..500_000 { text.add("P{number},Al Roy{number / 10},,Alder,\n") }
  text
}

// This is the example in README.md.
fn follow_example(program: Path) {
  io.save(
    "records.csv",
    """
      id,name,coauthors,institution,year
      A,Wei Chen,Marta Ilves,Skerry Lab,2009
      B,Wen Chen,Priya Nair,Kestrel Tech,2015
      C,Wei Chen,Marta Ilves,Alder University,2014
      D,W. Chen,Priya Nair,Alder University,2015
      """,
  )
  play("{program} records.csv --marks example.csv --out profiles.csv", [
    ("", "4 papers in 4 profiles"),
    ("e", "4 papers in 1 profile"),
    ("\x1b[H \x1b[B ", "A ─50─ C ╳44╳ D ─45─ B"),
    ("j", "Merge 3 joined A and B."),
    ("dr", "With 1 mark, the merges end in 2 profiles."),
  ])

  if io.read_text("example.csv") != "a,b,mark\nA,B,different\n" { panic("the mark wasn't kept") }
  profiles = "id,name,profile\nA,Wei Chen,A\nB,Wen Chen,B\nC,Wei Chen,A\nD,W. Chen,B\n"
  if io.read_text("profiles.csv") != profiles { panic("the profiles weren't corrected") }
}

fn walk_through_sample(program: Path) {
  play("{program}", [
    ("", "16 papers in 16 profiles"),
    ("e", "16 papers in 4 profiles"),
    ("\x1b[H \x1b[B j", "44 points link P10 and P11"),
    ("dr", "With 1 mark, the merges end in 5 profiles."),
  ])
}

fn play_with_long_ids(program: Path) {
  dois = List.filled_by(2, at => "10.1016/j.jembe.2019.{151201 + at},Wei Chen,,Alder,2010\n")
  io.save("dois.csv", "id,name,coauthors,institution,year\n{dois.join("")}")
  play("{program} dois.csv", [
    ("", "…2019.151202 Wei Chen"),
    (" \x1b[B j", "55 points link …51201 and …51202"),
    ("d", "…51201 ≠ …51202 …51201╳55╳…51202"),
  ])
}

// Marks two papers as by different people, and waits for the notice that says so.
fn parting_step(a: Str, b: Str) -> (Text, Text) {
  ("{pick(a, b)}d", "{a} and {b} are by different people.")
}

fn mark_in_crowd(program: Path) {
  io.save("crowded.csv", crowded_records())
  var steps: List<(Text, Text)> = [
    ("", "3,000 papers in 3,000 profiles"),
    ("{pick("P2998", "P2999")}j", "Merge 2999 joined P2998 and P2999."),
    ("dr", "With 1 mark, the merges end in 2 profiles."),
  ]
  for paper in 2800..2918 by 2 { steps.push(parting_step("P{paper}", "P{paper + 1}")) }
  steps.push(("r", "With 60 marks, the merges end in 2 profiles."))
  play("{program} crowded.csv", steps)
}

// A mark that blocks no link is the costliest kind, since no search for its link ends early.
fn mark_strangers(program: Path) {
  strangers = List.filled_by(60, number => "P{3000 + number},Cy Ng,,,\n").join("")
  io.save("mixed.csv", crowded_records() + strangers)
  var steps: List<(Text, Text)> = [("", "3,060 papers in 3,060 profiles")]
  for paper in 0..60 { steps.push(parting_step("P{paper}", "P{3000 + paper}")) }
  steps.push(("r", "With 60 marks, the merges end in 61 profiles."))
  play("{program} mixed.csv", steps)
}

fn step_through_database(program: Path) {
  play("{program} database.csv", [
    ("", "500,000 papers in 500,000 profiles"),
    ("e", "500,000 papers in 50,000 profiles"),
    ("\x1b[D\x1b[D\x1b[C", "500,000 papers in 50,001 profiles"),
    ("/nobody\rn", "No paper mentions nobody."),
    ("{pick("P499990", "P499999")}j", "Merge 450000 joined P499990 and P499999."),
    ("d", "Merge 450000 is undone."),
    ("u", "are no longer marked."),
    ("s", "500,000 papers in 500,000 profiles"),
  ])
}

// A thousand kept marks each join two scholars, and a thousand more each part one. Half of their
// ids are spelled another way than in the records.
fn keep_files_for_database(program: Path) {
  kept = List.filled_by(1000, at => {
    "P{at * 30},doi:p{at * 30 + 10},same\n"
      + "P{at * 30 + 20},https://doi.org/P{at * 30 + 21},different\n"
  })

  marks = "a,b,mark\ngone,P0,same\n{kept.join("")}"
  io.save("marks.csv", marks)
  play("{program} database.csv --marks marks.csv --out out.csv", [
    ("", "2,000 marks, 1 waiting"),
    ("e", "500,000 papers in 50,000 profiles"),
    ("{pick("P19", "P499999")}m", "2,001 marks, 1 waiting"),
    ("d", "Refused: your marks join P19 and P499999"),
  ])

  if io.read_text("marks.csv") != "{marks}P19,P499999,same\n" { panic("the marks weren't kept") }
  written = io.read_text("out.csv")
  if written.count("\n") != 500_001 or not written.ends_with("\nP499999,Al Roy49999,P0\n") {
    panic("the output doesn't have the final profiles")
  }
}

fn main() {
  program = built_program()
  follow_example(program)
  walk_through_sample(program)
  play_with_long_ids(program)
  mark_in_crowd(program)
  mark_strangers(program)

  io.save("database.csv", database_records())
  step_through_database(program)
  keep_files_for_database(program)
}
