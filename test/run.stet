// Types into the built program, PROGRAM, on a terminal of its own, and checks what it draws.
//
// Whole screens are tested with a ui.Session, in src/view.tests.
import exec
import io
import net
import system
import tasks
import extra/tui

// NOTES.md promises about seven seconds, and this leaves room for a slow machine.
const replay_limit = 14s

// For a key or a start that should take about a second.
const quick_limit = 4s

// Types each step's keys, waits until a terminal emulator shows its text, and at last quits.
fn play(child: exec.Child, steps: [(Text, Text)], key_limit: Duration = 30s) {
  terminal = Exec.stream(child, :input) else panic("it has no terminal")
  var screen = tui.Pane.new(80, 24, 0)
  for (keys, text) in steps {
    started = Clock.monotonic()
    terminal.add(keys.bytes)
    wait_for(terminal, edit screen, text)
    taken = Clock.monotonic() - started
    if keys == "r" and taken > replay_limit { panic("a replay took {taken}") }
    if keys != "r" and taken > key_limit { panic("it took {taken} to show {text}") }
  }

  terminal.add("q".bytes)

  // Read to the end, since it can't end while the terminal's buffer is full.
  while tasks.limit_waits(10s, () => terminal.next()) is not none {}
  if not exec.wait_for_end(child) is :exited(0) { panic("it didn't end cleanly") }
}

fn wait_for(terminal: net.Conn, edit screen: tui.Pane, text: Str) {
  while not screen.frame(0).text().contains(text) {
    output = tasks.limit_waits(30s, () => terminal.next()) catch _ { none }
    _ = screen.push(output else panic("it didn't show {text}, but {screen.frame(0).text()}"))
  }
}

// Two scholars with 1,500 papers each, in which every two papers are linked.
fn crowded_records() -> Text {
  var text = "id,name,coauthors,institution,year\n"
  for number in 0..3000 {
    text.add("P{number},Wei Chen,{if number % 2 == 0 { "Al Roy" } else { "Bo Li" }},Alder,2010\n")
  }

  text
}

fn marking_step(a: Int, b: Int) -> (Text, Text) {
  ("/P{a}\r /P{b}\r d", "P{a} and P{b} are by different people.")
}

// Half a million papers, with ten by each scholar.
fn database_records() -> Text {
  var text = "id,name,coauthors,institution,year\n"
  for number in 0..500_000 { text.add("P{number},Al Roy{number / 10},,Alder,\n") }
  text
}

// The crowd as C0 to C2999, and then P0 to P19999, with ten by each scholar.
fn crowd_and_others() -> Text {
  others = List.filled_by(20_000, number => "P{number},Al Roy{number / 10},,Alder,\n")
  crowded_records().replace("\nP", "\nC") + others.join("")
}

fn play_with_older_marks(program: Path, options: exec.Start) {
  io.save("many.csv", crowd_and_others())
  older = List.filled_by(2000, at => "P{at * 10},P{at * 10 + 1},different\n")
  io.save("older.csv", "a,b,mark\n{older.join("")}")
  command: Command = "{program} many.csv --marks older.csv"
  :started(first) = exec.start(command, options) else panic("it didn't start")
  play(
    first,
    steps: [
      ("", "0 of 18999"),
      ("/C0\r /C1\r d", "C0 and C1 are by different people."),
      ("r", "With 2,001 marks, the merges end in 4,002 profiles."),
      ("\x1b[D", "Step 18997 of 18998"),
    ],
    key_limit: quick_limit,
  )

  :started(second) = exec.start(command, options) else panic("it didn't start")
  play(second, [("", "0 of 18998")], quick_limit)
}

// One mark blocks over two million links. No key may be slow, whatever the other marks are, and
// wherever that one is among them.
fn play_with_marks_in_any_order(program: Path, options: exec.Start) {
  io.save("many.csv", crowd_and_others())
  kinds: List<(List<Text>, Int)> = [
    (List.filled_by(2000, at => "P{at * 10},P{at * 10 + 1},different\n"), 18_998),
    (List.filled_by(2000, at => "P{at * 10},P{at * 10 + 1},same\n"), 20_998),
    (List.filled_by(4000, at => "C{at % 2},P{at},different\n"), 20_998),
    (List.filled_by(1499, at => "C{at * 2 + 2},C{at * 2 + 3},different\n"), 20_998),
    (List.filled_by(100_000, at => many_marks_row(at)), 20_998),
  ]
  for (others, merges) in kinds {
    for place in [0, others.size / 2, others.size] {
      rows = "{others[..place].join("")}C0,C1,different\n{others[place..].join("")}"
      io.save("any.csv", "a,b,mark\n{rows}")
      :started(run) =
        exec.start("{program} many.csv --marks any.csv", options) else panic("it didn't start")
      steps: List<(Text, Text)> = [
        ("", "0 of {merges}"),
        ("e", "Step {merges} of"),
        ("\x1b[D", "Step {merges - 1} of"),
        ("u", "are no longer marked."),
      ]
      play(run, steps, quick_limit)
    }
  }
}

// Each P paper is marked as the same person as the first of its ten, and as different from others.
fn many_marks_row(at: Int) -> Text {
  (paper, round) = (at / 5, at % 5)
  if round == 0 and paper % 10 != 0 { return "P{paper},P{paper - paper % 10},same\n" }
  "P{paper},P{(paper + 10 * (round + 1)) % 20_000},different\n"
}

fn main() {
  program = Env.get("PROGRAM") else panic("PROGRAM isn't set")
  options = exec.Start {
    input: :terminal,
    output: :terminal,
    rows: 24,
    columns: 80,
    input_permit: exec.any_input(),
  }

  // This is the walk through the sample in README.md.
  :started(on_sample) = exec.start("{program}", options) else panic("it didn't start")
  play(on_sample, [
    ("", "16 papers in 16 profiles"),
    ("e", "16 papers in 4 profiles"),
    ("\x1b[H \x1b[B j", "44 points link P10 and P11"),
    ("dr", "With 1 mark, the merges end in 5 profiles."),
  ])

  dois = List.filled_by(2, at => "10.1016/j.jembe.2019.{151201 + at},Wei Chen,,Alder,2010\n")
  io.save("dois.csv", "id,name,coauthors,institution,year\n{dois.join("")}")
  :started(on_dois) = exec.start("{program} dois.csv", options) else panic("it didn't start")
  play(on_dois, [
    ("", "…2019.151202 Wei Chen"),
    (" \x1b[B j", "55 points link …51201 and …51202"),
    ("d", "…51201 ≠ …51202 …51201╳55╳…51202"),
  ])

  io.save("crowded.csv", crowded_records())
  :started(on_crowd) = exec.start("{program} crowded.csv", options) else panic("it didn't start")
  var steps: List<(Text, Text)> = [
    ("", "3,000 papers in 3,000 profiles"),
    ("/P2998\r /P2999\r j", "Merge 2999 joined P2998 and P2999."),
    ("dr", "With 1 mark, the merges end in 2 profiles."),
  ]
  for paper in 2800..2918 by 2 { steps.push(marking_step(paper, paper + 1)) }
  steps.push(("r", "With 60 marks, the merges end in 2 profiles."))
  play(on_crowd, steps)

  // A mark that blocks no link is the costliest kind, since no search for its link ends early.
  strangers = List.filled_by(60, number => "P{3000 + number},Cy Ng,,,\n").join("")
  io.save("mixed.csv", crowded_records() + strangers)
  :started(on_mix) = exec.start("{program} mixed.csv", options) else panic("it didn't start")
  steps = [("", "3,060 papers in 3,060 profiles")]
  for paper in 0..60 { steps.push(marking_step(paper, 3000 + paper)) }
  steps.push(("r", "With 60 marks, the merges end in 61 profiles."))
  play(on_mix, steps)

  play_with_marks_in_any_order("{program}", options)
  play_with_older_marks("{program}", options)

  io.save("database.csv", database_records())
  :started(on_database) =
    exec.start("{program} database.csv", options) else panic("it didn't start")
  play(on_database, [
    ("", "500,000 papers in 500,000 profiles"),
    ("e", "500,000 papers in 50,000 profiles"),
    ("\x1b[D\x1b[D\x1b[C", "500,000 papers in 50,001 profiles"),
    ("/nobody\rn", "No paper mentions nobody."),
    ("/P499990\r /P499999\r j", "Merge 450000 joined P499990 and P499999."),
    ("d", "Merge 450000 is undone."),
    ("u", "are no longer marked."),
    ("s", "500,000 papers in 500,000 profiles"),
  ])

  // A thousand kept marks each join two scholars, and a thousand more each part one. Half of their
  // ids are spelled another way than in the records.
  kept = List.filled_by(1000, at => {
    "P{at * 30},doi:p{at * 30 + 10},same\n"
      + "P{at * 30 + 20},https://doi.org/P{at * 30 + 21},different\n"
  })

  marks = "a,b,mark\ngone,P0,same\n{kept.join("")}"
  io.save("marks.csv", marks)
  :started(with_files) = exec.start(
    "{program} database.csv --marks marks.csv --out out.csv",
    options,
  ) else panic("it didn't start")
  play(with_files, [
    ("", "2,000 marks, 1 waiting"),
    ("e", "500,000 papers in 50,000 profiles"),
    ("/P19\r /P499999\r m", "2,001 marks, 1 waiting"),
    ("d", "Refused: your marks join P19 and P499999"),
  ])

  if io.read_text("marks.csv") != "{marks}P19,P499999,same\n" { panic("the marks weren't kept") }
  written = io.read_text("out.csv")
  if written.count("\n") != 500_001 or not written.ends_with("\nP499999,Al Roy49999,P0\n") {
    panic("the output doesn't have the final profiles")
  }
}
