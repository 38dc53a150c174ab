// Times the built program, PROGRAM, with both many links and many marks.
import io
import ./keys { pick }
import ./playing { built_program, crowded_records, play }

// For a key or a start that should take about a second.
const quick_limit = 4s

// The crowd as C0 to C2999, and then P0 to P19999, with ten by each scholar.
fn crowd_and_others() -> Text {
  others = List.filled_by(20_000, number => "P{number},Al Roy{number / 10},,Alder,\n")
  crowded_records().replace("\nP", "\nC") + others.join("")
}

fn play_with_older_marks(program: Path) {
  older = List.filled_by(2000, at => "P{at * 10},P{at * 10 + 1},different\n")
  io.save("older.csv", "a,b,mark\n{older.join("")}")
  command: Command = "{program} many.csv --marks older.csv"
  play(
    command,
    steps: [
      ("", "0 of 18999"),
      ("{pick("C0", "C1")}d", "C0 and C1 are by different people."),
      ("r", "With 2,001 marks, the merges end in 4,002 profiles."),
      ("\x1b[D", "Step 18997 of 18998"),
    ],
    key_limit: quick_limit,
  )

  play(command, [("", "0 of 18998")], quick_limit)
}

// One mark blocks over two million links. No key may be slow, whatever the other marks are, and
// wherever that one is among them.
fn play_with_marks_in_any_order(program: Path) {
  kinds: List<(List<Text>, Int)> = [
    (List.filled_by(2000, at => "P{at * 10},P{at * 10 + 1},different\n"), 18_998),
    (List.filled_by(2000, at => "P{at * 10},P{at * 10 + 1},same\n"), 20_998),
    (List.filled_by(4000, at => "C{at % 2},P{at},different\n"), 20_998),
    (List.filled_by(1499, at => "C{at * 2 + 2},C{at * 2 + 3},different\n"), 20_998),
    (List.filled_by(100_000, at => many_marks_row(at)), 20_998),
  ]
  for (others, merges) in kinds {
    for place in [0, others.size / 2, others.size] {
      rows = "{others[..place].join("")}C0,C1,different\n{others[place..].join("")}"
      io.save("any.csv", "a,b,mark\n{rows}")
      steps: List<(Text, Text)> = [
        ("", "0 of {merges}"),
        ("e", "Step {merges} of"),
        ("\x1b[D", "Step {merges - 1} of"),
        ("u", "are no longer marked."),
      ]
      play("{program} many.csv --marks any.csv", steps, quick_limit)
    }
  }
}

// Each P paper is marked as the same person as the first of its ten, and as different from others.
fn many_marks_row(at: Int) -> Text {
  (paper, round) = (at / 5, at % 5)
  if round == 0 and paper % 10 != 0 { return "P{paper},P{paper - paper % 10},same\n" }
  "P{paper},P{(paper + 10 * (round + 1)) % 20_000},different\n"
}

fn main() {
  program = built_program()
  io.save("many.csv", crowd_and_others())
  play_with_older_marks(program)
  play_with_marks_in_any_order(program)
}
