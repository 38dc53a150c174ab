// These tests run the real main on a fake terminal. Time is simulated, so waiting takes no time.
import sockets { FakeSignals }
import system { FakeDisk, FakeEnv, FakeLog, FakeStdin, FakeStdout }
import unix { FakeTerminal }

with Env = FakeEnv.new(),
  Fs, Disk = FakeDisk.new(),
  Log = FakeLog.new(),
  Signals = FakeSignals.new(),
  Stdin = FakeStdin { input: [], stays_open: true },
  Stdout, Console = FakeStdout.new(),
  Terminal = FakeTerminal.new()

test "q quits, and the terminal is put back" {
  // If the q were lost, the program would rightly keep running.
  run_as_written()
  Stdin.after(1s, "e")
  Stdin.after(2s, "q")
  expect main() == 0 and Terminal.mode is :normal
  expect Stdout.out.contains("16 papers in 16 profiles") and not Stdout.out.contains("Corrected")
}

test "Ctrl-C isn't a success" {
  run_as_written()
  Stdin.after(1s, "\x03")
  expect main() == 130
}

test "the terminal is put back after SIGTERM" {
  run_as_written()  // If the signal were lost, the program would rightly keep running.
  Signals.after(1s, :term)
  _ = main()
  expect Terminal.mode is :normal and Signals.exit_signal == :term
}

test "it says so if there's no terminal" {
  Terminal.attached = false
  expect main() == 1 and Log.lines.any(line => line.contains("can't use the terminal"))
}

fn give_file(contents: Str) {
  Env.arguments = ["papers.csv"]
  Fs.files["papers.csv"] = copy contents.bytes
}

test "the papers come from the file that's named" {
  run_as_written()
  give_file("name,coauthors,institution,year\nAl Roy,,Tarn,2001\n")
  Stdin.after(1s, "q")
  expect main() == 0 and Stdout.out.contains("1 paper in 1 profile")
}

test "a bad record is reported before the screen is taken" {
  run_as_written()
  give_file("name,coauthors,institution,year\nAl Roy,,Tarn,soon\n")
  expect main() == 1 and Stdout.out.is_empty()
  expect Log.lines == ["samename: line 2: the year soon isn't a number from 0 to 9999"]
}

test "each kind of bad file has its own message" {
  run_as_written()
  header = "id,name,coauthors,institution,year\n"
  (contents, message) = each(
    ("name,coauthors,year\n", "the first line has no column called institution"),
    (header, "there are no papers"),
    ("{header}a,Roy,,,\nb,.,,,\n", "line 3: the name . has no surname"),
    (
      "{header}a,Roy,,,\nb,Anonymous,,,\n",
      "line 3: the name Anonymous is a placeholder, so name the author or leave the paper out",
    ),
    (
      "{header}a,Li,Al Roy; Ng C.,,\n",
      `line 2: the name "Ng C." ends in an initial, so put its surname last or before a comma, `
        + "as in W. Chen or Chen, W.",
    ),
    (
      "{header}a,\"Li, Jr., Bo\",,,\n",
      `line 2: the name "Li, Jr., Bo" has two commas or more, so write names as Al Roy or `
        + "Roy, Al, with semicolons between them",
    ),
    ("{header}a,Roy,,,\na,Li,,,\n", "line 3: an earlier paper also has the id a"),
  )
  give_file(contents)
  expect main() == 1 and Log.lines == ["samename: {message}"]
}

test "a second file is refused" {
  Env.arguments = ["papers.csv", "more.csv"]
  expect main() == 2
}

test "a missing file is reported" {
  run_as_written()
  Env.arguments = ["papers.csv"]
  expect main() == 1 and Log.lines == [`samename: "papers.csv": no such file or folder`]
}

test "the marks and the corrected profiles are printed at the end" {
  run_as_written()
  Stdin.after(1s, " \x1b[B d")
  Stdin.after(2s, each("q", "\x03"))
  _ = main()
  expect Stdout.out.ends_with("""
    Marked as by different people:
      P01 and P02
    Corrected profiles:
      Wei Chen: P01, P03, P06, P11, P14
      Wen Chen / W. Chen: P02, P05, P07, P10, P13

    """)
}

test "a record can't send the terminal commands" {
  run_as_written()
  give_file("id,name,coauthors,institution,year\na\x1b]0;x,Roy\x07,,,\nb,Roy,,,\n")
  Stdin.after(1s, " \x1b[B dq")
  expect main() == 0 and Stdout.out.contains("Corrected profiles:")
  expect not Stdout.out.contains("\x1b]0;x") and not Stdout.out.contains("Roy\x07")
}

test "a name that would be misread refuses the file, with its line" {
  run_as_written()
  (record, name) = each(
    ("Chen W,,Alder,2000", "Chen W"),
    ("Wei Chen,Roy A.,Alder,2000", "Roy A."),
    (`Wei Chen,"Al Roy, Bo Li, Cy Ng",Alder,2000`, "Al Roy, Bo Li, Cy Ng"),
    ("Anonymous,,Alder,2000", "Anonymous"),
    ("N/A,,Alder,2000", "N/A"),
  )
  give_file("name,coauthors,institution,year\nWei Chen,,Alder,2000\n{record}\n")
  Stdin.after(1s, "q")
  expect main() == 1 and Stdout.out.is_empty()
  expect Log.lines is [line] and line.starts_with("samename: line 3: ") and line.contains(name)
}
