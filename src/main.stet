// samename [FILE] [--marks FILE] [--out FILE]
//
// Loads paper records, and steps through their merges on the terminal until the user quits.
import cli
import file_details
import io
import screen_io { ScreenIo }
import terminal
import extra/term_ui as ui
import ./app { App }
import ./ids { UnfitForMarks }
import ./marks_file { BadLine, MarksFile }
import ./output
import ./papers { Paper }
import ./summary
import ./view

// Steps through the merges that group papers into author profiles. FILE is a CSV with the columns
// name, coauthors, institution and year, and optionally id and title. Without it, a sample is
// shown.
data Options {
  file: cli.File?,
  marks: cli.File?,  // keep the marks in this CSV
  out: cli.File?,    // on q, write each paper's final profile to this CSV
}

Options is cli.Cli { file as "FILE", marks as "--marks FILE", out as "--out FILE" }

// The output is written only after a fresh look at what it would replace, and only the marks are
// written in any other way.
claim before io.save_or_print(out, _) inside output.save {
  out is some(path) and last output.check_replaceable(path) returned _
}

claim never uses files except [files.read, io.save_or_print, MarksFile.save_toggled]

// How long the program has to finish after a signal such as SIGTERM.
const time_to_stop = 5s

// Takes over the terminal, runs the view until it ends, and then puts the terminal back.
fn run_on_screen(edit app: App) -> ui.Ending {
  (ending, received) = terminal.full_screen(time_to_stop, screen => with ScreenIo = screen.io() {
    ui.run(edit app, (edit draft, edit provider) => with ui.View = edit provider {
      view.show(edit draft)
    })
  })

  // If a signal stopped the program, it exits by that signal once main has returned.
  if received is some(signal) { Signals.exit_with_signal(signal) }
  ending
}

// A reason not to start, which names its file.
type Refusal = unfit_ids(Text, UnfitForMarks) | bad_marks(Text, BadLine) | one_file(Text, Text)

Refusal is Shown {
  fn text(self) -> LogLine {
    match self {
      :unfit_ids(file, unfit) => "{file}: {unfit}"
      :bad_marks(file, bad_line) => "{file}: {bad_line}"
      :one_file(first, second) => "{first} and {second} are one file, so name another"
    }
  }
}

fn load(options: Options) -> List<Paper> {
  id_rule: ids.Rule = if options.marks is none { :as_written } else { :for_marks }
  file = options.file else return papers.read(papers.sample, id_rule)

  // A message that speaks of --marks names the records' file, or its line would be taken for one of
  // the marks file's.
  papers.read(io.read_text(file.path()), id_rule) catch UnfitForMarks(unfit) {
    fail Refusal.unfit_ids(file.text(), unfit)
  }
}

fn refuse_shared_files(options: Options) {
  files = [options.file, options.marks, options.out].filter_map(file => file)
  for at, second in files {
    for first in files[..at] {
      if are_one_file(first.path(), second.path()) {
        fail Refusal.one_file(first.text(), second.text())
      }
    }
  }
}

fn are_one_file(first: Path, second: Path) -> Bool {
  if io.stat(first) is not none or io.stat(second) is not none {
    return io.is_same_file(first, second)
  }

  // Neither exists yet, so compare the places where they'd be made.
  (a, b) = (file_details.resolve_link(first), file_details.resolve_link(second))
  io.is_within(a, b) and io.is_within(b, a)
}

fn open(options: Options) -> App {
  refuse_shared_files(options)
  if options.out is some(out) { output.check_replaceable(out.path()) }
  records = load(options)
  file = options.marks else return App(records)
  marks = MarksFile.open(file.path(), records) catch BadLine(bad_line) {
    fail Refusal.bad_marks(file.text(), bad_line)
  }

  App(records, marks)
}

// Returns the exit code.
fn save_output(app: App, options: Options) -> u8 {
  file = options.out else return 0
  {
    // Two names may turn out to be one file only once it exists, as on a disk that ignores case.
    refuse_shared_files(options)
    output.save(file.path(), app.papers.value, app.history.value)
  } catch e {
    return io.report(1, "samename: couldn't write the output: {e}")
  }

  0
}

fn main() -> u8 {
  options = cli.read<Options>("samename") catch e { return cli.report(e) }
  var app = open(options) catch e { return io.report(1, "samename: {e}") }
  ending = run_on_screen(edit app) catch e {
    return io.report(1, "samename: can't use the terminal: {e}")
  }

  // The output comes first, so that it's kept even if printing ends the program.
  exit_code: u8 = match ending {
    :quit => save_output(app, options)
    :interrupted => 130  // as a shell reports Ctrl-C
  }

  for line in summary.lines(app.papers.value, app.history.value) { Console.print(line) }
  exit_code
}
