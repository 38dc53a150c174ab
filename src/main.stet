// samename [FILE]
//
// Loads paper records, and steps through their merges on the terminal until the user quits.
import cli
import io
import screen_io { ScreenIo }
import terminal
import extra/term_ui as ui
import ./app { App }
import ./papers { Paper }
import ./summary
import ./view

// Steps through the merges that group papers into author profiles. FILE is a CSV with the columns
// name, coauthors, institution and year, and optionally id and title. Without it, a sample is
// shown.
data Options { file: cli.File? }

Options is cli.Cli { file as "FILE" }

// How long the program has to finish after a signal such as SIGTERM.
const time_to_stop = 5s

// Takes over the terminal, runs the view until it ends, and then puts the terminal back.
fn run_on_screen(edit app: App) -> ui.Ending {
  (ending, received) = terminal.full_screen(time_to_stop, screen => with ScreenIo = screen.io() {
    ui.run(edit app, (edit draft, edit provider) => with ui.View = edit provider {
      view.show(edit draft)
    })
  })

  // If a signal stopped the program, it exits by that signal once main has returned.
  if received is some(signal) { Signals.exit_with_signal(signal) }
  ending
}

fn load(file: cli.File?) -> List<Paper> {
  if file is some(given) {
    papers.read(io.read_text(given.path()))
  } else {
    papers.read(papers.sample)
  }
}

fn main() -> u8 {
  options = cli.read<Options>("samename") catch e { return cli.report(e) }
  records = load(options.file) catch e { return io.report(1, "samename: {e}") }
  var app = App.new(records)
  ending = run_on_screen(edit app) catch e {
    return io.report(1, "samename: can't use the terminal: {e}")
  }

  for line in summary.lines(app.papers.value, app.history.value) { Console.print(line) }
  match ending {
    :quit => 0
    :interrupted => 130  // as a shell reports Ctrl-C
  }
}
