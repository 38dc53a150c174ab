// The screen's layout, and what each key does.
import extra/term_ui as ui
import extra/tui { Frame, Run }
import ./app { App, Notice }
import ./chain_line
import ./dialogs
import ./id_line { Piece }
import ./mark_list
import ./merge_panels
import ./profile_list
import ./styles

const replay_beat = 350ms

const keys = [
  ("←→", "step"),
  ("Space", "pick"),
  ("j", "jump"),
  ("d", "different"),
  ("m", "same"),
  ("r", "replay"),
  ("?", "help"),
  ("q", "quit"),
]

// This runs again after every key or timer, so it changes the state only inside a handler.
pub fn show(edit app: App) {
  heading(app)
  ui.row(height: :fill, () => {
    profile_list.show(edit app)
    ui.column(width: :percent(45), () => {
      merge_panels.show(app)
      mark_list.show(app)
    })
  })

  selected_paper(app)
  chain_line.show(app)
  notice_line(app)
  key_line()
  handle_keys(edit app)
  dialogs.show(edit app)
  if app.is_replaying and ui.every("replay", replay_beat) { app.advance_replay() }
}

fn handle_keys(edit app: App) {
  // A key that changes the marks only stops a replay. Any other goes on to its own handler.
  ui.intercept_keys(event => {
    is_taken = app.is_replaying and event is :key(:char('d' | 'm' | 'u'), _)
    app.interrupt()
    is_taken
  })

  if ui.is_pressed(:right) { app.step_forward() }
  if ui.is_pressed(:left) { app.step_back() }
  if ui.is_pressed(:char('s')) { app.go_to(0) }
  if ui.is_pressed(:char('e')) { app.go_to(app.last_step()) }
  if ui.is_pressed(:char(' ')) { app.toggle_pick() }
  if ui.is_pressed(:char('j')) { app.jump() }
  if ui.is_pressed(:char('d')) { app.toggle_mark(:different) }
  if ui.is_pressed(:char('m')) { app.toggle_mark(:same) }
  if ui.is_pressed(:char('u')) { app.undo_mark() }
  if ui.is_pressed(:char('r')) { app.start_replay() }
  if ui.is_pressed(:char('/')) { (app.dialog, app.query) = (:find, "") }
  if ui.is_pressed(:char('n')) { app.find_next() }
  if ui.is_pressed(:char('?')) { app.dialog = :help }
  if ui.is_pressed(:char('q')) { ui.quit() }
}

fn heading(app: App) {
  ui.row(gap: 2, padding: (1, 0), () => {
    ui.label("Same Name, Same Author", style: styles.strong)
    total = "{app.last_step()}"
    ui.label("Step {"{app.scene.step}".pad_start(total.size)} of {total}")
    ui.canvas(height: :fixed(1), (edit frame) => draw_scores(edit frame, app))
  })
}

const bars = ["▁", "▂", "▃", "▄", "▅", "▆", "▇", "█"]

// Draws a bar for the score of each merge, or for those around this step if they don't all fit.
fn draw_scores(edit frame: Frame, app: App) {
  merges = app.history.merges
  first = (app.scene.step - frame.columns / 2).clamp(0, max(merges.size - frame.columns, 0))
  shown = merges[first..].first_items(frame.columns)
  highest = shown.filter_map(merge => merge.link.score).max()
  for column, merge in shown {
    step = first + column + 1
    style = if step == app.scene.step {
      styles.accent
    } else if step < app.scene.step {
      styles.plain
    } else {
      styles.muted
    }

    height = if merge.link.score is some(score) and highest is some(top) {
      score * (bars.size - 1) / top
    } else {
      bars.size - 1  // A mark outranks every score.
    }

    frame.put(column, 0, bars[height], style)
  }
}

fn selected_paper(app: App) {
  paper = app.papers.value[app.selected_paper()]
  ui.with_size(height: :fixed(1), (width, _) => {
    // The id comes first, and the rest has what room that leaves.
    space = id_line.words(" ")
    var runs = id_line.fit([space, id_line.id(paper.id, styles.strong), space], width)
    runs.push(Run { text: "{paper.title}" })
    if not paper.coauthors.is_empty() {
      coauthors = paper.coauthors.map((_, name) => "{name}").join("; ")
      runs.push(Run { text: " with {coauthors}", style: styles.muted })
    }

    ui.styled_text(runs, wraps: false)
  })
}

fn notice_line(app: App) {
  notice = if app.is_replaying {
    Notice { text: "Replaying. Any key stops it." }
  } else {
    app.notice
  }

  style = styles.accent
  var line: List<Piece> = [id_line.words(" {notice.text}", style)]
  if notice.pair is some((a, b)) {
    line.push(id_line.id(app.id(a), style))
    line.push(id_line.words(" and ", style))
    line.push(id_line.id(app.id(b), style))
  }

  id_line.show(line + [id_line.words(notice.rest, style), id_line.filler(notice.hint, style)])
}

fn key_line() {
  var runs = List<Run>()
  for (key, action) in keys {
    runs.push(Run { text: " {key} ", style: styles.strong })
    runs.push(Run { text: "{action} ", style: styles.muted })
  }

  ui.styled_text(runs, wraps: false)
}
