// The help, and the box for finding a paper.
import extra/term_ui as ui
import ./app { App }
import ./evidence
import ./styles

const key_help = [
  ("← →", "take back a merge, or make the next"),
  ("s  e", "go to the first or last step"),
  ("↑ ↓", "select a paper (also PgUp, PgDn, Home, End)"),
  ("/  n", "find a paper, or the next match"),
  ("Space", "pick the selected paper, or drop it"),
  ("j", "jump to the merge that joined the two picks"),
  ("d", "mark the picks as different people, or unmark them"),
  ("m", "mark the picks as the same person, or unmark them"),
  ("u", "take away the latest mark"),
  ("r", "replay the merges from the start"),
  ("Tab", "move between the papers and the marks"),
  ("q", "quit"),
]

pub fn show(edit app: App) {
  match app.dialog {
    :closed => {}
    :help => help(edit app)
    :find => find(edit app)
  }
}

fn help(edit app: App) {
  ui.dialog("help", "Help", width: :fixed(64), gap: 1, () => {
    ui.column(
      () => for (key, action) in key_help {
        ui.row(() => {
          ui.label(key, style: styles.strong, width: :fixed(7))
          ui.label(action)
        })
      }
    )
    ui.text(
      "Two profiles score what their most similar two papers score. Your same-person marks are "
        + "merged first, and then the highest score, down to {evidence.threshold} points, unless "
        + "that would join papers marked as different."
    )
    ui.label("Esc closes this.", style: styles.muted)
    if ui.is_pressed(:escape) or ui.is_pressed(:char('?')) or ui.is_pressed(:char('q')) {
      app.dialog = :closed
    }
  })
}

fn find(edit app: App) {
  ui.dialog("find", "Find a paper", () => {
    if ui.text_input("query", edit app.query, placeholder: "an id, name, institution or title") {
      app.dialog = :closed
      app.find()
    }

    if ui.is_pressed(:escape) { app.dialog = :closed }
  })
}
