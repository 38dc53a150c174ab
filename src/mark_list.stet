// The curator's marks, the latest first, each with the link that it blocks at this step.
import extra/term_ui as ui
import extra/tui { Run }
import ./app { App }
import ./styles

pub fn show(app: App) {
  count = app.history.marks.size
  ui.panel(count.with_noun("mark", "marks"), height: :fill, () => {
    if count == 0 {
      ui.text("Pick two papers and press d if they're by different people.", style: styles.muted)
    } else {
      ui.scroll_list("marks", count, row => mark_line(app, count - 1 - row))
    }
  })
}

fn mark_line(app: App, index: Size) {
  mark = app.history.marks[index]
  var runs: List<Run> = [Run { text: "{app.id(mark.a)} ≠ {app.id(mark.b)}", style: styles.strong }]
  if app.scene.blocked_links[index] is some(link) {
    runs.push(Run { text: " blocks {app.id(link.a)} " })
    runs.push(Run { text: "╳{link.score}╳", style: styles.weak })
    runs.push(Run { text: " {app.id(link.b)}" })
  }

  ui.styled_text(runs, wraps: false)
}
