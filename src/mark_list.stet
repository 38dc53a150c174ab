// The curator's marks, the latest first, each with the link that it blocks at this step.
import extra/term_ui as ui
import ./app { App }
import ./id_line { Piece, filler, id, words }
import ./styles

pub fn show(app: App) {
  count = app.history.marks.size
  var title = count.with_noun("mark", "marks")
  if app.marks_file?.waiting_count() is some(waiting) and waiting > 0 {
    title.add(", {waiting.with_commas()} waiting")
  }

  ui.panel(title, height: :fill, () => {
    if count == 0 {
      ui.text("Pick two papers and press d if they're by different people.", style: styles.muted)
    } else {
      ui.scroll_list("marks", count, row => mark_line(app, count - 1 - row))
    }
  })
}

fn mark_line(app: App, index: Size) {
  mark = app.history.marks[index]
  pair: List<Piece> = [
    id(app.id(mark.a), styles.strong),
    words(if mark.verdict == :same { " = " } else { " ≠ " }, styles.strong),
    id(app.id(mark.b), styles.strong),
  ]
  link = app.scene.passed_over.blocked_links[index] else return id_line.show(pair)
  blocked: List<Piece> = [
    filler(" blocks"),
    words(" "),
    id(app.id(link.a)),
    filler(" "),
    words("╳{link.score}╳", styles.weak),
    filler(" "),
    id(app.id(link.b)),
  ]
  ui.with_size(height: :fit, (width, _) => {
    if id_line.can_fit(pair + blocked, width) { return id_line.show(pair + blocked) }
    id_line.show(pair)
    id_line.show(blocked)
  })
}
