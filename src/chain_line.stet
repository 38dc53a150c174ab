// The line that shows the picked papers, and the chain of links between them.
import extra/term_ui as ui
import ./app { App }
import ./id_line { Piece, words }
import ./styles

pub fn show(app: App) {
  ui.with_size(height: :fixed(1), (width, _) => {
    ui.styled_text(id_line.fit(pieces(app, width), width), wraps: false)
  })
}

fn pieces(app: App, width: Size) -> List<Piece> {
  match app.picks {
    [] => [words(" Pick two papers to see the chain that links them.", styles.muted)]
    [only] => stop(app, only) + [words(" is picked. Pick another.", styles.muted)]
    [from, to, ..] => {
      // Marks merge first and then scores never rise, so the latest is the weakest, if it's scored.
      latest = app.chain.find_max_by(hop => hop.step)
        else return stop(app, from) + [words(" stays apart from")] + stop(app, to)

      var reach = 0
      while reach < app.chain.size
          and id_line.full_width(excerpt(app, latest, reach + 1)) <= width {
        reach += 1
      }

      excerpt(app, latest, reach)
    }
  }
}

// Draws both ends of the chain, and the hops that are within `reach` of its latest.
fn excerpt(app: App, latest: Size, reach: Size) -> List<Piece> {
  (first, end) = (max(latest - reach, 0), min(latest + reach + 1, app.chain.size))
  gap = words(" …", styles.muted)
  var line = stop(app, app.picks[0])
  if first > 0 { line.append([gap] + stop(app, app.chain[first - 1].paper)) }
  for at in first..end {
    hop = app.chain[at]
    line.push(match app.history.merges[hop.step - 1].link.score {
      none => words(" ═══", styles.strong)
      some(score) if at == latest => words(" ╳{score}╳", styles.weak)
      some(score) => words(" ─{score}─", styles.muted)
    })

    line.append(stop(app, hop.paper))
  }

  if end < app.chain.size { line.append([gap] + stop(app, app.picks[1])) }
  line
}

fn stop(app: App, paper: Size) -> List<Piece> {
  style = if app.picks.has(paper) { styles.picked } else { styles.plain }
  [words(" "), id_line.id(app.id(paper), style)]
}
