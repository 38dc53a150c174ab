// The line that shows the picked papers, and the chain of links between them.
import unicode
import extra/term_ui as ui
import extra/tui { Run }
import ./app { App }
import ./styles

pub fn show(app: App) {
  ui.with_size(height: :fixed(1), (width, _) => ui.styled_text(runs(app, width), wraps: false))
}

fn runs(app: App, width: Size) -> List<Run> {
  match app.picks {
    [] => [Run { text: " Pick two papers to see the chain that links them.", style: styles.muted }]
    [only] => [pick(app, only), Run { text: " is picked. Pick another.", style: styles.muted }]
    [from, to, ..] => {
      // Scores never rise from one merge to the next, so the latest is the weakest.
      weakest = app.chain.find_max_by(hop => hop.step)
        else return [pick(app, from), Run { text: " stays apart from" }, pick(app, to)]

      var reach = 0
      while reach < app.chain.size and width_of(excerpt(app, weakest, reach + 1)) <= width {
        reach += 1
      }

      excerpt(app, weakest, reach)
    }
  }
}

// Draws both ends of the chain, and the hops that are within `reach` of its weakest.
fn excerpt(app: App, weakest: Size, reach: Size) -> List<Run> {
  (first, end) = (max(weakest - reach, 0), min(weakest + reach + 1, app.chain.size))
  gap = Run { text: " …", style: styles.muted }
  var line: List<Run> = [pick(app, app.picks[0])]
  if first > 0 { line.append([gap, stop(app, app.chain[first - 1].paper)]) }
  for at in first..end {
    hop = app.chain[at]
    score = app.history.merges[hop.step - 1].link.score
    line.push(
      if at == weakest {
        Run { text: " ╳{score}╳", style: styles.weak }
      } else {
        Run { text: " ─{score}─", style: styles.muted }
      }
    )
    line.push(stop(app, hop.paper))
  }

  if end < app.chain.size { line.append([gap, pick(app, app.picks[1])]) }
  line
}

fn pick(app: App, paper: Size) -> Run { Run { text: " {app.id(paper)}", style: styles.picked } }

fn stop(app: App, paper: Size) -> Run {
  if app.picks.has(paper) { pick(app, paper) } else { Run { text: " {app.id(paper)}" } }
}

fn width_of(line: [Run]) -> Int { line.sum(run => unicode.display_width(run.text)) }
