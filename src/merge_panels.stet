// The evidence for this step's merge, and for its runner-up.
import extra/term_ui as ui
import extra/tui { Run, Style }
import ./app { App }
import ./evidence
import ./id_line { Piece }
import ./papers { Paper }
import ./rules { MergeLink }
import ./scene
import ./styles

pub fn show(app: App) {
  merge = app.scene.merge else return introduction(app)
  ui.panel("Merge {app.scene.step}", () => {
    link_evidence(app, merge.link)
    ui.styled_text(
      runs: [
        Run { text: "Joins " },
        Run { text: papers_on(app, :kept), style: styles.of_side(:kept) },
        Run { text: " and " },
        Run { text: papers_on(app, :absorbed), style: styles.of_side(:absorbed) },
      ],
      wraps: false,
    )
  })

  if app.scene.passed_over.runner_up is some(link) {
    ui.panel(runner_up_title(merge.link, link), () => link_evidence(app, link))
  } else {
    ui.panel("Runner-up", () => ui.text("No other merge was permitted.", style: styles.muted))
  }
}

fn runner_up_title(winner: MergeLink, runner_up: MergeLink) -> Text {
  (some(first), some(second)) = (winner.score, runner_up.score) else return "Runner-up"
  lead = first - second
  margin = if lead == 0 { "tied" } else { "{lead.with_noun("point", "points")} behind" }
  "Runner-up, {margin}"
}

fn introduction(app: App) {
  ui.panel("Before any merge", gap: 1, () => {
    ui.text("Each paper starts in a profile of its own.")
    if app.last_step() == 0 {
      ui.text("No merge that's permitted scores {evidence.threshold} points, so none is made.")
    } else if app.history.merges[0].link.score is none {
      ui.text("Press → to merge the papers that you marked, or e to see how they all end up.")
    } else {
      ui.text("Press → to merge the two most similar profiles, or e to see how they all end up.")
    }
  })
}

fn papers_on(app: App, side: scene.Side) -> Text {
  app.scene.rows.count(row => row.side == side).with_noun("paper", "papers")
}

fn link_evidence(app: App, link: MergeLink) {
  (a, b) = (app.papers.value[link.a], app.papers.value[link.b])
  pair: List<Piece> = [id_of(app, link.a), id_line.words(" and "), id_of(app, link.b)]
  score = link.score else {
    ui.label("Your mark: the same person", style: styles.accent)
    id_line.show([id_line.filler("links ")] + pair)
    return ui.label(names_text(a, b))
  }

  found = evidence.between(a, b)
  total = id_line.words("{"{score}".pad_start(3)} ", styles.accent)
  id_line.show([total, id_line.filler("points link ")] + pair)
  points_line(found.name_points(), names_text(a, b))
  points_line(found.coauthor_points(), coauthors_text(a, b))
  points_line(found.institution_points(), institutions_text(a, b))
  points_line(found.year_points(), years_text(a, b))
}

fn id_of(app: App, paper: Size) -> Piece {
  side = app.scene.rows[app.scene.row_of(paper)].side
  id_line.id(app.id(paper), Style { ..styles.of_side(side), bold: true })
}

fn points_line(points: Int, reason: Str) {
  style = if points == 0 { styles.muted } else { styles.plain }
  ui.label("{"+{points}".pad_start(3)} {reason}", style: style)
}

fn names_text(a: Paper, b: Paper) -> Text {
  (first, second) = ("{a.author.written}", "{b.author.written}")
  if first == second { "both by {first}" } else { "by {first} and {second}" }
}

fn coauthors_text(a: Paper, b: Paper) -> Text {
  shared = evidence.shared_coauthors(a, b).map(name => "{name}")
  if shared.is_empty() { "no coauthor in common" } else { "with {shared.join("; ")}" }
}

fn institutions_text(a: Paper, b: Paper) -> Text {
  (some(first), some(second)) = (a.institution, b.institution) else return "institution unknown"
  if first.key == second.key { "both at {first.written}" } else { "different institutions" }
}

fn years_text(a: Paper, b: Paper) -> Text {
  (some(first), some(second)) = (a.year, b.year) else return "year unknown"
  if first == second { "both in {first}" } else { "in {first} and {second}" }
}
