// The list of papers, with a bracket around each profile.
import extra/term_ui as ui
import extra/tui { Style }
import ./app { App }
import ./id_line
import ./scene { Place, Row }
import ./styles

const id_columns = 12

// The last column is shown only in a panel of at least `width_for_titles`.
const columns = [
  ui.TableColumn { title: "", width: :fixed(2) },
  ui.TableColumn { title: "Id", width: :at_most(id_columns) },
  ui.TableColumn { title: "Name", width: :at_most(18) },
  ui.TableColumn { title: "Year", width: :fixed(4) },
  ui.TableColumn { title: "Institution", width: :weighted(2) },
  ui.TableColumn { title: "Title", width: :weighted(3) },
]

const width_for_titles = 64

table bracket(place: Place) -> Str {
  :alone  => "·"
  :first  => "┌"
  :middle => "│"
  :last   => "└"
}

pub fn show(edit app: App) {
  rows = app.scene.rows
  profiles = app.scene.profile_count.with_noun("profile", "profiles")
  title = "{rows.size.with_noun("paper", "papers")} in {profiles}"
  var selected = app.selected_row
  ui.panel(title, width: :fill, padding: (1, 0), () => ui.with_size((width, _) => {
    shown = columns[..if width < width_for_titles { columns.size - 1 } else { columns.size }]
    selected = ui.table_list("papers", shown, rows.size, selected, (row, column) => {
      ui.label(cell_text(app, rows[row], column), style: row_style(app, rows[row]))
    })
  }))

  app.select_row(selected)
}

fn row_style(app: App, row: Row) -> Style {
  Style { ..styles.of_side(row.side), bold: app.picks.has(row.paper) }
}

fn cell_text(app: App, row: Row, column: Size) -> Text {
  paper = app.papers.value[row.paper]
  match column {
    0 => bracket(row.place) + if app.picks.has(row.paper) { "●" } else { "" }
    1 => id_line.shorten(paper.id, id_columns)
    2 => "{paper.author.written}"
    3 => if paper.year is some(year) { "{year}" } else { "" }
    4 => if paper.institution is some(institution) { "{institution.written}" } else { "" }
    else => "{paper.title}"
  }
}
