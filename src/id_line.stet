// Lines that name papers. Ids such as DOIs differ at their ends, so a long one loses its beginning.
import unicode
import extra/term_ui as ui
import extra/tui { Run, Style }
import ./styles

// An id is never cut down to fewer characters than this.
const min_characters = 5

type Role = words | filler | id

pub type Piece { role: Role, run: Run }

pub fn words(text: Str, style: Style = styles.plain) -> Piece {
  Piece { role: :words, run: Run { text, style } }
}

// Text that's left out if there would otherwise be no room for the line's ids.
pub fn filler(text: Str, style: Style = styles.plain) -> Piece {
  Piece { role: :filler, run: Run { text, style } }
}

pub fn id(text: Str, style: Style = styles.plain) -> Piece {
  Piece { role: :id, run: Run { text: printable(text), style } }
}

// A control character has no width, but the screen draws something for it, which has to be
// measured.
fn printable(text: Str) -> Text {
  var shown = ""
  for char in text.chars {
    is_control = char.is_unsafe_to_print() and not unicode.is_default_ignorable(char)
    shown.push_char(if char == '\t' { ' ' } else if is_control { '?' } else { char })
  }

  shown
}

// Returns an id whole if it fits in these columns, and otherwise its end after "…".
pub fn shorten(text: Str, columns: Int) -> Text { unicode.truncate_start(printable(text), columns) }

pub fn show(pieces: [Piece]) {
  ui.with_size(height: :fixed(1), (width, _) => ui.styled_text(fit(pieces, width), wraps: false))
}

// Shortens the longest ids until the line fits. It's still too wide if even their ends don't.
pub fn fit(pieces: [Piece], width: Size) -> List<Run> {
  has_room = width_at(pieces, id_columns: 0) <= width
  kept = pieces.filter(piece => has_room or piece.role != :filler)
  choices = List.filled_by(width, at => at + 1)
  id_columns = choices.partition_point(columns => width_at(kept, columns) <= width)
  kept.map(piece => Run { ..piece.run, text: piece.text_at(id_columns) })
}

fn width_at(pieces: [Piece], id_columns: Size) -> Int {
  pieces.sum(piece => unicode.display_width(piece.text_at(id_columns)))
}

fn Piece.text_at(self, id_columns: Size) -> Text {
  if @role != :id { return @run.text }
  end = unicode.graphemes(@run.text).list().last_items(min_characters).join("")
  shorten(@run.text, max(id_columns, unicode.display_width("…{end}")))
}

// Whether the line fits once its ids are as short as they may be, and its filler is left out.
pub fn can_fit(pieces: [Piece], width: Size) -> Bool {
  width_at(pieces.filter(piece => piece.role != :filler), id_columns: 0) <= width
}

pub fn full_width(pieces: [Piece]) -> Int {
  pieces.sum(piece => unicode.display_width(piece.run.text))
}
