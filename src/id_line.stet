// Lines that name papers. Ids such as DOIs differ at their ends, so a long one loses its beginning.
import unicode
import extra/term_ui as ui
import extra/tui { Run, Style }
import ./cell { Cell }
import ./styles

// An id is never cut down to fewer characters than this.
const min_characters = 5

// Only an id's `min_width` is less than its `width`.
pub type Piece { run: Run, width: Int, min_width: Int, is_filler: Bool = false }

pub fn words(text: Str, style: Style = styles.plain) -> Piece {
  width = unicode.display_width(text)
  Piece { run: Run { text, style }, width, min_width: width }
}

// Text that's left out if there would otherwise be no room for the line's ids.
pub fn filler(text: Str, style: Style = styles.plain) -> Piece {
  Piece { ..words(text, style), is_filler: true }
}

pub fn id(cell: Cell, style: Style = styles.plain) -> Piece {
  whole = words(printable(cell), style)
  shortest = "…{last_characters(whole.run.text, min_characters)}"
  Piece { ..whole, min_width: min(whole.width, unicode.display_width(shortest)) }
}

fn last_characters(text: Str, count: Size) -> Str {
  var start = text.size
  for _ in 0..count {
    if start > 0 { start = unicode.grapheme_start(text, start - 1) }
  }

  text[start..]
}

// A control character has no width, but the screen draws something for it, which has to be
// measured.
fn printable(cell: Cell) -> Text {
  text = "{cell}"
  if not text.chars.any(char => char.is_unsafe_to_print()) { return text }
  var shown = ""
  for char in text.chars {
    is_control = char.is_unsafe_to_print() and not unicode.is_default_ignorable(char)
    shown.push_char(if char == '\t' { ' ' } else if is_control { '?' } else { char })
  }

  shown
}

// Returns an id whole if it fits in these columns, and otherwise its end after "…".
pub fn shorten(cell: Cell, columns: Int) -> Text {
  unicode.truncate_start(printable(cell), columns)
}

pub fn show(pieces: [Piece]) {
  ui.with_size(height: :fixed(1), (width, _) => ui.styled_text(fit(pieces, width), wraps: false))
}

// Shortens the longest ids until the line fits. It's still too wide if even their ends don't.
pub fn fit(pieces: [Piece], width: Size) -> List<Run> {
  has_room = pieces.sum(piece => piece.min_width) <= width
  kept = pieces.filter(piece => has_room or not piece.is_filler)
  var id_columns = width
  while id_columns > 0 and kept.sum(piece => piece.width_at(id_columns)) > width { id_columns -= 1 }
  kept.map(piece => {
    Run { ..piece.run, text: unicode.truncate_start(piece.run.text, piece.width_at(id_columns)) }
  })
}

fn Piece.width_at(self, id_columns: Size) -> Int { id_columns.clamp(@min_width, @width) }

// Whether the line fits once its ids are as short as they may be, and its filler is left out.
pub fn can_fit(pieces: [Piece], width: Size) -> Bool {
  pieces.sum(piece => if piece.is_filler { 0 } else { piece.min_width }) <= width
}

pub fn full_width(pieces: [Piece]) -> Int { pieces.sum(piece => piece.width) }
