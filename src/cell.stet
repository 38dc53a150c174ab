// Text from a cell of the records, which may have line breaks.
import unicode

// Show it as "{cell}", which is on one line. Files, searches and messages use `exact`.
pub data Cell { exact: Text }

pub Cell is Shown {
  fn text(self) -> Text {
    // This runs for every id in the summary, and few cells have a line break.
    if not @exact.chars.any(char => is_line_break(char)) { return @exact }
    unicode.split_where(@exact.replace("\r\n", "\n"), char => is_line_break(char)).join(" ")
  }
}

fn is_line_break(char: Char) -> Bool { char is '\n'..='\r' | '\u{85}' | '\u{2028}' | '\u{2029}' }
