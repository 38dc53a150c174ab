// What a spreadsheet leaves in a CSV: empty rows, and line breaks inside cells.
import csv
import unicode

// Reads the next row that has more than commas and spaces. Returns false if there's none.
pub fn next_filled_row(edit reader: csv.Reader) -> Bool {
  while reader.next() {
    if reader.row.any(cell => not unicode.trim(cell).is_empty()) { return true }
  }

  false
}

// The text as it's shown, with a space for each line break. Files keep a cell as it was written.
pub fn on_one_line(text: Str) -> Text {
  lines = unicode.split_where(text.replace("\r\n", "\n"), char => {
    char is '\n'..='\r' | '\u{85}' | '\u{2028}' | '\u{2029}'
  })

  lines.join(" ")
}
