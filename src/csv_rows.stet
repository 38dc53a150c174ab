// Reads the rows of either CSV, without the empty ones that a spreadsheet leaves.
import csv
import unicode

// Reads the next row that has more than commas and spaces. Returns false if there's none.
pub fn next_filled_row(edit reader: csv.Reader) -> Bool {
  while reader.next() {
    if reader.row.any(cell => not unicode.trim(cell).is_empty()) { return true }
  }

  false
}
