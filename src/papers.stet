// Paper records, and the CSV that they're read from.
import csv
import unicode
import ./cell { Cell }
import ./csv_rows { next_filled_row }
import ./ids
import ./names { Flaw, Name }
import ./spelling

pub type Year = Int where 0 <= it <= 9999

// `key` is the name in a form that ignores case and spacing.
pub data Institution { written: Cell, key: Text }

// A paper, with the one author entry that's to be put in a profile.
pub type Paper {
  pub readonly id: Cell,
  pub readonly author: Name,
  pub readonly coauthors: Map<Text, Cell>,  // each name as it was written, by its whole key
  pub readonly institution: Institution?,
  pub readonly year: Year?,
  pub readonly title: Cell,
}
  // Only these coauthors earn points, and none of them could be the paper's own author.
  claim are_other_people(@coauthors, @author)

spec fn are_other_people(coauthors: Map<Text, Cell>, author: Name) -> Bool {
  every key, written in coauthors {
    Name.read(written.exact) succeeds
      and Name.read(written.exact).whole_key() == key
      and names.agreement(Name.read(written.exact), author) == :conflicting
  }
}

// No two of the papers' ids count as one.
pub spec fn have_distinct_ids(papers: [Paper]) -> Bool {
  every b, later in papers {
    every a in 0..b { ids.key(papers[a].id.exact) != ids.key(later.id.exact) }
  }
}

// Whether the id, name, institution or title contains this text, however it was typed.
pub fn Paper.mentions(self, text: Str) -> Bool {
  wanted = spelling.fold(text)
  fields: [Str; 4] = [
    @id.exact,
    @author.written.exact,
    @institution?.written.exact else "",
    @title.exact,
  ]
  fields.any(field => spelling.fold(field).contains(wanted))
}

pub type Problem =
  | missing_column(Text)
  | no_papers
  | bad_name(line: Size, Text, Flaw)
  | bad_year(line: Size, Text)

pub Problem is Shown {
  fn text(self) -> LogLine {
    match self {
      :missing_column(column) => "the first line has no column called {column}"
      :no_papers => "there are no papers"
      :bad_name(line, name, flaw) => "line {line}: the name {name} {flaw.message()}"
      :bad_year(line, year) => "line {line}: the year {year} isn't a number from 0 to 9999"
    }
  }
}

// Made-up records in which a kelp ecologist and a cryptographer end up in one profile.
pub const sample: Str = embed "sample.csv"

const required_columns = ["name", "coauthors", "institution", "year"]

pub fn read(text: Str, id_rule: ids.Rule = :as_written) -> List<Paper> {
  // A marks file can tell every two papers apart, whichever of them a later export lacks.
  claim if succeeds and id_rule == :for_marks { have_distinct_ids(result) }

  // A named reader would refuse an empty row of the wrong length, or take one for the header.
  var reader = csv.reader(text, ',')
  columns = read_header(edit reader)
  var papers = List<Paper>(), register = ids.Register(id_rule)
  while next_filled_row(edit reader) {
    invariant register.rule == id_rule
      and every earlier in papers { register.has(earlier.id.exact) }
    invariant if id_rule == :for_marks { have_distinct_ids(papers) }

    if reader.row.size != columns.size {
      fail csv.ParseError { line: reader.line, kind: :wrong_cell_count }
    }

    row = Row { line: reader.line, columns, cells: reader.row }
    paper = read_row(row, id: register.next_id(row.cell("id"), row.line))
    register.add(paper.id.exact, row.line)
    papers.push(paper)
  }

  if papers.is_empty() { fail Problem.no_papers }
  papers
}

fn read_header(edit reader: csv.Reader) -> List<Text> {
  if not next_filled_row(edit reader) { fail Problem.missing_column(required_columns[0]) }
  columns: List<Text> = reader.row.map(column => column.trim().lower_ascii())
  named = columns.filter(column => not column.is_empty())
  if Set.of(named).size < named.size {
    fail csv.ParseError { line: reader.line, kind: :duplicate_column }
  }

  for column in required_columns {
    if not columns.has(column) { fail Problem.missing_column(column) }
  }

  columns
}

type Row { line: Size, columns: [Text], cells: [Text] }

fn read_row(row: Row, take id: Text) -> Paper {
  name = row.cell("name")
  author = Name.read(name) catch flaw { fail Problem.bad_name(row.line, name, flaw) }
  Paper {
    id: Cell { exact: id },
    coauthors: read_coauthors(row, author),
    author,
    institution: read_institution(row.cell("institution")),
    year: read_year(row),
    title: Cell { exact: row.cell("title") },
  }
}

// An optional column that's left out reads as blank.
fn Row.cell(self, column: Str) -> Text {
  at = @columns.find_where(name => name == column) else return ""
  unicode.trim(@cells[at])
}

fn read_coauthors(row: Row, author: Name) -> Map<Text, Cell> {
  claim if succeeds { are_other_people(result, author) }

  var coauthors = Map<Text, Cell>()
  for entry in row.cell("coauthors").split(';') {
    written = unicode.trim(entry)
    coauthor = Name.read(written) catch flaw {
      if flaw is :blank | :placeholder { continue }
      fail Problem.bad_name(row.line, written, flaw)
    }

    // If a whole author list was pasted in, the author is in it, perhaps in another form.
    key = coauthor.whole_key()
    if key == author.whole_key() or names.agreement(coauthor, author) != :conflicting { continue }
    coauthors[key] = Cell { exact: written }
  }

  coauthors
}

fn read_institution(written: Str) -> Institution? {
  folded = spelling.fold(written)
  if spelling.is_placeholder(folded) { return none }
  Institution { written: Cell { exact: written }, key: unicode.words(folded).join(" ") }
}

fn read_year(row: Row) -> Year? {
  written = row.cell("year")
  if written.is_empty() { return none }
  number = written.to_int() else fail Problem.bad_year(row.line, written)
  Year.of(number) else fail Problem.bad_year(row.line, written)
}
