// The CSV that keeps the curator's marks between runs, oldest first.
import csv
import io
import system
import unicode
import ./csv_rows { next_filled_row }
import ./grouping { find_clash }
import ./id_index { Index }
import ./ids
import ./marks { Mark, Verdict, toggled, toggling_repeats_no_mark }
import ./papers { Paper, have_distinct_ids }

// A row of the file, with its ids as they're written. `mark` is none while one names no paper.
pub data Entry { a: Text, b: Text, verdict: Verdict, mark: Mark? }

pub type MarksFile {
  path: Path,
  contents: List<u8>,  // as this run last read or saved them
  pub readonly entries: List<Entry>,
}
  claim every mark in in_force(@entries) { in_force(@entries).count_of(mark) == 1 }

spec fn in_force(entries: [Entry]) -> [Mark] { entries.filter_map(entry => entry.mark) }

// The marks that are in force.
pub fn MarksFile.marks(self) -> List<Mark> { @entries.filter_map(entry => entry.mark) }

pub fn MarksFile.waiting_count(self) -> Size { @entries.count(entry => entry.mark is none) }

const header_row = "a,b,mark"

pub type Flaw =
  | not_csv(csv.ErrorKind)
  | bad_header
  | blank_id
  | bad_verdict
  | paired_with_itself(Text)
  | clash(Text, Text)

pub data BadLine { line: Size, flaw: Flaw }

pub BadLine is Shown {
  fn text(self) -> LogLine {
    match @flaw {
      :not_csv(kind) => "line {@line}: {kind.message()}"
      :bad_header => "line {@line}: the header isn't {system.unquoted_line(header_row)}"
      :blank_id => "line {@line}: a mark needs two ids"
      :bad_verdict => "line {@line}: a mark is either same or different"
      :paired_with_itself(id) => "line {@line}: {id} is paired with itself"
      :clash(a, b) =>
        "line {@line}: same-person marks join {a} and {b}, which are marked as different"
    }
  }
}

// A missing file has no marks. This writes nothing.
pub fn MarksFile.open(path: Path, papers: [Paper]) -> MarksFile {
  proved require have_distinct_ids(papers)

  contents = io.read(path) catch io.Error { reason: :missing, .. } { format([]) }
  entries = parse(contents, papers) catch csv.ParseError { line, kind } {
    fail BadLine { line, flaw: :not_csv(kind) }
  }

  MarksFile { path, contents, entries }
}

// Adds a mark as the last row, or takes it away if it's there. Returns the file once that's saved.
pub fn MarksFile.save_toggled(self, mark: Mark, papers: [Paper]) -> MarksFile {
  claim if succeeds { result.marks() == toggled(@marks(), mark) }

  // Every other row keeps its place, including those that wait.
  claim if succeeds {
    result.entries.filter(entry => entry.mark != mark)
      == @entries.filter(entry => entry.mark != mark)
  }

  // A failure to write is never hidden.
  claim if succeeds { io.update returned _ and io.update never failed }

  var entries = @entries.filter(entry => entry.mark != mark)
  proof drops_just_that_mark(@entries, mark)
  if not @marks().has(mark) {
    entries.push(Entry {
      a: papers[mark.a].id.exact,
      b: papers[mark.b].id.exact,
      verdict: mark.verdict,
      mark,
    })
  }

  prove in_force(entries) == toggled(in_force(@entries), mark)
  proof toggling_repeats_no_mark(in_force(@entries), mark)
  contents = format(entries)
  replace_contents(@path, @contents, contents)
  MarksFile { path: @path, contents, entries }
}

proof fn drops_just_that_mark(entries: [Entry], mark: Mark) {
  claim in_force(entries.filter(entry => entry.mark != mark))
    == in_force(entries).filter(other => other != mark)

  if entries.size > 0 { drops_just_that_mark(entries[..entries.size - 1], mark) }
}

fn format(entries: [Entry]) -> List<u8> {
  var text = "{header_row}\n"
  for entry in entries {
    csv.add_exact_row(edit text, [entry.a, entry.b, entry.verdict.name], ',', :lf)
  }

  text.into_bytes()
}

// How long the screen may stand still while another run saves the same file.
const wait_for_turn = 2s

// Fails with :changed if someone else has changed the file, since their marks would be lost.
fn replace_contents(path: Path, before: [u8], after: [u8]) {
  var has_begun = false
  io.update(path, wait: wait_for_turn, found => {
    has_begun = found is none or found == before
    if not has_begun { fail io.error(path, :changed) }
    copy after
  }) catch e {
    // A disk can fail once the new file is in place. The change is refused, so try to undo that.
    if has_begun {
      as_cleanup(() => put_back(path, before, after)) catch _ {}
    }

    fail e
  }
}

fn put_back(path: Path, before: [u8], after: [u8]) {
  io.update(path, wait: wait_for_turn, found => {
    if found != after { fail io.error(path, :changed) }
    copy before
  })
}

fn parse(contents: [u8], papers: [Paper]) -> List<Entry> {
  proved require have_distinct_ids(papers)
  claim if succeeds {
    every mark in in_force(result) { in_force(result).count_of(mark) == 1 }
  }

  text = contents.utf8()
    else fail BadLine { line: first_line_not_utf8(contents), flaw: :not_csv(:invalid_utf8) }
  var reader = csv.reader(text, ',')
  columns = header_row.split(',').map(column => copy column)
  if not next_filled_row(edit reader) or cells(reader) != columns {
    fail BadLine { line: reader.line, flaw: :bad_header }
  }

  index = Index(papers)
  var entries = List<Entry>(), seen = Set<Meaning>(), lines_in_force = List<Size>()
  while next_filled_row(edit reader) {
    invariant every mark: Mark {
      in_force(entries).count_of(mark) == if seen.has(:in_force(mark)) { 1 } else { 0 }
    }

    entry = read_row(reader, index)
    if not seen.add(meaning_of(entry)) { continue }
    if entry.mark is not none { lines_in_force.push(reader.line) }
    entries.push(entry)
  }

  refuse_clash(entries.filter_map(entry => entry.mark), lines_in_force, papers)
  entries
}

// What a row says, however its ids are spelled or ordered. A row that says it again is a repeat.
type Meaning = in_force(Mark) | waiting(Text, Text, Verdict)

fn meaning_of(entry: Entry) -> Meaning {
  if entry.mark is some(mark) { return :in_force(mark) }
  (a, b) = (ids.key(entry.a), ids.key(entry.b))
  if a < b { :waiting(a, b, entry.verdict) } else { :waiting(b, a, entry.verdict) }
}

fn first_line_not_utf8(contents: [u8]) -> Size {
  at = contents.split('\n').list().find_where(line => line.utf8() is none)
  (at else panic("the file isn't UTF-8")) + 1
}

// No paper's id has spaces around it, so with those a mark would wait forever.
fn cells(row: csv.Reader) -> List<Text> { row.row.map(cell => "{unicode.trim(cell)}") }

fn read_row(row: csv.Reader, index: Index) -> Entry {
  line = row.line
  [a, b, word] = cells(row) else fail BadLine { line, flaw: :not_csv(:wrong_cell_count) }
  if a.is_empty() or b.is_empty() { fail BadLine { line, flaw: :blank_id } }
  (first, second) = (index.find(a), index.find(b))
  if first == second { fail BadLine { line, flaw: :paired_with_itself(a) } }
  verdict = Verdict.from_name(word) else fail BadLine { line, flaw: :bad_verdict }
  mark: Mark? = match (first, second) {
    (:paper(x), :paper(y)) => Mark { a: min(x, y), b: max(x, y), verdict }
    else => none
  }

  Entry { a, b, verdict, mark }
}

// Fails at the first mark that the earlier ones would have refused. `lines` has each mark's line.
fn refuse_clash(marks: [Mark], lines: [Size], papers: [Paper]) {
  if find_clash(papers.size, marks) is none { return }

  // No later mark can mend a clash, so a binary search finds where it begins.
  at = List
    .filled_by(marks.size, last => last)
    .partition_point(last => find_clash(papers.size, marks[..last + 1]) is none)
  apart = find_clash(papers.size, marks[..at + 1]) else panic("the search found a clash")
  fail BadLine { line: lines[at], flaw: :clash(papers[apart.a].id.exact, papers[apart.b].id.exact) }
}
