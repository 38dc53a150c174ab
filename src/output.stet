// The CSV that gives every paper's final profile.
import csv
import io
import ./history { History, profile_is_a_member }
import ./papers { Paper }
import ./rules { are_together }

const header = "id,name,profile"
const byte_order_mark = "\u{feff}"

pub fn save(path: Path, papers: [Paper], history: History) {
  var text = "{header}\n"
  for at, first in first_papers(history) {
    csv.add_exact_row(
      edit text,
      [papers[at].id.exact, papers[at].author.written.exact, papers[first].id.exact],
      ',',
      :lf,
    )
  }

  check_replaceable(path)
  io.save_or_print(path, add => add(text))
}

pub data NotAnOutput { file: Text }

pub NotAnOutput is Shown {
  fn text(self) -> LogLine {
    "{@file} isn't empty or an earlier output, so --out won't replace it"
  }
}

// Fails if there's an ordinary file here that's neither empty nor an earlier output. A pipe or a
// terminal has nothing to lose, and isn't opened.
pub fn check_replaceable(path: Path) {
  if io.stat(path)?.kind != :file { return }

  // One more byte shows whether the line ends with the header.
  var start = List<u8>()
  io.open(path)
    .read_with(max_bytes: byte_order_mark.size + header.size + 1, chunk => { start.extend(chunk) })

  text = start.strip_prefix(byte_order_mark) else start
  first_line = text.cut('\n').0.cut('\r').0
  if not text.is_empty() and first_line != header { fail NotAnOutput { file: path.display() } }
}

// Returns for each paper the first paper of its final profile.
fn first_papers(history: History) -> List<Size> {
  claim result.size == history.links.paper_count
  claim every paper, first in result {
    are_together(history.merges, paper, first)
      and every earlier in 0..first { not are_together(history.merges, paper, earlier) }
  }

  proof profile_is_a_member(history, history.merges.size)
  history.assignment_at(history.merges.size)
}
