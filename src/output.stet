// The CSV that gives every paper's final profile.
import csv
import io
import ./history { History, are_together, profile_is_a_member }
import ./papers { Paper }

pub fn save(path: Path, papers: [Paper], history: History) {
  var text = "id,name,profile\n"
  for at, first in first_papers(history) {
    csv.add_exact_row(
      edit text,
      [papers[at].id, papers[at].author.written, papers[first].id],
      ',',
      :lf,
    )
  }

  io.save_or_print(path, add => add(text))
}

// Returns for each paper the first paper of its final profile.
fn first_papers(history: History) -> List<Size> {
  claim result.size == history.links.paper_count
  claim every paper, first in result {
    are_together(history.merges, paper, first)
      and every earlier in 0..first { not are_together(history.merges, paper, earlier) }
  }

  proof profile_is_a_member(history, history.merges.size)
  history.assignment_at(history.merges.size)
}
