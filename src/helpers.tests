// What the tests of several modules start from.
import ./history { History }
import ./links { Links }
import ./marks { Mark }
import ./papers

pub fn history_of(records: Str, marks: [Mark] = []) -> History {
  History(Frozen.of(Links.among(papers.read(records))), marks)
}
