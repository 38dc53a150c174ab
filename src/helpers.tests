// What the tests of several modules start from.
import ./evidence { link_score }
import ./history { History }
import ./links { Links }
import ./marks { Mark }
import ./papers

pub fn history_of(records: Str, marks: [Mark] = []) -> History {
  History(Frozen.of(Links.among(papers.read(records))), marks)
}

// Takes two records, each as "name,coauthors,institution,year".
pub fn score(first: Str, second: Str) -> Int? {
  [a, b] = papers.read("name,coauthors,institution,year\n{first}\n{second}\n")
    else panic("that's two papers")
  expect link_score(a, b) == link_score(b, a)
  link_score(a, b)
}

// The links that merge papers by these authors, all at Alder in 2000, as "#1 #2 55".
pub fn merges_among(authors: [Str]) -> List<Text> {
  rows = authors.map(author => "\"{author}\",,Alder,2000\n").join("")
  history_of("name,coauthors,institution,year\n{rows}").merges.map(merge => {
    "#{merge.link.a + 1} #{merge.link.b + 1} {merge.link.score else panic("no paper is marked")}"
  })
}
