// Which paper an id in the marks file names, however it's spelled.
import ./ids { key }
import ./papers { Paper, have_distinct_ids }

// Two ids count as one just if these are equal.
pub type Named = paper(Size) | absent(key: Text)

pub type Index { by_key: Map<Text, Size> }

pub fn Index.new(papers: [Paper]) -> Index {
  proved require have_distinct_ids(papers)
  claim every at, paper in papers { result.by_key.get(key(paper.id.exact)) == at }
  claim every wanted, at in result.by_key {
    at < papers.size and key(papers[at].id.exact) == wanted
  }

  var by_key = Map<Text, Size>()
  for at, paper in papers { by_key[key(paper.id.exact)] = at }

  Index { by_key }
}

pub fn Index.find(self, id: Str) -> Named {
  wanted = key(id)
  if @by_key.get(wanted) is some(at) { :paper(at) } else { :absent(wanted) }
}

// An id names the paper that has its key, and never another.
pub proof fn names_its_paper(papers: [Paper], id: Str) {
  require have_distinct_ids(papers)
  claim if Index(papers).find(id) is :paper(at) {
    at < papers.size and key(papers[at].id.exact) == key(id)
  }

  claim every at, paper in papers {
    if key(paper.id.exact) == key(id) { Index(papers).find(id) == :paper(at) }
  }

  // The id that a new row is saved with is always read back.
  claim if any paper in papers { paper.id.exact == id } {
    Index(papers).find(id) is :paper(at) and papers[at].id.exact == id
  }
}

// An export that only respells the ids changes nothing that an id names.
pub proof fn respelling_is_ignored(before: [Paper], after: [Paper], id: Str) {
  require before.size == after.size and have_distinct_ids(before)
  require every at, paper in before { key(after[at].id.exact) == key(paper.id.exact) }
  claim Index(after).find(id) == Index(before).find(id)
}
