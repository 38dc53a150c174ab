// Which paper an id in the marks file names, however it's spelled.
import ./papers { Paper }

// Sets aside the case of A to Z, and one leading prefix if anything follows it.
pub fn key(id: Str) -> Text {
  spec folded = id.lower_ascii()
  claim if has_prefix(folded, "https://doi.org/") {
    folded == "https://doi.org/" + result
  } else if has_prefix(folded, "doi:") {
    folded == "doi:" + result
  } else {
    folded == result
  }

  lower = id.lower_ascii()
  rest = lower.strip_prefix("https://doi.org/") else lower.strip_prefix("doi:") else ""
  if rest.is_empty() { lower } else { rest }
}

spec fn has_prefix(id: [u8], prefix: [u8]) -> Bool {
  id.size > prefix.size and id[..prefix.size] == prefix
}

// No two of the papers' ids count as one.
pub spec fn are_distinct(papers: [Paper]) -> Bool {
  every b, later in papers {
    every a in 0..b { key(papers[a].id) != key(later.id) }
  }
}

// Two ids count as one just if these are equal.
pub type Named = paper(Size) | absent(key: Text)

pub type Index { by_key: Map<Text, Size> }

pub fn Index.new(papers: [Paper]) -> Index {
  proved require are_distinct(papers)
  claim every at, paper in papers { result.by_key.get(key(paper.id)) == at }
  claim every wanted, at in result.by_key { at < papers.size and key(papers[at].id) == wanted }

  var by_key = Map<Text, Size>()
  for at, paper in papers { by_key[key(paper.id)] = at }

  Index { by_key }
}

pub fn Index.find(self, id: Str) -> Named {
  wanted = key(id)
  if @by_key.get(wanted) is some(at) { :paper(at) } else { :absent(wanted) }
}

// An id names the paper that has its key, and never another.
pub proof fn names_its_paper(papers: [Paper], id: Str) {
  require are_distinct(papers)
  claim if Index(papers).find(id) is :paper(at) {
    at < papers.size and key(papers[at].id) == key(id)
  }

  claim every at, paper in papers {
    if key(paper.id) == key(id) { Index(papers).find(id) == :paper(at) }
  }

  // The id that a new row is saved with is always read back.
  claim if any paper in papers { paper.id == id } {
    Index(papers).find(id) is :paper(at) and papers[at].id == id
  }
}

// An export that only respells the ids changes nothing that an id names.
pub proof fn respelling_is_ignored(before: [Paper], after: [Paper], id: Str) {
  require before.size == after.size and are_distinct(before)
  require every at, paper in before { key(after[at].id) == key(paper.id) }
  claim Index(after).find(id) == Index(before).find(id)
}
