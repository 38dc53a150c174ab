// Which paper an id in the marks file names, however it's spelled.
import ./papers { Paper }

// Sets aside the case of A to Z, and one leading prefix if anything follows it.
pub fn key(id: Str) -> Text {
  spec folded = id.lower_ascii()
  claim if has_prefix(folded, "https://doi.org/") {
    folded == "https://doi.org/" + result
  } else if has_prefix(folded, "doi:") {
    folded == "doi:" + result
  } else {
    folded == result
  }

  lower = id.lower_ascii()
  rest = lower.strip_prefix("https://doi.org/") else lower.strip_prefix("doi:") else ""
  if rest.is_empty() { lower } else { rest }
}

spec fn has_prefix(id: [u8], prefix: [u8]) -> Bool {
  id.size > prefix.size and id[..prefix.size] == prefix
}

// Two ids count as one just if these are equal.
pub type Named =
  | paper(Size)
  | absent(key: Text)
  | unclear(id: Text)  // Several papers have its key, and none has just this spelling.

pub type Index {
  by_key: Map<Text, Size?>,  // none if several papers have the key
  by_id: Map<Text, Size>,    // only the papers that share a key
}

pub fn Index.new(papers: [Paper]) -> Index {
  claim indexes(papers, papers.size, result.by_key, result.by_id)

  var by_key = Map<Text, Size?>(), by_id = Map<Text, Size>()
  for at, paper in papers {
    invariant indexes(papers, at, by_key, by_id)

    edit holder = by_key.get_or_insert(key(paper.id), at)
    if holder == at { continue }
    if holder is some(first) { by_id[papers[first].id] = first }
    by_id[paper.id] = at
    holder = none
  }

  Index { by_key, by_id }
}

// The maps are right for the first `count` papers.
spec fn indexes(
  papers: [Paper],
  count: Int,
  by_key: Map<Text, Size?>,
  by_id: Map<Text, Size>,
) -> Bool {
  count <= papers.size
    and (every at in 0..count {
      by_key.get(key(papers[at].id)) is some(holder)
        and if holder is some(only) { only == at } else { by_id.has(papers[at].id) }
    })
    and (every wanted, holder in by_key {
      if holder is some(at) {
        at < count and key(papers[at].id) == wanted
      } else {
        any b in 0..count {
          key(papers[b].id) == wanted and any a in 0..b { key(papers[a].id) == wanted }
        }
      }
    })
    and every id, at in by_id { at < count and papers[at].id == id }
}

// Papers that share a key are told apart by their exact ids, so that no mark moves between them.
pub fn Index.find(self, id: Str) -> Named {
  wanted = key(id)
  holder = @by_key.get(wanted) else return :absent(wanted)
  at = holder else @by_id.get(id) else return :unclear(id)
  :paper(at)
}

// An id names a paper whenever it can only mean that one, and never names a paper with another key.
pub proof fn names_its_paper(papers: [Paper], id: Str) {
  claim if Index(papers).find(id) is :paper(at) {
    at < papers.size and key(papers[at].id) == key(id)
  }

  claim every at, paper in papers {
    if key(paper.id) == key(id) and has_own_key(papers, at) { Index(papers).find(id) == :paper(at) }
  }

  // Of papers that share a key, none is ever taken for another.
  claim every at, paper in papers {
    if key(paper.id) == key(id)
        and not has_own_key(papers, at)
        and Index(papers).find(id) is :paper(found) {
      papers[found].id == id
    }
  }

  // The id that a new row is saved with is always read back.
  claim if any paper in papers { paper.id == id } {
    Index(papers).find(id) is :paper(at) and papers[at].id == id
  }
}

spec fn has_own_key(papers: [Paper], at: Int) -> Bool {
  0 <= at < papers.size
    and every other, paper in papers { other == at or key(paper.id) != key(papers[at].id) }
}

// An export that only respells the ids changes nothing that an id names.
pub proof fn respelling_is_ignored(before: [Paper], after: [Paper], id: Str) {
  require before.size == after.size
  require every at, paper in before {
    has_own_key(before, at) and key(after[at].id) == key(paper.id)
  }

  claim Index(after).find(id) == Index(before).find(id)
}
